import server/scenarios
import ./days { all_time }
import ./scenes { Ask, date, healthy_bank, peak_of, with_server }

fn carried(risk: Risk, first: Day, last: Day) -> CarriedRisk {
  CarriedRisk { risk, days: Span { first, last } }
}

const week = Span { first: 0, last: 6 }

expect peak(week, []) == Peak { risk: 0, day: 0 }
expect peak(week, [carried(5, 3, 4), carried(5, 1, 2)]) == Peak { risk: 5, day: 1 }

expect peak(week, [carried(5, 3, 4), carried(7, -9, 3), carried(99, 7, 8)])
  == Peak { risk: 12, day: 3 }

expect peak(all_time, [carried(1, all_time.last, all_time.last)]).day == all_time.last

test "a department's peak adds up the waivers that overlap, each once" with scenarios {
  with_server(() => {
    bank = healthy_bank()
    _ = bank.grant(Ask { systems: ["app", "cards"], last: 5, risk: 20 })
    _ = bank.grant(Ask { control: "c", systems: ["cards", "fx"], first: 5, risk: 30 })
    _ = bank.grant(Ask { control: "d", first: 6, risk: 15 })
    _ = bank.file(Ask { risk: 100 })

    // This suspends two of them, whose risk is still carried.
    _ = bank.record("b", "app", 0, false)

    shown = bank.tester.get("/exposure")
    expect shown.text_at("departments.0.department") == "markets"
    expect shown.json_at("departments.0.peak") == peak_of(30, 5)
    expect shown.json_at("departments.1.peak") == peak_of(50, 5)
    expect bank.tester.get("/exposure?first_day={date(7)}").json_at("departments.1.peak")
      == peak_of(45, 7)
    expect bank.tester.get("/exposure?last_day={date(4)}").json_at("departments.0.peak")
      == peak_of(0, 0)
  })
}
