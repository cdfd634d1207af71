import tasks
import server/scenarios
import ./scenes {
  Ask, Bank, advance_days, date, dates, healthy_bank, peak_of, refusal, signed_in, spans,
  with_server,
}

fn span(first: Day, last: Day) -> Span { Span { first, last } }

expect run_with(span(5, 6), [], 1) == (span(5, 6), 2)

expect run_with(span(5, 6), [span(7, 9), span(0, 1), span(11, 12), span(2, 5)], 1)
  == (span(0, 9), 10)

expect run_with(span(5, 6), [span(0, 3), span(8, 9)], 1) == (span(5, 6), 2)
expect run_with(span(5, 6), [span(0, 3), span(8, 9), span(12, 13)], 2) == (span(0, 9), 8)
expect run_with(all_time, [span(0, 3)], 1) == (all_time, all_time.length())

// A run ends on a counted day, even if time ends before a break could.
const nearly_all_time = Span { first: all_time.first + 1, last: all_time.last - 1 }
expect run_with(nearly_all_time, [], 30) == (nearly_all_time, nearly_all_time.length())

test "a request may last the maximum, and not a day more" with scenarios {
  with_server(() => {
    bank = healthy_bank()
    expect refusal(bank.ask(Ask { last: 30 })) == "409 too_long"
    expect bank.status(bank.grant(Ask { last: 29 })) == "in_force"
  })
}

test "back-to-back waivers count as one, whatever else differs" with scenarios {
  with_server(() => {
    bank = healthy_bank()
    _ = bank.grant(Ask { systems: ["app", "cards"], last: 19 })
    advance_days(20)
    renewal = Ask { title: "Another name", systems: ["fx", "cards"], first: 20, last: 30 }
    expect refusal(bank.ask(renewal)) == "409 too_long"
    expect bank.ask(Ask { ..renewal, last: 29 }).status() == 201
    expect bank.ask(Ask { ..renewal, first: 21 }).status() == 201
    expect bank.ask(Ask { ..renewal, systems: ["fx"] }).status() == 201
    expect bank.ask(Ask { ..renewal, control: "c" }).status() == 201
  })
}

test "a waiver that fills a gap joins the runs on both sides" with scenarios {
  with_server(() => {
    bank = healthy_bank()
    _ = (bank.grant(Ask { last: 14 }), bank.grant(Ask { first: 16, last: 30 }))
    expect refusal(bank.ask(Ask { first: 15, last: 15 })) == "409 too_long"
  })
}

test "an early end gives back only the days that weren't used" with scenarios {
  with_server(() => {
    bank = healthy_bank()
    id = bank.grant(Ask { last: 29 })
    advance_days(9)
    expect bank.end(id).status() == 200
    expect refusal(bank.ask(Ask { first: 10, last: 30 })) == "409 too_long"
    expect bank.ask(Ask { first: 10, last: 29 }).status() == 201
  })
}

test "a late vote on a renewal doesn't start the count again" with scenarios {
  with_server(() => {
    bank = healthy_bank()
    (too_long, fits) =
      (bank.file(Ask { first: 10, last: 35 }), bank.file(Ask { first: 10, last: 29 }))
    _ = bank.grant(Ask { last: 9 })
    advance_days(12)
    expect refusal(bank.approve(too_long)) == "409 too_long"
    expect bank.approve(fits).status() == 200
    expect refusal(bank.ask(Ask { first: 30, last: 30 })) == "409 too_long"
  })
}

test "of two halves that are approved at the same moment, one is refused" with scenarios {
  first = each(20, 25)
  with_server(() => {
    bank = healthy_bank()
    ids = [bank.file(Ask { last: 19 }), bank.file(Ask { first, last: 39 })]
    statuses = simulate(only: [], () => tasks.map_index(2, at => bank.approve(ids[at]).status()))
    expect statuses.sorted() == [200, 409]
  })
}

test "only a full break starts the count again, even once the waiver has expired" with scenarios {
  today = each(0, 31)
  with_server(() => {
    bank = healthy_bank()
    _ = bank.grant(Ask { last: 29 })

    // Everyone logs in again, since a session ends after 30 days.
    advance_days(today)
    later = Bank {
      admin: signed_in("root"),
      tester: bank.tester,
      requester: signed_in("ann"),
      chair: signed_in("cy"),
    }

    expect refusal(later.ask(Ask { first: 31, last: 40 })) == "409 too_long"
    expect refusal(later.ask(Ask { first: 59, last: 59 })) == "409 too_long"
    expect later.status(later.grant(Ask { first: 60, last: 89 })) == "scheduled"
  })
}

test "a request joins the waivers on both sides, and the breaks don't count" with scenarios {
  with_server(() => {
    bank = healthy_bank()
    bank.set_control("a", min_break_days: 7)
    _ = (bank.grant(Ask { last: 9 }), bank.grant(Ask { first: 30, last: 39 }))
    expect refusal(bank.ask(Ask { first: 15, last: 25 })) == "409 too_long"
    for (first, last, run, length) in [(15, 24, dates(0, 39), 30), (17, 27, dates(17, 39), 21)] {
      shown = bank.assess(bank.file(Ask { first, last }))
      expect shown.json_at("objections") == "[]" and shown.json_at("runs.0.days") == run
      expect shown.int_at("runs.0.length") == length and shown.int_at("runs.0.min_break_days") == 7
    }
  })
}

test "a longer break applies to the next vote, and not to what's approved" with scenarios {
  with_server(() => {
    bank = healthy_bank()
    bank.set_control("a", min_break_days: 1)
    granted = [bank.grant(Ask { last: 29 }), bank.grant(Ask { first: 31, last: 60 })]
    third = bank.file(Ask { first: 62, last: 63 })
    bank.set_control("a", min_break_days: 30)
    expect granted.map(id => bank.status(id)) == ["in_force", "scheduled"]
    expect refusal(bank.approve(third)) == "409 too_long"
  })
}

test "the control isn't waived during a short break" with scenarios {
  with_server(() => {
    bank = healthy_bank()
    _ = (bank.grant(Ask { last: 4 }), bank.grant(Ask { first: 7, last: 9 }))
    leaning = bank.grant(Ask { control: "c", substitutes: [["a"]] })
    expect bank.footing(leaning).json_at("in_force") == spans([(5, 6)])
    shown = bank.admin.get("/exposure?first_day={date(5)}&last_day={date(6)}")
    expect shown.json_at("departments.1.peak") == peak_of(10, 5)
  })
}
