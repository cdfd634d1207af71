import tasks
import server/scenarios
import ./scenes { Ask, advance_days, date, healthy_bank, refusal, spans, with_server }

test "a waiver that would close a circle on even one day is refused" with scenarios {
  with_server(() => {
    bank = healthy_bank()
    _ = bank.grant(Ask { control: "a", substitutes: [["b"]] })
    _ = bank.grant(Ask { control: "b", substitutes: [["c"]] })
    closing = Ask { control: "c", first: 9, last: 20, substitutes: [["a"]] }
    expect refusal(bank.approve(bank.file(closing))) == "409 circle"
    expect bank.approve(bank.file(Ask { ..closing, systems: ["fx"] })).status() == 200
    expect bank.approve(bank.file(Ask { ..closing, first: 10 })).status() == 200
  })
}

test "reliance that goes round on different days isn't a circle" with scenarios {
  with_server(() => {
    bank = healthy_bank()
    _ = bank.grant(Ask { control: "a", first: 0, last: 4, substitutes: [["b"]] })
    _ = bank.grant(Ask { control: "c", first: 5, last: 9, substitutes: [["a"]] })
    _ = bank.grant(Ask { control: "b", first: 0, last: 12, substitutes: [["c"]] })
    expect bank.admin.get("/circles").json_at("circles") == "[]"
  })
}

test "a circle that appears when a fallback fails is found, and suspends both" with scenarios {
  with_server(() => {
    bank = healthy_bank()
    one = bank.grant(Ask { control: "a", substitutes: [["b"], ["d"]] })
    two = bank.grant(Ask { control: "b", last: 7, substitutes: [["a"], ["d"]] })
    expect bank.status(one) == "in_force" and bank.status(two) == "in_force"
    expect bank.admin.get("/circles").json_at("circles") == "[]"

    advance_days(2)
    _ = bank.record("d", "app", 2, false)
    expect bank.status(one) == "suspended" and bank.status(two) == "suspended"
    found = bank.admin.get("/circles?first_day={date(0)}")
    expect found.int_at("circles.size") == 1
    expect found.json_at("circles.0.waivers") == "[\"{one}\",\"{two}\"]"
    expect found.json_at("circles.0.days") == spans([(2, 7)])
    expect bank.admin.get("/circles?first_day={date(8)}").json_at("circles") == "[]"
    expect bank.admin.get("/circles?last_day={date(1)}").status() == 400
  })
}

test "a report of circles stops at its last day" with scenarios {
  with_server(() => {
    bank = healthy_bank()
    _ = bank.grant(Ask { control: "a", first: 3, substitutes: [["b"], ["d"]] })
    _ = bank.grant(Ask { control: "b", substitutes: [["a"], ["d"]] })
    _ = bank.record("d", "app", 0, false)
    expect bank.admin.get("/circles?last_day={date(2)}").json_at("circles") == "[]"
    for last in [3, 5] {
      expect bank.admin.get("/circles?last_day={date(last)}").json_at("circles.0.days")
        == spans([(3, last)])
    }
  })
}

test "of two sides of a circle that are approved at the same moment, one is refused"
    with scenarios {
  with_server(() => {
    bank = healthy_bank()
    ids = [bank.file(Ask {}), bank.file(Ask { control: "b", substitutes: [["a"]] })]
    statuses = simulate(only: [], () => tasks.map_index(2, at => bank.approve(ids[at]).status()))
    expect statuses.sorted() == [200, 409]
    expect ids.map(id => bank.status(id)).sorted() == ["in_force", "pending"]
  })
}

type Name = Int where 0 <= it < 5
type SmallDay = Int where 0 <= it < 6
data Drawn { waiver: Name, on: Name, first: SmallDay, more: SmallDay }

// Whether following leans that hold on this day leads from one waiver to the other.
fn leads_to(leans: [Lean], day: Int, from: Str, to: Str) -> Bool {
  var reached = List<Text>()
  for _ in leans {
    for lean in leans {
      is_next = lean.waiver == from or reached.has(lean.waiver)
      if is_next and lean.days.first <= day <= lean.days.last { reached.push_unique(lean.on) }
    }
  }

  reached.has(to)
}

test "two waivers share a circle exactly when each leads to the other" (drawn: List<Drawn>) {
  leans = drawn.filter(it => it.waiver != it.on).map(it => Lean {
    waiver: "{it.waiver}",
    on: "{it.on}",
    days: Span { first: it.first, last: it.first + it.more },
  })

  found = find(leans)
  for day in -1..12 {
    for one in ["0", "1", "2", "3", "4"] {
      for other in ["0", "1", "2", "3", "4"] {
        is_reported = found.any(circle => {
          circle.waivers.has(one)
            and circle.waivers.has(other)
            and circle.days.any(span => span.has(day))
        })

        expect is_reported
          == (leads_to(leans, day, one, other) and leads_to(leans, day, other, one))
      }
    }
  }
}
