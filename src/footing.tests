import server/scenarios
import ./scenes {
  Ask, advance_days, dates, healthy_bank, refusal, spans, untested_bank, with_server,
}

test "a failed test suspends a waiver at once, and a pass brings it back" with scenarios {
  with_server(() => {
    bank = healthy_bank()
    id = bank.grant(Ask {})
    advance_days(2)
    expect bank.status(id) == "in_force"
    _ = bank.record("b", "app", 2, false)
    expect bank.admin.get("/waivers?status=suspended").text_at("items.0.id") == id
    expect bank.footing(id).json_at("suspended") == spans([(2, 9)])

    advance_days(3)
    _ = bank.record("b", "app", 5, true)
    expect bank.status(id) == "in_force"
    shown = bank.footing(id)
    expect shown.json_at("in_force") == spans([(0, 1), (5, 9)])
    expect shown.json_at("outages.0.days") == dates(2, 4)
    expect shown.text_at("outages.0.cause") == "failed_test"
  })
}

test "a result that's recorded late takes its place among the others" with scenarios {
  with_server(() => {
    bank = healthy_bank()
    id = bank.grant(Ask {})
    advance_days(6)
    _ = (bank.record("b", "app", 6, false), bank.record("b", "app", 6, true))
    _ = bank.record("b", "app", 3, false)
    expect bank.footing(id).json_at("suspended") == spans([(3, 6)])
  })
}

test "a failure takes its own day, and the days after it go by the last result" with scenarios {
  with_server(() => {
    bank = healthy_bank()
    id = bank.grant(Ask {})
    _ = (bank.record("b", "app", 0, false), bank.record("b", "app", 0, true))
    expect bank.status(id) == "suspended"
    shown = bank.footing(id)
    expect shown.json_at("suspended") == spans([(0, 0)])
    expect shown.json_at("in_force") == spans([(1, 9)])
    expect shown.int_at("outages.size") == 1 and shown.json_at("outages.0.days") == dates(0, 0)
    expect shown.text_at("outages.0.cause") == "failed_test"

    _ = bank.record("b", "app", 0, false)
    expect bank.footing(id).json_at("suspended") == spans([(0, 9)])
    expect bank.footing(id).int_at("outages.size") == 1
  })
}

test "a request has no footing on a failed day, though a pass followed" with scenarios {
  with_server(() => {
    bank = healthy_bank()
    _ = (bank.record("b", "app", 0, false), bank.record("b", "app", 0, true))
    expect refusal(bank.approve(bank.file(Ask { last: 0 }))) == "409 no_footing"
    id = bank.grant(Ask { last: 1 })
    advance_days(1)
    expect bank.status(id) == "in_force"
  })
}

test "a later waiver of the substitute suspends the one that leaned on it" with scenarios {
  with_server(() => {
    bank = healthy_bank()
    leaning = bank.grant(Ask {})
    _ = bank.grant(Ask { control: "b", systems: ["fx"], substitutes: [["c"]] })
    remover = bank.grant(Ask { control: "b", first: 3, last: 6, substitutes: [["c"]] })
    shown = bank.footing(leaning)
    expect shown.json_at("suspended") == spans([(3, 6)])
    expect shown.int_at("outages.size") == 1 and shown.text_at("outages.0.waiver") == remover

    // Suspending the second waiver doesn't switch b back on, but ending it does.
    advance_days(4)
    _ = bank.record("c", "app", 4, false)
    expect bank.status(remover) == "suspended" and bank.status(leaning) == "suspended"
    expect bank.end(remover).status() == 200
    expect bank.footing(leaning).json_at("suspended") == spans([(3, 4)])
  })
}

test "one set has to be complete on every system, and halves of two don't add up" with scenarios {
  with_server(() => {
    bank = healthy_bank()
    id = bank.grant(Ask { systems: ["app", "fx"], substitutes: [["b", "c"], ["d"]] })
    _ = bank.record("c", "fx", 0, false)
    expect bank.status(id) == "in_force"
    _ = bank.record("d", "app", 0, false)
    expect bank.status(id) == "suspended"
  })
}

test "a control that has never been tested isn't operating" with scenarios {
  with_server(() => {
    bank = untested_bank()
    expect refusal(bank.approve(bank.file(Ask {}))) == "409 no_footing"

    _ = bank.record("b", "app", 0, true)
    id = bank.grant(Ask { substitutes: [["b"], ["c"], ["b", "c"]] })
    _ = bank.record("b", "app", 0, false)
    shown = bank.footing(id)
    expect shown.json_at("in_force") == "[]" and shown.int_at("outages.size") == 2
    expect shown.text_at("outages.1.cause") == "untested"
    expect refusal(bank.footing(bank.file(Ask {}))) == "409 not_granted"
  })
}
