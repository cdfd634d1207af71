import server/scenarios
import ./scenes {
  Ask, advance_days, cards_bank, dates, due_test, healthy_bank, list_of, on_cards, peak_of, refusal,
  spans, with_server,
}

test "the committee sees whom a request would undermine, and the exposure" with scenarios {
  with_server(() => {
    bank = healthy_bank()
    leaning = bank.grant(Ask { systems: ["app", "cards"], risk: 20 })
    has_fallback = bank.grant(Ask { first: 8, risk: 5, substitutes: [["b"], ["d"]] })
    _ = bank.grant(Ask { systems: ["fx"], risk: 7 })
    id = bank.file(Ask { control: "b", first: 4, last: 15, risk: 40, substitutes: [["c"]] })

    shown = bank.assess(id)
    expect shown.json_at("objections") == "[]" and shown.int_at("undermines.size") == 2
    expect shown.text_at("undermines.0.waiver") == leaning
    expect shown.json_at("undermines.0.systems") == `["app"]`
    expect shown.json_at("undermines.0.suspended") == spans([(4, 9)])
    expect shown.text_at("undermines.1.waiver") == has_fallback
    expect shown.json_at("undermines.1.suspended") == "[]"
    expect shown.json_at("exposure.0.if_approved") == peak_of(7, 4)
    expect shown.json_at("exposure.1.now") == peak_of(25, 8)
    expect shown.json_at("exposure.1.if_approved") == peak_of(65, 8)

    // Looking changes nothing, and approving does what was shown.
    expect bank.footing(leaning).json_at("suspended") == "[]"
    expect bank.approve(id).status() == 200
    expect bank.footing(leaning).json_at("suspended") == spans([(4, 9)])
    expect bank.footing(id).body == shown.json_at("footing")
    expect refusal(bank.assess(id)) == "409 not_pending"
  })
}

test "an assessment gives every objection, and what's behind it" with scenarios {
  with_server(() => {
    bank = healthy_bank()
    id = bank.file(Ask { first: 10, last: 30 })
    _ = bank.grant(Ask { last: 9 })
    other = bank.grant(Ask { control: "b", first: 10, last: 30, substitutes: [["a"]] })
    advance_days(12)

    shown = bank.assess(id)
    expect shown.json_at("objections") == `["too_long","circle","no_footing"]`
    expect shown.json_at("days") == dates(12, 30)
    expect shown.json_at("runs.0.days") == dates(0, 30) and shown.int_at("runs.0.length") == 31
    expect shown.json_at("circles.0.waivers") == "[\"{id}\",\"{other}\"]"
    expect shown.text_at("footing.outages.0.waiver") == other
  })
}

test "an assessment shows a circle that the request would leave others in" with scenarios {
  with_server(() => {
    bank = healthy_bank()
    one = bank.grant(Ask { control: "a", substitutes: [["b"], ["d"]] })
    two = bank.grant(Ask { control: "b", substitutes: [["a"], ["d"]] })
    id = bank.file(Ask { control: "d", first: 3, last: 5, substitutes: [["c"]] })

    shown = bank.assess(id)
    expect shown.int_at("circles.size") == 1 and shown.json_at("objections") == "[]"
    expect shown.json_at("circles.0.waivers") == "[\"{one}\",\"{two}\"]"
    expect shown.json_at("circles.0.days") == spans([(3, 5)])

    expect bank.approve(id).status() == 200
    expect bank.admin.get("/circles").json_at("circles") == shown.json_at("circles")
  })
}

test "an assessment shows the tests that a request's own forecast rests on" with scenarios {
  with_server(() => {
    bank = cards_bank()
    bank.set_control("alerts", pass_days: 5)
    w = bank.file(on_cards(first: 40))
    bank.pass("alerts", 0)
    expected = list_of([due_test("alerts", 40, "stale", [(w, 40)])])
    expect bank.assess(w).json_at("tests_due") == expected
    expect bank.tests_due() == "[]"
    expect bank.approve(w).status() == 200
    expect bank.tests_due() == expected
  })
}

test "an assessment shows the test that's needed once the request is over" with scenarios {
  with_server(() => {
    bank = cards_bank()
    w = bank.grant(on_cards())
    bank.set_control("alerts", pass_days: 365)
    v = bank.file(on_cards("alerts", 10, 19, [["review"]]))
    expect bank.assess(v).json_at("tests_due")
      == list_of([due_test("alerts", 20, "stale", [(w, 20)])])
  })
}

test "an assessment leaves out other systems' tests, and a substitute's that's due too late"
    with scenarios {
  with_server(() => {
    bank = healthy_bank()
    _ = bank.grant(Ask { control: "d", systems: ["fx"], last: 20, substitutes: [["a", "b"]] })
    other = bank.grant(Ask { control: "d", last: 20, substitutes: [["b"], ["c"]] })
    for control in ["a", "b"] { bank.set_control(control, pass_days: 10) }
    bank.set_control("c", pass_days: 17)
    id = bank.file(Ask { substitutes: [["b", "c"]] })
    expect bank.assess(id).json_at("tests_due")
      == list_of([due_test("b", 3, "stale", [(other, 10), (id, 3)], "app")])
  })
}
