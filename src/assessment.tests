import server/scenarios
import ./scenes { Ask, dates, healthy_bank, pass_days, peak_of, spans, with_server }

test "the committee sees whom a request would undermine, and the exposure" with scenarios {
  with_server(() => {
    bank = healthy_bank()
    leaning = bank.grant(Ask { systems: ["app", "cards"], risk: 20 })
    has_fallback = bank.grant(Ask { first: 8, risk: 5, substitutes: [["b"], ["d"]] })
    _ = bank.grant(Ask { systems: ["fx"], risk: 7 })
    id = bank.file(Ask { control: "b", first: 4, last: 15, risk: 40, substitutes: [["c"]] })

    shown = bank.assess(id)
    expect shown.json_at("objections") == "[]" and shown.int_at("undermines.size") == 2
    expect shown.text_at("undermines.0.waiver") == leaning
    expect shown.json_at("undermines.0.systems") == `["app"]`
    expect shown.json_at("undermines.0.suspended") == spans([(4, 9)])
    expect shown.text_at("undermines.1.waiver") == has_fallback
    expect shown.json_at("undermines.1.suspended") == "[]"
    expect shown.json_at("exposure.0.if_approved") == peak_of(7, 4)
    expect shown.json_at("exposure.1.now") == peak_of(25, 8)
    expect shown.json_at("exposure.1.if_approved") == peak_of(65, 8)

    // Looking changes nothing, and approving does what was shown.
    expect bank.footing(leaning).json_at("suspended") == "[]"
    expect bank.approve(id).status() == 200
    expect bank.footing(leaning).json_at("suspended") == spans([(4, 9)])
    expect bank.footing(id).body == shown.json_at("footing")
    expect bank.assess(id).text_at("error") == "not_pending"
  })
}

test "an assessment gives every objection, and what's behind it" with scenarios {
  with_server(() => {
    bank = healthy_bank()
    id = bank.file(Ask { first: 10, last: 30 })
    _ = bank.grant(Ask { last: 9 })
    other = bank.grant(Ask { control: "b", first: 10, last: 30, substitutes: [["a"]] })
    pass_days(12)

    shown = bank.assess(id)
    expect shown.json_at("objections") == `["too_long","circle","no_footing"]`
    expect shown.json_at("days") == dates(12, 30)
    expect shown.json_at("runs.0.days") == dates(0, 30) and shown.int_at("runs.0.length") == 31
    expect shown.json_at("circles.0.waivers") == "[\"{id}\",\"{other}\"]"
    expect shown.text_at("footing.outages.0.waiver") == other
  })
}

test "an assessment shows a circle that the request would leave others in" with scenarios {
  with_server(() => {
    bank = healthy_bank()
    one = bank.grant(Ask { control: "a", substitutes: [["b"], ["d"]] })
    two = bank.grant(Ask { control: "b", substitutes: [["a"], ["d"]] })
    id = bank.file(Ask { control: "d", first: 3, last: 5, substitutes: [["c"]] })

    shown = bank.assess(id)
    expect shown.int_at("circles.size") == 1 and shown.json_at("objections") == "[]"
    expect shown.json_at("circles.0.waivers") == "[\"{one}\",\"{two}\"]"
    expect shown.json_at("circles.0.days") == spans([(3, 5)])

    expect bank.approve(id).status() == 200
    expect bank.admin.get("/circles").json_at("circles") == shown.json_at("circles")
  })
}
