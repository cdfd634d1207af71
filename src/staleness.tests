import server/scenarios { kill, start }
import ./scenes {
  Bank, advance_days, cards_bank, date, dates, due_test, list_of, on_cards, refusal, spans,
  with_server,
}

// Each outage of a waiver's substitutes, as its control, its cause and its days.
fn outages(bank: Bank, id: Str) -> List<Text> {
  shown = bank.footing(id)
  List.filled_by(shown.int_at("outages.size"), at => {
    (control, cause) = (shown.text_at("outages.{at}.control"), shown.text_at("outages.{at}.cause"))
    "{control} {cause} {shown.json_at("outages.{at}.days")}"
  })
}

fn is_in_force_on(bank: Bank, id: Str, expected: [(Int, Int)]) -> Bool {
  bank.footing(id).json_at("in_force") == spans(expected)
}

test "a pass is stale once it's pass_days old, and a later one brings the waiver back"
    with scenarios {
  with_server(() => {
    bank = cards_bank()
    w = bank.grant(on_cards())
    bank.set_control("alerts", pass_days: 6)
    expect is_in_force_on(bank, w, [(0, 59)])

    bank.set_control("alerts", pass_days: 5)
    expect bank.status(w) == "suspended"
    expect outages(bank, w) == ["alerts stale {dates(0, 59)}"]

    bank.pass("alerts", -1)
    expect is_in_force_on(bank, w, [(0, 59)])
  })
}

test "a request for later days has no footing while its substitute's pass is stale" with scenarios {
  with_server(() => {
    bank = cards_bank()
    bank.set_control("alerts", pass_days: 5)
    w = bank.file(on_cards(first: 40))
    expect refusal(bank.approve(w)) == "409 no_footing"

    bank.pass("alerts", 0)
    expect bank.assess(w).json_at("objections") == "[]"
    expect bank.approve(w).text_at("waiver.status") == "scheduled"
  })
}

test "after a waiver, only a pass dated after its last day will do" with scenarios {
  with_server(() => {
    bank = cards_bank()
    w = bank.grant(on_cards())
    bank.set_control("alerts", pass_days: 365)
    v = bank.file(on_cards("alerts", 10, 19, [["review"]]))
    expect bank.assess(v).json_at("undermines.0.suspended") == spans([(10, 19)])
    expect bank.approve(v).status() == 200

    advance_days(19)
    bank.pass("alerts", 19)
    expect is_in_force_on(bank, w, [(0, 9), (20, 59)])

    advance_days(1)
    expect bank.status(w) == "suspended"
    expect outages(bank, w) == ["alerts waived {dates(10, 19)}", "alerts stale {dates(20, 59)}"]

    bank.pass("alerts", 20)
    expect is_in_force_on(bank, w, [(0, 9), (20, 59)])
  })
}

test "waiving a stale control today hides that from later days, but not from the tests that are due"
    with scenarios {
  with_server(() => {
    bank = cards_bank()
    bank.set_control("alerts", pass_days: 3)
    w = bank.file(on_cards(first: 1))
    expect refusal(bank.approve(w)) == "409 no_footing"

    _ = bank.grant(on_cards("alerts", 0, 0, [["review"]]))
    expect bank.approve(w).status() == 200
    expect is_in_force_on(bank, w, [(1, 59)])
    expect bank.tests_due() == list_of([due_test("alerts", 1, "stale", [(w, 1)])])
  })
}

test "only days that were really waived make a pass stale, even before pass_days was set"
    with scenarios {
  with_server(() => {
    bank = cards_bank()
    _ = bank.grant(on_cards("alerts", 0, 1, [["mfa"]]))
    expect bank.end(bank.grant(on_cards("review", 1, 2, [["mfa"]]))).status() == 200
    advance_days(3)
    w = bank.grant(on_cards(first: 3, substitutes: [["alerts", "review"]]))
    advance_days(2)
    for control in ["alerts", "review"] { bank.set_control(control, pass_days: 3_650) }
    expect outages(bank, w) == ["alerts stale {dates(5, 59)}"]
  })
}

test "a stale pass is an outage even if another set makes up for it" with scenarios {
  with_server(() => {
    bank = cards_bank()
    w = bank.grant(on_cards(substitutes: [["alerts"], ["review"]]))
    bank.set_control("alerts", pass_days: 10)
    bank.set_control("review", pass_days: 20)
    advance_days(5)
    expect bank.status(w) == "in_force"
    expect outages(bank, w) == ["alerts stale {dates(5, 59)}"]
  })
}

test "a day that's waived, failed or untested isn't stale too" with scenarios {
  with_server(() => {
    bank = cards_bank()
    w = bank.grant(on_cards(substitutes: [["alerts"], ["logs"]]))
    for control in ["alerts", "logs"] { bank.set_control(control, pass_days: 5) }
    _ = bank.grant(on_cards("alerts", 10, 19, [["review"]]))
    untested = "logs untested {dates(0, 59)}"
    waived = "alerts waived {dates(10, 19)}"
    expect outages(bank, w)
      == [waived, "alerts stale {dates(0, 9)}", "alerts stale {dates(20, 59)}", untested]

    advance_days(2)
    _ = bank.record("alerts", "cards", 2, false)
    bank.pass("alerts", 2)
    expect outages(bank, w)
      == ["alerts failed_test {dates(2, 2)}", waived, "alerts stale {dates(0, 1)}", untested]
  })
}

test "each day goes by the pass_days that held at its end" with scenarios {
  with_server(() => {
    bank = cards_bank()
    w = bank.grant(on_cards())
    bank.set_control("alerts", pass_days: 10)
    advance_days(8)
    bank.set_control("alerts", pass_days: 2)
    bank.set_control("alerts", pass_days: 365)
    expect is_in_force_on(bank, w, [(0, 4), (8, 59)])
    expect bank.footing(w).json_at("suspended") == spans([(5, 7)])

    advance_days(1)
    bank.set_control("alerts", pass_days: 1)
    for _ in 0..2 {
      expect is_in_force_on(bank, w, [(0, 4), (8, 8)])
      expect bank.footing(w).json_at("suspended") == spans([(5, 7), (9, 59)])
      kill()
      start([])
    }
  })
}

test "waivers fall into a circle when their fallback's pass goes stale" with scenarios {
  with_server(() => {
    bank = cards_bank()
    bank.set_control("review", pass_days: 10)
    w = bank.grant(on_cards(substitutes: [["alerts"], ["review"]]))
    v = bank.grant(on_cards("alerts", substitutes: [["mfa"], ["review"]]))
    expect bank.admin.get("/circles").json_at("circles") == "[]"

    advance_days(5)
    expect bank.status(w) == "suspended" and bank.status(v) == "suspended"
    shown = bank.admin.get("/circles")
    expect shown.json_at("circles.0.waivers") == "[\"{w}\",\"{v}\"]"
    expect shown.json_at("circles.0.days") == spans([(5, 59)])
    later = bank.admin.get("/circles?first_day={date(30)}")
    expect later.json_at("circles.0.days") == spans([(30, 59)])

    bank.pass("review", 5)
    expect bank.status(w) == "in_force" and bank.status(v) == "in_force"
    expect bank.admin.get("/circles").json_at("circles") == "[]"
  })
}
