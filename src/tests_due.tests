import server/scenarios { anonymous }
import ./scenes {
  Ask, cards_bank, date, due_test, healthy_bank, list_of, on_cards, advance_days, sign_up,
  with_server,
}

test "any role may read the list, which is empty while passes never go stale" with scenarios {
  with_server(() => {
    bank = cards_bank()
    _ = bank.grant(on_cards())
    for client in [bank.admin, bank.tester, bank.requester, bank.chair] {
      expect client.get("/tests-due").body == `{"items":[],"next":null}`
    }

    expect sign_up("eve").get("/tests-due").status() == 403
    expect anonymous().get("/tests-due").status() == 401
    expect bank.tester.get("/tests-due?last_day={date(-1)}").status() == 400
  })
}

test "a test is due on the day that its pass goes stale" with scenarios {
  with_server(() => {
    bank = cards_bank()
    w = bank.grant(on_cards())
    bank.set_control("alerts", pass_days: 6)
    expect bank.tests_due() == list_of([due_test("alerts", 1, "stale", [(w, 1)])])
    expect bank.tests_due("?last_day={date(0)}") == "[]"
    expect bank.tests_due("?last_day={date(1)}") == bank.tests_due()

    bank.set_control("alerts", pass_days: 5)
    expect bank.tests_due() == list_of([due_test("alerts", 0, "stale", [(w, 0)])])
    bank.pass("alerts", -1)
    expect bank.tests_due() == list_of([due_test("alerts", 4, "stale", [(w, 4)])])

    advance_days(3)
    expect bank.status(w) == "in_force"
    advance_days(1)
    expect bank.status(w) == "suspended"
  })
}

test "a test isn't due until an approved waiver needs it" with scenarios {
  with_server(() => {
    bank = cards_bank()
    bank.set_control("alerts", pass_days: 5)
    w = bank.file(on_cards(first: 40))
    bank.pass("alerts", 0)
    expect bank.tests_due() == "[]"
    expect bank.approve(w).status() == 200
    expect bank.tests_due() == list_of([due_test("alerts", 40, "stale", [(w, 40)])])
  })
}

test "a test is due on the day after its control's own waiver" with scenarios {
  with_server(() => {
    bank = cards_bank()
    w = bank.grant(on_cards())
    bank.set_control("alerts", pass_days: 365)
    _ = bank.grant(on_cards("alerts", 10, 19, [["review"]]))
    advance_days(19)
    bank.pass("alerts", 19)
    expect bank.tests_due() == list_of([due_test("alerts", 20, "stale", [(w, 20)])])
    advance_days(1)
    bank.pass("alerts", 20)
    expect bank.tests_due() == "[]"
  })
}

test "a waiver is suspended from the day that its last set goes, and the list has pages"
    with scenarios {
  with_server(() => {
    bank = cards_bank()
    w = bank.grant(on_cards(substitutes: [["alerts"], ["review"]]))
    bank.set_control("alerts", pass_days: 10)
    expect bank.tests_due() == list_of([due_test("alerts", 5, "stale", [(w, none)])])

    bank.set_control("review", pass_days: 20)
    alerts = due_test("alerts", 5, "stale", [(w, 15)])
    review = due_test("review", 15, "stale", [(w, 15)])
    expect bank.tests_due() == list_of([alerts, review])

    first = bank.tester.get("/tests-due?limit=1")
    expect first.json_at("items") == list_of([alerts])
    second = bank.tester.get("/tests-due?limit=1&cursor={first.text_at("next")}")
    expect second.json_at("items") == list_of([review]) and second.json_at("next") == "null"

    // Making the first page's test doesn't push the next one past the cursor.
    bank.set_control("alerts", pass_days: 3_650)
    rest = bank.tester.get("/tests-due?cursor={first.text_at("next")}")
    expect rest.text_at("items.0.control") == "review"
  })
}

test "a failed or untested substitute is due, though it has no pass_days" with scenarios {
  with_server(() => {
    bank = cards_bank()
    w = bank.grant(on_cards(substitutes: [["alerts"], ["logs"]]))
    _ = bank.record("alerts", "cards", 0, false)
    logs = due_test("logs", 0, "untested", [(w, 0)])
    expect bank.tests_due() == list_of([due_test("alerts", 0, "failed_test", [(w, 0)]), logs])
    bank.pass("alerts", 0)
    expect bank.tests_due() == list_of([logs])
  })
}

test "an item has the waivers that waive any day from when it's due" with scenarios {
  with_server(() => {
    bank = healthy_bank()
    _ = bank.grant(Ask { last: 2 })
    both = bank.grant(Ask { systems: ["fx", "app"], last: 3 })
    later = bank.grant(Ask { first: 8 })
    _ = bank.grant(Ask { substitutes: [["c"]] })
    bank.set_control("b", pass_days: 10)
    on_fx = due_test("b", 3, "stale", [(both, 3)], "fx")
    expect bank.tests_due()
      == list_of([due_test("b", 3, "stale", [(both, 3), (later, 8)], "app"), on_fx])

    // The day on which a waiver is ended is still waived.
    advance_days(3)
    for id in [both, later] { expect bank.end(id).status() == 200 }
    expect bank.tests_due() == list_of([due_test("b", 3, "stale", [(both, 3)], "app"), on_fx])
    advance_days(1)
    expect bank.tests_due() == "[]"
  })
}
