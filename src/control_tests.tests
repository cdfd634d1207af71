import json
import tasks
import server/scenarios { kill, start }
import ./scenes {
  Ask, advance_days, call_slowly, cards_bank, cast, date, due_test, give_role, healthy_bank, hire,
  list_of, refusal, spans, untested_bank, with_server, withdraw_as,
}

const path = "/systems/app/controls/a/tests"

test "results are listed by their day, and then by when they were recorded" with scenarios {
  with_server(() => {
    bank = untested_bank()
    expect bank.tester.post(path, `{"passed":false}`).text_at("day") == date(0)
    expect bank.record("a", "app", 0, true).text_at("recorded.name") == "tess"
    expect bank.record("a", "app", -9, false).status() == 201
    expect bank.record("b", "app", 0, false).status() == 201

    listed = bank.admin.get(path)
    expect listed.int_at("items.size") == 3
    expect listed.json_at("items.0.passed") == "true" and listed.text_at("items.2.day") == date(-9)
  })
}

test "a result needs a tester, a known control and system, and a day that has come" with scenarios {
  with_server(() => {
    bank = untested_bank()
    for client in [bank.admin, bank.chair] {
      expect client.post(path, `{"passed":true}`).status() == 403
    }

    expect bank.record("z", "app", 0, true).status() == 404
    expect bank.record("a", "z", 0, true).status() == 404
    expect bank.record("a", "app", 1, true).status() == 400
    expect bank.tester.post(path, "\{}").status() == 400
    expect bank.admin.get(path).int_at("items.size") == 0
  })
}

test "a tester who has joined the committee can't finish a result that they'd begun to send"
    with scenarios {
  with_server(() => {
    bank = untested_bank()
    tom = hire(bank.admin, "tom", "tester")
    reply = call_slowly(tom.client, "POST", path, `{"passed":true}`, () => {
      expect give_role(bank.admin, tom.id, "committee").status() == 200
    })

    expect reply.status() == 403
    expect bank.admin.get(path).int_at("items.size") == 0
  })
}

test "a tester may fail a substitute of their own waiver, but not pass it" with scenarios {
  with_server(() => {
    bank = healthy_bank()
    id = bank.grant(Ask {})
    ann = bank.with_ann_testing()
    expect refusal(ann.record("b", "app", 0, true)) == "403 own_waiver"
    expect bank.admin.get("/systems/app/controls/b/tests").int_at("items.size") == 1
    expect ann.record("c", "app", 0, true).status() == 201
    expect ann.record("b", "app", 0, false).status() == 201
    expect bank.status(id) == "suspended"
    expect bank.record("b", "app", 0, true).status() == 201
  })
}

test "every set and system of their waiver is closed to them, and nothing else" with scenarios {
  with_server(() => {
    bank = healthy_bank()
    _ = bank.grant(Ask { systems: ["app", "fx"], first: 5, substitutes: [["b"], ["b", "c"]] })
    expect bank.admin.post("/waivers", Ask { substitutes: [["d"]] }.body()).status() == 201
    ann = bank.with_ann_testing()
    kill()
    start([])
    for control in ["a", "b", "c", "d"] {
      for system in ["app", "cards", "fx"] {
        is_own = (control == "b" or control == "c") and system != "cards"
        expect ann.record(control, system, 0, true).status() == if is_own { 403 } else { 201 }
      }
    }
  })
}

test "a request stops its requester's pass for as long as it's pending" with scenarios {
  outcome = each("withdrawn", "rejected", "lapsed")
  with_server(() => {
    bank = healthy_bank()
    id = bank.file(Ask { first: 5 })
    ann = bank.with_ann_testing()
    expect refusal(ann.record("b", "app", -1, true)) == "403 own_waiver"
    match outcome {
      "withdrawn" => _ = withdraw_as(bank.requester, id)
      "rejected" => _ = cast(bank.chair, id, "reject")
      else => {
        advance_days(9)
        expect refusal(ann.record("b", "app", 9, true)) == "403 own_waiver"
        advance_days(1)
      }
    }

    expect bank.status(id) == outcome
    expect ann.record("b", "app", -1, true).status() == 201
  })
}

test "a waiver that's over still stops a pass that's dated by its last waived day" with scenarios {
  with_server(() => {
    bank = healthy_bank()
    _ = bank.grant(Ask { last: 3 })
    ended = bank.grant(Ask { substitutes: [["c"]] })
    never_ran = bank.grant(Ask { first: 5, substitutes: [["d"]] })
    ann = bank.with_ann_testing()
    advance_days(2)
    for id in [ended, never_ran] { expect bank.end(id).status() == 200 }

    advance_days(2)
    for (control, last) in [("b", 3), ("c", 2)] {
      for day in [-9, last] { expect ann.record(control, "app", day, true).status() == 403 }
      expect ann.record(control, "app", last + 1, true).status() == 201
    }

    expect ann.record("d", "app", 0, true).status() == 201
  })
}

test "a waiver that's ended before it starts stops a pass until that day is over" with scenarios {
  with_server(() => {
    bank = healthy_bank()
    expect bank.end(bank.grant(Ask { first: 5 })).status() == 200
    ann = bank.with_ann_testing()
    for day in [-9, 0] {
      expect refusal(ann.record("b", "app", day, true)) == "403 own_waiver"
    }

    expect ann.record("c", "app", 0, true).status() == 201
    expect ann.record("b", "app", -1, false).status() == 201

    advance_days(1)
    expect ann.record("b", "app", 0, true).status() == 201
  })
}

test "a pass that was recorded before its tester asked for a waiver still counts" with scenarios {
  with_server(() => {
    bank = untested_bank()
    expect bank.with_ann_testing().record("b", "app", 0, true).status() == 201
    bank.make_requester_a("requester")
    expect bank.status(bank.grant(Ask {})) == "in_force"
  })
}

test "a pass that's under way is refused if its tester files a request meanwhile" with scenarios {
  with_server(() => {
    bank = untested_bank()
    ann = bank.with_ann_testing().tester
    reply = call_slowly(ann, "POST", "/systems/app/controls/b/tests", `{"passed":true}`, () => {
      bank.make_requester_a("requester")
      expect bank.ask(Ask {}).status() == 201
      bank.make_requester_a("tester")
    })

    expect refusal(reply) == "403 own_waiver"
    expect bank.admin.get("/systems/app/controls/b/tests").int_at("items.size") == 0
  })
}

test "a pass finds no gap between a request's being pending and its approval" with scenarios {
  with_server(() => {
    bank = healthy_bank()
    id = bank.file(Ask {})
    ann = bank.with_ann_testing()
    statuses = simulate(only: [], () => tasks.map_index(2, turn => {
      if turn == 0 { bank.approve(id).status() } else { ann.record("b", "app", 0, true).status() }
    }))

    expect statuses == [200, 403]
  })
}

// ## Passes that are entered late

test "a pass that's entered late doesn't cancel a failure of the same day" with scenarios {
  with_server(() => {
    bank = cards_bank()
    w = bank.grant_mfa()
    expect bank.record("alerts", "cards", -1, false).status() == 201
    expect bank.status(w) == "suspended"

    listed = bank.admin.get("/systems/cards/controls/alerts/tests").body
    expect refusal(bank.record("alerts", "cards", -1, true)) == "409 failed_that_day"
    expect bank.admin.get("/systems/cards/controls/alerts/tests").body == listed
    bank.pass("alerts", -2)
    expect bank.status(w) == "suspended"
    expect bank.tests_due() == list_of([due_test("alerts", 0, "failed_test", [(w, 0)])])

    bank.pass("alerts", 0)
    expect bank.footing(w).json_at("in_force") == spans([(0, 59)])
    expect bank.record("review", "cards", 0, false).status() == 201
    bank.pass("review", 0)
  })
}

test "a failure closes its own day to late passes, for that control and system" with scenarios {
  with_server(() => {
    bank = healthy_bank()
    _ = bank.grant(Ask {})
    for passed in [true, false, true] { expect bank.record("b", "app", 0, passed).status() == 201 }
    advance_days(2)
    expect refusal(bank.record("b", "app", 0, true)) == "409 failed_that_day"
    expect refusal(bank.with_ann_testing().record("b", "app", 0, true)) == "403 own_waiver"
    for (control, system, day) in [
      ("c", "app", 0),
      ("b", "fx", 0),
      ("b", "app", -1),
      ("b", "app", 1),
    ] {
      expect bank.record(control, system, day, true).status() == 201
    }

    for day in [0, 1] { expect bank.record("b", "app", day, false).status() == 201 }
  })
}

test "a pass that's still being sent when a failure's day ends is late" with scenarios {
  with_server(() => {
    bank = untested_bank()
    expect bank.record("a", "app", 0, false).status() == 201
    body = "\{\"passed\":true,\"day\":\"{date(0)}\"}"
    reply = call_slowly(bank.tester, "POST", path, body, () => advance_days(1))
    expect refusal(reply) == "409 failed_that_day"
  })
}

test "a late failure stands, whichever way its race with a late pass goes" with scenarios {
  with_server(() => {
    bank = healthy_bank()
    id = bank.grant(Ask {})
    statuses = simulate(only: [], () => {
      tasks.map_index(2, turn => bank.record("b", "app", -1, turn == 1).status())
    })

    expect statuses[0] == 201 and bank.status(id) == "suspended"
  })
}

// ## Failures with no room

test "on a full disk, a failure is saved once or is refused with 507" with scenarios {
  with_server(() => {
    bank = untested_bank()
    tester = bank.tester.with_header("idempotency-key", "key")
    body = json.object().put("passed", false).put("note", "n".repeat(4_000)).finish()
    scenarios.set_disk_fault(:full)
    expect tester.post(path, body).status() == 507
    scenarios.set_disk_fault(:ok)
    scenarios.wait(1m)
    for _ in 0..2 { expect tester.post(path, body).text_at("note").size == 4_000 }
    expect bank.admin.get(path).int_at("items.size") == 1
  })
}

test "whatever fails, a failure with a long note is saved once, as its reply shows it"
    with scenarios {
  set_time_limit(5m)
  with_server(() => {
    bank = untested_bank()
    body = json.object().put("passed", false).put("note", "n".repeat(4_000)).finish()
    reply = simulate(() => bank.tester.post(path, body))
    listed = bank.admin.get(path)
    expect listed.int_at("items.size") <= 1
    if reply.end is :status(201) { expect listed.json_at("items.0") == reply.body }
  })
}
