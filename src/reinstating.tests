// Taking back an end.
import tasks
import time
import server/scenarios { kill, start }
import ./scenes {
  advance_days, cards_bank, date, dates, due_test, end_as, give_role, hire, list_of, on_cards,
  peak_of, refusal, reinstate, sign_up, spans, with_server, withdraw_as,
}

test "a reinstated waiver is as it was, and shows the end that was taken back" with scenarios {
  with_server(() => {
    bank = cards_bank()
    w = bank.grant_mfa()
    (before, votes) = (bank.admin.get("/waivers/{w}"), bank.admin.get("/waivers/{w}/votes").body)
    expect before.json_at("reinstatements") == "[]"
    scenarios.wait(1m)
    ended = bank.end(w)
    expect ended.json_at("waived") == dates(0, 0)

    scenarios.wait(1m)
    back = reinstate(bank.requester, w)
    expect back.status() == 200 and back.text_at("status") == "in_force"
    expect back.json_at("waived") == dates(0, 59)
    expect back.body.replace(back.json_at("reinstatements"), "[]") == before.body
    expect back.int_at("reinstatements.size") == 1
    expect back.json_at("reinstatements.0.ended") == ended.json_at("ended")
    expect back.text_at("reinstatements.0.reinstated.name") == "ann"
    expect back.text_at("reinstatements.0.reinstated.id") == before.text_at("requested.id")
    expect back.text_at("reinstatements.0.reinstated.at") > ended.text_at("ended.at")

    for _ in 0..2 {
      expect bank.admin.get("/waivers/{w}").body == back.body
      expect bank.admin.get("/waivers").json_at("items.0") == back.body
      expect bank.admin.get("/waivers/{w}/votes").body == votes
      expect bank.admin.get("/waivers?status=ended").json_at("items") == "[]"
      kill()
      start([])
    }
  })
}

test "only whoever ended it reinstates it, and only while they could end it" with scenarios {
  with_server(() => {
    bank = cards_bank()
    w = bank.grant_mfa()
    cy = end_as(bank.chair, w).text_at("ended.id")
    di = hire(bank.admin, "di", "committee").client
    for client in [bank.requester, bank.tester, bank.admin, sign_up("eve"), di] {
      expect reinstate(client, w).status() == 403
    }

    expect give_role(bank.admin, cy, "requester").status() == 200
    expect reinstate(bank.chair, w).status() == 403
    expect give_role(bank.admin, cy, "committee").status() == 200
    expect reinstate(bank.chair, w).status() == 200
  })
}

test "only an ended waiver is reinstated, and only on the day of its end" with scenarios {
  with_server(() => {
    bank = cards_bank()
    (w, pending, withdrawn) = (bank.grant_mfa(), bank.file(on_cards()), bank.file(on_cards()))
    expect withdraw_as(bank.requester, withdrawn).status() == 200
    for id in [w, pending, withdrawn] {
      for client in [bank.requester, bank.tester, bank.chair, bank.admin] {
        expect refusal(reinstate(client, id)) == "409 not_ended"
      }
    }

    expect reinstate(bank.requester, "nothing").status() == 404

    expect bank.end(w).status() == 200
    advance_days(1)
    expect refusal(reinstate(bank.requester, w)) == "409 too_late"
    expect reinstate(bank.chair, w).status() == 403
    shown = bank.admin.get("/waivers/{w}")
    expect shown.text_at("status") == "ended" and shown.json_at("waived") == dates(0, 0)
    expect shown.json_at("reinstatements") == "[]"
  })
}

test "a reinstated waiver can be ended and reinstated again" with scenarios {
  with_server(() => {
    bank = cards_bank()
    w = bank.grant_mfa(first: 10)
    expect not bank.end(w).contains("waived")
    once = reinstate(bank.requester, w)
    expect once.text_at("status") == "scheduled" and once.json_at("waived") == dates(10, 59)

    advance_days(12)
    expect end_as(bank.chair, w).int_at("reinstatements.size") == 1
    expect reinstate(bank.requester, w).status() == 403
    twice = reinstate(bank.chair, w)
    expect twice.text_at("status") == "in_force" and twice.json_at("waived") == dates(10, 59)
    expect twice.int_at("reinstatements.size") == 2
    for at, name in ["ann", "cy"] {
      expect twice.text_at("reinstatements.{at}.ended.name") == name
      expect twice.text_at("reinstatements.{at}.reinstated.name") == name
    }
  })
}

test "an end that's repeated with its key doesn't end a reinstated waiver" with scenarios {
  with_server(() => {
    bank = cards_bank()
    w = bank.grant_mfa()
    with_key = bank.requester.with_header("idempotency-key", "key")
    ended = end_as(with_key, w)
    expect ended.text_at("status") == "ended"
    expect reinstate(bank.requester, w).status() == 200

    repeated = end_as(with_key, w)
    expect repeated.status() == 200 and repeated.body == ended.body
    expect bank.status(w) == "in_force"
  })
}

test "other waivers, exposure and the tests that are due follow a reinstatement" with scenarios {
  with_server(() => {
    bank = cards_bank()
    w = bank.grant_mfa()
    x = bank.grant(on_cards("review", 50, 69, [["mfa"]]))
    bank.set_control("alerts", pass_days: 10)
    exposure = "/exposure?first_day={date(1)}&last_day={date(69)}"
    expect bank.end(w).status() == 200
    expect bank.footing(x).json_at("in_force") == spans([(50, 69)])
    expect bank.admin.get(exposure).int_at("departments.0.peak.risk") == 10
    expect bank.tests_due() == "[]"

    expect reinstate(bank.requester, w).status() == 200
    expect bank.footing(x).json_at("suspended") == spans([(50, 59)])
    expect bank.footing(x).json_at("in_force") == spans([(60, 69)])
    expect bank.admin.get(exposure).json_at("departments.0.peak") == peak_of(40, 50)
    expect bank.tests_due() == list_of([due_test("alerts", 5, "stale", [(w, 5)])])
  })
}

test "a waiver that was approved since the end can suspend a reinstated one" with scenarios {
  with_server(() => {
    bank = cards_bank()
    w = bank.grant_mfa()
    expect bank.end(w).status() == 200
    _ = bank.grant(on_cards("alerts", 10, 19, [["review"]]))
    expect reinstate(bank.requester, w).status() == 200
    expect bank.footing(w).json_at("in_force") == spans([(0, 9), (20, 59)])
    expect bank.footing(w).json_at("suspended") == spans([(10, 19)])
  })
}

test "so can a test that has failed since the end" with scenarios {
  with_server(() => {
    bank = cards_bank()
    w = bank.grant_mfa()
    expect bank.end(w).status() == 200
    expect bank.record("alerts", "cards", 0, false).status() == 201
    bank.pass("alerts", 0)
    expect reinstate(bank.requester, w).text_at("status") == "suspended"
    expect bank.footing(w).json_at("suspended") == spans([(0, 0)])
    expect bank.footing(w).json_at("in_force") == spans([(1, 59)])
  })
}

test "a waiver that's suspended on all its days can be reinstated" with scenarios {
  with_server(() => {
    bank = cards_bank()
    w = bank.grant_mfa()
    expect bank.record("alerts", "cards", 0, false).status() == 201
    expect bank.end(w).status() == 200
    back = reinstate(bank.requester, w)
    expect back.status() == 200 and back.text_at("status") == "suspended"
    expect bank.footing(w).json_at("suspended") == spans([(0, 59)])
  })
}

test "so can one that the committee left in a circle" with scenarios {
  with_server(() => {
    bank = cards_bank()
    bank.pass("logs", -5)
    a = bank.grant(on_cards("mfa", 10, 19, [["alerts"], ["logs"]]))
    b = bank.grant(on_cards("alerts", 10, 19, [["mfa"], ["logs"]]))
    _ = bank.grant(on_cards("logs", 12, 14, [["review"]]))
    before = bank.admin.get("/circles")
    expect before.json_at("circles.0.waivers") == "[\"{a}\",\"{b}\"]"
    expect before.json_at("circles.0.days") == spans([(12, 14)])

    expect bank.end(a).status() == 200
    expect reinstate(bank.requester, a).status() == 200
    expect bank.admin.get("/circles").body == before.body
  })
}

// ## The rules that an end doesn't get around

test "ending and reinstating doesn't get around the maximum duration" with scenarios {
  with_server(() => {
    bank = cards_bank()
    w = bank.grant_mfa()
    expect bank.end(w).status() == 200

    // This one fits beside it, until the maximum is tightened.
    renewal = bank.grant(on_cards(first: 60, last: 89))
    bank.set_control("mfa", max_days: 89)
    ended = bank.admin.get("/waivers/{w}").body
    expect refusal(reinstate(bank.requester, w)) == "409 too_long"
    expect bank.admin.get("/waivers/{w}").body == ended

    // Either of the two can be had, but never both.
    renewal_ended = bank.end(renewal)
    expect renewal_ended.status() == 200
    expect reinstate(bank.requester, w).status() == 200
    expect refusal(reinstate(bank.requester, renewal)) == "409 too_long"
    expect bank.admin.get("/waivers/{renewal}").body == renewal_ended.body
  })
}

test "a waiver that was approved under a longer maximum can be reinstated" with scenarios {
  with_server(() => {
    bank = cards_bank()
    w = bank.grant_mfa()
    bank.set_control("mfa", max_days: 30)
    expect bank.end(w).status() == 200
    expect reinstate(bank.requester, w).json_at("waived") == dates(0, 59)
  })
}

test "under a tighter maximum, only the first of a run's two waivers comes back" with scenarios {
  with_server(() => {
    bank = cards_bank()
    (first, second) = (bank.grant(on_cards(last: 29)), bank.grant(on_cards(first: 30)))
    bank.set_control("mfa", max_days: 45)
    expect bank.end(first).status() == 200 and bank.end(second).status() == 200
    expect reinstate(bank.requester, first).status() == 200
    expect refusal(reinstate(bank.requester, second)) == "409 too_long"
  })
}

test "a requester can't give their ended waiver the footing that it lacks" with scenarios {
  with_server(() => {
    bank = cards_bank()
    w = bank.grant_mfa(first: 10)
    expect bank.end(w).status() == 200
    expect bank.record("alerts", "cards", 0, false).status() == 201

    expect refusal(bank.with_ann_testing().record("alerts", "cards", 0, true)) == "403 own_waiver"
    expect reinstate(bank.requester, w).text_at("status") == "scheduled"
    expect bank.footing(w).json_at("suspended") == spans([(10, 59)])
    bank.pass("alerts", 0)
    expect bank.footing(w).json_at("in_force") == spans([(10, 59)])
  })
}

// ## Races and failures

test "an end is taken back once, even by two calls at the same time" with scenarios {
  with_server(() => {
    bank = cards_bank()
    w = bank.grant_mfa()
    expect bank.end(w).status() == 200
    statuses =
      simulate(only: [], () => tasks.map_index(2, _ => reinstate(bank.requester, w).status()))
    expect statuses.sorted() == [200, 409]
    expect bank.admin.get("/waivers/{w}").int_at("reinstatements.size") == 1
  })
}

test "a reinstatement that runs past midnight goes by the day that it's saved on" with scenarios {
  head_start = each(0ms, 500ms)
  with_server(() => {
    bank = cards_bank()
    w = bank.grant_mfa()
    expect bank.end(w).status() == 200
    scenarios.move_clock(time.date(Clock.now() + 24h).start_of_day() - Clock.now() - 1s)
    replies = simulate(only: [], () => tasks.map_index(2, turn => {
      if turn == 0 { return some(reinstate(bank.requester, w)) }
      if head_start > 0ms { scenarios.wait(head_start) }
      scenarios.move_clock(2s)
      none
    }))

    reply = replies[0] else panic("the first task reinstates")
    if reply.status() == 200 {
      expect reply.text_at("reinstatements.0.reinstated.at").starts_with(date(0))
    } else {
      expect refusal(reply) == "409 too_late"
    }
  })
}

test "whatever fails, a reinstatement is saved together with its record" with scenarios {
  set_time_limit(5m)
  with_server(() => {
    bank = cards_bank()
    w = bank.grant_mfa()
    expect bank.end(w).status() == 200
    reply = simulate(() => reinstate(bank.requester, w))

    shown = bank.admin.get("/waivers/{w}")
    count = shown.int_at("reinstatements.size")
    if reply.end is :status(200) { expect count == 1 }
    expect shown.text_at("status") == if count == 1 { "in_force" } else { "ended" }
  })
}
