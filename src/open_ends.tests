// Judging a request while an end could still be taken back.
import json
import tasks
import server/scenarios { kill, start }
import ./scenes {
  Ask, advance_days, cards_bank, date, end_as, on_cards, refusal, reinstate, spans, with_server,
}

test "an assessment counts a waiver whose end is open, and the reports don't" with scenarios {
  with_server(() => {
    bank = cards_bank()
    w = bank.grant_mfa()
    expect bank.end(w).status() == 200
    v = bank.file(Ask { ..on_cards("alerts", 10, 19, [["review"]]), risk: 30 })

    shown = bank.assess(v)
    expect shown.int_at("exposure.0.now.risk") == 30
    expect shown.int_at("exposure.0.if_approved.risk") == 60
    expect shown.json_at("open_ends") == json.encode([copy w])
    expect shown.json_at("objections") == "[]"
    expect shown.int_at("undermines.size") == 1 and shown.text_at("undermines.0.waiver") == w
    expect shown.json_at("undermines.0.suspended") == spans([(10, 19)])
    report = bank.admin.get("/exposure?first_day={date(10)}&last_day={date(19)}")
    expect report.int_at("departments.0.peak.risk") == 0

    advance_days(1)
    later = bank.assess(v)
    expect later.json_at("open_ends") == "[]" and later.json_at("undermines") == "[]"
    expect later.int_at("exposure.0.now.risk") == 0
    expect later.int_at("exposure.0.if_approved.risk") == 30
  })
}

test "an end gives a request neither footing nor room until it's final" with scenarios {
  with_server(() => {
    bank = cards_bank()
    w = bank.grant_mfa()
    expect bank.end(w).status() == 200
    x = bank.file(on_cards("review", 10, 19, [["mfa"]]))
    y = bank.file(on_cards(first: 60, last: 99))
    expect refusal(bank.approve(x)) == "409 no_footing"
    expect refusal(bank.approve(y)) == "409 too_long"

    expect end_as(bank.chair, w).status() == 200
    expect bank.assess(x).json_at("open_ends") == "[]"
    for id in [copy x, y] {
      expect bank.approve(id).text_at("waiver.status") == "scheduled"
    }

    expect bank.footing(x).json_at("in_force") == spans([(10, 19)])
  })
}

// Tries each request that the waiver of `grant_mfa` rules out, with the objection to it.
fn ruled_out() -> (Ask, Str) {
  each(
    (on_cards(first: 60, last: 119), "too_long"),
    (on_cards("alerts", 10, 19, [["mfa"]]), "circle"),
  )
}

test "a vote leaves room for the waiver whose end is open" with scenarios {
  (ask, code) = ruled_out()
  with_server(() => {
    bank = cards_bank()
    w = bank.grant_mfa()
    expect bank.end(w).status() == 200
    expect refusal(bank.approve(bank.file(ask))) == "409 {code}"
    expect reinstate(bank.requester, w).status() == 200
  })
}

test "when a reinstatement races a vote that it rules out, the vote loses" with scenarios {
  (ask, code) = ruled_out()
  with_server(() => {
    bank = cards_bank()
    w = bank.grant_mfa()
    expect bank.end(w).status() == 200
    other = bank.file(ask)
    replies = simulate(only: [], () => tasks.map_index(2, turn => {
      if turn == 0 { reinstate(bank.requester, w) } else { bank.approve(other) }
    }))

    expect replies[0].status() == 200 and refusal(replies[1]) == "409 {code}"
  })
}

test "an end doesn't clear a circle until its day is over" with scenarios {
  with_server(() => {
    bank = cards_bank()
    bank.pass("logs", -5)
    l = bank.grant(on_cards("logs", 0, 59, [["review"]]))
    _ = bank.grant(on_cards("mfa", 10, 19, [["alerts"], ["logs"]]))
    b = bank.file(on_cards("alerts", 10, 19, [["mfa"], ["logs"]]))
    expect bank.end(l).status() == 200
    expect refusal(bank.approve(b)) == "409 circle"
    advance_days(1)
    expect bank.approve(b).status() == 200
  })
}

test "an assessment lists every open end in order, whatever it waives" with scenarios {
  with_server(() => {
    bank = cards_bank()
    yesterdays = bank.grant_mfa()
    expect bank.end(yesterdays).status() == 200
    advance_days(1)
    ids = [1, 5, 9, 1].map(first => bank.grant_mfa(first))
    v = bank.file(on_cards("logs", 70, 79, [["review"]]))
    expect end_as(bank.chair, ids[2]).status() == 200
    for at in [3, 1, 0] { expect bank.end(ids[at]).status() == 200 }
    expect end_as(bank.chair, ids[3]).status() == 200

    kill()
    start([])
    expect bank.assess(v).json_at("open_ends") == json.encode(ids[..3].sorted())
    expect reinstate(bank.requester, ids[1]).status() == 200
    expect bank.assess(v).json_at("open_ends") == json.encode([copy ids[0], copy ids[2]])
  })
}
