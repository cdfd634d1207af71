import tasks
import time
import server/scenarios
import ./scenes {
  Ask, advance_days, cards_bank, cast, give_role, healthy_bank, hire, on_cards, refusal, spans,
  with_server, withdraw_as,
}

test "two of three members approve, and then the voting is closed" with scenarios {
  with_server(() => {
    bank = healthy_bank()
    (di, ed) = (hire(bank.admin, "di", "committee"), hire(bank.admin, "ed", "committee"))
    id = bank.file(Ask {})
    for _ in 0..2 {
      expect bank.approve(id).text_at("waiver.status") == "pending"
    }

    expect cast(di.client, id, "reject").text_at("waiver.status") == "pending"
    expect cast(di.client, id, "approve").text_at("waiver.status") == "in_force"
    expect refusal(cast(ed.client, id, "reject")) == "409 not_pending"

    expect give_role(bank.admin, di.id, "outsider").status() == 200
    votes = bank.tester.get("/waivers/{id}/votes")
    expect votes.json_at("tally") == `{"voters":3,"approve":2,"reject":0}`
    expect votes.int_at("votes.size") == 2
  })
}

test "a tie rejects" with scenarios {
  with_server(() => {
    bank = healthy_bank()
    di = hire(bank.admin, "di", "committee").client
    id = bank.file(Ask {})
    expect bank.approve(id).text_at("waiver.status") == "pending"
    expect cast(di, id, "reject").text_at("waiver.status") == "rejected"
  })
}

test "only the committee votes, and not on their own or a lapsed request" with scenarios {
  with_server(() => {
    bank = healthy_bank()
    id = bank.file(Ask {})
    for client in [bank.admin, bank.tester] { expect cast(client, id, "approve").status() == 403 }

    own = bank.chair.post("/waivers", Ask {}.body()).text_at("id")
    expect refusal(bank.approve(own)) == "403 own_request"

    advance_days(10)
    expect refusal(bank.approve(id)) == "409 not_pending"
  })
}

test "the vote of someone who has left the committee doesn't count" with scenarios {
  with_server(() => {
    bank = healthy_bank()
    di = hire(bank.admin, "di", "committee")
    _ = hire(bank.admin, "ed", "committee")
    id = bank.file(Ask {})
    expect cast(di.client, id, "approve").status() == 200
    expect give_role(bank.admin, di.id, "requester").status() == 200
    expect bank.approve(id).json_at("tally") == `{"voters":2,"approve":1,"reject":0}`
    expect bank.status(id) == "pending"
  })
}

test "a new vote replaces a member's earlier one, and only a vote decides" with scenarios {
  with_server(() => {
    bank = cards_bank()
    (di, ed) = (hire(bank.admin, "di", "committee"), hire(bank.admin, "ed", "committee"))
    id = bank.file(on_cards())
    path: Text = "/waivers/{id}/votes"
    expect di.client.post(path, `{"choice":"reject","note":"unsafe"}`).status() == 200
    expect bank.admin.get(path).text_at("votes.0.note") == "unsafe"

    expect cast(di.client, id, "approve").status() == 200
    changed = bank.admin.get(path)
    expect changed.int_at("votes.size") == 1
    expect changed.text_at("votes.0.choice") == "approve" and changed.text_at("votes.0.note") == ""

    // This leaves Cy's vote as a majority, beside Di's that no longer counts.
    expect give_role(bank.admin, di.id, "requester").status() == 200
    expect bank.approve(id).status() == 200
    expect give_role(bank.admin, ed.id, "requester").status() == 200
    expect bank.status(id) == "pending"
    left = bank.admin.get(path)
    expect left.int_at("votes.size") == 2
    expect left.json_at("tally") == `{"voters":1,"approve":1,"reject":0}`
    expect bank.approve(id).text_at("waiver.status") == "in_force"
  })
}

test "when a vote and a withdrawal race, only one of them happens" with scenarios {
  with_server(() => {
    bank = healthy_bank()
    id = bank.file(Ask {})
    statuses = simulate(only: [], () => tasks.map_index(2, turn => {
      if turn == 0 { return bank.approve(id).status() }
      withdraw_as(bank.requester, id).status()
    }))

    expect statuses == if bank.status(id) == "withdrawn" { [409, 200] } else { [200, 409] }
  })
}

test "a vote that runs past midnight is judged by the day that it's saved on" with scenarios {
  head_start = each(0ms, 500ms)
  with_server(() => {
    bank = healthy_bank()
    _ = bank.grant(Ask { control: "b", first: 1, substitutes: [["c"]] })
    id = bank.file(Ask {})  // It has its footing only today.

    // Midnight comes before the vote, in the middle of it or after it.
    scenarios.move_clock(time.date(Clock.now() + 24h).start_of_day() - Clock.now() - 1s)
    replies = simulate(only: [], () => tasks.map_index(2, turn => {
      if turn == 0 { return some(bank.approve(id)) }
      if head_start > 0ms { scenarios.wait(head_start) }
      scenarios.move_clock(2s)
      none
    }))

    reply = replies[0] else panic("the first task votes")
    if reply.status() == 200 {
      expect bank.footing(id).json_at("in_force") == spans([(0, 0)])
    } else {
      expect refusal(reply) == "409 no_footing"
    }
  })
}
