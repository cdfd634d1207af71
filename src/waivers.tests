import server/scenarios
import ./scenes {
  Ask, advance_days, cards_bank, date, dates, end_as, healthy_bank, on_cards, refusal,
  untested_bank, with_server, withdraw_as,
}

fn ids_in(page: scenarios.Reply) -> List<Text> {
  List.filled_by(page.int_at("items.size"), at => page.text_at("items.{at}.id"))
}

test "a request is saved as it was made" with scenarios {
  with_server(() => {
    bank = untested_bank()
    id = bank.file(Ask { systems: ["app", "fx"], first: 2, substitutes: [["b", "c"], ["d"]] })
    shown = bank.tester.get("/waivers/{id}")
    expect shown.text_at("status") == "pending" and shown.text_at("requested.name") == "ann"
    expect shown.text_at("first_day") == date(2) and shown.text_at("last_day") == date(9)
    expect shown.json_at("systems") == `["app","fx"]`
    expect shown.json_at("substitutes") == `[["b","c"],["d"]]`
    expect shown.json_at("reinstatements") == "[]"
    expect bank.tester.get("/waivers/nothing").status() == 404
  })
}

test "a request that makes no sense is refused, with the field at fault" with scenarios {
  with_server(() => {
    bank = untested_bank()
    for (ask, field) in [
      (Ask { first: -1 }, "first_day"),
      (Ask { first: 5, last: 4 }, "last_day"),
      (Ask { control: "z" }, "control"),
      (Ask { systems: [] }, "systems"),
      (Ask { systems: ["app", "z"] }, "systems"),
      (Ask { systems: ["app", "app"] }, "systems"),
      (Ask { risk: 0 }, "risk"),
      (Ask { risk: 101 }, "risk"),
      (Ask { substitutes: [] }, "substitutes"),
      (Ask { substitutes: [["b"], []] }, "substitutes[1]"),
      (Ask { substitutes: [["b"], ["z"]] }, "substitutes"),
      (Ask { substitutes: [["b"], ["c", "a"]] }, "substitutes"),
    ] {
      refused = bank.ask(ask)
      expect refused.status() == 400 and refused.text_at("field") == field
    }

    expect bank.admin.get("/waivers").int_at("items.size") == 0
  })
}

test "a request may have the longest title and reason and the most sets, and no more"
    with scenarios {
  with_server(() => {
    bank = cards_bank()
    largest = Ask {
      ..on_cards(last: 9),
      title: "é".repeat(100),
      reason: "r".repeat(4_000),
      substitutes: List.filled(8, ["alerts"]),
    }

    filed = bank.ask(largest)
    expect filed.status() == 201
    for (ask, field) in [
      (Ask { ..copy largest, title: largest.title + "t" }, "title"),
      (Ask { ..copy largest, reason: "r".repeat(4_001) }, "reason"),
      (Ask { ..copy largest, substitutes: List.filled(9, ["alerts"]) }, "substitutes"),
    ] {
      refused = bank.ask(ask)
      expect refused.status() == 400 and refused.text_at("field") == field
    }

    expect ids_in(bank.admin.get("/waivers")) == [filed.text_at("id")]
  })
}

test "everyone with a role may file a request, except a tester" with scenarios {
  with_server(() => {
    bank = untested_bank()
    expect bank.tester.post("/waivers", Ask {}.body()).status() == 403
    expect bank.admin.get("/waivers").int_at("items.size") == 0
    for client in [bank.requester, bank.chair, bank.admin] {
      expect client.post("/waivers", Ask {}.body()).status() == 201
    }
  })
}

test "a requester who becomes a tester may still withdraw or end their own" with scenarios {
  with_server(() => {
    bank = healthy_bank()
    (pending, running) = (bank.file(Ask {}), bank.grant(Ask {}))
    bank.make_requester_a("tester")
    expect bank.ask(Ask {}).status() == 403
    expect withdraw_as(bank.requester, pending).text_at("status") == "withdrawn"
    expect bank.end(running).text_at("status") == "ended"
  })
}

test "only its requester withdraws a request, and only once" with scenarios {
  with_server(() => {
    bank = untested_bank()
    id = bank.file(Ask {})
    expect withdraw_as(bank.admin, id).status() == 403
    expect withdraw_as(bank.requester, id).text_at("status") == "withdrawn"
    expect refusal(withdraw_as(bank.requester, id)) == "409 not_pending"
  })
}

test "a request lapses after its last day, and the list can be narrowed by status" with scenarios {
  with_server(() => {
    bank = untested_bank()
    (short, long) = (bank.file(Ask { last: 1 }), bank.file(Ask { last: 2 }))
    advance_days(2)
    for (status, id) in [("lapsed", short), ("pending", long)] {
      listed = bank.admin.get("/waivers?status={status}")
      expect listed.int_at("items.size") == 1 and listed.text_at("items.0.id") == id
    }
  })
}

test "the latest request is listed first, and a new one doesn't shift the next page"
    with scenarios {
  with_server(() => {
    bank = cards_bank()
    (p, q, r) = (bank.file(on_cards()), bank.file(on_cards()), bank.file(on_cards()))
    first = bank.requester.get("/waivers?limit=2")
    expect ids_in(first) == [r, q]

    _ = bank.file(on_cards())
    second = bank.requester.get("/waivers?limit=2&cursor={first.text_at("next")}")
    expect ids_in(second) == [p] and second.json_at("next") == "null"
    for query in ["limit=0", "limit=201", "status=open"] {
      expect bank.requester.get("/waivers?{query}").status() == 400
    }
  })
}

test "a waiver runs from its first day through its last" with scenarios {
  with_server(() => {
    bank = healthy_bank()
    id = bank.grant(Ask { first: 1, last: 2 })
    for status in ["scheduled", "in_force", "in_force", "expired"] {
      expect bank.status(id) == status
      advance_days(1)
    }

    expect refusal(bank.end(id)) == "409 not_running"
  })
}

test "a late approval doesn't reach back, and an early end keeps its own day" with scenarios {
  with_server(() => {
    bank = healthy_bank()
    id = bank.file(Ask {})
    expect refusal(bank.end(id)) == "409 not_running"
    advance_days(3)
    expect bank.approve(id).json_at("waiver.waived") == dates(3, 9)

    advance_days(2)
    expect end_as(bank.tester, id).status() == 403
    ended = end_as(bank.chair, id)
    expect ended.text_at("status") == "ended" and ended.text_at("ended.name") == "cy"
    expect ended.json_at("waived") == dates(3, 5)
    expect refusal(bank.end(id)) == "409 not_running"
  })
}

test "a waiver that's ended before it starts waives nothing" with scenarios {
  with_server(() => {
    bank = healthy_bank()
    ended = bank.end(bank.grant(Ask { first: 1 }))
    expect ended.text_at("status") == "ended" and not ended.contains("waived")
  })
}
