// Making an end final.
import random
import tasks
import server/scenarios { kill, start }
import ./scenes {
  Ask, advance_days, cards_bank, dates, end_as, give_role, healthy_bank, hire, refusal, reinstate,
  with_server,
}

test "a member makes a requester's end final, and then nobody can take it back" with scenarios {
  with_server(() => {
    bank = cards_bank()
    w = bank.grant_mfa()
    ended = bank.end(w)
    expect ended.status() == 200 and not ended.contains("end_confirmed")
    expect refusal(bank.end(w)) == "409 not_running"
    expect end_as(bank.admin, w).status() == 403

    scenarios.wait(1m)
    final = end_as(bank.chair, w)
    expect final.status() == 200 and final.text_at("status") == "ended"
    expect final.json_at("waived") == dates(0, 0)
    expect final.json_at("ended") == ended.json_at("ended")
    expect final.text_at("end_confirmed.name") == "cy"
    expect final.text_at("end_confirmed.at") > ended.text_at("ended.at")

    kill()
    start([])
    expect refusal(reinstate(bank.requester, w)) == "409 too_late"
    expect reinstate(bank.chair, w).status() == 403
    expect refusal(end_as(bank.chair, w)) == "409 not_running"
    expect bank.admin.get("/waivers/{w}").body == final.body
  })
}

test "an end isn't made final by its author, by a requester or on a later day" with scenarios {
  with_server(() => {
    bank = cards_bank()
    w = bank.grant_mfa()
    expect end_as(bank.chair, w).status() == 200
    for client in [bank.chair, bank.requester] {
      expect refusal(end_as(client, w)) == "409 not_running"
    }

    expect reinstate(bank.chair, w).status() == 200

    expect bank.end(w).status() == 200
    advance_days(1)
    expect refusal(end_as(bank.chair, w)) == "409 not_running"
    expect not bank.admin.get("/waivers/{w}").contains("end_confirmed")
  })
}

test "any other member makes a member's end final, whatever its author is by then" with scenarios {
  role = each("committee", "requester", "outsider")
  with_server(() => {
    bank = cards_bank()
    w = bank.grant_mfa()
    cy = end_as(bank.chair, w).text_at("ended.id")
    (di, ed) = (hire(bank.admin, "di", "committee"), hire(bank.admin, "ed", "committee"))
    expect give_role(bank.admin, cy, role).status() == 200
    expect end_as(di.client, w).text_at("end_confirmed.id") == di.id
    expect refusal(end_as(ed.client, w)) == "409 not_running"

    expect give_role(bank.admin, cy, "committee").status() == 200
    expect refusal(reinstate(bank.chair, w)) == "409 too_late"
  })
}

test "a final end that waives no day doesn't stop its requester's pass" with scenarios {
  with_server(() => {
    bank = cards_bank()
    w = bank.grant_mfa(first: 10)
    expect bank.end(w).status() == 200
    ann = bank.with_ann_testing()
    expect refusal(ann.record("alerts", "cards", 0, true)) == "403 own_waiver"
    expect end_as(bank.chair, w).status() == 200
    ann.pass("alerts", 0)
  })
}

test "a member's end sticks, whichever way its race with a reinstatement goes" with scenarios {
  with_server(() => {
    bank = cards_bank()
    w = bank.grant_mfa()
    expect bank.end(w).status() == 200
    replies = simulate(only: [], () => tasks.map_index(2, turn => {
      if turn == 0 { reinstate(bank.requester, w) } else { end_as(bank.chair, w) }
    }))

    was_too_late = replies[0].status() != 200
    expect replies[1].text_at(if was_too_late { "end_confirmed.name" } else { "ended.name" })
      == "cy"
    expect reinstate(bank.requester, w).status() == if was_too_late { 409 } else { 403 }
    expect bank.status(w) == "ended"
  })
}

// This goes by what each member asked for, whatever reply they got.
test "once a member has ended a waiver, nobody else brings it back" (seed: u64) with scenarios {
  set_time_limit(5m)
  with_server(() => {
    bank = healthy_bank()
    people = List.filled_by(3, at => hire(bank.admin, "person-{at}", "requester"))
    ids = List.filled_by(10, at => {
      id = people[0].client.post("/waivers", Ask { first: at, last: 29 }.body()).text_at("id")
      expect bank.approve(id).status() == 200
      id
    })

    var rng = random.new(seed), members = Set<Int>()
    for id in ids {
      var wanted_over_by = Set<Int>()
      for _ in 0..16 {
        at = rng.below(people.size)
        person = people[at]
        match rng.below(8) {
          0 => {
            role = if rng.below(3) > 0 { "committee" } else { "requester" }
            expect give_role(bank.admin, person.id, role).status() == 200
            _ = if role == "committee" { members.add(at) } else { members.swap_remove(at) }
          }
          1..=3 => {
            _ = end_as(person.client, id)
            if members.has(at) { wanted_over_by.add(at) }
          }
          else => if reinstate(person.client, id).status() == 200 {
            expect wanted_over_by.all(member => member == at)
            wanted_over_by = Set()
          }
        }

        if not wanted_over_by.is_empty() { expect bank.status(id) == "ended" }
      }

      advance_days(rng.below(2))
    }
  })
}
