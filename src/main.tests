// Tests of the server as a whole: who may call what, and what survives a failure.
import json
import tasks
import server/access_test { Customer }
import server/request_search
import server/scenarios { Reply, anonymous }
import server/two_worlds
import ./scenes {
  Ask, Bank, ControlBody, cast, end_as, healthy_bank, hire, put_control, reinstate, sign_up,
  signed_in, with_server, withdraw_as,
}

fn ask_with_key(bank: Bank, key: Int) -> Reply {
  bank.requester.with_header("idempotency-key", "key-{key}").post("/waivers", Ask {}.body())
}

test "whatever fails, an acknowledged request is kept and a retry doesn't file it twice"
    with scenarios {
  set_time_limit(5m)
  with_server(() => {
    bank = healthy_bank()
    replies = simulate(() => tasks.map_index(2, key => ask_with_key(bank, key)))
    for reply in replies {
      if reply.end is :status(201) { expect bank.status(reply.text_at("id")) == "pending" }
    }

    for key in 0..2 { expect ask_with_key(bank, key).status() == 201 }
    expect bank.admin.get("/waivers").int_at("items.size") == 2
  })
}

test "whatever fails, a vote is saved together with its decision and all that follows"
    with scenarios {
  set_time_limit(5m)
  with_server(() => {
    bank = healthy_bank()
    leaning = bank.grant(Ask {})
    id = bank.file(Ask { control: "b", substitutes: [["c"]] })
    reply = simulate(() => bank.approve(id))

    has_voted = bank.admin.get("/waivers/{id}/votes").int_at("votes.size") == 1
    if reply.end is :status(200) { expect has_voted }
    expect [bank.status(id), bank.status(leaning)]
      == if has_voted { ["in_force", "suspended"] } else { ["pending", "in_force"] }
  })
}

fn with_committee(scene: fn()) {
  with_server(() => {
    _ = hire(signed_in("root"), "cy", "committee")
    scene()
  })
}

// Takes some waivers through each stage, so that the next two tests have a working request for
// every route. All of a bank's people share its data, so a "customer" is just a group of them.
fn set_up_people(name: Str) -> Customer {
  admin = signed_in("root")
  (one, two, three) = ("{name}-one", "{name}-two", "{name}-three")
  systems: List<Text> = ["{name}-app", "{name}-cards"]
  for control in [one, two, three] {
    _ = put_control(admin, control, ControlBody { title: name, max_days: 12 })
  }

  tester = hire(admin, "{name}-tester", "tester").client
  for system in systems {
    body = json.object().put("title", name).put("department", name).finish()
    _ = admin.put("/systems/{system}", body)
    _ = tester.post("/systems/{system}/controls/{two}/tests", `{"passed":true}`)
  }

  requester = hire(admin, name, "requester").client
  member = signed_in("cy")
  ask = Ask { title: name, control: one, systems, substitutes: [[two], [two, three]] }
  ids = List.filled_by(5, _ => requester.post("/waivers", ask.body()).text_at("id"))
  _ = requester.post("/waivers", Ask { ..ask, control: two, substitutes: [[one]] }.body())
  for id in ids[..2] { _ = cast(member, id, "approve") }
  _ = cast(member, ids[2], "reject")
  _ = (end_as(requester, ids[0]), reinstate(requester, ids[0]), end_as(requester, ids[0]))
  _ = withdraw_as(requester, ids[3])

  passwords =
    json.object().put("old_password", "{name}-spare password").put("password", "a better one")
  _ = sign_up("{name}-spare").put("/password", passwords.finish())

  outsider = sign_up("{name}-outsider")
  Customer {
    people: [requester, member, tester, outsider],
    staff: [admin],
    staff_only: ["PUT /controls/:id", "PUT /systems/:id", "PUT /people/:id/role"],
    refused: [
      (outsider, "/* except /join /login /logout /password /healthz"),
      (requester, "POST /waivers/:id/votes"),
      (tester, "POST /waivers/:id/votes"),
      (tester, "POST /waivers"),
      (requester, "POST /systems/*"),
      (member, "POST /systems/*"),
    ],
  }
}

test "each route refuses those who may not use it" with scenarios {
  set_time_limit(5m)
  access_test.run(with_committee, set_up_people, [:shared("/*")])
}

// This fails if a generated request breaks a stored rule, causes a panic or gets a 500.
test "no sequence of requests breaks a rule" (seed: request_search.Seed) with scenarios {
  set_time_limit(5m)
  request_search.run(with_committee, seed, set_up_people)
}

test "an outsider can't tell what the bank has done" with scenarios {
  set_time_limit(5m)
  two_worlds.run(with_server, worlds => {
    bank = healthy_bank()
    outsiders = [sign_up("eve"), anonymous()]
    _ = worlds.secretly(owner: bank.requester, outsiders, () => {
      filed = bank.ask(Ask {})
      id = filed.text_at("id")
      _ = (bank.approve(id), bank.end(id), reinstate(bank.requester, id))
      _ = bank.record("b", "app", 0, false)
      filed
    })
  })
}
