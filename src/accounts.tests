import tasks
import server/scenarios { TestClient, anonymous, kill, start, stored_rows }
import ./scenes {
  Ask, call_slowly, give_role, healthy_bank, hire, refusal, sign_up, signed_in, with_server,
}

test "someone sees nothing before they have a role, or after they lose it" with scenarios {
  with_server(() => {
    admin = signed_in("root")
    expect anonymous().get("/people").status() == 401
    expect sign_up("eve").get("/people").status() == 403

    ann = hire(admin, "ann", "requester")
    expect ann.client.get("/people").int_at("items.size") == 3
    expect give_role(admin, ann.id, "outsider").status() == 200
    expect ann.client.get("/people").status() == 403
  })
}

fn record_of_bank() -> List<scenarios.StoredRow> {
  stored_rows("tests") + stored_rows("waivers") + stored_rows("votes")
}

test "a write that's under way saves nothing once its caller has another role" with scenarios {
  (was, becomes) = (each(Role.requester, Role.tester, Role.committee), each(Role.all))
  with_server(() => {
    bank = healthy_bank()
    (pending, running) = (bank.file(Ask {}), bank.grant(Ask { control: "c" }))
    lee = hire(bank.admin, "lee", was.name)
    (path, body) = match was {
      :tester => ("/systems/app/controls/b/tests", Text(`{"passed":true}`))
      :requester => ("/waivers", Ask {}.body())
      else => each(
        ("/waivers/{pending}/votes", Text(`{"choice":"approve"}`)),
        ("/waivers/{running}/end", Text("\{ }")),
      )
    }

    before = record_of_bank()
    reply = call_slowly(lee.client, "POST", path, body, () => {
      expect give_role(bank.admin, lee.id, becomes.name).status() == 200
    })

    expect (record_of_bank() != before) == (becomes == was)

    // The library refuses a lower rank itself, as a request that never started.
    if becomes.rank < was.rank { expect reply.status() == 503 }
    if becomes.rank > was.rank { expect reply.status() == 403 }
  })
}

test "only an admin gives out roles" with scenarios {
  with_server(() => {
    admin = signed_in("root")
    cy = hire(admin, "cy", "committee")
    expect give_role(cy.client, cy.id, "admin").status() == 403
    expect give_role(admin, cy.id, "king").status() == 400
    expect give_role(admin, "nobody", "tester").status() == 404
  })
}

fn root() -> scenes.Person {
  id = anonymous().post("/login", "name=root&password=root+password", :form).text_at("id")
  scenes.Person { id, client: signed_in("root") }
}

fn admins_seen_by(client: TestClient) -> List<Text> {
  people = json.decode<List<PersonView>>(client.get("/people").json_at("items"))
  people.filter(person => person.role is :admin).map(person => person.name).sorted()
}

test "an admin may give another admin any role, but nobody changes their own" with scenarios {
  role = each(Role.all)
  with_server(() => {
    first = root()
    al = hire(first.client, "al", "admin")
    for admin in [first, al] {
      expect refusal(give_role(admin.client, admin.id, role.name)) == "403 outranked"
    }

    expect admins_seen_by(al.client) == ["al", "root"]
    expect give_role(al.client, first.id, role.name).text_at("role") == role.name
    expect stored_rows("committee").size == if role is :committee { 1 } else { 0 }
    expect give_role(first.client, al.id, "admin").status()
      == if role is :admin { 200 } else { 403 }
  })
}

test "an admin who is removed stays out, even after a restart under their name" with scenarios {
  with_server(() => {
    first = root()
    al = hire(first.client, "al", "admin")
    expect give_role(al.client, first.id, "outsider").status() == 200
    expect first.client.get("/waivers").status() == 403

    start(["ADMIN_NAME=root", "ADMIN_PASSWORD=root password"])
    for client in [first.client, signed_in("root")] {
      expect client.get("/waivers").status() == 403
    }

    expect admins_seen_by(al.client) == ["al"]
  })
}

test "an admin who is added by a restart can remove a stolen one" with scenarios {
  with_server(() => {
    stolen = root()
    start(["ADMIN_NAME=rescue", "ADMIN_PASSWORD=rescue password"])
    rescue = signed_in("rescue")
    expect give_role(rescue, stolen.id, "outsider").status() == 200
    expect stolen.client.get("/waivers").status() == 403
    expect admins_seen_by(rescue) == ["rescue"]
  })
}

test "of two admins who remove each other at the same moment, one remains" with scenarios {
  with_server(() => {
    first = root()
    admins = [first, hire(first.client, "al", "admin")]
    statuses = simulate(only: [], () => tasks.map_index(2, at => {
      give_role(admins[at].client, admins[1 - at].id, "outsider").status()
    }))

    expect statuses.count(status => status == 200) == 1
    winner = if statuses[0] == 200 { 0 } else { 1 }
    expect admins_seen_by(admins[winner].client) == [if winner == 0 { "root" } else { "al" }]
    expect admins[1 - winner].client.get("/waivers").status() == 403
  })
}

test "an admin who has been removed can't finish removing the other" with scenarios {
  with_server(() => {
    first = root()
    al = hire(first.client, "al", "admin")
    reply = call_slowly(al.client, "PUT", "/people/{first.id}/role", `{"role":"outsider"}`, () => {
      expect give_role(first.client, al.id, "outsider").status() == 200
    })

    expect reply.status() == 503
    expect admins_seen_by(first.client) == ["root"]
  })
}

test "people are listed in pages" with scenarios {
  with_server(() => {
    admin = signed_in("root")
    for name in ["ann", "bo"] { _ = sign_up(name) }
    first = admin.get("/people?limit=2")
    second = admin.get("/people?limit=2&cursor={first.text_at("next")}")
    expect first.int_at("items.size") == 2 and second.int_at("items.size") == 1
    expect second.json_at("next") == "null"
  })
}

test "a new password ends the old sessions" with scenarios {
  with_server(() => {
    ann = hire(signed_in("root"), "ann", "requester").client
    changed = ann.put("/password", `{"old_password":"ann password","password":"a better one"}`)
    expect ann.get("/people").status() == 401
    expect anonymous().with_login(changed).get("/people").status() == 200
  })
}

test "logging out ends only that session, and a restart doesn't bring it back" with scenarios {
  with_server(() => {
    expect anonymous().get("/healthz").status() == 200
    first = hire(signed_in("root"), "ann", "requester").client
    second = signed_in("ann")
    expect first.post("/logout", "").status() == 204
    for _ in 0..2 {
      expect first.get("/waivers").status() == 401
      expect second.get("/waivers").status() == 200
      kill()
      start([])
    }
  })
}
