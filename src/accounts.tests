import server/scenarios { anonymous, stored_rows }
import ./scenes { Ask, call_slowly, give_role, healthy_bank, hire, sign_up, signed_in, with_server }

test "someone sees nothing before they have a role, or after they lose it" with scenarios {
  with_server(() => {
    admin = signed_in("root")
    expect anonymous().get("/people").status() == 401
    expect sign_up("eve").get("/people").status() == 403

    ann = hire(admin, "ann", "requester")
    expect ann.client.get("/people").int_at("items.size") == 3
    expect give_role(admin, ann.id, "outsider").status() == 200
    expect ann.client.get("/people").status() == 403
  })
}

fn record_of_bank() -> List<scenarios.StoredRow> {
  stored_rows("tests") + stored_rows("waivers") + stored_rows("votes")
}

test "a write that's under way saves nothing once its caller has another role" with scenarios {
  (was, becomes) = (each(Role.requester, Role.tester, Role.committee), each(Role.all))
  with_server(() => {
    bank = healthy_bank()
    (pending, running) = (bank.file(Ask {}), bank.grant(Ask { control: "c" }))
    lee = hire(bank.admin, "lee", was.name)
    (path, body) = match was {
      :tester => ("/systems/app/controls/b/tests", Text(`{"passed":true}`))
      :requester => ("/waivers", Ask {}.body())
      else => each(
        ("/waivers/{pending}/votes", Text(`{"choice":"approve"}`)),
        ("/waivers/{running}/end", Text("\{ }")),
      )
    }

    before = record_of_bank()
    reply = call_slowly(lee.client, "POST", path, body, () => {
      expect give_role(bank.admin, lee.id, becomes.name).status() == 200
    })

    expect (record_of_bank() != before) == (becomes == was)

    // The library refuses a lower rank itself, as a request that never started.
    if becomes.rank < was.rank { expect reply.status() == 503 }
    if becomes.rank > was.rank { expect reply.status() == 403 }
  })
}

test "only an admin gives out roles" with scenarios {
  with_server(() => {
    admin = signed_in("root")
    cy = hire(admin, "cy", "committee")
    expect give_role(cy.client, cy.id, "admin").status() == 403
    expect give_role(admin, cy.id, "king").status() == 400
    expect give_role(admin, "nobody", "tester").status() == 404
  })
}

test "people are listed in pages" with scenarios {
  with_server(() => {
    admin = signed_in("root")
    for name in ["ann", "bo"] { _ = sign_up(name) }
    first = admin.get("/people?limit=2")
    second = admin.get("/people?limit=2&cursor={first.text_at("next")}")
    expect first.int_at("items.size") == 2 and second.int_at("items.size") == 1
    expect second.json_at("next") == "null"
  })
}

test "a new password ends the old sessions" with scenarios {
  with_server(() => {
    ann = hire(signed_in("root"), "ann", "requester").client
    changed = ann.put("/password", `{"old_password":"ann password","password":"a better one"}`)
    expect ann.get("/people").status() == 401
    expect anonymous().with_login(changed).get("/people").status() == 200
  })
}
