import server/scenarios { anonymous }
import ./scenes { hire, signed_in, give_role, sign_up, with_server }

test "someone sees nothing before they have a role, or after they lose it" with scenarios {
  with_server(() => {
    admin = signed_in("root")
    expect anonymous().get("/people").status() == 401
    expect sign_up("eve").get("/people").status() == 403

    ann = hire(admin, "ann", "requester")
    expect ann.client.get("/people").int_at("items.size") == 3
    expect give_role(admin, ann.id, "outsider").status() == 200
    expect ann.client.get("/people").status() == 403
  })
}

test "only an admin gives out roles" with scenarios {
  with_server(() => {
    admin = signed_in("root")
    cy = hire(admin, "cy", "committee")
    expect give_role(cy.client, cy.id, "admin").status() == 403
    expect give_role(admin, cy.id, "king").status() == 400
    expect give_role(admin, "nobody", "tester").status() == 404
  })
}

test "people are listed in pages" with scenarios {
  with_server(() => {
    admin = signed_in("root")
    for name in ["ann", "bo"] { _ = sign_up(name) }
    first = admin.get("/people?limit=2")
    second = admin.get("/people?limit=2&cursor={first.text_at("next")}")
    expect first.int_at("items.size") == 2 and second.int_at("items.size") == 1
    expect second.json_at("next") == "null"
  })
}

test "a new password ends the old sessions" with scenarios {
  with_server(() => {
    ann = hire(signed_in("root"), "ann", "requester").client
    changed = ann.put("/password", `{"old_password":"ann password","password":"a better one"}`)
    expect ann.get("/people").status() == 401
    expect anonymous().with_login(changed).get("/people").status() == 200
  })
}
