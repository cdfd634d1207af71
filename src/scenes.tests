// Helpers for the tests that run the real server on a simulated network, disk and clock.
import json
import server/scenarios { Reply, TestClient, anonymous, as_user }
import ./main

pub fn with_server(scene: fn()) {
  scenarios.run(main.main, settings: ["ADMIN_NAME=root", "ADMIN_PASSWORD=root password"], scene)
}

pub fn sign_up(name: Str) -> TestClient {
  as_user(name).with_login(anonymous().post("/join", "name={name}&password={name}+password", :form))
}

pub fn signed_in(name: Str) -> TestClient {
  as_user(name)
    .with_login(anonymous().post("/login", "name={name}&password={name}+password", :form))
}

pub data Person { id: Text, client: TestClient }

pub fn give_role(admin: TestClient, id: Str, role: Str) -> Reply {
  admin.put("/people/{id}/role", json.object().put("role", role).finish())
}

pub fn hire(admin: TestClient, name: Str, role: Str) -> Person {
  joined = anonymous().post("/join", "name={name}&password={name}+password", :form)
  id = joined.text_at("id")
  expect give_role(admin, id, role).text_at("role") == role
  Person { id, client: as_user(name).with_login(joined) }
}
