// A failed test has to suspend a waiver, even after its requester has filled the server's memory.
// An admin can still be removed then too.
import error
import exec
import json
import settings
import ./support/built {
  add_control, add_system, approve, ask, check, give_role, hire, record, sign_in, start, stop,
}

fn main() {
  url = settings.url("URL") else panic("URL isn't set")
  server = start([exec.Variable { name: "STET_MEMORY", value: "64M" }])
  (root, admin) = sign_in(url, "/login", "root")
  (tester, member) = (hire(url, admin, "tester"), hire(url, admin, "committee"))
  (requester, other_admin) = (hire(url, admin, "requester"), hire(url, admin, "admin"))

  add_system(admin, "app")
  for control in ["a", "b"] { add_control(admin, control) }
  record(tester, "b", "app", true)
  id = ask(requester, "a", ["app"], [["b"]], 9)
  approve(member, id)

  var is_full = false
  for _ in 0..50_000 {
    _ = ask(requester, "a", ["app"], [["b"]], 9) catch error.Error(e) {
      is_full = "{e.code}" == "507"
      break
    }
  }

  check(is_full, "the store didn't fill up")
  record(tester, "b", "app", false)
  status = json.parse(member.get("/waivers/{id}").body).at("status").text()
  check(status == "suspended", "it isn't suspended")
  give_role(other_admin, root, "outsider")
  stop(server)
}
