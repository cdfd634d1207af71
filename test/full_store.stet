// A failed test has to suspend a waiver, even after its requester has filled the server's memory.
// An admin can still be removed then too.
import error
import exec
import json
import settings
import web
import ./support/built {
  add_control, add_system, approve, ask, check, give_role, hire, record, sign_in, start, stop,
}

fn main() {
  url = settings.url("URL") else panic("URL isn't set")
  server = start([exec.Variable { name: "STET_MEMORY", value: "64M" }])
  (root, admin) = sign_in(url, "/login", "root")
  (tester, member) = (hire(url, admin, "tester"), hire(url, admin, "committee"))
  (requester, other_admin) = (hire(url, admin, "requester"), hire(url, admin, "admin"))

  add_system(admin, "app")
  for control in ["a", "b"] { add_control(admin, control) }
  record(tester, "b", "app", true)
  roomy = "n".repeat(4_000)
  check(fail_with_note(tester, "a", roomy) == roomy, "a note was lost with memory to spare")
  id = ask(requester, "a", ["app"], [["b"]], 9)
  approve(member, id)

  var is_full = false
  for _ in 0..50_000 {
    _ = ask(requester, "a", ["app"], [["b"]], 9) catch error.Error(e) {
      is_full = "{e.code}" == "507"
      break
    }
  }

  check(is_full, "the store didn't fill up")
  _ = fail_with_note(tester, "b", "n".repeat(4_000))
  status = json.parse(member.get("/waivers/{id}").body).at("status").text()
  check(status == "suspended", "it isn't suspended")
  give_role(other_admin, root, "outsider")
  stop(server)
}

// Records a failure, and returns the note that was saved.
fn fail_with_note(tester: web.Client, control: Str, note: Str) -> Text {
  path: Url = "/systems/app/controls/{control}/tests"
  reply = tester.post(path, :json(json.object().put("passed", false).put("note", note).finish()))
  saved = json.parse(reply.body).at("note").text()
  check(reply.status == 201 and (saved == note or saved == "(no room for the note)"), "wrong reply")
  listed = json.parse(tester.get(path).body).at("items").item(0).at("note").text()
  check(listed == saved, "the list has another note")
  saved
}
