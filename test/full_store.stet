// Even after a requester has filled the server's memory, every write that makes the bank safer has
// to be saved: a failed test with any note, an end, a withdrawal and an admin's removal.
import error
import exec
import json
import settings
import web
import ./support/built {
  add_control, add_system, approve, ask, check, end, give_role, hire, record, sign_in, start, stop,
}

const no_room = "(no room for the note)"

fn main() {
  url = settings.url("URL") else panic("URL isn't set")
  server = start([exec.Variable { name: "STET_MEMORY", value: "64M" }])
  (root, admin) = sign_in(url, "/login", "root")
  (tester, member) = (hire_longest(url, admin, "tester"), hire_longest(url, admin, "committee"))
  (requester, other_admin) = (hire_longest(url, admin, "requester"), hire(url, admin, "admin"))

  add_system(admin, "app")
  for control in ["a", "b"] { add_control(admin, control) }
  record(tester, "b", "app", true)
  roomy = "n".repeat(4_000)
  check(
    note_in(fail_with_note(tester, "a", roomy)) == roomy,
    "a note was lost with memory to spare",
  )
  ids = List.filled_by(4, _ => ask(requester, "a", ["app"], [["b"]], 9))
  for id in ids[1..] { approve(member, id) }

  fill(requester)
  _ = fail_with_note(tester, "b", "n".repeat(4_000))
  check(shown(member, ids[1]).at("status").text() == "suspended", "it isn't suspended")

  // A quote takes twice the room in a reply, which is stored if there's a key.
  for size in 0..=4_000 by 100 {
    for letter in ["n", `"`] {
      fill(requester)
      note = letter.repeat(size)
      key = "key-{size}-{letter.bytes[0]}"
      first = fail_with_note(tester, "b", note, key)
      saved = [note_in(first), note_in(fail_with_note(tester, "b", note))]
      check(size > 100 or saved.all(each => each == note), "a short note was lost")

      // Once memory is half full, the store keeps no reply of over 2,000 bytes.
      count = result_count(tester)
      again = send_failure(tester, "b", note, key)
      check(
        if first.body.size > 2_000 { again.already_done } else { again.body == first.body },
        "a repeat got another reply",
      )
      check(result_count(tester) == count, "a repeat was saved again")
    }
  }

  for (is_member, at) in [(false, 1), (true, 2), (false, 3), (true, 3)] {
    fill(requester)
    end(if is_member { member } else { requester }, ids[at])
  }

  check(shown(member, ids[3]).at("end_confirmed").at("name").text().size == 64, "it isn't final")
  fill(requester)
  _ = requester.request("/waivers/{ids[0]}/withdraw", web.Request { method: "POST" })
  give_role(other_admin, root, "outsider")
  stop(server)
}

// A name is saved with each thing that its owner does, so these have the longest.
fn hire_longest(url: Url, admin: web.Client, role: Str) -> web.Client {
  (id, person) = sign_in(url, "/join", role.pad_end(64, 'x'))
  give_role(admin, id, role)
  person
}

// Files requests until one gets 507.
fn fill(requester: web.Client) {
  for _ in 0..50_000 {
    _ = ask(requester, "a", ["app"], [["b"]], 9) catch error.Error(e) {
      return check("{e.code}" == "507", "a request failed for another reason")
    }
  }

  panic("the store didn't fill up")
}

fn shown(reader: web.Client, id: Str) -> json.Doc { json.parse(reader.get("/waivers/{id}").body) }

fn result_count(reader: web.Client) -> Int {
  json.parse(reader.get("/systems/app/controls/b/tests?limit=200").body).at("items").items().count()
}

fn note_in(reply: web.Response) -> Text { json.parse(reply.body).at("note").text() }

fn send_failure(tester: web.Client, control: Str, note: Str, key: Str?) -> web.Response {
  body = json.object().put("passed", false).put("note", note).finish()
  headers: List<(Str, Str)> = if key is some(given) { [("idempotency-key", given)] } else { [] }
  request = web.Request { method: "POST", headers, body: :json(body) }
  tester.request("/systems/app/controls/{control}/tests", request)
}

// Records a failure, which has to be saved with its whole note or with `no_room`.
fn fail_with_note(tester: web.Client, control: Str, note: Str, key: Str? = none) -> web.Response {
  reply = send_failure(tester, control, note, key)
  saved = note_in(reply)
  check(reply.status == 201 and (saved == note or saved == no_room), "the reply is wrong")
  listed = json.parse(tester.get("/systems/app/controls/{control}/tests?limit=1").body)
  check(listed.at("items").item(0).at("note").text() == saved, "the list has another note")
  reply
}
