// A vote has to get through while others are writing, even if its search for circles takes longer
// than the second that a change usually gets. So does a reinstatement among the same waivers.
import error
import settings
import tasks
import web
import ./support/built {
  add_control, add_system, approve, ask, end, hire, record, reinstate, sign_in, start, stop,
}

const waiver_count = 1_000

fn main() {
  url = settings.url("URL") else panic("URL isn't set")
  server = start()
  (_, admin) = sign_in(url, "/login", "root")
  var tester = hire(url, admin, "tester"), member = hire(url, admin, "committee")

  // They wait as long as those routes may take. Two searches can pass a client's usual 10 s.
  tester.timeout = 60s
  member.timeout = 60s

  add_system(admin, "app")
  for control in ["a", "b", "c", "fallback", "unrelated"] {
    add_control(admin, control)
    record(tester, control, "app", true)
  }

  // These all fall into circles when their fallback fails, and each ends on a different day.
  for at in 0..waiver_count {
    (control, other) = if at % 2 == 0 { ("a", "b") } else { ("b", "a") }
    approve(member, ask(admin, control, ["app"], [[other], ["fallback"]], at))
  }

  record(tester, "fallback", "app", false)

  // This one leans on them, and has its footing once they're over.
  id = ask(admin, "c", ["app"], [["a"]], waiver_count + 5)
  amid_writes(tester, () => approve(member, id))
  end(member, id)
  amid_writes(tester, () => reinstate(member, id))
  stop(server)
}

fn amid_writes(tester: web.Client, call: concurrent fn() fails error.Error) {
  _ = tasks.map_index(2, turn => {
    if turn == 0 { return call() }
    for _ in 0..5 {
      _ = tasks.sleep(100ms)
      record(tester, "unrelated", "app", true)
    }
  })
}
