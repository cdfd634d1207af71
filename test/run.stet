// Takes the largest request that the limits allow through the built server, and checks that its
// reinstatement and its suspension are still there after a kill. PROGRAM and URL come from the test
// runner.
import error
import exec
import json
import settings
import time
import ./support/built {
  add_largest_bank, approve, check, end, give_role, hire, max_days, record, reinstate, sign_in,
  start, stop,
}

fn main() {
  url = settings.url("URL") else panic("URL isn't set")
  var server = start()
  (root, admin) = sign_in(url, "/login", "root")
  (tester, member) = (hire(url, admin, "tester"), hire(url, admin, "committee"))

  (systems, sets) = add_largest_bank(admin, tester)

  // It starts tomorrow, so that it's still valid if midnight passes meanwhile.
  first_day = time.date(Clock.now() + 24h)
  asked = json.object()
    .put("title", "t".repeat(200))
    .put("reason", "r".repeat(4_000))
    .put("control", "mfa")
    .put("systems", systems)
    .put("first_day", first_day)
    .put("last_day", first_day.plus_days(max_days - 1) else panic("that's a date"))
    .put("risk", 100)
    .put("substitutes", sets)
  id = json.parse(admin.post("/waivers", :json(asked.finish())).body).at("id").text()

  assessment = json.parse(member.get("/waivers/{id}/assessment").body)
  check(assessment.at("exposure").item(49).at("if_approved").at("risk").int() == 100, "wrong peak")
  check(assessment.at("runs").item(49).at("length").int() == max_days, "wrong length")
  check(assessment.at("tests_due").item(3_199).at("cause").text() == "stale", "a test isn't due")
  approve(member, id)
  end(member, id)
  reinstate(member, id)
  for set in sets { record(tester, set[7], systems[49], false) }

  _ = exec.stop(server, :kill, 0s)
  server = start()
  taken_back = json.parse(member.get("/waivers/{id}").body).at("reinstatements").item(0)
  check(taken_back.at("ended").at("name").text() == "committee", "its end isn't on record")

  // Its requester is made a tester, and tries to bring it back.
  give_role(hire(url, admin, "admin"), root, "tester")
  var is_refused = false
  record(admin, sets[7][7], systems[49], true) catch error.Error(e) {
    is_refused = "{e.code}" == "403"
  }

  check(is_refused, "its requester passed a substitute")

  footing = json.parse(member.get("/waivers/{id}/footing").body)
  check(
    footing.at("suspended").item(0).at("first_day").text() == "{first_day}",
    "it isn't suspended",
  )
  due = json.parse(member.get("/tests-due?limit=200").body).at("items")
  check(due.item(7).at("cause").text() == "failed_test", "a failed test isn't due first")
  check(due.item(199).at("cause").text() == "stale", "a stale pass isn't due next")
  for path in ["waivers", "circles", "exposure"] { _ = member.get("/{path}") }
  stop(server)
}
