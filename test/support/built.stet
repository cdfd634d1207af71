// Helpers for the scripts that run the built server. PROGRAM comes from the test runner.
import exec
import json { Json }
import settings
import tasks
import time
import unix
import web

data Login is Json { name: Text, password: Text }
data Joined is Json { id: Text, token: Text }

pub const max_days = 36_500

pub fn check(holds: Bool, problem: Literal) {
  if not holds { panic(problem) }
}

// Starts the server, and waits until it says that it's ready. `more` is added to its environment.
pub fn start(more: List<exec.Variable> = []) -> exec.Child {
  program = settings.program("PROGRAM") else panic("PROGRAM isn't set")
  options = exec.Start {
    output: :pipe,
    error: :inherit,
    overrides: exec.any_environment(),
    env: more + [
      exec.Variable { name: "ADMIN_NAME", value: "root" },
      exec.Variable { name: "ADMIN_PASSWORD", value: "a long password" },
    ],
  }

  :started(server) = exec.start(program, options) else panic("the server didn't start")
  if Exec.stream(server, :output)?.next() is none { panic("the server didn't start") }
  server
}

// `path` is /join or /login. Returns the person's id and a client that's signed in as them.
pub fn sign_in(url: Url, path: Url, name: Str) -> (Text, web.Client) {
  var api = web.Client { site: web.site(url) }
  joined = api.post_json<Joined>(path, json.encode(Login { name, password: "a long password" }))
  api.auth = web.bearer_from_secret(copy joined.token, url)
  (joined.id, api)
}

fn put(api: web.Client, path: Url, body: json.Whole) {
  _ = api.request(path, web.Request { method: "PUT", body: :json(body) })
}

pub fn give_role(admin: web.Client, id: Str, role: Str) {
  put(admin, "/people/{id}/role", json.object().put("role", role).finish())
}

pub fn hire(url: Url, admin: web.Client, role: Str) -> web.Client {
  (id, api) = sign_in(url, "/join", role)
  give_role(admin, id, role)
  api
}

pub fn record(tester: web.Client, control: Str, system: Str, passed: Bool) {
  body = json.object().put("passed", passed).finish()
  _ = tester.post("/systems/{system}/controls/{control}/tests", :json(body))
}

// The control has the largest `max_days` and `min_break_days`.
pub fn add_control(admin: web.Client, id: Str, pass_days: Int? = none) {
  var body = json.object().put("title", "t").put("max_days", max_days).put("min_break_days", 3_650)
  if pass_days is some(days) { body = body.put("pass_days", days) }
  put(admin, "/controls/{id}", body.finish())
}

// The system is a department of its own.
pub fn add_system(admin: web.Client, id: Str) {
  put(admin, "/systems/{id}", json.object().put("title", "t").put("department", id).finish())
}

// Sets up all that the largest request can name, and returns its systems and its sets of
// substitutes. Each substitute has passed on each system, and the control to waive is mfa.
pub fn add_largest_bank(admin: web.Client, tester: web.Client) -> (List<Text>, List<List<Text>>) {
  systems = List.filled_by(50, at => "system-{at}")
  sets = List.filled_by(8, set => List.filled_by(8, at => "control-{set}-{at}"))
  add_control(admin, "mfa")
  for control in sets.flat_map(set => set) { add_control(admin, control, pass_days: 3_650) }
  for system in systems {
    add_system(admin, system)
    _ = tasks.map(sets, set => for control in set { record(tester, control, system, true) })
  }

  (systems, sets)
}

// Files a request that starts today, with the longest reason, and returns its id.
pub fn ask(
  requester: web.Client,
  control: Str,
  systems: [Text],
  substitutes: [List<Text>],
  more_days: Int,
) -> Text {
  // It would be refused if midnight passed while it's sent.
  if time.date(Clock.now() + 5s) != time.date(Clock.now()) { _ = tasks.sleep(6s) }
  today = time.date(Clock.now())
  asked = json.object()
    .put("title", "t")
    .put("reason", "r".repeat(4_000))
    .put("control", control)
    .put("systems", systems)
    .put("first_day", today)
    .put("last_day", today.plus_days(more_days) else panic("that's a date"))
    .put("risk", 1)
    .put("substitutes", substitutes)
  json.parse(requester.post("/waivers", :json(asked.finish())).body).at("id").text()
}

pub fn approve(member: web.Client, id: Str) {
  _ = member.post("/waivers/{id}/votes", :json(json.object().put("choice", "approve").finish()))
}

// Ends a waiver, with enough of the day left to take that back.
pub fn end(person: web.Client, id: Str) {
  if time.date(Clock.now() + 60s) != time.date(Clock.now()) { _ = tasks.sleep(61s) }
  _ = person.request("/waivers/{id}/end", web.Request { method: "POST" })
}

pub fn reinstate(person: web.Client, id: Str) {
  _ = person.request("/waivers/{id}/reinstate", web.Request { method: "POST" })
}

pub fn stop(take server: exec.Child) {
  // On Windows, :term is a kill.
  stopped = exec.stop(server, :term, 10s)
  check(stopped is :exited(0) or Process.system() is :windows, "the server didn't stop cleanly")
}
