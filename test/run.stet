// Takes the largest request that the limits allow through the built server, and checks that its
// suspension is still there after a kill. PROGRAM and URL come from the test runner.
import exec
import json { Json }
import settings
import tasks
import time
import unix
import web

data Login is Json { name: Text, password: Text }
data Joined is Json { id: Text, token: Text }

const max_days = 36_500

fn check(holds: Bool, problem: Literal) {
  if not holds { panic(problem) }
}

// Starts the server, and waits until it says that it's ready.
fn start() -> exec.Child {
  program = settings.program("PROGRAM") else panic("PROGRAM isn't set")
  options = exec.Start {
    output: :pipe,
    error: :inherit,
    overrides: exec.any_environment(),
    env: [
      exec.Variable { name: "ADMIN_NAME", value: "root" },
      exec.Variable { name: "ADMIN_PASSWORD", value: "a long password" },
    ],
  }

  :started(server) = exec.start(program, options) else panic("the server didn't start")
  if Exec.stream(server, :output)?.next() is none { panic("the server didn't start") }
  server
}

// `path` is /join or /login. Returns the person's id and a client that's signed in as them.
fn sign_in(url: Url, path: Url, name: Str) -> (Text, web.Client) {
  var api = web.Client { site: web.site(url) }
  joined = api.post_json<Joined>(path, json.encode(Login { name, password: "a long password" }))
  api.auth = web.bearer_from_secret(copy joined.token, url)
  (joined.id, api)
}

fn put(api: web.Client, path: Url, body: json.Whole) {
  _ = api.request(path, web.Request { method: "PUT", body: :json(body) })
}

fn hire(url: Url, admin: web.Client, role: Str) -> web.Client {
  (id, api) = sign_in(url, "/join", role)
  put(admin, "/people/{id}/role", json.object().put("role", role).finish())
  api
}

fn record(tester: web.Client, control: Str, system: Str, passed: Bool) {
  body = json.object().put("passed", passed).finish()
  _ = tester.post("/systems/{system}/controls/{control}/tests", :json(body))
}

fn main() {
  url = settings.url("URL") else panic("URL isn't set")
  var server = start()
  (_, admin) = sign_in(url, "/login", "root")
  (tester, member) = (hire(url, admin, "tester"), hire(url, admin, "committee"))

  systems = List.filled_by(50, at => "system-{at}")
  sets = List.filled_by(8, set => List.filled_by(8, at => "control-{set}-{at}"))
  substitutes = sets.flat_map(set => set)
  for control in substitutes + ["mfa"] {
    put(
      admin,
      "/controls/{control}",
      json.object().put("title", "t").put("max_days", max_days).finish(),
    )
  }

  for system in systems {
    put(
      admin,
      "/systems/{system}",
      json.object().put("title", "t").put("department", system).finish(),
    )
    _ = tasks.map(sets, set => for control in set { record(tester, control, system, true) })
  }

  // It starts tomorrow, so that it's still valid if midnight passes meanwhile.
  first_day = time.date(Clock.now() + 24h)
  asked = json.object()
    .put("title", "t".repeat(200))
    .put("reason", "r".repeat(4_000))
    .put("control", "mfa")
    .put("systems", systems)
    .put("first_day", first_day)
    .put("last_day", first_day.plus_days(max_days - 1) else panic("that's a date"))
    .put("risk", 100)
    .put("substitutes", sets)
  id = json.parse(admin.post("/waivers", :json(asked.finish())).body).at("id").text()

  assessment = json.parse(member.get("/waivers/{id}/assessment").body)
  check(assessment.at("exposure").item(49).at("if_approved").at("risk").int() == 100, "wrong peak")
  _ = member.post("/waivers/{id}/votes", :json(json.object().put("choice", "approve").finish()))
  for set in sets { record(tester, set[7], systems[49], false) }

  _ = exec.stop(server, :kill, 0s)
  server = start()
  footing = json.parse(member.get("/waivers/{id}/footing").body)
  check(
    footing.at("suspended").item(0).at("first_day").text() == "{first_day}",
    "it isn't suspended",
  )
  for path in ["waivers", "circles", "exposure"] { _ = member.get("/{path}") }

  // On Windows, :term is a kill.
  stopped = exec.stop(server, :term, 10s)
  check(stopped is :exited(0) or Process.system() is :windows, "the server didn't stop cleanly")
}
