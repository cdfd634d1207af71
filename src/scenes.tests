// Helpers for the tests that run the real server on a simulated network, disk and clock.
import json { Json }
import tasks
import time
import server/scenarios { Reply, TestClient, anonymous, as_user }
import ./main

pub fn with_server(scene: fn()) {
  scenarios.run(main.main, settings: ["ADMIN_NAME=root", "ADMIN_PASSWORD=root password"], scene)
}

pub fn sign_up(name: Str) -> TestClient {
  as_user(name).with_login(anonymous().post("/join", "name={name}&password={name}+password", :form))
}

pub fn signed_in(name: Str) -> TestClient {
  as_user(name)
    .with_login(anonymous().post("/login", "name={name}&password={name}+password", :form))
}

pub data Person { id: Text, client: TestClient }

pub fn give_role(admin: TestClient, id: Str, role: Str) -> Reply {
  admin.put("/people/{id}/role", json.object().put("role", role).finish())
}

pub fn hire(admin: TestClient, name: Str, role: Str) -> Person {
  joined = anonymous().post("/join", "name={name}&password={name}+password", :form)
  id = joined.text_at("id")
  expect give_role(admin, id, role).text_at("role") == role
  Person { id, client: as_user(name).with_login(joined) }
}

// The date this many days after a scene begins.
pub fn date(offset: Int) -> Text {
  "{time.Date.of(2027, 3, 1)?.plus_days(offset) else panic("a date")}"
}

// The body of a control's `PUT`, which leaves out the settings that are none.
pub data ControlBody is Json {
  title: Text = "A control",
  max_days: Int,
  min_break_days: Int? = none,
  pass_days: Int? = none,
}

pub fn put_control(admin: TestClient, id: Str, body: ControlBody) -> Reply {
  admin.put("/controls/{id}", json.encode(body))
}

pub data Bank { admin: TestClient, tester: TestClient, requester: TestClient, chair: TestClient }

// Controls a to d may be waived for 30 days. Retail has the systems app and cards, and markets has
// fx. Nothing has been tested yet.
pub fn untested_bank() -> Bank {
  admin = signed_in("root")
  for control in ["a", "b", "c", "d"] {
    expect put_control(admin, control, ControlBody { max_days: 30 }).status() == 200
  }

  for (system, department) in [("app", "retail"), ("cards", "retail"), ("fx", "markets")] {
    body = json.object().put("title", "A system").put("department", department).finish()
    expect admin.put("/systems/{system}", body).status() == 200
  }

  staff_bank(admin)
}

fn staff_bank(admin: TestClient) -> Bank {
  Bank {
    admin,
    tester: hire(admin, "tess", "tester").client,
    requester: hire(admin, "ann", "requester").client,
    chair: hire(admin, "cy", "committee").client,
  }
}

// Changes the settings that are given, and keeps the others.
pub fn Bank.set_control(
  self,
  id: Str,
  max_days: Int? = none,
  min_break_days: Int? = none,
  pass_days: Int? = none,
) {
  body = ControlBody { max_days: max_days else @max_days_of(id), min_break_days, pass_days }
  saved = put_control(@admin, id, body)
  expect saved.int_at("max_days") == body.max_days
  if min_break_days is some(days) { expect saved.int_at("min_break_days") == days }
  if pass_days is some(days) { expect saved.int_at("pass_days") == days }
}

data ListedControl is Json { id: Text, max_days: Int }

fn Bank.max_days_of(self, id: Str) -> Int {
  controls = json.decode<List<ListedControl>>(@admin.get("/controls").json_at("items"))
  controls.first_where(control => control.id == id)?.max_days else panic("it's in the catalog")
}

pub fn Bank.record(self, control: Str, system: Str, day: Int, passed: Bool) -> Reply {
  body = json.object().put("passed", passed).put("day", date(day)).finish()
  @tester.post("/systems/{system}/controls/{control}/tests", body)
}

// Gives Ann, who is the bank's requester, another role.
pub fn Bank.make_requester_a(self, role: Str) {
  ann = anonymous().post("/login", "name=ann&password=ann+password", :form).text_at("id")
  expect give_role(@admin, ann, role).status() == 200
}

// The same bank, with someone else as the one who records its results.
pub fn Bank.with_tester(self, tester: TestClient) -> Bank { Bank { ..self, tester } }

// Makes Ann a tester, and returns the bank with her as the one who records its results.
pub fn Bank.with_ann_testing(self) -> Bank {
  @make_requester_a("tester")
  @with_tester(@requester)
}

// A request for a waiver. Its days are counted from the scene's first.
pub data Ask {
  title: Text = "A waiver",
  reason: Text? = none,
  control: Text = "a",
  systems: List<Text> = ["app"],
  first: Int = 0,
  last: Int = 9,
  risk: Int = 10,
  substitutes: List<List<Text>> = [["b"]],
}

pub fn Ask.body(self) -> Text {
  fields = json.object()
    .put("title", @title)
    .put("control", @control)
    .put("systems", @systems)
    .put("first_day", date(@first))
    .put("last_day", date(@last))
    .put("risk", @risk)
    .put("substitutes", @substitutes)
  if @reason is some(reason) { fields.put("reason", reason).finish() } else { fields.finish() }
}

pub fn Bank.ask(self, ask: Ask) -> Reply { @requester.post("/waivers", ask.body()) }

// Returns the new request's id.
pub fn Bank.file(self, ask: Ask) -> Text { @ask(ask).text_at("id") }

pub fn Bank.status(self, id: Str) -> Text { @admin.get("/waivers/{id}").text_at("status") }

pub fn advance_days(count: Int) { scenarios.move_clock(24h * count) }

pub fn cast(member: TestClient, id: Str, choice: Str) -> Reply {
  member.post("/waivers/{id}/votes", json.object().put("choice", choice).finish())
}

// The chair is the whole committee, unless a test hires more members, so this one vote decides.
pub fn Bank.approve(self, id: Str) -> Reply { cast(@chair, id, "approve") }

// A bank where every control passed its test on every system a week ago.
pub fn healthy_bank() -> Bank {
  bank = untested_bank()
  for control in ["a", "b", "c", "d"] {
    for system in ["app", "cards", "fx"] {
      expect bank.record(control, system, -7, true).status() == 201
    }
  }

  bank
}

// Returns the id of a new waiver that has been approved.
pub fn Bank.grant(self, ask: Ask) -> Text {
  id = @file(ask)
  expect @approve(id).int_at("tally.approve") == 1
  id
}

pub fn withdraw_as(client: TestClient, id: Str) -> Reply {
  client.post("/waivers/{id}/withdraw", "")
}

pub fn end_as(client: TestClient, id: Str) -> Reply { client.post("/waivers/{id}/end", "") }

pub fn Bank.end(self, id: Str) -> Reply { end_as(@requester, id) }

pub fn reinstate(client: TestClient, id: Str) -> Reply {
  client.post("/waivers/{id}/reinstate", "")
}

// A refusal's status and code, as in "409 too_late".
pub fn refusal(reply: Reply) -> Text { "{reply.status()} {reply.text_at("error")}" }

// The JSON for a span of days.
pub fn dates(first: Int, last: Int) -> Text {
  json.object().put("first_day", date(first)).put("last_day", date(last)).finish()
}

// The JSON for a list of spans.
pub fn spans(all: [(Int, Int)]) -> Text {
  "[{all.map(((first, last)) => dates(first, last)).join(",")}]"
}

pub fn Bank.footing(self, id: Str) -> Reply { @admin.get("/waivers/{id}/footing") }

// The JSON for a peak of exposure.
pub fn peak_of(risk: Int, day: Int) -> Text {
  json.object().put("risk", risk).put("day", date(day)).finish()
}

pub fn Bank.assess(self, id: Str) -> Reply { @chair.get("/waivers/{id}/assessment") }

// Sends a request whose body takes 10 s to arrive, and calls `meanwhile` when it's under way.
pub fn call_slowly(
  client: TestClient,
  method: Str,
  path: Str,
  body: Str,
  meanwhile: concurrent fn(),
) -> Reply {
  replies = tasks.map_index(2, turn => {
    if turn == 0 {
      return some(client.with_slow_body(10s).call(method, path, body))
    }

    scenarios.wait(2s)
    meanwhile()
    none
  })

  replies[0] else panic("the first task calls")
}

// A bank with one system, cards, whose controls may be waived for 90 days. Mfa, alerts and review
// passed there five days ago, and logs has never been tested.
pub fn cards_bank() -> Bank {
  admin = signed_in("root")
  expect admin.put("/systems/cards", `{"title":"Cards","department":"retail"}`).status() == 200
  bank = staff_bank(admin)
  for control in ["mfa", "alerts", "review", "logs"] {
    expect put_control(admin, control, ControlBody { max_days: 90 }).status() == 200
    if control != "logs" {
      expect bank.record(control, "cards", -5, true).status() == 201
    }
  }

  bank
}

// A request for `cards_bank`. Unless it says otherwise, it waives mfa for 60 days and stands on
// alerts.
pub fn on_cards(
  control: Text = "mfa",
  first: Int = 0,
  last: Int = 59,
  substitutes: List<List<Text>> = [["alerts"]],
) -> Ask {
  Ask { control, systems: ["cards"], first, last, substitutes }
}

// Grants the usual request of `on_cards`, with a risk of 30, and returns its id.
pub fn Bank.grant_mfa(self, first: Int = 0) -> Text {
  @grant(Ask { ..on_cards(first: first), risk: 30 })
}

// Records a pass on cards.
pub fn Bank.pass(self, control: Str, day: Int) {
  expect @record(control, "cards", day, true).status() == 201
}

// The JSON for a test that's due. Each of `waivers` is an id, and the day it's suspended from.
pub fn due_test(
  control: Str,
  due: Int,
  cause: Str,
  waivers: [(Text, Int?)],
  system: Str = "cards",
) -> Text {
  warnings = waivers.map(((id, day)) => {
    from = if day is some(first) { json.quote(date(first)) } else { "null" }
    "\{\"waiver\":\"{id}\",\"suspended_from\":{from}}"
  })

  "\{\"control\":\"{control}\",\"system\":\"{system}\",\"due\":\"{date(due)}\","
    + "\"cause\":\"{cause}\",\"waivers\":{list_of(warnings)}}"
}

pub fn list_of(items: [Text]) -> Text { "[{items.join(",")}]" }

// The JSON for the items of a page of the tests that are due.
pub fn Bank.tests_due(self, query: Str = "") -> Text {
  @tester.get("/tests-due{query}").json_at("items")
}
