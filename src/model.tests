// Compares the server with a model that's written from the spec's words. The model goes through the
// days one at a time, and uses none of the server's code.
import json
import random
import server/scenarios { Reply, TestClient, kill, start }
import ./scenes {
  Ask, Bank, Person, advance_days, cast, date, dates, due_test, end_as, give_role, hire, list_of,
  open_bank, peak_of, refusal, reinstate, spans, with_server, withdraw_as,
}

const step_count = 90
const horizon = step_count + 12  // No run of steps gets past this day.
const controls: List<Text> = ["a", "b", "c", "d"]
const systems: List<Text> = ["app", "cards", "fx"]
const people: List<Text> = ["ann", "cy", "di", "ed"]
const departments: List<Text> = ["markets", "retail", "wealth"]

// ## The model

data Tested { control: Text, system: Text, day: Int, passed: Bool }
data Setting { control: Text, day: Int, pass_days: Int }

// A request that hasn't been decided. `votes` has whether each person's latest vote was for it.
data Filed { id: Text, ask: Ask, by: Text, votes: Map<Text, Bool> = Map() }

// An approved waiver, whose control is off from `start` through `stop`. If it's ended, that was on
// the day `stop`. `granted_on` is the last day on which it was approved or reinstated.
data Granted {
  id: Text,
  ask: Ask,
  by: Text,
  start: Int,
  stop: Int,
  granted_on: Int,
  ended_by: Text? = none,
  confirmed_by: Text? = none,
  reinstated_by: List<Text> = [],
}

data Model {
  today: Int = 0,
  max_days: Map<Text, Int> = Map(),
  min_break_days: Map<Text, Int> = Map(),
  pass_days: List<Setting> = [],
  owners: Map<Text, Text> =
    Map.of_pairs([("app", "retail"), ("cards", "retail"), ("fx", "markets")]),
  tests: List<Tested> = [],
  committee: List<Text> = ["cy", "di", "ed"],
  waiting: List<Filed> = [],
  shelved: List<Filed> = [],  // These met an objection, and get no more votes.
  waivers: List<Granted> = [],
}

fn Granted.is_ended(self) -> Bool { @ended_by is not none }

fn Granted.has_open_end(self, today: Int) -> Bool {
  @is_ended() and @stop == today and @confirmed_by is none
}

fn Granted.is_on(self, day: Int) -> Bool { @start <= day <= @stop }

fn Granted.waives(self, control: Str, system: Str) -> Bool {
  @ask.control == control and @ask.systems.has(system)
}

// The last recorded result for the latest day that had been tested by this one.
fn Model.latest(self, control: Str, system: Str, day: Int) -> read Tested? {
  var latest = -horizon, found: Int? = none
  for at, test in @tests {
    if test.control == control and test.system == system and latest <= test.day <= day {
      latest = test.day
      found = at
    }
  }

  @tests[try found]
}

// Whether the latest test passed and none failed that day, if there has been one.
fn Model.result(self, control: Str, system: Str, day: Int) -> Bool? {
  if @tests.has(Tested { control, system, day, passed: false }) { return false }
  @latest(control, system, day)?.passed
}

fn Model.is_waived(self, control: Str, system: Str, day: Int) -> Bool {
  @waivers.any(other => other.is_on(day) and other.waives(control, system))
}

fn Model.is_stale_on(self, pass: Tested, day: Int) -> Bool {
  setting =
    @pass_days.last_where(it => it.control == pass.control and it.day <= day) else return false
  for each in pass.day..=day {
    if @is_waived(pass.control, pass.system, each) { return true }
  }

  day - pass.day >= setting.pass_days
}

// Whether this day has an outage with the cause `stale`.
fn Model.is_stale(self, control: Str, system: Str, day: Int) -> Bool {
  if @is_waived(control, system, day) { return false }
  if day > @today { return @is_stale(control, system, @today) }
  @result(control, system, day) == true
    and @latest(control, system, day) is some(pass)
    and @is_stale_on(pass, day)
}

fn Model.is_operating(self, control: Str, system: Str, day: Int) -> Bool {
  @result(control, system, day) == true
    and not @is_waived(control, system, day)
    and not @is_stale(control, system, day)
}

fn Model.is_in_force(self, waiver: Granted, day: Int) -> Bool {
  waiver.is_on(day) and waiver.ask.substitutes.any(set => {
    set.all(control => waiver.ask.systems.all(system => @is_operating(control, system, day)))
  })
}

fn Model.is_suspended(self, waiver: Granted, day: Int) -> Bool {
  waiver.is_on(day) and not @is_in_force(waiver, day)
}

fn takes_from(remover: Granted, waiver: Granted) -> Bool {
  waiver.ask.substitutes.any(
    set => set.any(control => waiver.ask.systems.any(system => remover.waives(control, system)))
  )
}

// The suspended waivers that this one leans on, directly or through others.
fn Model.leaned_on(self, waiver: Granted, day: Int) -> List<Granted> {
  if not @is_suspended(waiver, day) { return [] }
  fallen = @waivers.filter(other => @is_suspended(other, day))
  var reached = fallen.filter(other => takes_from(other, waiver))
  for _ in fallen {
    reached =
      fallen.filter(other => reached.has(other) or reached.any(from => takes_from(other, from)))
  }

  reached
}

// The ids of the waivers that are in a circle with this one, which is one of them if there are any.
fn Model.circle_of(self, waiver: Granted, day: Int) -> List<Text> {
  @leaned_on(waiver, day).filter(it => @leaned_on(it, day).has(waiver)).map(it => it.id).sorted()
}

// The ids of the waivers in a circle, and its days.
type Circles = Map<List<Text>, Set<Int>>

fn Model.circles(self, first: Int, last: Int) -> Circles {
  var found: Circles = Map()
  for waiver in @waivers {
    for day in max(first, waiver.start)..=min(last, waiver.stop) {
      ids = @circle_of(waiver, day)
      if not ids.is_empty() { found.get_or_insert(ids, Set()).add(day) }
    }
  }

  found
}

// The JSON for each circle that has a day which it doesn't have in `known`, in sorted order.
fn circles_json(circles: Circles, known: Circles = Map()) -> List<Text> {
  var found = List<Text>()
  for ids, days in circles {
    if known.get(ids) is some(old_days) and old_days.has_all(days) { continue }
    found.push("\{\"waivers\":{json.encode(ids)},\"days\":{days_where(day => days.has(day))}}")
  }

  found.sorted()
}

fn Model.is_counted(self, control: Str, system: Str, day: Int) -> Bool {
  @waivers.any(other => {
    other.waives(control, system)
      and other.start <= other.stop
      and other.ask.first <= day <= other.stop
  })
}

// The counted days that are met by going from `edge` a `step` at a time, until a full break.
fn Model.counted_beyond(self, control: Str, system: Str, edge: Int, step: Int) -> List<Int> {
  var found = List<Int>(), day = edge, rested = 0
  while rested < @min_break_days[control] {
    day += step
    if @is_counted(control, system, day) {
      found.push(day)
      rested = 0
    } else {
      rested += 1
    }
  }

  found
}

// The first and last of the days that would count as one with this request's, and their number.
fn Model.run(self, ask: Ask, system: Str) -> (Int, Int, Int) {
  earlier = @counted_beyond(ask.control, system, ask.first, -1)
  later = @counted_beyond(ask.control, system, ask.last, 1)
  length = earlier.size + (ask.last - ask.first + 1) + later.size
  (earlier.last() else ask.first, later.last() else ask.last, length)
}

fn Model.is_too_long(self, ask: Ask) -> Bool {
  ask.systems.any(system => @run(ask, system).2 > @max_days[ask.control])
}

// Each outage of one of this waiver's substitutes, as `outages_in` writes them.
fn Model.outages(self, waiver: Granted) -> List<Text> {
  var found = List<Text>()
  for control in Set.of(waiver.ask.substitutes.flat_map(set => set)) {
    for system in waiver.ask.systems {
      for (cause, result) in [("failed_test", some(false)), ("untested", none)] {
        for (first, last) in stretches(
          day => waiver.is_on(day) and @result(control, system, day) == result
        ) {
          found.push("{control} {system} {dates(first, last)} {cause}")
        }
      }

      for (first, last) in stretches(day => waiver.is_on(day) and @is_stale(control, system, day)) {
        found.push("{control} {system} {dates(first, last)} stale")
      }

      for other in @waivers.filter(it => it.waives(control, system)) {
        for (first, last) in stretches(day => waiver.is_on(day) and other.is_on(day)) {
          found.push("{control} {system} {dates(first, last)} waived{other.id}")
        }
      }
    }
  }

  found.sorted()
}

fn Granted.relies_on(self, control: Str, system: Str) -> Bool {
  @ask.systems.has(system) and @ask.substitutes.any(set => set.has(control))
}

// Why a test is wanted on this day, if no more results are recorded.
fn Model.cause_due(self, control: Str, system: Str, day: Int) -> Text? {
  is_needed = @waivers.any(it => it.is_on(day) and it.relies_on(control, system))
  if not is_needed or @is_waived(control, system, day) { return none }
  last = @latest(control, system, day) else return "untested"
  if not last.passed { return "failed_test" }
  if @is_stale_on(last, day) { "stale" } else { none }
}

// The first day from `first` on when the waiver would find itself suspended, once that day came.
fn Model.suspended_from(self, waiver: Granted, first: Int) -> Int? {
  var later = copy self
  for day in first..=waiver.stop {
    later.today = day
    if later.is_suspended(waiver, day) { return day }
  }

  none
}

data Due { control: Text, system: Text, day: Int, cause: Text, waivers: List<(Text, Int?)> }

fn Model.tests_due(self) -> List<Due> {
  var found = List<Due>()
  for day in @today..horizon {
    for control in controls {
      for system in systems {
        if found.any(it => it.control == control and it.system == system) { continue }
        cause = @cause_due(control, system, day) else continue
        waivers = @waivers
          .filter(it => it.relies_on(control, system) and max(it.start, day) <= it.stop)
          .sorted_by(it => it.id[..])
          .map(it => (it.id, @suspended_from(it, day)))
        found.push(Due { control, system, day, cause, waivers })
      }
    }
  }

  found
}

fn due_json(all: [Due]) -> Text {
  list_of(all.map(it => due_test(it.control, it.day, it.cause, it.waivers, it.system)))
}

// Those that have a system, in the order of their names.
fn Model.departments(self) -> List<Text> { departments.filter(name => @owners.values().has(name)) }

fn Model.peak(self, department: Str, first: Int, last: Int) -> Text {
  var most = -1, when = 0
  for day in first..=last {
    on_day =
      @waivers.filter(it => it.is_on(day) and it.ask.systems.any(id => @owners[id] == department))
    total = on_day.sum(it => it.ask.risk)
    if total > most {
      most = total
      when = day
    }
  }

  peak_of(most, when)
}

fn Model.granting(self, request: Filed) -> Granted {
  Filed { id, ask, by, votes: _ } = request
  Granted { id, ask, by, start: max(ask.first, @today), stop: ask.last, granted_on: @today }
}

fn Model.without_open_ends(self) -> Model {
  var next = copy self
  for edit waiver in next.waivers {
    if waiver.has_open_end(@today) {
      waiver.stop = waiver.ask.last
      waiver.ended_by = none
    }
  }

  next
}

// The objection to a reinstatement, which the model already has.
fn Model.against(self, waiver: Granted) -> Text? {
  control = waiver.ask.control
  for system in waiver.ask.systems {
    (first, last, length) = @run(waiver.ask, system)
    has_grown = @waivers.any(it => {
      it.id != waiver.id
        and it.granted_on == @today
        and it.waives(control, system)
        and it.start <= it.stop
        and first <= it.stop <= last
    })

    if has_grown and length > @max_days[control] { return "too_long" }
  }

  none
}

// Whether a waiver of this person's could stand on this result, if it's a pass.
fn Model.is_own(self, name: Str, test: Tested) -> Bool {
  pending = (@waiting + @shelved).filter(it => it.by == name and @today <= it.ask.last)
  waiving = @waivers.filter(it => it.by == name and max(it.start, test.day) <= it.stop)
  just_ended = @waivers.filter(it => it.by == name and it.has_open_end(@today))
  (pending.map(it => it.ask) + (waiving + just_ended).map(it => it.ask)).any(ask => {
    ask.systems.has(test.system) and ask.substitutes.any(set => set.has(test.control))
  })
}

fn Model.status(self, waiver: Granted) -> Text {
  if waiver.is_ended() { return "ended" }
  if @today < waiver.start { return "scheduled" }
  if @today > waiver.stop { return "expired" }
  if @is_in_force(waiver, @today) { "in_force" } else { "suspended" }
}

// The first and last day of each stretch on which something holds.
fn stretches(holds: fn(Int) -> Bool) -> List<(Int, Int)> {
  var found = List<(Int, Int)>(), since: Int? = none
  for day in 0..horizon {
    if holds(day) {
      since = since else day
    } else if since.take() is some(first) {
      found.push((first, day - 1))
    }
  }

  found
}

// The JSON for the days on which something holds.
fn days_where(holds: fn(Int) -> Bool) -> Text { spans(stretches(holds)) }

// ## Taking each step on the server too

fn circles_in(reply: Reply) -> List<Text> {
  List.filled_by(reply.int_at("circles.size"), at => reply.json_at("circles.{at}")).sorted()
}

data Outage is json.Json {
  control: Text,
  system: Text,
  days: json.RawJson,
  cause: Text,
  waiver: Text = "",
}

fn outages_in(list: Str) -> List<Text> {
  json.decode<List<Outage>>(list)
    .map(it => "{it.control} {it.system} {it.days.text()} {it.cause}{it.waiver}")
    .sorted()
}

fn pick(edit rng: random.Rng, names: [Text], most: Int) -> List<Text> {
  var shuffled = copy names
  rng.shuffle(edit shuffled)
  shuffled.truncate(1 + rng.below(most))
  shuffled
}

fn draw_ask(edit rng: random.Rng, today: Int) -> Ask {
  control = pick(edit rng, controls, 1)[0]
  var substitutes = List<List<Text>>()
  for _ in 0..=rng.below(2) {
    substitutes.push(pick(edit rng, controls.filter(it => it != control), 2))
  }

  first = today + rng.below(5)
  last = first + rng.below(7)
  risk = 1 + rng.below(3)
  Ask { control, systems: pick(edit rng, systems, 2), first, last, risk, substitutes }
}

// Compares an open request's assessment, and returns the first objection to it.
fn assess(bank: Bank, saved: Model, request: Filed) -> Text? {
  model = saved.without_open_ends()
  (id, ask, new) = (request.id, request.ask, model.granting(request))
  next = Model { ..model, waivers: model.waivers + [new] }
  var objections = List<Text>()
  if model.is_too_long(ask) { objections.push("too_long") }
  circles = next.circles(new.start, new.stop)
  if circles.any((ids, _) => ids.has(id)) { objections.push("circle") }
  in_force = days_where(day => next.is_in_force(new, day))
  if in_force == "[]" { objections.push("no_footing") }

  shown = bank.assess(id)
  open_ends = saved.waivers.filter(it => it.has_open_end(saved.today)).map(it => it.id).sorted()
  expect shown.json_at("open_ends") == json.encode(open_ends)
  expect shown.json_at("objections") == json.encode(objections)
  expect shown.json_at("footing.in_force") == in_force
  expect outages_in(shown.json_at("footing.outages")) == next.outages(new)
  expect circles_in(shown) == circles_json(circles, known: model.circles(new.start, new.stop))
  expect shown.int_at("runs.size") == ask.systems.size
  for at, system in ask.systems {
    (first, last, length) = model.run(ask, system)
    expect shown.text_at("runs.{at}.system") == system
    expect shown.json_at("runs.{at}.days") == dates(first, last)
    expect shown.int_at("runs.{at}.length") == length
    expect shown.int_at("runs.{at}.min_break_days") == model.min_break_days[ask.control]
    expect shown.int_at("runs.{at}.max_days") == model.max_days[ask.control]
  }

  expect shown.int_at("exposure.size") == model.departments().size
  for at, name in model.departments() {
    expect shown.text_at("exposure.{at}.department") == name
    expect shown.json_at("exposure.{at}.now") == model.peak(name, new.start, new.stop)
    expect shown.json_at("exposure.{at}.if_approved") == next.peak(name, new.start, new.stop)
  }

  undermined = model.waivers.filter(
    it => takes_from(new, it) and max(it.start, new.start) <= min(it.stop, new.stop)
  )
  expect shown.int_at("undermines.size") == undermined.size
  for at, other in undermined.sorted_by(it => it.id[..]) {
    lost = days_where(day => model.is_in_force(other, day) and not next.is_in_force(other, day))
    expect shown.text_at("undermines.{at}.waiver") == other.id
    expect shown.json_at("undermines.{at}.systems")
      == json.encode(other.ask.systems.filter(system => ask.systems.has(system)))
    expect shown.json_at("undermines.{at}.suspended") == lost
  }

  due = next.tests_due().filter(it => {
    it.waivers.any(((waiver, _)) => waiver == id) or new.waives(it.control, it.system)
  })

  expect shown.json_at("tests_due") == due_json(due)
  objections.first()
}

// The bank, with two more people whom the admin can put on the committee or take off it.
data Staffed { bank: Bank, hired: Map<Text, Person> }

fn Staffed.client(self, name: Str) -> TestClient {
  match name {
    "ann" => @bank.requester
    "cy" => @bank.chair
    else => @hired[name].client
  }
}

fn file(staffed: Staffed, edit model: Model, by: Str, ask: Ask) {
  filed = staffed.client(by).post("/waivers", ask.body())
  expect filed.status() == if model.is_too_long(ask) { 409 } else { 201 }
  if filed.status() == 201 {
    model.waiting.push(Filed { id: filed.text_at("id"), ask, by })
  }
}

// Returns the request's status, once this person's vote has been counted.
fn count_vote(reply: Reply, model: Model, edit request: Filed, voter: Str, is_for: Bool) -> Text {
  request.votes[voter] = is_for
  voters = model.committee.filter(name => name != request.by)
  backers = voters.count(name => request.votes.get(name) == true)
  opponents = voters.count(name => request.votes.get(name) == false)
  expect reply.json_at("tally")
    == json.object()
      .put("voters", voters.size)
      .put("approve", backers)
      .put("reject", opponents)
      .finish()

  if is_for and backers > voters.size - backers { return "approved" }
  if not is_for and opponents >= voters.size - opponents { "rejected" } else { "pending" }
}

// Has people vote on a waiting request, whether or not they may, until it's decided.
fn hold_vote(staffed: Staffed, edit model: Model, edit rng: random.Rng) {
  var request = model.waiting.remove(rng.below(model.waiting.size))
  if request.ask.last < model.today {
    expect staffed.bank.status(request.id) == "lapsed"
    if request.by != "cy" {
      expect refusal(staffed.bank.approve(request.id)) == "409 not_pending"
    }

    return
  }

  objection = assess(staffed.bank, model, request)
  var turns = copy people
  rng.shuffle(edit turns)
  for voter in turns[rng.below(2)..] {
    is_for = rng.below(8) > 0
    reply = cast(staffed.client(voter), request.id, if is_for { "approve" } else { "reject" })
    if not model.committee.has(voter) or voter == request.by {
      expect reply.status() == 403
    } else if is_for and objection is some(code) {
      expect refusal(reply) == "409 {code}"
    } else {
      outcome = count_vote(reply, model, edit request, voter, is_for)
      if outcome == "approved" {
        model.waivers.push(model.granting(request))
        expect reply.text_at("waiver.status") == model.status(model.granting(request))
      } else {
        expect reply.text_at("waiver.status") == outcome
      }

      if outcome != "pending" { return }
    }
  }

  // It keeps its votes for another round, when the committee and the facts may have changed.
  if objection is none { model.waiting.push(request) } else { model.shelved.push(request) }
}

fn withdraw(staffed: Staffed, edit model: Model, at: Int, name: Str) {
  request = copy model.waiting[at]
  status = withdraw_as(staffed.client(name), request.id).status()
  expect status
    == if name != request.by { 403 } else if request.ask.last < model.today { 409 } else { 200 }
  if status == 200 { _ = model.waiting.remove(at) }
}

// Each open request's assessment, apart from its `open_ends`.
fn assessments(bank: Bank, model: Model) -> List<Text> {
  (model.waiting + model.shelved).filter(it => model.today <= it.ask.last).map(request => {
    var shown = json.decode<json.Tree>(bank.assess(request.id).body)
    _ = shown.remove("open_ends")
    shown.json()
  })
}

fn end(staffed: Staffed, edit model: Model, at: Int, name: Str) {
  before = assessments(staffed.bank, model)
  waiver = copy model.waivers[at]
  is_allowed = name == waiver.by or model.committee.has(name)
  confirms =
    waiver.has_open_end(model.today) and model.committee.has(name) and waiver.ended_by != name
  is_over = (waiver.is_ended() and not confirms) or model.today > waiver.stop
  status = end_as(staffed.client(name), waiver.id).status()
  expect status == if not is_allowed { 403 } else if is_over { 409 } else { 200 }
  if status != 200 { return }
  if confirms {
    model.waivers[at].confirmed_by = name
  } else {
    model.waivers[at] = Granted { ..waiver, stop: model.today, ended_by: name }
    expect assessments(staffed.bank, model) == before
  }
}

// Each waiver's days in force and suspended, up to today.
fn footing_so_far(model: Model) -> List<Text> {
  model.waivers.flat_map(waiver => [
    days_where(day => day <= model.today and model.is_in_force(waiver, day)),
    days_where(day => day <= model.today and model.is_suspended(waiver, day)),
  ])
}

fn take_back(staffed: Staffed, edit model: Model, at: Int, name: Str) {
  waiver = copy model.waivers[at]
  before = assessments(staffed.bank, model)
  reply = reinstate(staffed.client(name), waiver.id)
  expect assessments(staffed.bank, model) == before
  var next = copy model
  next.waivers[at] = Granted {
    ..copy waiver,
    stop: waiver.ask.last,
    granted_on: model.today,
    ended_by: none,
    reinstated_by: waiver.reinstated_by + [name],
  }

  if not waiver.is_ended() {
    expect refusal(reply) == "409 not_ended"
  } else if waiver.ended_by != name or not (name == waiver.by or model.committee.has(name)) {
    expect reply.status() == 403
  } else if not waiver.has_open_end(model.today) {
    expect refusal(reply) == "409 too_late"
  } else if next.against(next.waivers[at]) is some(code) {
    expect refusal(reply) == "409 {code}"
  } else {
    expect reply.text_at("status") == next.status(next.waivers[at])
    expect footing_so_far(next) == footing_so_far(model)
    model = next
    compare_waivers(staffed.bank, model)
  }
}

// Ends a waiver, lets something happen that bears on it, and tries to take the end back.
fn end_by_mistake(staffed: Staffed, edit model: Model, edit rng: random.Rng, at: Int, name: Str) {
  end(staffed, edit model, at, name)
  ask = copy model.waivers[at].ask
  substitute = ask.substitutes[0][0]
  first = model.today + 1 + rng.below(5)
  rival = Ask { ..copy ask, first, last: first + rng.below(7) }
  match rng.below(5) {
    0 => file(staffed, edit model, "ann", rival)
    1 | 2 => file(staffed, edit model, "ann", Ask {
      ..rival,
      control: substitute,
      substitutes: [[ask.control]],
    })
    3 => record(staffed.bank, edit model, Tested {
      control: substitute,
      system: ask.systems[0],
      day: model.today,
      passed: false,
    })
    else => {}
  }

  if rng.below(4) == 0 { end(staffed, edit model, at, pick(edit rng, people, 1)[0]) }
  for _ in 0..model.waiting.size { hold_vote(staffed, edit model, edit rng) }

  // Those votes left room for this waiver, unless the maximum is tightened now.
  if rng.below(3) == 0 {
    set_control(staffed.bank, edit model, ask.control, max_days: 4)
  }

  take_back(staffed, edit model, at, name)
}

// Puts someone on the committee, or takes them off if they're on it.
fn reseat(staffed: Staffed, edit model: Model, name: Str) {
  was_seated = model.committee.has(name)
  role = if was_seated { "requester" } else { "committee" }
  expect give_role(staffed.bank.admin, staffed.hired[name].id, role).status() == 200
  if was_seated { model.committee.retain(each => each != name) } else { model.committee.push(name) }
}

fn compare_waivers(bank: Bank, model: Model) {
  for waiver in model.waivers {
    listed = bank.admin.get("/waivers/{waiver.id}")
    expect listed.text_at("status") == model.status(waiver)
    if waiver.ended_by is some(name) { expect listed.text_at("ended.name") == name }
    match waiver.confirmed_by {
      some(name) => expect listed.text_at("end_confirmed.name") == name
      none => expect not listed.contains("end_confirmed")
    }

    expect listed.int_at("reinstatements.size") == waiver.reinstated_by.size
    for at, name in waiver.reinstated_by {
      expect listed.text_at("reinstatements.{at}.reinstated.name") == name
    }

    if waiver.start > waiver.stop { continue }
    shown = bank.footing(waiver.id)
    expect shown.json_at("in_force") == days_where(day => model.is_in_force(waiver, day))
    expect shown.json_at("suspended") == days_where(day => model.is_suspended(waiver, day))
    expect outages_in(shown.json_at("outages")) == model.outages(waiver)
  }
}

// `query` has to ask for the days from `first` through `last`.
fn compare_reports(bank: Bank, model: Model, query: Str, first: Int, last: Int) {
  expect circles_in(bank.admin.get("/circles{query}")) == circles_json(model.circles(first, last))

  shown = bank.admin.get("/exposure{query}")
  expect shown.int_at("departments.size") == model.departments().size
  for at, name in model.departments() {
    expect shown.text_at("departments.{at}.department") == name
    expect shown.json_at("departments.{at}.peak") == model.peak(name, first, last)
  }
}

fn compare(bank: Bank, model: Model, edit rng: random.Rng) {
  compare_waivers(bank, model)
  compare_reports(bank, model, "", model.today, horizon)
  compare_reports(bank, model, "?first_day={date(0)}", 0, horizon)
  first = rng.below(model.today + 5)
  last = first + rng.below(5)
  compare_reports(bank, model, "?first_day={date(first)}&last_day={date(last)}", first, last)

  due = model.tests_due()
  expect bank.tests_due() == due_json(due)
  by = model.today + rng.below(5)
  expect bank.tests_due("?last_day={date(by)}") == due_json(due.filter(it => it.day <= by))
}

// Lets some days pass. Each suspension that the list warned of has to come, and none for a stale
// pass may come sooner.
fn wait_out(bank: Bank, edit model: Model) {
  warned = model.tests_due()
  expect bank.tests_due() == due_json(warned)
  for _ in 0..6 {
    for waiver in model.waivers.filter(it => it.is_on(model.today) and not it.is_ended()) {
      is_suspended = bank.status(waiver.id) == "suspended"
      for control in Set.of(waiver.ask.substitutes.flat_map(set => set)) {
        for system in waiver.ask.systems {
          if is_suspended and model.is_stale(control, system, model.today) {
            expect warned.any(it => {
              it.control == control and it.system == system and it.waivers.any(((id, from)) => {
                id == waiver.id and from is some(day) and day <= model.today
              })
            })
          }
        }
      }

      if warned.any(it => it.waivers.has((waiver.id, model.today))) { expect is_suspended }
    }

    wait_a_day(edit model)
  }
}

// Changes the settings that are given, on the server and in the model.
fn set_control(
  bank: Bank,
  edit model: Model,
  control: Str,
  max_days: Int? = none,
  min_break_days: Int? = none,
  pass_days: Int? = none,
) {
  bank.set_control(control, max_days, min_break_days, pass_days)
  if max_days is some(days) { model.max_days[control] = days }
  if min_break_days is some(days) { model.min_break_days[control] = days }
  if pass_days is some(days) {
    model.pass_days.push(Setting { control, day: model.today, pass_days: days })
  }
}

fn move_system(bank: Bank, edit model: Model, system: Str, department: Str) {
  body = json.object().put("title", "A system").put("department", department).finish()
  expect bank.admin.put("/systems/{system}", body).status() == 200
  model.owners[system] = department
}

// Takes the reply to a result from someone who has no stake in it.
fn note_result(reply: Reply, edit model: Model, test: Tested) {
  if test.passed
      and test.day < model.today
      and model.tests.has(Tested { ..copy test, passed: false }) {
    expect refusal(reply) == "409 failed_that_day"
  } else {
    expect reply.status() == 201
    model.tests.push(test)
  }
}

fn record(bank: Bank, edit model: Model, test: Tested) {
  note_result(bank.record(test.control, test.system, test.day, test.passed), edit model, test)
}

// Makes someone a tester for long enough to try one result.
fn record_as(staffed: Staffed, edit model: Model, name: Str, test: Tested) {
  (admin, person) = (staffed.bank.admin, staffed.hired[name])
  expect give_role(admin, person.id, "tester").status() == 200
  reply =
    staffed.bank.with_tester(person.client).record(test.control, test.system, test.day, test.passed)
  if test.passed and model.is_own(name, test) {
    expect refusal(reply) == "403 own_waiver"
  } else {
    note_result(reply, edit model, test)
  }

  role = if model.committee.has(name) { "committee" } else { "requester" }
  expect give_role(admin, person.id, role).status() == 200
}

// The steps that a run is made of. Each is drawn in proportion to its `weight`.
table Move             | weight: Int {
  file_and_vote        | 9
  record_result        | 2
  wait_a_day           | 2
  change_limits        | 1
  move_system          | 1
  reseat               | 1
  withdraw             | 1
  record_as_requester  | 2
  change_pass_days     | 2
  pass_on_the_next_day | 2
  end_by_mistake       | 2
  reinstate            | 1
  end                  | 1
}

fn draw_move(edit rng: random.Rng) -> Move {
  moves = Move.all.flat_map(move => List.filled(move.weight, move))
  moves[rng.below(moves.size)]
}

fn wait_a_day(edit model: Model) {
  advance_days(1)
  model.today += 1
}

fn make_a_move(staffed: Staffed, edit model: Model, edit rng: random.Rng) {
  bank = staffed.bank
  (control, system) = (pick(edit rng, controls, 1)[0], pick(edit rng, systems, 1)[0])
  name = pick(edit rng, people, 1)[0]
  match draw_move(edit rng) {
    :file_and_vote => {
      file(staffed, edit model, name, draw_ask(edit rng, model.today))

      // A few requests are left waiting, so that things change before their vote.
      for _ in 2..model.waiting.size { hold_vote(staffed, edit model, edit rng) }
    }
    :record_result => {
      (day, passed) = (model.today - rng.below(3), rng.below(3) == 0)
      record(bank, edit model, Tested { control, system, day, passed })

      // Some are tested again on the same day, with the other result.
      if rng.below(3) == 0 {
        record(bank, edit model, Tested { control, system, day, passed: not passed })
      }
    }
    :wait_a_day => wait_a_day(edit model)
    :change_limits => set_control(
      bank,
      edit model,
      control,
      max_days: 4 + rng.below(8),
      min_break_days: 1 + rng.below(4),
    )
    :move_system => move_system(bank, edit model, system, pick(edit rng, departments, 1)[0])
    :reseat => reseat(staffed, edit model, pick(edit rng, ["di", "ed"], 1)[0])
    :withdraw => if not model.waiting.is_empty() {
      withdraw(staffed, edit model, rng.below(model.waiting.size), name)
    }
    :record_as_requester => {
      test = Tested { control, system, day: model.today - rng.below(3), passed: rng.below(4) > 0 }

      record_as(staffed, edit model, pick(edit rng, ["di", "ed"], 1)[0], test)
    }
    :change_pass_days => set_control(bank, edit model, control, pass_days: 1 + rng.below(20))
    :pass_on_the_next_day => {
      wait_a_day(edit model)
      record(bank, edit model, Tested { control, system, day: model.today, passed: true })
    }
    :end_by_mistake => if model.waivers.find_last_where(it => model.today < it.stop) is some(at) {
      end_by_mistake(staffed, edit model, edit rng, at, name)
    }
    :reinstate => if not model.waivers.is_empty() {
      at = model.waivers.find_last_where(it => it.is_ended()) else 0
      ender = if rng.below(3) > 0 { copy model.waivers[at].ended_by } else { none }
      take_back(staffed, edit model, at, ender else name)
    }
    :end => if not model.waivers.is_empty() {
      end(staffed, edit model, rng.below(model.waivers.size), name)
    }
  }
}

// A seed draws the steps, since it takes a long run for waivers to meet each other.
test "the server agrees with a day-by-day model" (seed: u64) with scenarios {
  set_time_limit(5m)
  with_server(() => {
    bank = open_bank()
    hired: Map<Text, Person> = Map.of_pairs([
      ("di", hire(bank.admin, "di", "committee")),
      ("ed", hire(bank.admin, "ed", "committee")),
    ])
    staffed = Staffed { bank, hired }
    var rng = random.new(seed), model = Model {}
    for control in controls {
      set_control(bank, edit model, control, max_days: 8, min_break_days: 1 + rng.below(4))
      if rng.below(2) == 0 {
        set_control(bank, edit model, control, pass_days: 8 + rng.below(12))
      }

      for system in systems {
        if rng.below(12) > 0 {
          record(bank, edit model, Tested { control, system, day: -7, passed: true })
        }
      }
    }

    for step in 1..=step_count {
      make_a_move(staffed, edit model, edit rng)
      if step == step_count / 2 {
        kill()
        start([])
      }

      if step % 30 == 0 { compare(bank, model, edit rng) }
    }

    wait_out(bank, edit model)
  })
}
