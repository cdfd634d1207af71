// Takes the server and the model through the same random steps, and expects the same answers.
import json
import random
import server/scenarios { Reply, TestClient, kill, start }
import ./model {
  Filed, Granted, Model, Setting, Tested, controls, days_where, departments, due_json, people,
  step_count, systems,
}
import ./model_checks { compare, compare_assessment, compare_waivers }
import ./scenes {
  Ask, Bank, Person, advance_days, cast, end_as, give_role, hire, refusal, reinstate, untested_bank,
  with_server, withdraw_as,
}

fn pick(edit rng: random.Rng, names: [Text], most: Int) -> List<Text> {
  var shuffled = copy names
  rng.shuffle(edit shuffled)
  shuffled.truncate(1 + rng.below(most))
  shuffled
}

fn draw_ask(edit rng: random.Rng, today: Int) -> Ask {
  control = pick(edit rng, controls, 1)[0]
  var substitutes = List<List<Text>>()
  for _ in 0..=rng.below(2) {
    substitutes.push(pick(edit rng, controls.filter(it => it != control), 2))
  }

  first = today + rng.below(5)
  last = first + rng.below(7)
  risk = 1 + rng.below(3)
  Ask { control, systems: pick(edit rng, systems, 2), first, last, risk, substitutes }
}

// The bank, with two more people whom the admin can put on the committee or take off it.
data Staffed { bank: Bank, hired: Map<Text, Person> }

fn Staffed.client(self, name: Str) -> TestClient {
  match name {
    "ann" => @bank.requester
    "cy" => @bank.chair
    else => @hired[name].client
  }
}

fn file(staffed: Staffed, edit model: Model, by: Str, ask: Ask) {
  filed = staffed.client(by).post("/waivers", ask.body())
  expect filed.status() == if model.is_too_long(ask) { 409 } else { 201 }
  if filed.status() == 201 {
    model.waiting.push(Filed { id: filed.text_at("id"), ask, by })
  }
}

// Returns the request's status, once this person's vote has been counted.
fn count_vote(reply: Reply, model: Model, edit request: Filed, voter: Str, is_for: Bool) -> Text {
  request.votes[voter] = is_for
  voters = model.committee.filter(name => name != request.by)
  backers = voters.count(name => request.votes.get(name) == true)
  opponents = voters.count(name => request.votes.get(name) == false)
  expect reply.json_at("tally")
    == json.object()
      .put("voters", voters.size)
      .put("approve", backers)
      .put("reject", opponents)
      .finish()

  if is_for and backers > voters.size - backers { return "approved" }
  if not is_for and opponents >= voters.size - opponents { "rejected" } else { "pending" }
}

// Has people vote on a waiting request, whether or not they may, until it's decided.
fn hold_vote(staffed: Staffed, edit model: Model, edit rng: random.Rng) {
  var request = model.waiting.remove(rng.below(model.waiting.size))
  if request.ask.last < model.today {
    expect staffed.bank.status(request.id) == "lapsed"
    if request.by != "cy" {
      expect refusal(staffed.bank.approve(request.id)) == "409 not_pending"
    }

    return
  }

  objection = compare_assessment(staffed.bank, model, request)
  var turns = copy people
  rng.shuffle(edit turns)
  for voter in turns[rng.below(2)..] {
    is_for = rng.below(8) > 0
    reply = cast(staffed.client(voter), request.id, if is_for { "approve" } else { "reject" })
    if not model.committee.has(voter) or voter == request.by {
      expect reply.status() == 403
    } else if is_for and objection is some(code) {
      expect refusal(reply) == "409 {code}"
    } else {
      outcome = count_vote(reply, model, edit request, voter, is_for)
      if outcome == "approved" {
        model.waivers.push(model.granting(request))
        expect reply.text_at("waiver.status") == model.status(model.granting(request))
      } else {
        expect reply.text_at("waiver.status") == outcome
      }

      if outcome != "pending" { return }
    }
  }

  // It keeps its votes for another round, when the committee and the facts may have changed.
  if objection is none { model.waiting.push(request) } else { model.shelved.push(request) }
}

fn withdraw(staffed: Staffed, edit model: Model, at: Int, name: Str) {
  request = copy model.waiting[at]
  status = withdraw_as(staffed.client(name), request.id).status()
  expect status
    == if name != request.by { 403 } else if request.ask.last < model.today { 409 } else { 200 }
  if status == 200 { _ = model.waiting.remove(at) }
}

// Each pending request's assessment, apart from its `open_ends`.
fn assessments(bank: Bank, model: Model) -> List<Text> {
  (model.waiting + model.shelved).filter(it => model.today <= it.ask.last).map(request => {
    var shown = json.decode<json.Tree>(bank.assess(request.id).body)
    _ = shown.remove("open_ends")
    shown.json()
  })
}

fn end(staffed: Staffed, edit model: Model, at: Int, name: Str) {
  before = assessments(staffed.bank, model)
  waiver = copy model.waivers[at]
  is_allowed = name == waiver.by or model.committee.has(name)
  confirms =
    waiver.has_open_end(model.today) and model.committee.has(name) and waiver.ended_by != name
  is_over = (waiver.is_ended() and not confirms) or model.today > waiver.stop
  status = end_as(staffed.client(name), waiver.id).status()
  expect status == if not is_allowed { 403 } else if is_over { 409 } else { 200 }
  if status != 200 { return }
  if confirms {
    model.waivers[at].confirmed_by = name
  } else {
    model.waivers[at] = Granted { ..waiver, stop: model.today, ended_by: name }
    expect assessments(staffed.bank, model) == before
  }
}

// Each waiver's days in force and suspended, up to today.
fn footing_so_far(model: Model) -> List<Text> {
  model.waivers.flat_map(waiver => [
    days_where(day => day <= model.today and model.is_in_force(waiver, day)),
    days_where(day => day <= model.today and model.is_suspended(waiver, day)),
  ])
}

fn take_back(staffed: Staffed, edit model: Model, at: Int, name: Str) {
  waiver = copy model.waivers[at]
  before = assessments(staffed.bank, model)
  reply = reinstate(staffed.client(name), waiver.id)
  expect assessments(staffed.bank, model) == before
  var next = copy model
  next.waivers[at] = Granted {
    ..copy waiver,
    stop: waiver.ask.last,
    granted_on: model.today,
    ended_by: none,
    reinstated_by: waiver.reinstated_by + [name],
  }

  if not waiver.is_ended() {
    expect refusal(reply) == "409 not_ended"
  } else if waiver.ended_by != name or not (name == waiver.by or model.committee.has(name)) {
    expect reply.status() == 403
  } else if not waiver.has_open_end(model.today) {
    expect refusal(reply) == "409 too_late"
  } else if next.against(next.waivers[at]) is some(code) {
    expect refusal(reply) == "409 {code}"
  } else {
    expect reply.text_at("status") == next.status(next.waivers[at])
    expect footing_so_far(next) == footing_so_far(model)
    model = next
    compare_waivers(staffed.bank, model)
  }
}

// Ends a waiver, lets something happen that bears on it, and tries to take the end back.
fn end_by_mistake(staffed: Staffed, edit model: Model, edit rng: random.Rng, at: Int, name: Str) {
  end(staffed, edit model, at, name)
  ask = copy model.waivers[at].ask
  substitute = ask.substitutes[0][0]
  first = model.today + 1 + rng.below(5)
  rival = Ask { ..copy ask, first, last: first + rng.below(7) }
  match rng.below(5) {
    0 => file(staffed, edit model, "ann", rival)
    1 | 2 => file(staffed, edit model, "ann", Ask {
      ..rival,
      control: substitute,
      substitutes: [[ask.control]],
    })
    3 => record(staffed.bank, edit model, Tested {
      control: substitute,
      system: ask.systems[0],
      day: model.today,
      passed: false,
    })
    else => {}
  }

  if rng.below(4) == 0 { end(staffed, edit model, at, pick(edit rng, people, 1)[0]) }
  for _ in 0..model.waiting.size { hold_vote(staffed, edit model, edit rng) }

  // Those votes left room for this waiver, unless the maximum is tightened now.
  if rng.below(3) == 0 {
    set_control(staffed.bank, edit model, ask.control, max_days: 4)
  }

  take_back(staffed, edit model, at, name)
}

// Puts someone on the committee, or takes them off if they're on it.
fn reseat(staffed: Staffed, edit model: Model, name: Str) {
  was_seated = model.committee.has(name)
  role = if was_seated { "requester" } else { "committee" }
  expect give_role(staffed.bank.admin, staffed.hired[name].id, role).status() == 200
  if was_seated { model.committee.retain(each => each != name) } else { model.committee.push(name) }
}

// Lets some days pass. Each suspension that the list warned of has to come, and none for a stale
// pass may come sooner.
fn wait_out(bank: Bank, edit model: Model) {
  warned = model.tests_due()
  expect bank.tests_due() == due_json(warned)
  for _ in 0..6 {
    for waiver in model.waivers.filter(it => it.is_on(model.today) and not it.is_ended()) {
      is_suspended = bank.status(waiver.id) == "suspended"
      for control in Set.of(waiver.ask.substitutes.flat_map(set => set)) {
        for system in waiver.ask.systems {
          if is_suspended and model.is_stale(control, system, model.today) {
            expect warned.any(it => {
              it.control == control and it.system == system and it.waivers.any(((id, from)) => {
                id == waiver.id and from is some(day) and day <= model.today
              })
            })
          }
        }
      }

      if warned.any(it => it.waivers.has((waiver.id, model.today))) { expect is_suspended }
    }

    wait_a_day(edit model)
  }
}

// Changes the settings that are given, on the server and in the model.
fn set_control(
  bank: Bank,
  edit model: Model,
  control: Str,
  max_days: Int? = none,
  min_break_days: Int? = none,
  pass_days: Int? = none,
) {
  bank.set_control(control, max_days, min_break_days, pass_days)
  if max_days is some(days) { model.max_days[control] = days }
  if min_break_days is some(days) { model.min_break_days[control] = days }
  if pass_days is some(days) {
    model.pass_days.push(Setting { control, day: model.today, pass_days: days })
  }
}

fn move_system(bank: Bank, edit model: Model, system: Str, department: Str) {
  body = json.object().put("title", "A system").put("department", department).finish()
  expect bank.admin.put("/systems/{system}", body).status() == 200
  model.owners[system] = department
}

// Takes the reply to a result from someone who has no stake in it.
fn note_result(reply: Reply, edit model: Model, test: Tested) {
  if test.passed
      and test.day < model.today
      and model.tests.has(Tested { ..copy test, passed: false }) {
    expect refusal(reply) == "409 failed_that_day"
  } else {
    expect reply.status() == 201
    model.tests.push(test)
  }
}

fn record(bank: Bank, edit model: Model, test: Tested) {
  note_result(bank.record(test.control, test.system, test.day, test.passed), edit model, test)
}

// Makes someone a tester for long enough to try one result.
fn record_as(staffed: Staffed, edit model: Model, name: Str, test: Tested) {
  (admin, person) = (staffed.bank.admin, staffed.hired[name])
  expect give_role(admin, person.id, "tester").status() == 200
  reply =
    staffed.bank.with_tester(person.client).record(test.control, test.system, test.day, test.passed)
  if test.passed and model.is_own(name, test) {
    expect refusal(reply) == "403 own_waiver"
  } else {
    note_result(reply, edit model, test)
  }

  role = if model.committee.has(name) { "committee" } else { "requester" }
  expect give_role(admin, person.id, role).status() == 200
}

// The steps that a run is made of. Each is drawn in proportion to its `weight`.
table Move             | weight: Int {
  file_and_vote        | 9
  record_result        | 2
  wait_a_day           | 2
  change_limits        | 1
  move_system          | 1
  reseat               | 1
  withdraw             | 1
  record_as_requester  | 2
  change_pass_days     | 2
  pass_on_the_next_day | 2
  end_by_mistake       | 2
  reinstate            | 1
  end                  | 1
}

fn draw_move(edit rng: random.Rng) -> Move {
  moves = Move.all.flat_map(move => List.filled(move.weight, move))
  moves[rng.below(moves.size)]
}

fn wait_a_day(edit model: Model) {
  advance_days(1)
  model.today += 1
}

fn make_a_move(staffed: Staffed, edit model: Model, edit rng: random.Rng) {
  bank = staffed.bank
  (control, system) = (pick(edit rng, controls, 1)[0], pick(edit rng, systems, 1)[0])
  name = pick(edit rng, people, 1)[0]
  match draw_move(edit rng) {
    :file_and_vote => {
      file(staffed, edit model, name, draw_ask(edit rng, model.today))

      // A few requests are left waiting, so that things change before their vote.
      for _ in 2..model.waiting.size { hold_vote(staffed, edit model, edit rng) }
    }
    :record_result => {
      (day, passed) = (model.today - rng.below(3), rng.below(3) == 0)
      record(bank, edit model, Tested { control, system, day, passed })

      // Some are tested again on the same day, with the other result.
      if rng.below(3) == 0 {
        record(bank, edit model, Tested { control, system, day, passed: not passed })
      }
    }
    :wait_a_day => wait_a_day(edit model)
    :change_limits => set_control(
      bank,
      edit model,
      control,
      max_days: 4 + rng.below(8),
      min_break_days: 1 + rng.below(4),
    )
    :move_system => move_system(bank, edit model, system, pick(edit rng, departments, 1)[0])
    :reseat => reseat(staffed, edit model, pick(edit rng, ["di", "ed"], 1)[0])
    :withdraw => if not model.waiting.is_empty() {
      withdraw(staffed, edit model, rng.below(model.waiting.size), name)
    }
    :record_as_requester => {
      test = Tested { control, system, day: model.today - rng.below(3), passed: rng.below(4) > 0 }
      record_as(staffed, edit model, pick(edit rng, ["di", "ed"], 1)[0], test)
    }
    :change_pass_days => set_control(bank, edit model, control, pass_days: 1 + rng.below(20))
    :pass_on_the_next_day => {
      wait_a_day(edit model)
      record(bank, edit model, Tested { control, system, day: model.today, passed: true })
    }
    :end_by_mistake => if model.waivers.find_last_where(it => model.today < it.stop) is some(at) {
      end_by_mistake(staffed, edit model, edit rng, at, name)
    }
    :reinstate => if not model.waivers.is_empty() {
      at = model.waivers.find_last_where(it => it.is_ended()) else 0
      ender = if rng.below(3) > 0 { copy model.waivers[at].ended_by } else { none }
      take_back(staffed, edit model, at, ender else name)
    }
    :end => if not model.waivers.is_empty() {
      end(staffed, edit model, rng.below(model.waivers.size), name)
    }
  }
}

// A seed draws the steps, since it takes a long run for waivers to meet each other.
test "the server agrees with a day-by-day model" (seed: u64) with scenarios {
  set_time_limit(5m)
  with_server(() => {
    bank = untested_bank()
    hired: Map<Text, Person> = Map.of_pairs([
      ("di", hire(bank.admin, "di", "committee")),
      ("ed", hire(bank.admin, "ed", "committee")),
    ])
    staffed = Staffed { bank, hired }
    var rng = random.new(seed), model = Model {}
    for control in controls {
      set_control(bank, edit model, control, max_days: 8, min_break_days: 1 + rng.below(4))
      if rng.below(2) == 0 {
        set_control(bank, edit model, control, pass_days: 8 + rng.below(12))
      }

      for system in systems {
        if rng.below(12) > 0 {
          record(bank, edit model, Tested { control, system, day: -7, passed: true })
        }
      }
    }

    for step in 1..=step_count {
      make_a_move(staffed, edit model, edit rng)
      if step == step_count / 2 {
        kill()
        start([])
      }

      if step % 30 == 0 { compare(bank, model, edit rng) }
    }

    wait_out(bank, edit model)
  })
}
