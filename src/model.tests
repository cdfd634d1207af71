// Compares the server with a model that's written from the spec's words. The model goes through the
// days one at a time, and uses none of the server's code.
import json
import random
import server/scenarios
import ./scenes { Ask, Bank, date, healthy_bank, pass_days, peak_of, spans, with_server }

const max_days = 8
const horizon = 60  // No run of steps gets past this day.
const controls: List<Text> = ["a", "b", "c", "d"]
const systems: List<Text> = ["app", "cards", "fx"]
const departments: List<List<Text>> = [["fx"], ["app", "cards"]]

data Tested { control: Text, system: Text, day: Int, passed: Bool }

// An approved waiver, whose control is off from `start` through `stop`.
data Granted { id: Text, ask: Ask, start: Int, stop: Int, is_ended: Bool = false }

data Model { today: Int = 0, tests: List<Tested> = [], waivers: List<Granted> = [] }

fn Granted.is_on(self, day: Int) -> Bool { @start <= day <= @stop }

fn Granted.waives(self, control: Str, system: Str) -> Bool {
  @ask.control == control and @ask.systems.has(system)
}

fn Model.is_operating(self, control: Str, system: Str, day: Int) -> Bool {
  var latest = -7, passed = true  // as in healthy_bank
  for test in @tests {
    if test.control == control and test.system == system and latest <= test.day <= day {
      latest = test.day
      passed = test.passed
    }
  }

  passed and not @waivers.any(other => other.is_on(day) and other.waives(control, system))
}

fn Model.is_in_force(self, waiver: Granted, day: Int) -> Bool {
  waiver.is_on(day) and waiver.ask.substitutes.any(set => {
    set.all(control => waiver.ask.systems.all(system => @is_operating(control, system, day)))
  })
}

fn Model.is_suspended(self, waiver: Granted, day: Int) -> Bool {
  waiver.is_on(day) and not @is_in_force(waiver, day)
}

fn takes_from(remover: Granted, waiver: Granted) -> Bool {
  waiver.ask.substitutes.any(
    set => set.any(control => waiver.ask.systems.any(system => remover.waives(control, system)))
  )
}

fn Model.is_in_circle(self, waiver: Granted, day: Int) -> Bool {
  if not @is_suspended(waiver, day) { return false }
  fallen = @waivers.filter(other => @is_suspended(other, day))
  var reached = fallen.filter(other => takes_from(other, waiver))
  for _ in fallen {
    reached =
      fallen.filter(other => reached.has(other) or reached.any(from => takes_from(other, from)))
  }

  reached.has(waiver)
}

fn Model.is_too_long(self, ask: Ask) -> Bool {
  for system in ask.systems {
    var run = 0
    for day in 0..horizon {
      is_counted = ask.first <= day <= ask.last or @waivers.any(other => {
        other.waives(ask.control, system)
          and other.start <= other.stop
          and other.ask.first <= day <= other.stop
      })

      run = if is_counted { run + 1 } else { 0 }
      if run > max_days { return true }
    }
  }

  false
}

fn Model.peak(self, owned: [Text], first: Int, last: Int) -> Text {
  var most = -1, when = 0
  for day in first..=last {
    on_day = @waivers.filter(it => it.is_on(day) and it.ask.systems.any(id => owned.has(id)))
    total = on_day.sum(it => it.ask.risk)
    if total > most {
      most = total
      when = day
    }
  }

  peak_of(most, when)
}

// The JSON for the days on which something holds.
fn days_where(holds: fn(Int) -> Bool) -> Text {
  var found = List<(Int, Int)>(), since: Int? = none
  for day in 0..horizon {
    if holds(day) {
      since = since else day
    } else if since.take() is some(first) {
      found.push((first, day - 1))
    }
  }

  spans(found)
}

fn pick(edit rng: random.Rng, names: [Text], most: Int) -> List<Text> {
  var shuffled = copy names
  rng.shuffle(edit shuffled)
  shuffled.truncate(1 + rng.below(most))
  shuffled
}

fn draw_ask(edit rng: random.Rng, today: Int) -> Ask {
  control = pick(edit rng, controls, 1)[0]
  var substitutes = List<List<Text>>()
  for _ in 0..=rng.below(2) {
    substitutes.push(pick(edit rng, controls.filter(it => it != control), 2))
  }

  first = today + rng.below(5)
  last = first + rng.below(7)
  risk = 1 + rng.below(3)
  Ask { control, systems: pick(edit rng, systems, 2), first, last, risk, substitutes }
}

// Reads a request's assessment, and then votes for it.
fn decide(bank: Bank, edit model: Model, id: Str, ask: Ask) {
  if ask.last < model.today {
    expect bank.approve(id).text_at("error") == "not_pending"
    return
  }

  new = Granted { id, ask, start: max(ask.first, model.today), stop: ask.last }
  next = Model { ..model, waivers: model.waivers + [new] }
  var objections = List<Text>()
  if model.is_too_long(ask) { objections.push("too_long") }
  if days_where(day => next.is_in_circle(new, day)) != "[]" { objections.push("circle") }
  in_force = days_where(day => next.is_in_force(new, day))
  if in_force == "[]" { objections.push("no_footing") }

  shown = bank.assess(id)
  expect shown.json_at("objections") == json.encode(objections)
  expect shown.json_at("footing.in_force") == in_force
  for at, owned in departments {
    expect shown.json_at("exposure.{at}.now") == model.peak(owned, new.start, new.stop)
    expect shown.json_at("exposure.{at}.if_approved") == next.peak(owned, new.start, new.stop)
  }

  undermined = model.waivers.filter(
    it => takes_from(new, it) and max(it.start, new.start) <= min(it.stop, new.stop)
  )
  expect shown.int_at("undermines.size") == undermined.size
  for at, other in undermined.sorted_by(it => it.id[..]) {
    lost = days_where(day => model.is_in_force(other, day) and not next.is_in_force(other, day))
    expect shown.text_at("undermines.{at}.waiver") == other.id
    expect shown.json_at("undermines.{at}.suspended") == lost
  }

  if objections.first() is some(objection) {
    expect bank.approve(id).text_at("error") == objection
  } else {
    expect bank.approve(id).status() == 200
    model = next
  }
}

fn compare(bank: Bank, model: Model) {
  circles = json.parse(bank.admin.get("/circles?first_day={date(0)}").body)
    .at("circles").decode<List<Circle>>()
  for waiver in model.waivers {
    if waiver.start > waiver.stop { continue }
    shown = bank.footing(waiver.id)
    expect shown.json_at("in_force") == days_where(day => model.is_in_force(waiver, day))
    expect shown.json_at("suspended") == days_where(day => model.is_suspended(waiver, day))
    expect (bank.status(waiver.id) == "in_force")
      == (model.is_in_force(waiver, model.today) and not waiver.is_ended)

    own = circles.filter(circle => circle.waivers.has(waiver.id)).flat_map(circle => circle.days)
    reported = days_where(day => own.any(span => span.first_day <= date(day) <= span.last_day))
    expect reported == days_where(day => model.is_in_circle(waiver, day))
  }
}

data Dates { first_day: Text, last_day: Text }
data Circle is json.Json { waivers: List<Text>, days: List<Dates> }

// A seed draws the steps, since it takes a long run for waivers to meet each other.
test "the server agrees with a day-by-day model" (seed: u64) with scenarios {
  set_time_limit(5m)
  with_server(() => {
    bank = healthy_bank()
    for control in controls {
      body = json.object().put("title", "A control").put("max_days", max_days).finish()
      expect bank.admin.put("/controls/{control}", body).status() == 200
    }

    var rng = random.new(seed), model = Model {}, waiting = List<(Text, Ask)>()
    for step in 1..=40 {
      match rng.below(10) {
        0..=5 => {
          ask = draw_ask(edit rng, model.today)
          filed = bank.ask(ask)
          expect filed.status() == if model.is_too_long(ask) { 409 } else { 201 }
          if filed.status() == 201 { waiting.push((filed.text_at("id"), ask)) }

          // A few requests are left waiting, so that things change before their vote.
          if waiting.size > 2 {
            (id, chosen) = waiting.remove(rng.below(waiting.size))
            decide(bank, edit model, id, chosen)
          }
        }
        6 | 7 => {
          (control, system) = (pick(edit rng, controls, 1)[0], pick(edit rng, systems, 1)[0])
          test = Tested {
            control,
            system,
            day: model.today - rng.below(3),
            passed: rng.below(3) == 0,
          }

          expect bank.record(control, system, test.day, test.passed).status() == 201
          model.tests.push(test)
        }
        8 => {
          pass_days(1)
          model.today += 1
        }
        else => if not model.waivers.is_empty() {
          edit waiver = model.waivers[rng.below(model.waivers.size)]
          may_end = not waiver.is_ended and model.today <= waiver.stop
          expect bank.end(waiver.id).status() == if may_end { 200 } else { 409 }
          if may_end {
            waiver.stop = model.today
            waiver.is_ended = true
          }
        }
      }

      if step % 20 == 0 { compare(bank, model) }
    }
  })
}
