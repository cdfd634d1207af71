// A model of the service that's written from the spec's words. It goes through the days one at a
// time, and uses none of the server's code. model_run.tests compares the two.
import json
import ./scenes { Ask, dates, due_test, list_of, peak_of, spans }

pub const step_count = 90
pub const horizon = step_count + 12  // No run of steps gets past this day.
pub const controls: List<Text> = ["a", "b", "c", "d"]
pub const systems: List<Text> = ["app", "cards", "fx"]
pub const people: List<Text> = ["ann", "cy", "di", "ed"]
pub const departments: List<Text> = ["markets", "retail", "wealth"]

pub data Tested { control: Text, system: Text, day: Int, passed: Bool }
pub data Setting { control: Text, day: Int, pass_days: Int }

// A request that hasn't been decided. `votes` has whether each person's latest vote was for it.
pub data Filed { id: Text, ask: Ask, by: Text, votes: Map<Text, Bool> = Map() }

// An approved waiver, whose control is off from `start` through `stop`. If it's ended, that was on
// the day `stop`. `granted_on` is the last day on which it was approved or reinstated.
pub data Granted {
  id: Text,
  ask: Ask,
  by: Text,
  start: Int,
  stop: Int,
  granted_on: Int,
  ended_by: Text? = none,
  confirmed_by: Text? = none,
  reinstated_by: List<Text> = [],
}

pub data Model {
  today: Int = 0,
  max_days: Map<Text, Int> = Map(),
  min_break_days: Map<Text, Int> = Map(),
  pass_days: List<Setting> = [],
  owners: Map<Text, Text> =
    Map.of_pairs([("app", "retail"), ("cards", "retail"), ("fx", "markets")]),
  tests: List<Tested> = [],
  committee: List<Text> = ["cy", "di", "ed"],
  waiting: List<Filed> = [],
  shelved: List<Filed> = [],  // These met an objection, and get no more votes.
  waivers: List<Granted> = [],
}

pub fn Granted.is_ended(self) -> Bool { @ended_by is not none }

pub fn Granted.has_open_end(self, today: Int) -> Bool {
  @is_ended() and @stop == today and @confirmed_by is none
}

pub fn Granted.is_on(self, day: Int) -> Bool { @start <= day <= @stop }

pub fn Granted.waives(self, control: Str, system: Str) -> Bool {
  @ask.control == control and @ask.systems.has(system)
}

// The last recorded result for the latest day that had been tested by this one.
fn Model.latest(self, control: Str, system: Str, day: Int) -> read Tested? {
  var latest = -horizon, found: Int? = none
  for at, test in @tests {
    if test.control == control and test.system == system and latest <= test.day <= day {
      latest = test.day
      found = at
    }
  }

  @tests[try found]
}

// Whether the latest test passed and none failed that day, if there has been one.
fn Model.result(self, control: Str, system: Str, day: Int) -> Bool? {
  if @tests.has(Tested { control, system, day, passed: false }) { return false }
  @latest(control, system, day)?.passed
}

fn Model.is_waived(self, control: Str, system: Str, day: Int) -> Bool {
  @waivers.any(other => other.is_on(day) and other.waives(control, system))
}

fn Model.is_stale_on(self, pass: Tested, day: Int) -> Bool {
  setting =
    @pass_days.last_where(it => it.control == pass.control and it.day <= day) else return false
  for each in pass.day..=day {
    if @is_waived(pass.control, pass.system, each) { return true }
  }

  day - pass.day >= setting.pass_days
}

// Whether this day has an outage with the cause `stale`.
pub fn Model.is_stale(self, control: Str, system: Str, day: Int) -> Bool {
  if @is_waived(control, system, day) { return false }
  if day > @today { return @is_stale(control, system, @today) }
  @result(control, system, day) == true
    and @latest(control, system, day) is some(pass)
    and @is_stale_on(pass, day)
}

fn Model.is_operating(self, control: Str, system: Str, day: Int) -> Bool {
  @result(control, system, day) == true
    and not @is_waived(control, system, day)
    and not @is_stale(control, system, day)
}

pub fn Model.is_in_force(self, waiver: Granted, day: Int) -> Bool {
  waiver.is_on(day) and waiver.ask.substitutes.any(set => {
    set.all(control => waiver.ask.systems.all(system => @is_operating(control, system, day)))
  })
}

pub fn Model.is_suspended(self, waiver: Granted, day: Int) -> Bool {
  waiver.is_on(day) and not @is_in_force(waiver, day)
}

pub fn takes_from(remover: Granted, waiver: Granted) -> Bool {
  waiver.ask.substitutes.any(
    set => set.any(control => waiver.ask.systems.any(system => remover.waives(control, system)))
  )
}

// The suspended waivers that this one leans on, directly or through others.
fn Model.leaned_on(self, waiver: Granted, day: Int) -> List<Granted> {
  if not @is_suspended(waiver, day) { return [] }
  fallen = @waivers.filter(other => @is_suspended(other, day))
  var reached = fallen.filter(other => takes_from(other, waiver))
  for _ in fallen {
    reached =
      fallen.filter(other => reached.has(other) or reached.any(from => takes_from(other, from)))
  }

  reached
}

// The ids of the waivers that are in a circle with this one, which is one of them if there are any.
fn Model.circle_of(self, waiver: Granted, day: Int) -> List<Text> {
  @leaned_on(waiver, day).filter(it => @leaned_on(it, day).has(waiver)).map(it => it.id).sorted()
}

// The ids of the waivers in a circle, and its days.
pub type Circles = Map<List<Text>, Set<Int>>

pub fn Model.circles(self, first: Int, last: Int) -> Circles {
  var found: Circles = Map()
  for waiver in @waivers {
    for day in max(first, waiver.start)..=min(last, waiver.stop) {
      ids = @circle_of(waiver, day)
      if not ids.is_empty() { found.get_or_insert(ids, Set()).add(day) }
    }
  }

  found
}

// The JSON for each circle that has a day which it doesn't have in `known`, in sorted order.
pub fn circles_json(circles: Circles, known: Circles = Map()) -> List<Text> {
  var found = List<Text>()
  for ids, days in circles {
    if known.get(ids) is some(old_days) and old_days.has_all(days) { continue }
    found.push("\{\"waivers\":{json.encode(ids)},\"days\":{days_where(day => days.has(day))}}")
  }

  found.sorted()
}

fn Model.is_counted(self, control: Str, system: Str, day: Int) -> Bool {
  @waivers.any(other => {
    other.waives(control, system)
      and other.start <= other.stop
      and other.ask.first <= day <= other.stop
  })
}

// The counted days that are met by going from `edge` a `step` at a time, until a full break.
fn Model.counted_beyond(self, control: Str, system: Str, edge: Int, step: Int) -> List<Int> {
  var found = List<Int>(), day = edge, rested = 0
  while rested < @min_break_days[control] {
    day += step
    if @is_counted(control, system, day) {
      found.push(day)
      rested = 0
    } else {
      rested += 1
    }
  }

  found
}

// The first and last of the days that would count as one with this request's, and their number.
pub fn Model.run(self, ask: Ask, system: Str) -> (Int, Int, Int) {
  earlier = @counted_beyond(ask.control, system, ask.first, -1)
  later = @counted_beyond(ask.control, system, ask.last, 1)
  length = earlier.size + (ask.last - ask.first + 1) + later.size
  (earlier.last() else ask.first, later.last() else ask.last, length)
}

pub fn Model.is_too_long(self, ask: Ask) -> Bool {
  ask.systems.any(system => @run(ask, system).2 > @max_days[ask.control])
}

// Each outage of one of this waiver's substitutes, as `outages_in` writes them.
pub fn Model.outages(self, waiver: Granted) -> List<Text> {
  var found = List<Text>()
  for control in Set.of(waiver.ask.substitutes.flat_map(set => set)) {
    for system in waiver.ask.systems {
      for (cause, result) in [("failed_test", some(false)), ("untested", none)] {
        for (first, last) in stretches(
          day => waiver.is_on(day) and @result(control, system, day) == result
        ) {
          found.push("{control} {system} {dates(first, last)} {cause}")
        }
      }

      for (first, last) in stretches(day => waiver.is_on(day) and @is_stale(control, system, day)) {
        found.push("{control} {system} {dates(first, last)} stale")
      }

      for other in @waivers.filter(it => it.waives(control, system)) {
        for (first, last) in stretches(day => waiver.is_on(day) and other.is_on(day)) {
          found.push("{control} {system} {dates(first, last)} waived{other.id}")
        }
      }
    }
  }

  found.sorted()
}

fn Granted.relies_on(self, control: Str, system: Str) -> Bool {
  @ask.systems.has(system) and @ask.substitutes.any(set => set.has(control))
}

// Why a test is wanted on this day, if no more results are recorded.
fn Model.cause_due(self, control: Str, system: Str, day: Int) -> Text? {
  is_needed = @waivers.any(it => it.is_on(day) and it.relies_on(control, system))
  if not is_needed or @is_waived(control, system, day) { return none }
  last = @latest(control, system, day) else return "untested"
  if not last.passed { return "failed_test" }
  if @is_stale_on(last, day) { "stale" } else { none }
}

// The first day from `first` on when the waiver would find itself suspended, once that day came.
fn Model.suspended_from(self, waiver: Granted, first: Int) -> Int? {
  var later = copy self
  for day in first..=waiver.stop {
    later.today = day
    if later.is_suspended(waiver, day) { return day }
  }

  none
}

pub data Due { control: Text, system: Text, day: Int, cause: Text, waivers: List<(Text, Int?)> }

pub fn Model.tests_due(self) -> List<Due> {
  var found = List<Due>()
  for day in @today..horizon {
    for control in controls {
      for system in systems {
        if found.any(it => it.control == control and it.system == system) { continue }
        cause = @cause_due(control, system, day) else continue
        waivers = @waivers
          .filter(it => it.relies_on(control, system) and max(it.start, day) <= it.stop)
          .sorted_by(it => it.id[..])
          .map(it => (it.id, @suspended_from(it, day)))
        found.push(Due { control, system, day, cause, waivers })
      }
    }
  }

  found
}

pub fn due_json(all: [Due]) -> Text {
  list_of(all.map(it => due_test(it.control, it.day, it.cause, it.waivers, it.system)))
}

// Those that have a system, in the order of their names.
pub fn Model.departments(self) -> List<Text> {
  departments.filter(name => @owners.values().has(name))
}

pub fn Model.peak(self, department: Str, first: Int, last: Int) -> Text {
  var most = -1, when = 0
  for day in first..=last {
    on_day =
      @waivers.filter(it => it.is_on(day) and it.ask.systems.any(id => @owners[id] == department))
    total = on_day.sum(it => it.ask.risk)
    if total > most {
      most = total
      when = day
    }
  }

  peak_of(most, when)
}

pub fn Model.granting(self, request: Filed) -> Granted {
  Filed { id, ask, by, votes: _ } = request
  Granted { id, ask, by, start: max(ask.first, @today), stop: ask.last, granted_on: @today }
}

pub fn Model.with_open_ends_taken_back(self) -> Model {
  var next = copy self
  for edit waiver in next.waivers {
    if waiver.has_open_end(@today) {
      waiver.stop = waiver.ask.last
      waiver.ended_by = none
    }
  }

  next
}

// The objection to a reinstatement, which the model already has.
pub fn Model.against(self, waiver: Granted) -> Text? {
  control = waiver.ask.control
  for system in waiver.ask.systems {
    (first, last, length) = @run(waiver.ask, system)
    has_grown = @waivers.any(it => {
      it.id != waiver.id
        and it.granted_on == @today
        and it.waives(control, system)
        and it.start <= it.stop
        and first <= it.stop <= last
    })

    if has_grown and length > @max_days[control] { return "too_long" }
  }

  none
}

// Whether a waiver of this person's could stand on this result, if it's a pass.
pub fn Model.is_own(self, name: Str, test: Tested) -> Bool {
  pending = (@waiting + @shelved).filter(it => it.by == name and @today <= it.ask.last)
  waiving = @waivers.filter(it => it.by == name and max(it.start, test.day) <= it.stop)
  just_ended = @waivers.filter(it => it.by == name and it.has_open_end(@today))
  (pending.map(it => it.ask) + (waiving + just_ended).map(it => it.ask)).any(ask => {
    ask.systems.has(test.system) and ask.substitutes.any(set => set.has(test.control))
  })
}

pub fn Model.status(self, waiver: Granted) -> Text {
  if waiver.is_ended() { return "ended" }
  if @today < waiver.start { return "scheduled" }
  if @today > waiver.stop { return "expired" }
  if @is_in_force(waiver, @today) { "in_force" } else { "suspended" }
}

// The first and last day of each stretch on which something holds.
fn stretches(holds: fn(Int) -> Bool) -> List<(Int, Int)> {
  var found = List<(Int, Int)>(), since: Int? = none
  for day in 0..horizon {
    if holds(day) {
      since = since else day
    } else if since.take() is some(first) {
      found.push((first, day - 1))
    }
  }

  found
}

// The JSON for the days on which something holds.
pub fn days_where(holds: fn(Int) -> Bool) -> Text { spans(stretches(holds)) }
