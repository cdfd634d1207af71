// Looks up the stored facts that bear on a waiver, and hands them to the rules that judge it.
import ./circles { Circle, Lean }
import ./days { Day, Span, all_time }
import ./duration
import ./exposure { Peak, Stake }
import ./footing { Finding, Footing, Safeguard, WaivedBy }
import ./state { ControlId, Department, State, SystemId }
import ./tally { Tally }
import ./waiver { Decision, Terms, Waiver }

// Returns the state as it would be if this open request were approved now. The copy shares its
// rows.
pub fn as_if_approved(state: State, id: Str, now: Moment) -> State {
  var trial = copy state
  decision = Decision { at: now, tally: Tally { voters: 0, approve: 0, reject: 0 } }
  _ = trial.waivers.update(id, waiver => { waiver.stage = :approved(decision) })
  trial
}

// Returns the terms and the days of a waiver that's known to switch its control off.
pub fn granted(state: State, id: Str) -> (Terms, Span) {
  waiver = state.waivers.get(id) else panic("a waiver is never removed")
  (waiver.terms, waiver.waived_days() else panic("this waiver was approved by its last day"))
}

// Calls `visit` for each waiver that switches its control off during `window`, with those days.
pub fn each_waiver_during(state: State, window: Span, visit: fn(Str, Terms, Span)) {
  for row in state.waivers.all_by(it => it.last_day).from(window.first) {
    waiver = row.value()
    if waiver.waived_days()?.overlap(window) is some(days) { visit(row.key(), waiver.terms, days) }
  }
}

// Calls `visit` for each waiver that switches this control off on this system, on or after `from`.
fn each_waiver_of(
  state: State,
  control: ControlId,
  system: SystemId,
  from: Day,
  visit: fn(Str, Waiver),
) {
  rows =
    state.waivers.all_by(it => it.safeguard).under((control, system)).from((control, system, from))
  for row in rows { visit(row.key(), row.value()) }
}

pub data Run { system: SystemId, days: Span, max_days: Int }

pub fn Run.is_too_long(self) -> Bool { duration.is_too_long(@days, @max_days) }

// Returns the run of waived days that these terms would be part of, on each of their systems.
pub fn runs(state: State, terms: Terms) -> List<Run> {
  control = state.controls.get(terms.control) else panic("nothing leaves the catalog")
  terms.systems.map(system => {
    var others = List<Span>()
    each_waiver_of(state, terms.control, system, all_time.first, (_, other) => {
      if other.counted_days() is some(span) { others.push(span) }
    })

    Run { system, days: duration.run_with(terms.period, others), max_days: control.max_days }
  })
}

// Returns what's known of a control on a system, as far as it matters to the days of `window`.
fn safeguard(state: State, control: ControlId, system: SystemId, window: Span) -> Safeguard {
  var findings = List<Finding>(), waivers = List<WaivedBy>()
  start = (control, system, window.first)
  for row in state.tests.all().under((control, system)).before(start).reversed().limit(1) {
    findings.push(Finding { day: row.key().2, passed: row.value().passed })
  }

  for row in state.tests.all().from(start).through((control, system, window.last)) {
    findings.push(Finding { day: row.key().2, passed: row.value().passed })
  }

  each_waiver_of(state, control, system, window.first, (id, other) => {
    if other.waived_days()?.overlap(window) is some(days) {
      waivers.push(WaivedBy { waiver: id, days })
    }
  })

  Safeguard { control, system, findings, waivers }
}

// Judges any number of waivers in one state, and looks each safeguard up only once.
pub type Survey {
  state: read State,
  window: Span,
  known: Map<(ControlId, SystemId), Safeguard> = Map(),
}

pub fn Survey.new(state: State, window: Span) -> Survey { Survey { state, window } }

// Judges a waiver on these terms over `days`. A test's result holds until the next one, so days
// that are still to come are judged by the latest results.
pub fn Survey.footing_of(edit self, terms: Terms, days: Span) -> Footing {
  require @window.first <= days.first and days.last <= @window.last

  var sets = List<List<Safeguard>>()
  for controls in terms.substitutes {
    var set = List<Safeguard>()
    for control in controls {
      for system in terms.systems {
        set.push(
          @known.get_or_insert_by(
            (control, system),
            () => safeguard(@state, control, system, @window),
          )
        )
      }
    }

    sets.push(set)
  }

  footing.judge(days, sets)
}

pub fn footing_of(state: State, terms: Terms, days: Span) -> Footing {
  var survey = Survey(state, days)
  survey.footing_of(terms, days)
}

pub fn circles_during(state: State, window: Span) -> List<Circle> {
  var survey = Survey(state, window), leans = List<Lean>()
  each_waiver_during(state, window, (id, terms, days) => {
    leans.append(circles.leans_of(id, survey.footing_of(terms, days)))
  })

  circles.find(leans)
}

// Returns the circles that an approved waiver is part of. It looks only at the waivers that this
// one leans on, directly or through others.
pub fn circles_through(state: State, id: Str) -> List<Circle> {
  (_, window) = granted(state, id)
  var survey = Survey(state, window), leans = List<Lean>()
  var waiting: List<Text> = [id], seen = Set.of(waiting)
  while waiting.pop() is some(next) {
    (terms, waived) = granted(state, next)
    days = waived.overlap(window) else panic("a lean is inside the window")
    for lean in circles.leans_of(next, survey.footing_of(terms, days)) {
      if seen.add(lean.on) { waiting.push(lean.on) }
      leans.push(lean)
    }
  }

  circles.find(leans).filter(circle => circle.waivers.has(id))
}

// Returns every department's peak, in the order of their names. A waiver counts once toward each
// department whose systems it names, even while it's suspended.
pub fn peaks(state: State, window: Span) -> List<(Department, Peak)> {
  var owners = Map<SystemId, Department>(), stakes = Map<Department, List<Stake>>()
  for row in state.systems.all() {
    owners[row.key()] = row.value().department
    stakes[row.value().department] = []
  }

  each_waiver_during(state, window, (_, terms, days) => {
    departments = terms.systems.map(id => owners.get(id) else panic("nothing leaves the catalog"))
    for department in Set.of(departments) {
      stakes.get_or_insert(department, []).push(Stake { risk: terms.risk, days })
    }
  })

  stakes
    .map((department, own) => (department, exposure.peak(window, own)))
    .sorted_by(pair => pair.0)
}
