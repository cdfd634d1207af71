// Looks up the stored facts that bear on a waiver, and hands them to the rules that judge it.
import ./days { Day, Span, all_time }
import ./duration
import ./footing { Finding, Footing, Safeguard, WaivedBy }
import ./state { ControlId, State, SystemId }
import ./waiver { Terms, Waiver }

// Calls `visit` for each waiver that switches this control off on this system, on or after `from`.
fn each_waiver_of(
  state: State,
  control: ControlId,
  system: SystemId,
  from: Day,
  visit: fn(Str, Waiver),
) {
  rows =
    state.waivers.all_by(it => it.safeguard).under((control, system)).from((control, system, from))
  for row in rows { visit(row.key(), row.value()) }
}

pub data Run { system: SystemId, days: Span, max_days: Int }

pub fn Run.is_too_long(self) -> Bool { duration.is_too_long(@days, @max_days) }

// Returns the run of waived days that these terms would be part of, on each of their systems.
pub fn runs(state: State, terms: Terms) -> List<Run> {
  control = state.controls.get(terms.control) else panic("nothing leaves the catalog")
  terms.systems.map(system => {
    var others = List<Span>()
    each_waiver_of(state, terms.control, system, all_time.first, (_, other) => {
      if other.counted_days() is some(span) { others.push(span) }
    })

    Run { system, days: duration.run_with(terms.period, others), max_days: control.max_days }
  })
}

// Returns what's known of a control on a system, as far as it matters to the days of `window`.
fn safeguard(state: State, control: ControlId, system: SystemId, window: Span) -> Safeguard {
  var findings = List<Finding>(), waivers = List<WaivedBy>()
  start = (control, system, window.first)
  for row in state.tests.all().under((control, system)).before(start).reversed().limit(1) {
    findings.push(Finding { day: row.key().2, passed: row.value().passed })
  }

  for row in state.tests.all().from(start).through((control, system, window.last)) {
    findings.push(Finding { day: row.key().2, passed: row.value().passed })
  }

  each_waiver_of(state, control, system, window.first, (id, other) => {
    if other.waived_days()?.overlap(window) is some(days) {
      waivers.push(WaivedBy { waiver: id, days })
    }
  })

  Safeguard { control, system, findings, waivers }
}

// Judges a waiver on these terms over `window`. A test's result holds until the next one, so days
// that are still to come are judged by the latest results.
pub fn footing_of(state: State, terms: Terms, window: Span) -> Footing {
  sets = terms.substitutes.map(set => set.flat_map(control => {
    terms.systems.map(system => safeguard(state, control, system, window))
  }))

  footing.judge(window, sets)
}
