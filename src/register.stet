// Looks up the stored facts that bear on a waiver, and hands them to the rules that judge it.
import ./days { Day, Span, all_time }
import ./duration
import ./state { ControlId, State, SystemId }
import ./waiver { Terms, Waiver }

// Calls `visit` for each waiver that switches this control off on this system, on or after `from`.
fn each_waiver_of(
  state: State,
  control: ControlId,
  system: SystemId,
  from: Day,
  visit: fn(Str, Waiver),
) {
  rows =
    state.waivers.all_by(it => it.safeguard).under((control, system)).from((control, system, from))
  for row in rows { visit(row.key(), row.value()) }
}

pub data Run { system: SystemId, days: Span, max_days: Int }

pub fn Run.is_too_long(self) -> Bool { duration.is_too_long(@days, @max_days) }

// Returns the run of waived days that these terms would be part of, on each of their systems.
pub fn runs(state: State, terms: Terms) -> List<Run> {
  control = state.controls.get(terms.control) else panic("nothing leaves the catalog")
  terms.systems.map(system => {
    var others = List<Span>()
    each_waiver_of(state, terms.control, system, all_time.first, (_, other) => {
      if other.counted_days() is some(span) { others.push(span) }
    })

    Run { system, days: duration.run_with(terms.period, others), max_days: control.max_days }
  })
}
