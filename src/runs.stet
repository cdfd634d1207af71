// Works out the runs of counted days from the saved waivers, to hold them to the maximum duration.
part proofs/runs

import ./days { Day, Span, covers }
import ./duration
import ./meaning
import ./state { Control, ControlId, State, SystemId }
import ./waiver { Terms }

// `length` is the number of counted days in `days`, so it leaves out the short breaks.
pub data Run { system: SystemId, days: Span, length: Int, max_days: Int, min_break_days: Int }

pub fn Run.is_too_long(self) -> Bool { @length > @max_days }

// Returns the days that count toward this control's maximum duration on this system.
fn used_days(state: State, control: ControlId, system: SystemId) -> List<Span> {
  claim every day: Day {
    covers(result, day) == meaning.is_used_up(state, control, system, day)
  }

  var used = List<Span>()
  for row in state.waivers.all_with_key(it => it.safeguard, (control, system)) {
    invariant every day: Day {
      if covers(used, day) { meaning.is_used_up(state, control, system, day) }
    }

    invariant every id: Text {
      every day: Day {
        if state.waivers.row(id) is some(other)
            and meaning.names(other, control, system)
            and meaning.uses_up(other, day) {
          _rest.rows_left().has(id) or covers(used, day)
        }
      }
    }

    if row.value().counted_days() is some(span) { used.push(span) }
  }

  used
}

// `run` is the one that these terms would be part of on its system, under this control's limits.
spec fn is_run_of(state: State, terms: Terms, control: Control, run: Run) -> Bool {
  run.max_days == control.max_days
    and run.min_break_days == control.min_break_days
    and meaning.is_whole_run(state, terms, run.system, control.min_break_days, run.days)
    and run.length == meaning.counted_in(state, terms, run.system, run.days)
    and run.is_too_long() == meaning.passes_maximum_on(state, terms, run.system, control)
}

fn run_on(state: State, terms: Terms, control: Control, system: SystemId) -> Run {
  claim result.system == system and is_run_of(state, terms, control, result)

  Control { title: _, max_days, min_break_days } = control
  used = used_days(state, terms.control, system)
  (span, length) = duration.run_with(terms.period, used, min_break_days)
  proof breaks_as_saved(state, terms, system, used + [terms.period], min_break_days, span)
  proof run_is_longest(state, terms, system, control, span)
  Run { system, days: span, length, max_days, min_break_days }
}

// Returns the run of counted days that these terms would be part of, on each of their systems.
pub fn of(state: State, terms: Terms) -> List<Run> {
  claim result.size == terms.systems.size
  claim every at, run in result {
    run.system == terms.systems[at]
      and state.controls.row(terms.control) is some(control)
      and is_run_of(state, terms, control, run)
  }

  control = state.controls.get(terms.control) else panic("nothing leaves the catalog")
  terms.systems.map(system => run_on(state, terms, control, system))
}

// Whether a day of this waiver's run counts for another that was approved or reinstated today.
pub fn has_newcomer(state: State, id: Str, control: ControlId, run: Run, today: Day) -> Bool {
  claim result == meaning.has_newcomer(state, id, control, run.system, run.days, today)

  for row in state.waivers.all_with_key(it => it.safeguard, (control, run.system)) {
    other = row.value()
    is_in_run = other.counted_days()?.overlap(run.days) is not none
    if row.key() != id and is_in_run and other.is_granted_since(today) { return true }
  }

  false
}
