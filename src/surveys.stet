// Works out waivers' footing from the saved rows.
part proofs/surveys

import ./days { Day, Span, covers }
import ./footing { Footing, Safeguard }
import ./meaning
import ./safeguards
import ./state { ControlId, State, SystemId, TestKey }
import ./waiver { Terms }

// Judges any number of waivers in one state, and looks each safeguard up only once. It takes it
// that the tests due after `today` will be made on time.
pub type Survey {
  pub readonly state: read State,
  pub readonly window: Span,
  pub readonly today: Day,
  known: Map<(ControlId, SystemId), Safeguard> = Map(),
}
  claim every key, safeguard in @known {
    key == (safeguard.control, safeguard.system)
      and safeguards.is_true_of(@state, @window, safeguard, @today)
  }

pub fn Survey.new(state: State, window: Span, today: Day) -> Survey {
  Survey { state, window, today }
}

fn Survey.safeguard(edit self, control: ControlId, system: SystemId) -> Safeguard {
  claim result.control == control and result.system == system
  claim safeguards.is_true_of(@state, @window, result, @today)

  @known.get_or_insert_by(
    (control, system),
    () => safeguards.look_up(@state, control, system, @window, @today),
  )
}

fn Survey.set_of(edit self, controls: [ControlId], systems: [SystemId]) -> List<Safeguard> {
  claim is_set_of(@state, @window, controls, systems, result, @today)

  var set = List<Safeguard>()
  for done, control in controls {
    for system in systems {
      invariant every safeguard in set {
        controls.has(safeguard.control)
          and systems.has(safeguard.system)
          and safeguards.is_true_of(@state, @window, safeguard, @today)
      }

      invariant every i in 0..done {
        every each in systems {
          any safeguard in set {
            safeguard.control == controls[i] and safeguard.system == each
          }
        }
      }

      set.push(@safeguard(control, system))
    }
  }

  set
}

// `standing` says how a waiver on these terms stands on each of its days, by the saved rows.
pub spec fn is_footing_of(
  state: State,
  terms: Terms,
  days: Span,
  standing: Footing,
  today: Day,
) -> Bool {
  standing.window == days and every day: Day {
    covers(standing.in_force, day)
        == (days.has(day) and meaning.has_footing(state, terms, day, today))
      and covers(standing.suspended, day)
        == (days.has(day) and not meaning.has_footing(state, terms, day, today))
  }
}

// Judges a waiver on these terms over `days`. A test's result holds until the next one, so days
// that are still to come are judged by the latest results.
pub fn Survey.footing_of(edit self, terms: Terms, days: Span) -> Footing {
  require @window.first <= days.first and days.last <= @window.last
  claim is_footing_of(@state, terms, days, result, @today)
  claim result.sets.size == terms.substitutes.size and every i, set in result.sets {
    is_set_of(@state, @window, terms.substitutes[i], terms.systems, set, @today)
  }

  var sets = List<List<Safeguard>>()
  for at, controls in terms.substitutes {
    invariant sets.size == at

    sets.push(@set_of(controls, terms.systems))
  }

  prove every day: Day {
    if days.has(day) {
      (any set in sets { footing.is_complete(set, day) })
        == meaning.has_footing(@state, terms, day, @today)
    }
  } by {
    prove every i in 0..sets.size {
      footing.is_complete(sets[i], day) == every control in terms.substitutes[i] {
        every system in terms.systems { meaning.is_operating(@state, control, system, day, @today) }
      }
    } by {
      completeness(@state, @window, terms.substitutes[i], terms.systems, sets[i], day, @today)
    }
  }

  footing.judge(days, sets)
}

pub fn footing_of(state: State, terms: Terms, days: Span, today: Day) -> Footing {
  claim is_footing_of(state, terms, days, result, today)

  // Whatever else is recorded, a waiver stands only on a set that has no failure on that day.
  claim every day: Day {
    if covers(result.in_force, day) {
      any set in terms.substitutes {
        every key: TestKey {
          if set.has(key.0) and terms.systems.has(key.1) and key.2 == day {
            state.tests.row(key)?.passed != false
          }
        }
      }
    }
  }

  var survey = Survey(state, days, today)
  survey.footing_of(terms, days)
}
