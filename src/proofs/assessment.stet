part of assessment

// `trial` is `state` with the pending request under `id` approved, for the days of `window`.
spec fn is_granted(state: State, trial: State, id: Str, terms: Terms, window: Span) -> Bool {
  identical((trial.tests, trial.pass_days), (state.tests, state.pass_days))
    and (every other: Text {
      other == id or trial.waivers.row(other) == state.waivers.row(other)
    })
    and state.waivers.row(id) is some(asked)
    and asked.stage is :pending
    and trial.waivers.row(id) is some(approved)
    and approved.terms == terms
    and every day: Day { meaning.switches_off(approved, day) == window.has(day) }
}

// `asked` names a substitute of these terms, and one of their systems.
spec fn touches(asked: Terms, terms: Terms) -> Bool {
  (any set in terms.substitutes { set.has(asked.control) })
    and any system in terms.systems { asked.systems.has(system) }
}

spec fn lists_losses(
  found: [Undermined],
  asked: Terms,
  window: Span,
  state: State,
  trial: State,
  id: Str,
  today: Day,
) -> Bool {
  every day: Day {
    if window.has(day)
        and meaning.loses_footing(state, trial, id, day, today)
        and state.waivers.row(id) is some(waiver)
        and touches(asked, waiver.terms) {
      is_listed(found, id, day)
    }
  }
}

proof fn new_circle_has_a_cause(
  state: State,
  trial: State,
  id: Str,
  terms: Terms,
  window: Span,
  ring: [Text],
  day: Day,
  today: Day,
) {
  require is_granted(state, trial, id, terms, window)
  require meaning.is_circle(trial, ring, day, today)
    and not meaning.is_circle(state, ring, day, today)
  claim any member in ring {
    (member == id and window.has(day)) or meaning.loses_footing(state, trial, member, day, today)
  }
}
