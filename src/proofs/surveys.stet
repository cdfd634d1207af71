part of surveys

// `set` has each of these controls on each of these systems, and nothing else.
pub spec fn is_set_of(
  state: State,
  window: Span,
  controls: [ControlId],
  systems: [SystemId],
  set: [Safeguard],
  today: Day,
) -> Bool {
  (every safeguard in set {
    controls.has(safeguard.control)
      and systems.has(safeguard.system)
      and safeguards.is_true_of(state, window, safeguard, today)
  })
    and every control in controls {
      every system in systems {
        any safeguard in set { safeguard.control == control and safeguard.system == system }
      }
    }
}

proof fn completeness(
  state: State,
  window: Span,
  controls: [ControlId],
  systems: [SystemId],
  set: [Safeguard],
  day: Day,
  today: Day,
) {
  require is_set_of(state, window, controls, systems, set, today) and window.has(day)
  claim footing.is_complete(set, day) == every control in controls {
    every system in systems { meaning.is_operating(state, control, system, day, today) }
  }

  prove every safeguard in set {
    footing.is_operating(safeguard, day)
      == meaning.is_operating(state, safeguard.control, safeguard.system, day, today)
  } by {
    safeguards.operates_as_saved(state, window, safeguard, day, today)
  }
}
