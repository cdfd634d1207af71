part of register

// `set` has each of these controls on each of these systems, and nothing else.
spec fn is_set_of(
  state: State,
  window: Span,
  controls: [ControlId],
  systems: [SystemId],
  set: [Safeguard],
) -> Bool {
  (every safeguard in set {
    controls.has(safeguard.control)
      and systems.has(safeguard.system)
      and safeguards.is_true_of(state, window, safeguard)
  })
    and every control in controls {
      every system in systems {
        any safeguard in set { safeguard.control == control and safeguard.system == system }
      }
    }
}

proof fn completeness(
  state: State,
  window: Span,
  controls: [ControlId],
  systems: [SystemId],
  set: [Safeguard],
  day: Day,
) {
  require is_set_of(state, window, controls, systems, set) and window.has(day)
  claim footing.is_complete(set, day) == every control in controls {
    every system in systems { meaning.is_operating(state, control, system, day) }
  }

  prove every safeguard in set {
    footing.is_operating(safeguard, day)
      == meaning.is_operating(state, safeguard.control, safeguard.system, day)
  } by {
    safeguards.operates_as_saved(state, window, safeguard, day)
  }
}

pub spec fn has_no_repeats(ids: [Text]) -> Bool {
  every j in 0..ids.size {
    every i in 0..j { ids[i] != ids[j] }
  }
}
