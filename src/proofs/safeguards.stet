part of safeguards

// What a walk's `from`, `before` and `through` make of a day.
proof fn order_of_days(key: TestKey, control: ControlId, system: SystemId, day: Day) {
  require key.0 == control and key.1 == system
  claim if key.2 < day { store.Prefix<TestKey>.follows((control, system, day), key) }
  claim if key.2 == day {
    not store.Prefix<TestKey>.follows((control, system, day), key)
  }

  claim if key.2 > day {
    not store.Prefix<TestKey>.follows((control, system, day), key)
  }
}

// `findings` are the results that are saved under `keys`, in order.
spec fn are_read_from(state: State, keys: [TestKey], findings: [Finding]) -> Bool {
  keys.size == findings.size
    and (every i in 0..keys.size {
      findings[i].day == keys[i].2 and state.tests.row(keys[i])?.passed == findings[i].passed
    })
    and every j in 0..keys.size {
      every i in 0..j { keys[i] < keys[j] }
    }
}

spec fn has_same_latest_pass(
  state: State,
  control: ControlId,
  system: SystemId,
  findings: [Finding],
  day: Int,
) -> Bool {
  every tested: Day {
    footing.is_latest_pass(findings, day, tested)
      == meaning.is_latest_pass(state, control, system, day, tested)
  }
}

proof fn latest_is_last(
  state: State,
  control: ControlId,
  system: SystemId,
  keys: [TestKey],
  findings: [Finding],
  day: Int,
) {
  require are_read_from(state, keys, findings)
  require every key in keys { key.0 == control and key.1 == system }
  require every key: TestKey {
    if meaning.is_result_by(state, key, control, system, day) {
      any found in keys { key <= found and found.2 <= day }
    }
  }

  claim footing.is_passing(findings, day) == meaning.passed_latest(state, control, system, day)
  claim has_same_latest_pass(state, control, system, findings, day)
}

proof fn stale_as_saved(
  state: State,
  control: ControlId,
  system: SystemId,
  passes: [Span],
  limits: [staleness.Limit],
  waived: [Span],
  day: Day,
) {
  require every tested: Day {
    footing.runs_from(passes, day, tested)
      == meaning.is_latest_pass(state, control, system, day, tested)
  }

  require every pass_days: PassDays {
    staleness.has_limit(limits, day, pass_days)
      == meaning.has_pass_days(state, control, day, pass_days)
  }

  require every off: Day {
    covers(waived, off) == meaning.is_waived(state, control, system, off)
  }

  claim staleness.has_stale_pass(passes, limits, waived, day)
    == meaning.has_stale_pass(state, control, system, day)

  prove every limit in limits {
    if limit.days.has(day) { staleness.has_limit(limits, day, limit.pass_days) }
  }
}

pub proof fn operates_as_saved(
  state: State,
  window: Span,
  safeguard: Safeguard,
  day: Day,
  today: Day,
) {
  require is_true_of(state, window, safeguard, today) and window.has(day)
  claim footing.is_operating(safeguard, day)
    == meaning.is_operating(state, safeguard.control, safeguard.system, day, today)

  prove every other in safeguard.waivers {
    if other.days.has(day) { lists(safeguard.waivers, other.waiver, day) }
  }
}

pub proof fn lacks_test_as_saved(state: State, window: Span, safeguard: Safeguard, day: Day) {
  require is_true_of(state, window, safeguard, all_time.last) and window.has(day)
  claim footing.lacks_test(safeguard, day)
    == meaning.lacks_test(state, safeguard.control, safeguard.system, day)

  prove every other in safeguard.waivers {
    if other.days.has(day) { lists(safeguard.waivers, other.waiver, day) }
  }
}
