// Reads what's saved about one control on one system.
part proofs/safeguards

import server/store
import ./days { Day, Span, all_time, covers }
import ./footing { Finding, Safeguard, WaivedBy }
import ./meaning
import ./staleness
import ./state { ControlId, PassDays, State, SystemId, TestKey }

// On each day of `window`, `safeguard` says what the saved rows do.
pub spec fn is_true_of(state: State, window: Span, safeguard: Safeguard, today: Day) -> Bool {
  are_the_results(state, safeguard.control, safeguard.system, window, safeguard.findings)
    and are_the_waivers(state, safeguard.control, safeguard.system, window, safeguard.waivers)
    and are_the_stale_days(
      state, safeguard.control, safeguard.system, window, safeguard.stale, today,
    )
}

spec fn are_the_stale_days(
  state: State,
  control: ControlId,
  system: SystemId,
  window: Span,
  stale: [Span],
  today: Day,
) -> Bool {
  every day: Day {
    if window.has(day) {
      covers(stale, day) == meaning.is_stale(state, control, system, min(day, today))
    }
  }
}

spec fn are_the_results(
  state: State,
  control: ControlId,
  system: SystemId,
  window: Span,
  findings: [Finding],
) -> Bool {
  every day: Day {
    if window.has(day) {
      footing.is_passing(findings, day) == meaning.passed_latest(state, control, system, day)
        and footing.has_failed(findings, day) == meaning.failed_on(state, control, system, day)
    }
  }
}

spec fn are_the_waivers(
  state: State,
  control: ControlId,
  system: SystemId,
  window: Span,
  waivers: [WaivedBy],
) -> Bool {
  every id: Text {
    every day: Day {
      lists(waivers, id, day)
        == (window.has(day) and meaning.waives(state, id, control, system, day))
    }
  }
}

pub spec fn lists(waivers: [WaivedBy], id: Str, day: Int) -> Bool {
  any other in waivers { other.waiver == id and other.days.has(day) }
}

// Returns what's known of a control on a system, as far as it matters to the days of `window`.
pub fn look_up(
  state: State,
  control: ControlId,
  system: SystemId,
  window: Span,
  today: Day,
) -> Safeguard {
  claim result.control == control
    and result.system == system
    and is_true_of(state, window, result, today)

  Safeguard {
    control,
    system,
    findings: findings_of(state, control, system, window),
    waivers: waivers_of(state, control, system, window),
    stale: stale_days_of(state, control, system, window, today),
  }
}

fn stale_days_of(
  state: State,
  control: ControlId,
  system: SystemId,
  window: Span,
  today: Day,
) -> List<Span> {
  claim are_the_stale_days(state, control, system, window, result, today)

  limits = staleness.limits_of(state, control)
  if limits.is_empty() { return [] }

  // Later days go by today. Both that and a waiver that made a pass stale may be before `window`.
  judged = Span { first: min(window.first, today), last: min(window.last, today) }
  waived = waived_days_of(state, control, system)
  passes = footing.passing_days(findings_of(state, control, system, judged))
  prove every day: Day {
    if judged.has(day) {
      staleness.has_stale_pass(passes, limits, waived, day)
        == meaning.has_stale_pass(state, control, system, day)
    }
  } by {
    stale_as_saved(state, control, system, passes, limits, waived, day)
  }

  var stale = days.difference(judged, staleness.stale_pass_days(passes, limits, waived), waived)

  // That settles the days up to today, and today settles the rest.
  prove every day: Day {
    covers(stale, day) == (judged.has(day) and meaning.is_stale(state, control, system, day))
  }

  if stale.any(span => span.has(today)) { stale.push(Span { first: today, last: all_time.last }) }
  stale
}

fn waivers_of(state: State, control: ControlId, system: SystemId, window: Span) -> List<WaivedBy> {
  claim are_the_waivers(state, control, system, window, result)

  var waivers = List<WaivedBy>()
  for row in state.waivers.all_with_key(it => it.safeguard, (control, system)) {
    invariant every id: Text {
      every day: Day {
        lists(waivers, id, day)
          == (window.has(day)
            and meaning.waives(state, id, control, system, day)
            and not _rest.rows_left().has(id))
      }
    }

    if row.value().waived_days()?.overlap(window) is some(days) {
      waivers.push(WaivedBy { waiver: row.key(), days })
    }
  }

  waivers
}

fn waived_days_of(state: State, control: ControlId, system: SystemId) -> List<Span> {
  claim every day: Day {
    covers(result, day) == meaning.is_waived(state, control, system, day)
  }

  waivers = waivers_of(state, control, system, all_time)
  prove every day: Day {
    every other in waivers {
      if other.days.has(day) { lists(waivers, other.waiver, day) }
    }
  }

  waivers.map(other => other.days)
}

pub fn has_failure(state: State, control: ControlId, system: SystemId, day: Day) -> Bool {
  claim result == meaning.failed_on(state, control, system, day)

  findings_of(state, control, system, Span { first: day, last: day })
    .any(finding => finding.day == day and not finding.passed)
}

// Returns the last result from before `window`, and then those in it.
fn findings_of(state: State, control: ControlId, system: SystemId, window: Span) -> List<Finding> {
  claim are_the_results(state, control, system, window, result)
  claim every day: Day {
    if window.has(day) { has_same_latest_pass(state, control, system, result, day) }
  }

  var findings = List<Finding>()
  spec var keys = List<TestKey>()
  start = (control, system, window.first)
  earlier = state.tests.all().under((control, system)).before(start)
  prove every key: TestKey {
    earlier.plan.rows.has(key)
      == meaning.is_result_by(state, key, control, system, window.first - 1)
  } by {
    if key.0 == control and key.1 == system { order_of_days(key, control, system, window.first) }
  }

  for row in earlier.reversed() {
    findings.push(Finding { day: row.key().2, passed: row.value().passed })
    spec keys = [row.key()]
    break
  }

  prove are_read_from(state, keys, findings)
  prove every key in keys {
    meaning.is_result_by(state, key, control, system, window.first - 1)
  }

  prove every key: TestKey {
    if meaning.is_result_by(state, key, control, system, window.first - 1) {
      keys.size > 0 and key <= keys[0]
    }
  }

  during =
    state.tests.all().under((control, system)).from(start).through((control, system, window.last))
  prove every key: TestKey {
    during.plan.rows.has(key)
      == (meaning.is_result_by(state, key, control, system, window.last) and window.first <= key.2)
  } by {
    if key.0 == control and key.1 == system {
      order_of_days(key, control, system, window.first)
      order_of_days(key, control, system, window.last)
    }
  }

  for row in during {
    invariant are_read_from(state, keys, findings)
    invariant every key in keys { key.0 == control and key.1 == system }
    invariant every found in keys {
      every key: TestKey {
        if _rest.rows_left().has(key) { found < key }
      }
    }

    invariant every key: TestKey {
      if meaning.is_result_by(state, key, control, system, window.first - 1) {
        keys.size > 0 and key <= keys[0] and keys[0].2 < window.first
      }
    }

    invariant every key: TestKey {
      if meaning.is_result_by(state, key, control, system, window.last) and window.first <= key.2 {
        _rest.rows_left().has(key) or keys.has(key)
      }
    }

    findings.push(Finding { day: row.key().2, passed: row.value().passed })
    spec keys = keys + [row.key()]
  }

  prove every day: Day {
    if window.has(day) {
      footing.is_passing(findings, day) == meaning.passed_latest(state, control, system, day)
        and has_same_latest_pass(state, control, system, findings, day)
    }
  } by {
    latest_is_last(state, control, system, keys, findings, day)
  }

  findings
}
