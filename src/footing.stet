// The days on which a waiver has a complete set of substitutes to stand on.
//
// A waived control is off, whether or not its own waiver is in force. So one waiver can only take
// away from another's footing, and a circle of them can't hold each other up.
import json { Json }
import ./days { Day, Span, all_time, covers, difference, gaps }
import ./state { ControlId, SystemId }

pub data Finding { day: Day, passed: Bool }
pub data WaivedBy { waiver: Text, days: Span }

// One control on one system. `findings` are its test results, with the latest last. `stale` is the
// days on which a stale pass keeps it from operating, and has every later day if it has today.
pub data Safeguard {
  control: ControlId,
  system: SystemId,
  findings: List<Finding>,
  waivers: List<WaivedBy>,
  stale: List<Span>,
}

// The latest test that had been made by this day passed.
pub spec fn is_passing(findings: [Finding], day: Int) -> Bool {
  any at in 0..findings.size {
    findings[at].passed
      and findings[at].day <= day
      and every later in at + 1..findings.size { findings[later].day > day }
  }
}

// That test was made on the day `tested`.
pub spec fn is_latest_pass(findings: [Finding], day: Int, tested: Int) -> Bool {
  any at in 0..findings.size {
    findings[at].passed
      and findings[at].day == tested
      and tested <= day
      and every later in at + 1..findings.size { findings[later].day > day }
  }
}

// One of these spans has `day`, and begins on `first`.
pub spec fn runs_from(spans: [Span], day: Int, first: Int) -> Bool {
  any span in spans { span.first == first and span.has(day) }
}

pub spec fn has_failed(findings: [Finding], day: Int) -> Bool {
  any finding in findings { finding.day == day and not finding.passed }
}

pub spec fn is_waived(safeguard: Safeguard, day: Int) -> Bool {
  any other in safeguard.waivers { other.days.first <= day <= other.days.last }
}

pub spec fn is_operating(safeguard: Safeguard, day: Int) -> Bool {
  is_passing(safeguard.findings, day)
    and not has_failed(safeguard.findings, day)
    and not is_waived(safeguard, day)
    and not covers(safeguard.stale, day)
}

pub spec fn is_complete(set: [Safeguard], day: Int) -> Bool {
  every safeguard in set { is_operating(safeguard, day) }
}

// Each span begins on the day of its pass.
pub fn passing_days(findings: [Finding]) -> List<Span> {
  claim every day: Day { covers(result, day) == is_passing(findings, day) }
  claim every day: Day {
    every tested: Day {
      runs_from(result, day, tested) == is_latest_pass(findings, day, tested)
    }
  }

  var passing = List<Span>(), until: Int = all_time.last
  for at, finding in reverse findings {
    invariant every day: Day {
      (day <= until) == every later in at..findings.size { findings[later].day > day }
    }

    // Working back from the latest result, the days after `until` have been settled.
    invariant every day: Day {
      covers(passing, day) == (day > until and is_passing(findings, day))
    }

    if finding.day > until { continue }
    if finding.passed { passing.push(Span { first: finding.day, last: until }) }
    until = finding.day - 1
  }

  passing
}

// Returns the days on which the tests don't vouch for a control. A failure takes its own day, even
// if a pass follows it.
fn unproven_days(findings: [Finding], window: Span) -> List<Span> {
  claim every day: Day {
    if window.has(day) {
      covers(result, day) == (not is_passing(findings, day) or has_failed(findings, day))
    }
  }

  var unproven = gaps(window, passing_days(findings))
  for finding in findings {
    if not finding.passed {
      unproven.push(Span { first: finding.day, last: finding.day })
    }
  }

  unproven
}

fn Safeguard.down_days(self, window: Span) -> List<Span> {
  claim every day: Day {
    if window.has(day) { covers(result, day) == not is_operating(self, day) }
  }

  unproven_days(@findings, window) + @waivers.map(other => other.days) + @stale
}

fn complete_days(window: Span, set: [Safeguard]) -> List<Span> {
  claim every day: Day {
    covers(result, day) == (window.has(day) and is_complete(set, day))
  }

  var down = List<Span>()
  for at, safeguard in set {
    invariant every day: Day {
      if window.has(day) { covers(down, day) == not is_complete(set[..at], day) }
    }

    down.append(safeguard.down_days(window))
  }

  gaps(window, down)
}

// How a waiver stands on each day of `window`. Each of `sets` is one of its sets of substitutes, on
// all of its systems.
pub data Footing {
  window: Span,
  sets: List<List<Safeguard>>,
  in_force: List<Span>,
  suspended: List<Span>,
}

pub fn judge(window: Span, take sets: List<List<Safeguard>>) -> Footing {
  claim every day: Day {
    covers(result.in_force, day)
      == (window.has(day) and any set in old sets { is_complete(set, day) })
  }

  claim every day: Day {
    covers(result.suspended, day) == (window.has(day) and not covers(result.in_force, day))
  }

  // A waiver never stands on what another has taken away, as each one in a circle would have to.
  claim every day: Day {
    if every set in old sets {
      any safeguard in set { is_waived(safeguard, day) }
    } {
      not covers(result.in_force, day)
    }
  }

  var standing = List<Span>()
  for set in sets { standing.append(complete_days(window, set)) }

  suspended = gaps(window, standing)
  Footing { window, sets, in_force: gaps(window, suspended), suspended }
}

pub type Cause = untested | failed_test | waived | stale
pub Cause is Json

// Some days on which a substitute isn't operating. `waiver` is the one that waives it.
pub data Outage {
  control: ControlId,
  system: SystemId,
  days: Span,
  cause: Cause,
  waiver: Text? = none,
}

fn Safeguard.outages(self, window: Span) -> List<Outage> {
  tested = @findings.map(finding => Span { first: finding.day, last: all_time.last })
  untested = gaps(window, tested)
  unproven = unproven_days(@findings, window)
  failing = difference(window, unproven, untested)
  stale = difference(window, @stale, unproven + @waivers.map(other => other.days))

  var found = List<Outage>()
  for days in untested {
    found.push(Outage { control: @control, system: @system, days, cause: :untested })
  }

  for days in failing {
    found.push(Outage { control: @control, system: @system, days, cause: :failed_test })
  }

  for other in @waivers.sorted_by(each => each.days.last) {
    days = other.days.overlap(window) else continue
    found.push(Outage {
      control: @control,
      system: @system,
      days,
      cause: :waived,
      waiver: other.waiver,
    })
  }

  for days in stale {
    found.push(Outage { control: @control, system: @system, days, cause: :stale })
  }

  found
}

// Lists every outage of a substitute, even one that another set makes up for.
pub fn Footing.outages(self) -> List<Outage> {
  var seen = Set<(ControlId, SystemId)>(), found = List<Outage>()
  for set in @sets {
    for safeguard in set {
      if seen.add((safeguard.control, safeguard.system)) {
        found.append(safeguard.outages(@window))
      }
    }
  }

  found
}

pub spec fn lacks_test(safeguard: Safeguard, day: Int) -> Bool {
  not is_waived(safeguard, day)
    and (not is_passing(safeguard.findings, day) or covers(safeguard.stale, day))
}

// Returns the first of the `needed` days in `window` when the control isn't waived and its last
// result isn't a good pass, and why. A failure that a pass has followed needs no other test.
pub fn Safeguard.first_due(self, window: Span, needed: [Span]) -> (Day, Cause)? {
  claim if result is some((due, _)) {
    window.has(due) and covers(needed, due) and lacks_test(self, due)
  }

  claim every day: Day {
    if window.has(day) and covers(needed, day) and lacks_test(self, day) {
      result is some((due, _)) and due <= day
    }
  }

  vouched_for = difference(window, passing_days(@findings), @stale)
  wanting = difference(window, needed, vouched_for + @waivers.map(other => other.days))
  due = try days.first_covered(wanting, window.first)
  if @stale.any(span => span.has(due)) { return (due, :stale) }
  (due, if @findings.any(finding => finding.day <= due) { :failed_test } else { :untested })
}
