// How long a pass lasts.
import ./days { Day, Span, all_time, covers }
import ./meaning
import ./state { ControlId, PassDays, State }

// The days on which a control has one value of `pass_days`.
pub data Limit { days: Span, pass_days: PassDays }

pub spec fn has_limit(limits: [Limit], day: Int, pass_days: Int) -> Bool {
  any limit in limits { limit.days.has(day) and limit.pass_days == pass_days }
}

// Returns each value that a control has had, starting with the latest.
pub fn limits_of(state: State, control: ControlId) -> List<Limit> {
  claim every day: Day {
    every pass_days: PassDays {
      has_limit(result, day, pass_days) == meaning.has_pass_days(state, control, day, pass_days)
    }
  }

  var limits = List<Limit>(), until: Int = all_time.last
  for row in state.pass_days.all().under(control).reversed() {
    // The rows that are left are those up to `until`, and the days after it have been settled.
    invariant every day: Day {
      _rest.rows_left().has((control, day))
        == (day <= until and state.pass_days.row((control, day)) is not none)
    }

    invariant until == all_time.last
      or (until + 1 <= all_time.last and any day: Day {
        day == until + 1 and state.pass_days.row((control, day)) is not none
      })

    invariant every day: Day {
      every pass_days: PassDays {
        has_limit(limits, day, pass_days)
          == (day > until and meaning.has_pass_days(state, control, day, pass_days))
      }
    }

    first = row.key().1
    limits.push(Limit { days: Span { first, last: until }, pass_days: row.value() })
    until = first - 1
  }

  limits
}

pub fn pass_days_on(state: State, control: ControlId, day: Day) -> PassDays? {
  claim every pass_days: PassDays {
    (result == some(pass_days)) == meaning.has_pass_days(state, control, day, pass_days)
  }

  limits_of(state, control).first_where(limit => limit.days.has(day))?.pass_days
}

// Each of `passes` goes from the day of a pass until the next result.
pub spec fn has_stale_pass(passes: [Span], limits: [Limit], waived: [Span], day: Int) -> Bool {
  any pass in passes {
    any limit in limits { is_stale_under(pass, limit, waived, day) }
  }
}

spec fn is_stale_under(pass: Span, limit: Limit, waived: [Span], day: Int) -> Bool {
  pass.has(day)
    and limit.days.has(day)
    and (day - pass.first >= limit.pass_days
      or any off: Day { pass.first <= off <= day and covers(waived, off) })
}

// Returns the days on which the latest result is a stale pass.
pub fn stale_pass_days(passes: [Span], limits: [Limit], waived: [Span]) -> List<Span> {
  claim every day: Day {
    covers(result, day) == has_stale_pass(passes, limits, waived, day)
  }

  var stale = List<Span>()
  for pass in passes {
    switched_off = days.first_covered(waived, pass.first)
    for limit in limits {
      both = pass.overlap(limit.days) else continue
      too_old = pass.first + limit.pass_days
      first = max(both.first, min(too_old, switched_off else too_old))
      if first <= both.last { stale.push(Span { first, last: both.last }) }
    }
  }

  stale
}
