// How long a pass lasts.
import ./days { Day, Span, all_time }
import ./meaning
import ./state { ControlId, PassDays, State }

// The days on which a control has one value of `pass_days`.
pub data Limit { days: Span, pass_days: PassDays }

pub spec fn has_limit(limits: [Limit], day: Int, pass_days: Int) -> Bool {
  any limit in limits { limit.days.has(day) and limit.pass_days == pass_days }
}

// Returns each value that a control has had, starting with the latest.
pub fn limits_of(state: State, control: ControlId) -> List<Limit> {
  claim every day: Day {
    every pass_days: PassDays {
      has_limit(result, day, pass_days) == meaning.has_pass_days(state, control, day, pass_days)
    }
  }

  var limits = List<Limit>(), until: Int = all_time.last
  for row in state.pass_days.all().under(control).reversed() {
    first = row.key().1
    limits.push(Limit { days: Span { first, last: until }, pass_days: row.value() })
    until = first - 1
  }

  limits
}

pub fn pass_days_on(state: State, control: ControlId, day: Day) -> PassDays? {
  limits_of(state, control).first_where(limit => limit.days.has(day))?.pass_days
}
