// The maximum duration, toward which waivers that touch or overlap count as one.
import ./days { Day, Span, all_time, covers, gaps }

// Returns the unbroken run of waived days that `asked` would be part of.
pub fn run_with(asked: Span, others: [Span]) -> Span {
  claim result.first <= asked.first and asked.last <= result.last
  claim every day: Day {
    if result.has(day) { asked.has(day) or covers(others, day) }
  }

  claim not covers(others, result.first - 1) and not covers(others, result.last + 1)

  free = gaps(all_time, others)
  var first = all_time.first, last = all_time.last
  for at, gap in free {
    invariant every day: Day {
      if first <= day <= last and covers(free[..at], day) { asked.has(day) }
    }

    if gap.first < asked.first { first = max(first, min(gap.last + 1, asked.first)) }
    if gap.last > asked.last { last = min(last, max(gap.first - 1, asked.last)) }
  }

  Span { first, last }
}

pub fn is_too_long(run: Span, max_days: Int) -> Bool {
  claim result == (run.last - run.first >= max_days)

  run.length() > max_days
}

// However the other waivers are cut up or ordered, a request that isn't too long is never part of
// a stretch of more than `max_days` on which the control is waived every day.
pub proof fn splitting_gains_nothing(asked: Span, others: [Span], max_days: Int, stretch: Span) {
  require stretch.first <= asked.last and asked.first <= stretch.last
  require every day: Day {
    if stretch.has(day) { asked.has(day) or covers(others, day) }
  }

  claim if stretch.last - stretch.first >= max_days {
    is_too_long(run_with(asked, others), max_days)
  }
}
