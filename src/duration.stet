// The maximum duration, toward which waivers count as one until there's a full break between them.
import ./days { Day, Span, all_time, count_covered, covered_in, covers, gaps }

// None of the `min_break` days from `first` on is counted.
pub spec fn is_break(counted: [Span], first: Int, min_break: Int) -> Bool {
  every day: Day {
    if first <= day < first + min_break { not covers(counted, day) }
  }
}

pub spec fn is_unbroken(counted: [Span], min_break: Int, stretch: Span) -> Bool {
  every first: Day {
    if stretch.first <= first and first + min_break - 1 <= stretch.last {
      not is_break(counted, first, min_break)
    }
  }
}

// Returns the run that `asked` would be part of, from its first counted day to its last, and the
// number of counted days in it.
pub fn run_with(asked: Span, others: [Span], min_break: Int) -> (Span, Int) {
  require min_break >= 1
  spec all = others + [asked]
  claim result.0.first <= asked.first and asked.last <= result.0.last
  claim covers(all, result.0.first) and covers(all, result.0.last)
  claim is_unbroken(all, min_break, result.0)
  claim is_break(all, result.0.first - min_break, min_break)
    and is_break(all, result.0.last + 1, min_break)
  claim result.1 == covered_in(all, result.0.first, result.0.last)

  counted = others + [asked]
  free = gaps(all_time, counted)
  prove every day: Day {
    if asked.has(day) { covers(counted, day) }
  }

  var first = all_time.first, last = all_time.last
  for at, gap in free {
    // Each end is still the end of time, or is the counted day beside the nearest break so far.
    invariant (first == all_time.first
        and every done in free[..at] { done.first != all_time.first })
      or (covers(counted, first) and is_break(counted, first - min_break, min_break))
    invariant (last == all_time.last and every done in free[..at] { done.last != all_time.last })
      or (covers(counted, last) and is_break(counted, last + 1, min_break))
    invariant every done in free[..at] {
      if ends_run(done, min_break) { done.last < first or last < done.first }
    }

    if not ends_run(gap, min_break) { continue }
    if gap.last < asked.first { first = max(first, gap.last + 1) }
    if gap.first > asked.last { last = min(last, gap.first - 1) }
  }

  run = Span { first, last }
  (run, count_covered(run, counted))
}

// A gap at either end of time has nothing beyond it, so it ends a run however short it is.
fn ends_run(gap: Span, min_break: Int) -> Bool {
  gap.length() >= min_break or gap.first == all_time.first or gap.last == all_time.last
}
