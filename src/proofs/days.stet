part of days

// A count of days can't shrink if each day that it counts is counted by the other too.
pub proof fn counts_no_fewer(
  first: Int,
  last: Int,
  counts: fn(Int) -> Bool,
  other_first: Int,
  other_last: Int,
  other_counts: fn(Int) -> Bool,
) {
  require every day in first..last + 1 {
    if counts(day) { other_first <= day <= other_last and other_counts(day) }
  }

  claim range_list(first, last + 1).count(counts)
    <= range_list(other_first, other_last + 1).count(other_counts)
  decreases last - first + 1

  if last < first { return }
  if counts(last) {
    counts_no_fewer(first, last - 1, counts, other_first, last - 1, other_counts)
  } else {
    counts_no_fewer(first, last - 1, counts, other_first, other_last, other_counts)
  }
}

// The covered days and the gaps between them make up all the days.
proof fn gaps_fill_the_rest(spans: [Span], free: [Span], first: Day, last: Int) {
  require first - 1 <= last <= all_time.last and are_in_order(free)
  require every gap in free { first <= gap.first and gap.last <= last }
  require every day: Day {
    if first <= day <= last { covers(free, day) != covers(spans, day) }
  }

  claim covered_in(spans, first, last) + free.sum(gap => gap.length()) == last - first + 1
  decreases last - first + 1

  if last < first { return }
  if free.last() is some(gap) and gap.last == last {
    gaps_fill_the_rest(spans, free[..free.size - 1], first, gap.first - 1)
  } else {
    gaps_fill_the_rest(spans, free, first, last - 1)
  }
}
