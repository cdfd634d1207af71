// Spans of whole days. Every question about time is answered by `gaps`, so its cost depends on the
// number of spans and not on their length.
part proofs/days

import json { Json }
import time

pub type Day = time.DayNumber

// Days begin at midnight UTC.
pub fn day_of(moment: Moment) -> Day {
  claim result == moment.ms().floor_div(86_400_000).clamp(all_time.first, all_time.last)

  time.date(moment).day_number()
}

// Both ends are included.
pub data Span { first: Day, last: Day } where first <= last

pub const all_time = Span { first: -719_528, last: 2_932_896 }

pub fn Span.has(self, day: Int) -> Bool {
  claim result == (@first <= day <= @last)

  @first <= day and day <= @last
}

// A span as the API shows it.
pub data Dates is Json { first_day: time.Date, last_day: time.Date }

pub fn Span.dates(self) -> Dates {
  Dates { first_day: time.Date.from_day_number(@first), last_day: time.Date.from_day_number(@last) }
}

pub fn Span.length(self) -> Int { @last - @first + 1 }

// Returns the days that are in both.
pub fn Span.overlap(self, other: Span) -> Span? {
  claim every day: Day {
    (result is some(both) and both.has(day)) == (@has(day) and other.has(day))
  }

  (first, last) = (max(@first, other.first), min(@last, other.last))
  if first <= last { Span { first, last } } else { none }
}

pub spec fn covers(spans: [Span], day: Int) -> Bool {
  any span in spans { span.has(day) }
}

pub fn share_a_day(these: [Span], those: [Span]) -> Bool {
  claim every day: Day {
    if covers(these, day) and covers(those, day) { result }
  }

  these.any(one => those.any(other => one.first <= other.last and other.first <= one.last))
}

pub spec fn are_in_order(spans: [Span]) -> Bool {
  every j in 0..spans.size {
    every i in 0..j { spans[i].last < spans[j].first }
  }
}

// Returns the days of `window` that none of `spans` covers, in order, and with at least a day
// between one span and the next.
pub fn gaps(window: Span, spans: [Span]) -> List<Span> {
  claim every day: Day {
    covers(result, day) == (window.has(day) and not covers(spans, day))
  }

  claim every gap in result {
    window.first <= gap.first
      and gap.last <= window.last
      and (gap.first == window.first or covers(spans, gap.first - 1))
      and (gap.last == window.last or covers(spans, gap.last + 1))
  }

  claim are_in_order(result)

  in_order = spans.sorted_by(span => span.first)
  var found = List<Span>(), next: Int = window.first
  for at, span in in_order {
    invariant window.first <= next
    invariant every done in in_order[..at] { done.last < next }

    // `found` has the free days that come before `next`.
    invariant every day: Day {
      covers(found, day) == (window.has(day) and day < next and not covers(in_order, day))
    }

    if next < span.first and next <= window.last {
      found.push(Span { first: next, last: min(span.first - 1, window.last) })
    }

    next = max(next, span.last + 1)
  }

  if next <= window.last { found.push(Span { first: next, last: window.last }) }
  found
}

// Returns the days of `window` that one of `spans` covers and none of `others` does.
pub fn difference(window: Span, spans: [Span], others: [Span]) -> List<Span> {
  claim every day: Day {
    covers(result, day) == (window.has(day) and covers(spans, day) and not covers(others, day))
  }

  gaps(window, gaps(window, spans) + others)
}

// Returns the first day from `day` on that one of `spans` covers.
pub fn first_covered(spans: [Span], day: Day) -> Day? {
  claim if result is some(first) { day <= first and covers(spans, first) }
  claim every other: Day {
    if day <= other and covers(spans, other) { result is some(first) and first <= other }
  }

  var first: Day? = none
  for span in spans {
    start = max(span.first, day)
    if start <= span.last { first = min(start, first else start) }
  }

  first
}

// This is `covers` for a proof's numbers, which have no limit.
pub spec fn is_covered(spans: [Span], day: Int) -> Bool {
  all_time.first <= day <= all_time.last and covers(spans, day)
}

pub spec fn covered_in(spans: [Span], first: Int, last: Int) -> Int {
  range_list(first, last + 1).count(day => is_covered(spans, day))
}

// Returns how many days of `window` any of `spans` covers.
pub fn count_covered(window: Span, spans: [Span]) -> Int {
  claim result == covered_in(spans, window.first, window.last)

  free = gaps(window, spans)
  proof gaps_fill_the_rest(spans, free, window.first, window.last)
  window.length() - free.sum(gap => gap.length())
}
