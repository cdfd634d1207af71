fn span(first: Day, last: Day) -> Span { Span { first, last } }

expect gaps(span(1, 9), []) == [span(1, 9)]
expect gaps(span(1, 9), [span(7, 20), span(3, 4), span(3, 3)]) == [span(1, 2), span(5, 6)]
expect gaps(span(1, 9), [span(5, 9), span(-3, 4)]) == []
expect gaps(all_time, [all_time]) == []
expect span(1, 5).overlap(span(5, 9)) == span(5, 5)
expect span(1, 4).overlap(span(5, 9)) is none

test "all_time runs from the first date to the last" {
  expect "{time.Date.from_day_number(all_time.first)}" == "0000-01-01"
  expect "{time.Date.from_day_number(all_time.last)}" == "9999-12-31"
}

test "gaps are in order, and never touch" (window: Span, spans: List<Span>) {
  found = gaps(window, spans)
  expect every at in 1..found.size { found[at - 1].last + 1 < found[at].first }
}
