part of runs

proof fn breaks_as_saved(
  state: State,
  terms: Terms,
  system: SystemId,
  counted: [Span],
  min_break: Int,
  run: Span,
) {
  require every day: Day {
    covers(counted, day) == meaning.is_counted(state, terms, system, day)
  }

  claim if duration.is_unbroken(counted, min_break, run) {
    meaning.is_unbroken(state, terms, system, min_break, run)
  }
}

// A stretch with no break in it can't reach past the breaks on either side of the run.
proof fn run_is_longest(state: State, terms: Terms, system: SystemId, control: Control, run: Span) {
  require meaning.is_whole_run(state, terms, system, control.min_break_days, run)
  claim meaning.passes_maximum_on(state, terms, system, control)
    == (meaning.counted_in(state, terms, system, run) > control.max_days)

  prove every stretch: Span {
    if stretch.first <= terms.period.last
        and terms.period.first <= stretch.last
        and meaning.is_unbroken(state, terms, system, control.min_break_days, stretch) {
      meaning.counted_in(state, terms, system, stretch)
        <= meaning.counted_in(state, terms, system, run)
    }
  } by {
    days.counts_no_fewer(
      stretch.first,
      stretch.last,
      day => meaning.is_counted(state, terms, system, day),
      run.first,
      run.last,
      day => meaning.is_counted(state, terms, system, day),
    )
  }
}
