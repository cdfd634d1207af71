part of circle_search

// `leans` has all that this waiver leans on during `window`.
spec fn has_every_lean(state: State, window: Span, id: Str, leans: [Lean], today: Day) -> Bool {
  every on: Text {
    every day: Day {
      if window.has(day) and meaning.leans_on(state, id, on, day, today) {
        circles.has_lean(leans, id, on, day)
      }
    }
  }
}

proof fn remover_is_listed(
  state: State,
  window: Span,
  terms: Terms,
  sets: [List<Safeguard>],
  on: Text,
  day: Day,
  today: Day,
) {
  require sets.size == terms.substitutes.size and every i, set in sets {
    surveys.is_set_of(state, window, terms.substitutes[i], terms.systems, set, today)
  }

  require window.has(day) and meaning.takes_from(state, on, terms, day)
  claim any set in sets {
    any safeguard in set { safeguards.lists(safeguard.waivers, on, day) }
  }
}

// A search that has followed every lean from the ring's waiver at `from` has reached the one at
// `at`.
proof fn ring_is_seen(
  state: State,
  window: Span,
  leans: [Lean],
  seen: Set<Text>,
  ring: [Text],
  day: Day,
  from: Int,
  at: Int,
  today: Day,
) {
  require meaning.is_circle(state, ring, day, today)
    and window.has(day)
    and 0 <= from <= at < ring.size
  require seen.has(ring[from]) and every lean in leans { seen.has(lean.on) }
  require every id in seen { has_every_lean(state, window, id, leans, today) }
  claim seen.has(ring[at])
  claim every i in from + 1..at + 1 { circles.has_lean(leans, ring[i - 1], ring[i], day) }
  decreases at

  if at > from {
    ring_is_seen(state, window, leans, seen, ring, day, from, at - 1, today)
    prove circles.has_lean(leans, ring[at - 1], ring[at], day)
  }
}

// From anywhere on a ring, the search reaches its end, which is also its beginning.
proof fn whole_ring_is_seen(
  state: State,
  window: Span,
  leans: [Lean],
  seen: Set<Text>,
  ring: [Text],
  day: Day,
  today: Day,
) {
  require meaning.is_circle(state, ring, day, today) and window.has(day)
  require (any member in ring { seen.has(member) }) and every lean in leans { seen.has(lean.on) }
  require every id in seen { has_every_lean(state, window, id, leans, today) }
  claim circles.is_ring(leans, ring, day)

  from = ring.find_where(member => seen.has(member)) else return
  ring_is_seen(state, window, leans, seen, ring, day, from, ring.size - 1, today)

  // From there it goes all the way round.
  ring_is_seen(state, window, leans, seen, ring, day, 0, ring.size - 1, today)
}
