part of assessment

// `after` is `before` with the pending request under `id` approved today.
spec fn is_granted(before: State, after: State, id: Str, today: Day) -> Bool {
  identical((after.tests, after.pass_days), (before.tests, before.pass_days))
    and (every other: Text {
      other == id or after.waivers.row(other) == before.waivers.row(other)
    })
    and before.waivers.row(id) is some(asked)
    and asked.stage is :pending
    and after.waivers.row(id) is some(approved)
    and approved.stage is :approved(decision)
    and days.day_of(decision.at) == today
}

// `asked` names a substitute of these terms, and one of their systems.
spec fn touches(asked: Terms, terms: Terms) -> Bool {
  (any set in terms.substitutes { set.has(asked.control) })
    and any system in terms.systems { asked.systems.has(system) }
}

spec fn lists_losses(
  found: [Undermined],
  asked: Terms,
  window: Span,
  before: State,
  after: State,
  id: Str,
  today: Day,
) -> Bool {
  every day: Day {
    if window.has(day)
        and meaning.loses_footing(before, after, id, day, today)
        and before.waivers.row(id) is some(waiver)
        and touches(asked, waiver.terms) {
      is_listed(found, id, day)
    }
  }
}

// A waiver loses its footing only to a request that touches it, and on a day that the request
// waives.
proof fn loss_has_a_cause(before: State, after: State, id: Str, other: Str, day: Day, today: Day) {
  require is_granted(before, after, id, today)
  claim if meaning.loses_footing(before, after, other, day, today) {
    after.waivers.row(id) is some(approved)
      and meaning.switches_off(approved, day)
      and before.waivers.row(other) is some(loser)
      and touches(approved.terms, loser.terms)
  }
}

// A new circle is on a day that the request waives, and has it or a waiver that it suspends.
proof fn new_circle_has_a_cause(
  before: State,
  after: State,
  id: Str,
  ring: [Text],
  day: Day,
  today: Day,
) {
  require is_granted(before, after, id, today)
  require meaning.is_circle(after, ring, day, today)
    and not meaning.is_circle(before, ring, day, today)
  claim any member in ring {
    member == id or meaning.loses_footing(before, after, member, day, today)
  }

  claim after.waivers.row(id) is some(approved) and meaning.switches_off(approved, day)

  cause = ring.find_where(
    member => member == id or meaning.loses_footing(before, after, member, day, today)
  )
  if cause is some(at) { loss_has_a_cause(before, after, id, ring[at], day, today) }
}
