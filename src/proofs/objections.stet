part of objections

// Each waiver has the same terms in both states, and the same days up to today. In `more` it may go
// on for longer.
spec fn waives_more(fewer: State, more: State, today: Day) -> Bool {
  identical(
    (more.controls, more.tests, more.pass_days),
    (fewer.controls, fewer.tests, fewer.pass_days),
  )
    and every id: Text {
      more.waivers.row(id)?.terms == fewer.waivers.row(id)?.terms
        and if fewer.waivers.row(id) is some(short) and more.waivers.row(id) is some(long) {
          every day: Day {
            (if meaning.switches_off(short, day) { meaning.switches_off(long, day) })
              and if day <= today and meaning.switches_off(long, day) {
                meaning.switches_off(short, day)
              }
          }
        }
    }
}

proof fn footing_only_shrinks(fewer: State, more: State, terms: Terms, day: Day, today: Day) {
  require waives_more(fewer, more, today)
  claim if meaning.has_footing(more, terms, day, today) {
    meaning.has_footing(fewer, terms, day, today)
  }

  prove every control: ControlId {
    every system: SystemId {
      every each: Day {
        (if meaning.is_waived(fewer, control, system, each) {
          meaning.is_waived(more, control, system, each)
        })
          and if each <= today and meaning.is_waived(more, control, system, each) {
            meaning.is_waived(fewer, control, system, each)
          }
      }
    }
  }
}

proof fn circles_only_grow(fewer: State, more: State, ring: [Text], day: Day, today: Day) {
  require waives_more(fewer, more, today) and meaning.is_circle(fewer, ring, day, today)
  claim meaning.is_circle(more, ring, day, today)

  prove every terms: Terms {
    if meaning.has_footing(more, terms, day, today) {
      meaning.has_footing(fewer, terms, day, today)
    }
  } by {
    footing_only_shrinks(fewer, more, terms, day, today)
  }
}

proof fn runs_only_grow(fewer: State, more: State, terms: Terms, today: Day) {
  require waives_more(fewer, more, today)
  claim if meaning.passes_maximum(fewer, terms) { meaning.passes_maximum(more, terms) }

  // Each counted day stays counted, so a stretch gains no break and loses no day.
  prove every system: SystemId {
    every day: Int {
      if meaning.is_counted(fewer, terms, system, day) {
        meaning.is_counted(more, terms, system, day)
      }
    }
  }
}

proof fn objections_only_grow(fewer: State, more: State, id: Text, today: Day) {
  require waives_more(fewer, more, today) and is_right(none, more, id, today)
  require fewer.waivers.row(id) is some(short)
    and more.waivers.row(id) is some(long)
    and short.stage == long.stage
  claim is_right(none, fewer, id, today)

  waiver = fewer.waivers.row(id) else return
  runs_only_grow(fewer, more, waiver.terms, today)
  prove every day: Day {
    if meaning.has_footing(more, waiver.terms, day, today) {
      meaning.has_footing(fewer, waiver.terms, day, today)
    }
  } by {
    footing_only_shrinks(fewer, more, waiver.terms, day, today)
  }

  prove every ring: List<Text> {
    every day: Day {
      if meaning.is_circle(fewer, ring, day, today) { meaning.is_circle(more, ring, day, today) }
    }
  } by {
    circles_only_grow(fewer, more, ring, day, today)
  }
}
