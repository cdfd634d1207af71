// Finds what the saved waivers lean on, and hands that to circles.stet to find the circles in.
part proofs/circle_search

import ./circles { Circle, Lean }
import ./days { Day, Span }
import ./footing { Safeguard }
import ./meaning
import ./register
import ./safeguards
import ./state { State }
import ./surveys { Survey }
import ./waiver { Terms }

// Returns what a waiver leans on during the survey's days.
fn leans_of(edit survey: Survey, id: Str) -> List<Lean> {
  claim has_every_lean(survey.state, survey.window, id, result, survey.today)

  waiver = survey.state.waivers.get(id) else panic("a waiver is never removed")
  days = waiver.waived_days()?.overlap(survey.window) else return []
  standing = survey.footing_of(waiver.terms, days)
  leans = circles.leans_of(id, standing)
  prove every on: Text {
    every day: Day {
      if survey.window.has(day) and meaning.leans_on(survey.state, id, on, day, survey.today) {
        circles.has_lean(leans, id, on, day)
      }
    }
  } by {
    remover_is_listed(
      survey.state, survey.window, waiver.terms, standing.sets, on, day, survey.today,
    )
  }

  leans
}

pub fn during(state: State, window: Span, today: Day) -> List<Circle> {
  claim every ring: List<Text> {
    every day: Day {
      if window.has(day) and meaning.is_circle(state, ring, day, today) {
        circles.is_reported(result, ring, day)
      }
    }
  }

  var survey = Survey(state, window, today), leans = List<Lean>()
  ids = register.waivers_from(state, window.first)
  for at, id in ids {
    invariant identical(survey.state, state) and survey.window == window and survey.today == today
    invariant every done in ids[..at] { has_every_lean(state, window, done, leans, today) }

    leans.append(leans_of(edit survey, id))
  }

  prove every ring: List<Text> {
    every day: Day {
      if window.has(day) and meaning.is_circle(state, ring, day, today) {
        circles.is_ring(leans, ring, day)
      }
    }
  } by {
    prove every i in 1..ring.size { ids.has(ring[i - 1]) }
  }

  circles.find(leans)
}

// Returns the circles that an approved waiver is part of.
pub fn through(state: State, id: Str, today: Day) -> List<Circle> {
  claim every ring: List<Text> {
    every day: Day {
      if meaning.is_circle(state, ring, day, today) and ring[0] == id {
        circles.is_reported(result, ring, day)
      }
    }
  }

  (_, window) = register.granted(state, id)
  starting_from(state, [id], window, today).filter(circle => circle.waivers.has(id))
}

// Returns the circles among these waivers and those that they lean on, directly or through others.
// It looks at no other waivers.
pub fn starting_from(state: State, ids: List<Text>, window: Span, today: Day) -> List<Circle> {
  claim every ring: List<Text> {
    every day: Day {
      if window.has(day)
          and meaning.is_circle(state, ring, day, today)
          and any member in ring { ids.has(member) } {
        circles.is_reported(result, ring, day)
      }
    }
  }

  var survey = Survey(state, window, today), leans = List<Lean>()
  var waiting = copy ids, seen = Set.of(ids)
  while waiting.pop() is some(next) {
    invariant identical(survey.state, state) and survey.window == window and survey.today == today
    invariant (every id in ids { seen.has(id) }) and every lean in leans { seen.has(lean.on) }
    invariant every each in seen {
      waiting.has(each) or has_every_lean(state, window, each, leans, today)
    }

    own = leans_of(edit survey, next)
    note_new(edit waiting, edit seen, own)
    leans.append(own)
  }

  prove every ring: List<Text> {
    every day: Day {
      if window.has(day)
          and meaning.is_circle(state, ring, day, today)
          and any member in ring { ids.has(member) } {
        circles.is_ring(leans, ring, day)
      }
    }
  } by {
    whole_ring_is_seen(state, window, leans, seen, ring, day, today)
  }

  circles.find(leans)
}

// Adds to `waiting` each waiver that's leaned on and hasn't been seen before.
fn note_new(edit waiting: List<Text>, edit seen: Set<Text>, leans: [Lean]) {
  claim every lean in leans { seen.has(lean.on) }
  claim every id in old seen { seen.has(id) }
  claim every id in old waiting { waiting.has(id) }
  claim every id in seen { (old seen).has(id) or waiting.has(id) }

  for lean in leans {
    if seen.add(lean.on) { waiting.push(lean.on) }
  }
}
