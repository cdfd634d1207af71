// What approving a request would do, for the committee to read before it votes.
part proofs/assessment

import ./circle_search
import ./circles { Circle }
import ./days { Day, Span, covers, gaps }
import ./departments
import ./exposure { Peak }
import ./meaning
import ./objections { Review }
import ./register
import ./state { Department, State, SystemId }
import ./surveys { Survey }
import ./tests_due { Item }
import ./waiver { Terms }
import ./as_if

// An approved waiver that would lose a substitute on `systems`. `suspended` is the days on which
// it's now in force and no longer would be, and is empty if another of its sets would hold it up.
pub data Undermined { waiver: Text, title: Text, systems: List<SystemId>, suspended: List<Span> }

pub data Exposure { department: Department, now: Peak, if_approved: Peak }

// All but `tests_due` is about the days that the request would waive. `circles` has those that it
// would be in, and those that it would leave other waivers in by suspending them.
pub data Assessment {
  review: Review,
  circles: List<Circle>,
  undermines: List<Undermined>,
  exposure: List<Exposure>,
  tests_due: List<Item>,
  open_ends: List<Text>,
}

// The request has to be pending. It's judged as if every open end had been taken back.
pub fn assess(saved: State, id: Str, now: Moment) -> Assessment {
  require saved.waivers.get(id)?.stage == some(:pending)
  spec on = days.day_of(now)
  spec before = as_if.open_ends_taken_back(saved, on)
  claim every other: Text {
    result.open_ends.has(other)
      == (saved.waivers.row(other) is some(waiver) and meaning.has_open_end(waiver, on))
  }

  // Any circle that the approval would bring about is shown, whoever is in it.
  claim every ring: List<Text> {
    every day: Day {
      if meaning.is_circle(as_if.approved(before, id, now), ring, day, on)
          and not meaning.is_circle(before, ring, day, on) {
        circles.is_reported(result.circles, ring, day)
      }
    }
  }

  // So is each day on which it would suspend another waiver.
  claim every other: Text {
    every day: Day {
      if meaning.loses_footing(before, as_if.approved(before, id, now), other, day, on) {
        is_listed(result.undermines, other, day)
      }
    }
  }

  today = days.day_of(now)
  state = as_if.open_ends_taken_back(saved, today)
  trial = as_if.approved(state, id, now)
  (terms, window) = register.granted(trial, id)
  undermines = undermined_by(terms, window, state, trial, today)
  prove every other: Text {
    every day: Day {
      if meaning.loses_footing(state, trial, other, day, today) {
        window.has(day) and is_listed(undermines, other, day)
      }
    }
  }

  caused = circles_around(id, undermines, window, trial, today)
  prove every ring: List<Text> {
    every day: Day {
      if meaning.is_circle(trial, ring, day, today)
          and not meaning.is_circle(state, ring, day, today) {
        circles.is_reported(caused, ring, day)
      }
    }
  } by {
    new_circle_has_a_cause(state, trial, id, terms, window, ring, day, today)
  }

  Assessment {
    review: objections.review(trial, id, today),
    circles: caused,
    undermines,
    exposure: exposure_during(window, state, trial),
    tests_due: tests_due.around(trial, id, today),
    open_ends: register.open_ends(saved, today),
  }
}

spec fn is_listed(undermines: [Undermined], id: Str, day: Int) -> Bool {
  any other in undermines { other.waiver == id and covers(other.suspended, day) }
}

// Returns the circles that have the request, or a waiver on a day when the request suspends it.
fn circles_around(
  id: Str,
  undermines: [Undermined],
  window: Span,
  trial: State,
  today: Day,
) -> List<Circle> {
  claim every ring: List<Text> {
    every day: Day {
      if window.has(day)
          and meaning.is_circle(trial, ring, day, today)
          and any member in ring { member == id or is_listed(undermines, member, day) } {
        circles.is_reported(result, ring, day)
      }
    }
  }

  var affected: List<Text> = [id]
  affected.append(undermines.filter(other => other.suspended.size > 0).map(other => other.waiver))
  circle_search.starting_from(trial, affected, window, today).filter(circle => {
    circle.waivers.has(id) or undermines.any(other => {
      days.share_a_day(other.suspended, circle.days) and circle.waivers.has(other.waiver)
    })
  })
}

fn exposure_during(window: Span, state: State, trial: State) -> List<Exposure> {
  claim every each in result {
    meaning.is_peak(state, each.department, window, each.now)
      and meaning.is_peak(trial, each.department, window, each.if_approved)
  }

  claim every id: SystemId {
    if state.systems.row(id) is some(system) {
      any each in result { each.department == system.department }
    }
  }

  (before, after) = (departments.peaks(state, window), departments.peaks(trial, window))
  List.filled_by(before.size, at => {
    if before[at].0 != after[at].0 { panic("an approval doesn't change the departments") }
    Exposure { department: before[at].0, now: before[at].1, if_approved: after[at].1 }
  })
}

fn undermined_by(
  asked: Terms,
  window: Span,
  state: State,
  trial: State,
  today: Day,
) -> List<Undermined> {
  claim every id: Text { lists_losses(result, asked, window, state, trial, id, today) }

  var before = Survey(state, window, today)
  var after = Survey(trial, window, today)
  var found = List<Undermined>()
  ids = register.waivers_from(state, window.first)
  for at, id in ids {
    invariant identical(before.state, state) and before.window == window and before.today == today
    invariant identical(after.state, trial) and after.window == window and after.today == today
    invariant every done in ids[..at] {
      lists_losses(found, asked, window, state, trial, done, today)
    }

    (terms, waived) = register.granted(state, id)
    days = waived.overlap(window) else continue
    if not terms.substitutes.any(set => set.has(asked.control)) { continue }
    systems = terms.systems.filter(system => asked.systems.has(system))
    if systems.is_empty() { continue }

    already_suspended = before.footing_of(terms, days).suspended
    still_in_force = after.footing_of(terms, days).in_force
    suspended = gaps(days, already_suspended + still_in_force)
    found.push(Undermined { waiver: id, title: terms.title, systems, suspended })
  }

  found.sorted_by(each => each.waiver[..])
}
