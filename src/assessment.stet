// What approving a request would do, for the committee to read before it votes.
part proofs/assessment

import ./as_if
import ./circle_search
import ./circles { Circle }
import ./days { Day, Span, covers, gaps }
import ./departments
import ./exposure { Peak }
import ./meaning
import ./objections { Review }
import ./register
import ./state { Department, State, SystemId }
import ./surveys { Survey }
import ./tests_due { Item }
import ./waiver { Terms }

// An approved waiver that would lose a substitute on `systems`. `suspended` is the days on which
// it's now in force and no longer would be, and is empty if another of its sets would hold it up.
pub data Undermined { waiver: Text, title: Text, systems: List<SystemId>, suspended: List<Span> }

pub data Exposure { department: Department, now: Peak, if_approved: Peak }

// All but `tests_due` is about the days that the request would waive. `circles` has those that it
// would be in, and those that it would leave other waivers in by suspending them.
pub data Assessment {
  review: Review,
  circles: List<Circle>,
  undermines: List<Undermined>,
  exposure: List<Exposure>,
  tests_due: List<Item>,
  open_ends: List<Text>,
}

// The request has to be pending. It's judged as if every open end had been taken back: `before` is
// that state, and `after` is the same with the request approved.
pub fn assess(saved: State, id: Str, now: Moment) -> Assessment {
  require saved.waivers.get(id)?.stage == some(:pending)
  spec today = days.day_of(now)
  spec before = as_if.open_ends_taken_back(saved, today)
  spec after = as_if.approved(before, id, now)
  claim every other: Text {
    result.open_ends.has(other)
      == (saved.waivers.row(other) is some(waiver) and meaning.has_open_end(waiver, today))
  }

  // Each day on which the approval would suspend another waiver is shown.
  claim every other: Text {
    every day: Day {
      if meaning.loses_footing(before, after, other, day, today) {
        is_listed(result.undermines, other, day)
      }
    }
  } by {
    loss_has_a_cause(before, after, id, other, day, today)
  }

  // So is any circle that it would bring about, whoever is in it.
  claim every ring: List<Text> {
    every day: Day {
      if meaning.is_circle(after, ring, day, today)
          and not meaning.is_circle(before, ring, day, today) {
        circles.is_reported(result.circles, ring, day)
      }
    }
  } by {
    new_circle_has_a_cause(before, after, id, ring, day, today)
  }

  today = days.day_of(now)
  before = as_if.open_ends_taken_back(saved, today)
  after = as_if.approved(before, id, now)
  (terms, window) = register.granted(after, id)
  undermines = undermined_by(terms, window, before, after, today)
  Assessment {
    review: objections.review(after, id, today),
    circles: circles_around(id, undermines, window, after, today),
    undermines,
    exposure: exposure_during(window, before, after),
    tests_due: tests_due.around(after, id, today),
    open_ends: register.open_ends(saved, today),
  }
}

spec fn is_listed(undermines: [Undermined], id: Str, day: Int) -> Bool {
  any other in undermines { other.waiver == id and covers(other.suspended, day) }
}

// Returns the circles that have the request, or a waiver on a day when the request suspends it.
fn circles_around(
  id: Str,
  undermines: [Undermined],
  window: Span,
  after: State,
  today: Day,
) -> List<Circle> {
  claim every ring: List<Text> {
    every day: Day {
      if window.has(day)
          and meaning.is_circle(after, ring, day, today)
          and any member in ring { member == id or is_listed(undermines, member, day) } {
        circles.is_reported(result, ring, day)
      }
    }
  }

  var affected: List<Text> = [id]
  affected.append(undermines.filter(other => other.suspended.size > 0).map(other => other.waiver))
  circle_search.starting_from(after, affected, window, today).filter(circle => {
    circle.waivers.has(id) or undermines.any(other => {
      days.share_a_day(other.suspended, circle.days) and circle.waivers.has(other.waiver)
    })
  })
}

fn exposure_during(window: Span, before: State, after: State) -> List<Exposure> {
  claim every each in result {
    meaning.is_peak(before, each.department, window, each.now)
      and meaning.is_peak(after, each.department, window, each.if_approved)
  }

  claim every id: SystemId {
    if before.systems.row(id) is some(system) {
      any each in result { each.department == system.department }
    }
  }

  (now, if_approved) = (departments.peaks(before, window), departments.peaks(after, window))
  List.filled_by(now.size, at => {
    if now[at].0 != if_approved[at].0 { panic("an approval doesn't change the departments") }
    Exposure { department: now[at].0, now: now[at].1, if_approved: if_approved[at].1 }
  })
}

fn undermined_by(
  asked: Terms,
  window: Span,
  before: State,
  after: State,
  today: Day,
) -> List<Undermined> {
  claim every id: Text {
    lists_losses(result, asked, window, before, after, id, today)
  }

  var survey_before = Survey(before, window, today)
  var survey_after = Survey(after, window, today)
  var found = List<Undermined>()
  ids = register.waivers_from(before, window.first)
  for at, id in ids {
    invariant identical(survey_before.state, before)
      and survey_before.window == window
      and survey_before.today == today
    invariant identical(survey_after.state, after)
      and survey_after.window == window
      and survey_after.today == today
    invariant every done in ids[..at] {
      lists_losses(found, asked, window, before, after, done, today)
    }

    (terms, waived) = register.granted(before, id)
    days = waived.overlap(window) else continue
    if not terms.substitutes.any(set => set.has(asked.control)) { continue }
    systems = terms.systems.filter(system => asked.systems.has(system))
    if systems.is_empty() { continue }

    already_suspended = survey_before.footing_of(terms, days).suspended
    still_in_force = survey_after.footing_of(terms, days).in_force
    suspended = gaps(days, already_suspended + still_in_force)
    found.push(Undermined { waiver: id, title: terms.title, systems, suspended })
  }

  found.sorted_by(each => each.waiver[..])
}
