// What approving a request would do, for the committee to read before it votes.
import ./circles
import ./days { Day, Span, gaps }
import ./departments
import ./exposure { Peak }
import ./meaning
import ./objections { Review }
import ./register { Survey }
import ./state { Department, State, SystemId }
import ./waiver { Terms }

// An approved waiver that would lose a substitute on `systems`. `suspended` is the days on which
// it's now in force and no longer would be, and is empty if another of its sets would hold it up.
pub data Undermined { waiver: Text, title: Text, systems: List<SystemId>, suspended: List<Span> }

pub data Exposure { department: Department, now: Peak, if_approved: Peak }

// All of this is about the days that the request would waive.
pub data Assessment { review: Review, undermines: List<Undermined>, exposure: List<Exposure> }

// The request has to be open.
pub fn assess(state: State, id: Str, now: Moment) -> Assessment {
  // Any circle that the approval would bring about is shown, whoever is in it.
  claim every ring: List<Text> {
    every day: Day {
      if meaning.is_circle(register.as_if_approved(state, id, now), ring, day)
          and not meaning.is_circle(state, ring, day) {
        circles.is_reported(result.review.circles, ring, day)
      }
    }
  }

  trial = register.as_if_approved(state, id, now)
  (terms, window) = register.granted(trial, id)
  Assessment {
    review: objections.review(trial, id),
    undermines: undermined_by(terms, window, state, trial),
    exposure: exposure_during(window, state, trial),
  }
}

fn exposure_during(window: Span, state: State, trial: State) -> List<Exposure> {
  claim every each in result {
    meaning.is_peak(state, each.department, window, each.now)
      and meaning.is_peak(trial, each.department, window, each.if_approved)
  }

  claim every id: SystemId {
    if state.systems.row(id) is some(system) {
      any each in result { each.department == system.department }
    }
  }

  (before, after) = (departments.peaks(state, window), departments.peaks(trial, window))
  List.filled_by(before.size, at => {
    if before[at].0 != after[at].0 { panic("an approval doesn't change the departments") }
    Exposure { department: before[at].0, now: before[at].1, if_approved: after[at].1 }
  })
}

fn undermined_by(asked: Terms, window: Span, state: State, trial: State) -> List<Undermined> {
  var before = Survey(state, window), after = Survey(trial, window), found = List<Undermined>()
  for id in register.waivers_from(state, window.first) {
    (terms, waived) = register.granted(state, id)
    days = waived.overlap(window) else continue
    if not terms.substitutes.any(set => set.has(asked.control)) { continue }
    systems = terms.systems.filter(system => asked.systems.has(system))
    if systems.is_empty() { continue }

    already_suspended = before.footing_of(terms, days).suspended
    still_in_force = after.footing_of(terms, days).in_force
    suspended = gaps(days, already_suspended + still_in_force)
    found.push(Undermined { waiver: id, title: terms.title, systems, suspended })
  }

  found.sorted_by(each => each.waiver[..])
}
