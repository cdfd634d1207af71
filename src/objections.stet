// The reasons for which a request can't be approved, however the committee votes, or a waiver can't
// be reinstated.
part proofs/objections

import error
import json { Json }
import ./as_if
import ./circle_search
import ./circles { Circle }
import ./days { Day }
import ./footing { Footing }
import ./meaning
import ./register
import ./runs { Run }
import ./state { ControlId, State, SystemId }
import ./surveys
import ./waiver { Terms }

pub type Objection = too_long | circle | no_footing
pub Objection is Json

pub fn Objection.as_error(self) -> error.Error {
  match self {
    :too_long => error.conflict(
      "with any waivers in its run, this would pass the control's maximum duration",
      code: "too_long",
    )
    :circle => error.conflict("this would be part of a circle of reliance", code: "circle")
    :no_footing => error.conflict(
      "this would have no complete set of substitutes on any day",
      code: "no_footing",
    )
  }
}

// The first objection to approving or reinstating a waiver, as of one revision of the data and one
// day. Only the two checks below can make one of these. Each needs a stage that the other
// refuses, so neither can stand in for the other.
pub type Checked {
  pub readonly id: Text,
  pub readonly revision: Int,
  pub readonly day: Day,
  pub readonly objection: Objection?,
}

// ## Approving a request

pub fn is_too_long(state: State, terms: Terms) -> Bool {
  claim result == meaning.passes_maximum(state, terms)

  runs.of(state, terms).any(run => run.is_too_long())
}

// The facts that an objection can rest on.
pub data Review { runs: List<Run>, circles: List<Circle>, footing: Footing }

// Reviews a waiver that `state` has as approved.
pub fn review(state: State, id: Str, today: Day) -> Review {
  claim state.waivers.row(id) is some(waiver)
    and (any run in result.runs { run.is_too_long() })
      == meaning.passes_maximum(state, waiver.terms)
  claim (result.footing.in_force.size > 0) == meaning.is_ever_in_force(state, id, today)
  claim if meaning.is_ever_in_circle(state, id, today) { result.circles.size > 0 }

  (terms, waived) = register.granted(state, id)
  footing = surveys.footing_of(state, terms, waived, today)
  prove every span in footing.in_force { days.covers(footing.in_force, span.first) }
  Review { runs: runs.of(state, terms), circles: circle_search.through(state, id, today), footing }
}

pub fn Review.objections(self) -> List<Objection> {
  claim result.has(:too_long) == any run in @runs { run.is_too_long() }
  claim result.has(:circle) == (@circles.size > 0)
  claim result.has(:no_footing) == (@footing.in_force.size == 0)

  var found = List<Objection>()
  if @runs.any(run => run.is_too_long()) { found.push(:too_long) }
  if not @circles.is_empty() { found.push(:circle) }
  if @footing.in_force.is_empty() { found.push(:no_footing) }
  found
}

// With the request approved, as it is in `trial`, there's no objection only if it's within the
// maximum, in no circle, and in force on some day. That a `circle` is real is only tested.
spec fn is_right(objection: Objection?, trial: State, id: Str, today: Day) -> Bool {
  trial.waivers.row(id) is some(waiver) and match objection {
    none => not meaning.passes_maximum(trial, waiver.terms)
      and not meaning.is_ever_in_circle(trial, id, today)
      and meaning.is_ever_in_force(trial, id, today)
    some(:too_long) => meaning.passes_maximum(trial, waiver.terms)
    some(:no_footing) => not meaning.is_ever_in_force(trial, id, today)
    some(:circle) => true
  }
}

// Judges a pending request as if it were approved now, with every open end taken back.
pub fn check_approval(state: State, id: Str, now: Moment) -> Checked {
  require state.waivers.get(id)?.stage == some(:pending)
  claim result.id == id and result.revision == state.revision and result.day == days.day_of(now)
  claim is_right(
    result.objection,
    as_if.approved(as_if.open_ends_taken_back(state, result.day), id, now),
    id,
    result.day,
  )

  today = days.day_of(now)
  trial = as_if.approved(as_if.open_ends_taken_back(state, today), id, now)
  objection = review(trial, id, today).objections().first()
  Checked { id, revision: state.revision, day: today, objection }
}

// What was found `ahead` is used only if nothing has been saved since, and it's still the same day.
pub fn check_approval_again(state: State, id: Str, now: Moment, ahead: Checked?) -> Checked {
  if ahead is some(checked)
      and checked.id == id
      and checked.revision == state.revision
      and checked.day == days.day_of(now) {
    return checked
  }

  check_approval(state, id, now)
}

// A request that passes its check is within the maximum, in no circle and in force on some day,
// whichever of the open ends are taken back, even if that's none of them.
pub proof fn no_end_hides_an_objection(state: State, later: State, id: Text, now: Moment) {
  require state.waivers.row(id)?.stage == some(:pending)
  require meaning.takes_back_open_ends(state, later, days.day_of(now))

  spec today = days.day_of(now)
  claim if check_approval(state, id, now) returns checked and checked.objection is none {
    if as_if.approved(later, id, now) returns approved { is_right(none, approved, id, today) }
  }

  if check_approval(state, id, now) returns checked and checked.objection is none {
    if as_if.approved(later, id, now) returns approved {
      judged = as_if.approved(as_if.open_ends_taken_back(state, today), id, now)
      objections_only_grow(approved, judged, id, today)
    }
  }
}

// ## Reinstating a waiver

// `state` has the waiver as reinstated. A run that has gained nothing today is one that it was
// already approved in, so a maximum that has been tightened since doesn't apply.
pub fn is_too_long_to_reinstate(state: State, id: Str, today: Day) -> Bool {
  claim result == meaning.passes_maximum_anew(state, id, today)

  (terms, _) = register.granted(state, id)
  runs.of(state, terms)
    .any(run => run.is_too_long() and runs.has_newcomer(state, id, terms.control, run, today))
}

// Any end can be taken back, unless another of today's waivers would make its run too long. Circles
// and footing don't matter here.
pub fn check_reinstatement(state: State, id: Str, today: Day) -> Checked {
  require state.waivers.get(id)?.stage is some(:ended(_, _))
  claim result.id == id and result.revision == state.revision and result.day == today
  claim if meaning.passes_maximum_anew(as_if.reinstated(state, id), id, today) {
    result.objection == some(:too_long)
  } else {
    result.objection is none
  }

  trial = as_if.reinstated(state, id)
  objection: Objection? = if is_too_long_to_reinstate(trial, id, today) { :too_long } else { none }
  Checked { id, revision: state.revision, day: today, objection }
}
