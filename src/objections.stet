// The reasons for which a request can't be approved, however the committee votes.
import error
import json { Json }
import ./circles { Circle }
import ./footing { Footing }
import ./meaning
import ./register { Run }
import ./state { State }
import ./waiver { Terms }

pub type Objection = too_long | circle | no_footing
pub Objection is Json

pub fn Objection.as_error(self) -> error.Error {
  match self {
    :too_long => error.conflict(
      "with any waivers that it adjoins, this would pass the control's maximum duration",
      code: "too_long",
    )
    :circle => error.conflict("this would be part of a circle of reliance", code: "circle")
    :no_footing => error.conflict(
      "this would have no complete set of substitutes on any day",
      code: "no_footing",
    )
  }
}

pub fn is_too_long(state: State, terms: Terms) -> Bool {
  claim result == meaning.passes_maximum(state, terms)

  register.runs(state, terms).any(run => run.is_too_long())
}

// The facts that an objection can rest on.
pub data Review { runs: List<Run>, circles: List<Circle>, footing: Footing }

// Reviews a waiver that `state` has as approved.
pub fn review(state: State, id: Str) -> Review {
  (terms, waived) = register.granted(state, id)
  Review {
    runs: register.runs(state, terms),
    circles: register.circles_through(state, id),
    footing: register.footing_of(state, terms, waived),
  }
}

pub fn Review.objections(self) -> List<Objection> {
  var found = List<Objection>()
  if @runs.any(run => run.is_too_long()) { found.push(:too_long) }
  if not @circles.is_empty() { found.push(:circle) }
  if @footing.in_force.is_empty() { found.push(:no_footing) }
  found
}
