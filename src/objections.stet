// The reasons for which a request can't be approved, however the committee votes.
import error
import json { Json }
import ./register
import ./state { State }
import ./waiver { Terms }

pub type Objection = too_long | circle | no_footing
pub Objection is Json

pub fn Objection.as_error(self) -> error.Error {
  match self {
    :too_long => error.conflict(
      "with any waivers that it adjoins, this would pass the control's maximum duration",
      code: "too_long",
    )
    :circle => error.conflict("this would be part of a circle of reliance", code: "circle")
    :no_footing => error.conflict(
      "this would have no complete set of substitutes on any day",
      code: "no_footing",
    )
  }
}

pub fn is_too_long(state: State, terms: Terms) -> Bool {
  register.runs(state, terms).any(run => run.is_too_long())
}

// Lists the objections to a waiver that `state` has as approved.
pub fn against(state: State, id: Str) -> List<Objection> {
  (terms, waived) = register.granted(state, id)
  var found = List<Objection>()
  if is_too_long(state, terms) { found.push(:too_long) }
  if not register.circles_through(state, id).is_empty() { found.push(:circle) }
  if register.footing_of(state, terms, waived).in_force.is_empty() { found.push(:no_footing) }
  found
}
