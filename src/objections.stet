// The reasons for which a request can't be approved, however the committee votes.
import error
import ./register
import ./state { State }
import ./waiver { Terms }

pub type Objection = too_long

pub fn Objection.as_error(self) -> error.Error {
  match self {
    :too_long => error.conflict(
      "with any waivers that it adjoins, this would pass the control's maximum duration",
      code: "too_long",
    )
  }
}

pub fn is_too_long(state: State, terms: Terms) -> Bool {
  register.runs(state, terms).any(run => run.is_too_long())
}
