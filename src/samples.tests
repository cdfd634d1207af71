// Rows and states that are built by hand, for the tests that run no server.
import ./days { Day, Span }
import ./state {
  Control, ControlId, Department, Signature, State, System, SystemId, TestResult, Vote, empty_state,
}
import ./tally { Choice, Tally }
import ./waiver { Decision, Terms, Waiver }

pub const mfa = ControlId("mfa")
pub const alerts = ControlId("alerts")
pub const app = SystemId("app")
pub const now = Moment.epoch()
pub const decision = Decision { at: now, tally: Tally { voters: 1, approve: 1, reject: 0 } }
pub const rejection = Decision { at: now, tally: Tally { voters: 1, approve: 0, reject: 1 } }

pub fn signed(id: Str, at: Moment = now) -> Signature { Signature { id, name: id, at } }

pub fn vote(id: Str, choice: Choice = :approve) -> Vote {
  Vote { choice, note: "", cast: signed(id) }
}

pub fn result(passed: Bool) -> TestResult {
  TestResult { passed, note: "", recorded: signed("tess") }
}

pub fn request(last: Day) -> Waiver {
  period = Span { first: 0, last }
  terms = Terms {
    title: "t",
    reason: "",
    control: mfa,
    systems: [app],
    period,
    risk: 1,
    substitutes: [[alerts]],
  }

  Waiver { terms, requested: signed("ann") }
}

// Cy is the committee. Ann has asked for "fits" and "too-long", has withdrawn "gone", and has been
// granted "running".
pub fn starting_state() -> State {
  var state = empty_state()
  for id in [mfa, alerts] { state.controls.put(id, Control { title: "t", max_days: 5 }) }
  state.systems.put(app, System { title: "t", department: Department("retail") })
  state.tests.put((alerts, app, 0, "1"), result(true))
  state.committee.put("cy", ())
  state.waivers.put("fits", request(4))
  state.waivers.put("too-long", request(5))
  state.waivers.put("gone", Waiver { ..request(4), stage: :withdrawn(now) })
  state.waivers.put("running", Waiver { ..request(2), stage: :approved(decision) })
  state
}

pub const day_5 = now + 120h

// An approved waiver of mfa that stands on alerts, or the other way round.
pub fn granted(control: ControlId, first: Day, last: Day, at: Moment = day_5) -> Waiver {
  substitute = if control == mfa { alerts } else { mfa }
  period = Span { first, last }
  terms = Terms { ..request(0).terms, control, period, substitutes: [[substitute]] }
  Waiver { ..request(0), terms, stage: :approved(Decision { ..decision, at }) }
}

// Ann's waiver "over", of mfa for days 0 to 9, was ended by her on day 5. A full break is 3 days.
pub fn with_ended(others: [Waiver] = [], max_days: Int = 12) -> State {
  var state = starting_state()
  state.controls.put(mfa, Control { title: "t", max_days, min_break_days: 3 })
  state.waivers.put("over", Waiver { ..request(9), stage: :ended(decision, signed("ann", day_5)) })
  for at, other in others { state.waivers.put("other-{at}", other) }
  state
}
