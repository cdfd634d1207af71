// The check of a reinstatement, on states that are built by hand.
import ./samples { alerts, app, day_5, granted, mfa, now, result, signed, with_ended }
import ./waiver { Reinstatement, Waiver }

fn objection_in(state: State) -> Objection? {
  check_reinstatement(state, "over", days.day_of(day_5)).objection
}

test "reinstating is too long if it joins a waiver of today's into too long a run" {
  expect objection_in(with_ended()) is none
  expect objection_in(with_ended([granted(mfa, 12, 13)])) is none
  expect objection_in(with_ended([granted(mfa, 12, 14)])) == some(:too_long)
  expect objection_in(with_ended([granted(mfa, 13, 20)])) is none

  back = Reinstatement { ended: signed("ann", day_5), reinstated: signed("ann", day_5) }
  renewal = Waiver { ..granted(mfa, 12, 14, now), reinstatements: [back] }
  expect objection_in(with_ended([renewal])) == some(:too_long)
}

test "a tighter maximum alone doesn't stop a reinstatement" {
  expect objection_in(with_ended(max_days: 5)) is none
  (renewal, apart) = (granted(mfa, 10, 11, day_5 - 1s), granted(mfa, 15, 16))
  expect objection_in(with_ended([renewal, apart], max_days: 5)) is none
  expect objection_in(with_ended([granted(mfa, 10, 11)], max_days: 5)) == some(:too_long)
}

test "a circle doesn't stop a reinstatement" {
  for day in 1..=10 {
    expect objection_in(with_ended([granted(alerts, day, day, now)])) is none
  }
}

test "a reinstated waiver needs no footing" {
  var state = with_ended()
  state.tests.put((alerts, app, 1, "2"), result(false))
  expect objection_in(state) is none
  state.tests.put((alerts, app, 0, "3"), result(false))
  expect objection_in(state) is none
}
