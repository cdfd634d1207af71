// These tests break each rule in `State.rules` on purpose. The routes never do, so nothing else
// would notice if a rule were weakened or removed.
import ./access { Role }
import ./days { Span }
import ./tally { Tally }
import ./waiver { Decision, Terms }

const mfa = ControlId("mfa")
const alerts = ControlId("alerts")
const app = SystemId("app")
const now = Moment.epoch()
const decision = Decision { at: now, tally: Tally { voters: 1, approve: 1, reject: 0 } }
const signature = Signature { id: "ann", name: "ann", at: now }
const approval = Vote { choice: :approve, note: "", cast: signature }

fn result(passed: Bool) -> TestResult { TestResult { passed, note: "", recorded: signature } }

fn request(last: Day) -> Waiver {
  period = Span { first: 0, last }
  terms = Terms {
    title: "t",
    reason: "",
    control: mfa,
    systems: [app],
    period,
    risk: 1,
    substitutes: [[alerts]],
  }

  Waiver { terms, requested: signature }
}

// Cy is the committee. Ann has asked for "fits" and "too-long", and has withdrawn "gone".
fn starting_state() -> State {
  var state = State {}
  state.controls.put(mfa, Control { title: "t", max_days: 5 })
  state.systems.put(app, System { title: "t", department: Department("retail") })
  state.tests.put((alerts, app, 0, "1"), result(true))
  state.committee.put("cy", ())
  state.waivers.put("fits", request(4))
  state.waivers.put("too-long", request(5))
  state.waivers.put("gone", Waiver { ..request(4), stage: :withdrawn(now) })
  state
}

fn is_allowed(user_id: Str, role: Role, make_edit: fn(edit State)) -> Bool {
  before = starting_state()
  var after = copy before, tx = saved_state.fake_tx(user_id, now, role.rank)
  make_edit(edit after)
  saved_state.run_rules(before, after, edit tx)
  tx.broken_rule is none
}

fn approve(edit state: State, id: Str) {
  _ = state.waivers.update(id, waiver => { waiver.stage = :approved(decision) })
}

test "nothing leaves the catalog" {
  expect not is_allowed("root", :admin, state => state.controls.remove(mfa))
  expect not is_allowed("root", :admin, state => state.systems.remove(app))
}

test "only a tester adds a result, and nobody changes one" {
  expect is_allowed("tess", :tester, state => state.tests.put((alerts, app, 0, "2"), result(false)))
  expect not is_allowed(
    "root",
    :admin,
    state => state.tests.put((alerts, app, 0, "2"), result(false)),
  )
  expect not is_allowed(
    "tess",
    :tester,
    state => state.tests.put((alerts, app, 0, "1"), result(false)),
  )
  expect not is_allowed("tess", :tester, state => state.tests.remove((alerts, app, 0, "1")))
}

test "a waiver keeps its terms, and its stage only moves forward" {
  expect is_allowed("ann", :requester, state => state.waivers.put("new", request(1)))
  expect not is_allowed("bo", :requester, state => state.waivers.put("new", request(1)))
  expect not is_allowed("ann", :requester, state => state.waivers.put("fits", request(1)))
  expect not is_allowed("ann", :requester, state => state.waivers.put("gone", request(4)))
  expect not is_allowed("ann", :requester, state => state.waivers.remove("gone"))
}

test "only an admin changes the committee" {
  expect is_allowed("root", :admin, state => state.committee.remove("cy"))
  expect not is_allowed("cy", :committee, state => state.committee.put("di", ()))
}

test "a member votes for themselves, on someone else's pending request" {
  expect is_allowed("cy", :committee, state => state.votes.put(("fits", "cy"), approval))
  expect not is_allowed("cy", :committee, state => state.votes.put(("fits", "di"), approval))
  expect not is_allowed("cy", :committee, state => state.votes.put(("gone", "cy"), approval))
  expect not is_allowed("ann", :committee, state => state.votes.put(("fits", "ann"), approval))
  expect not is_allowed("root", :admin, state => state.votes.put(("fits", "root"), approval))
}

test "an approval takes a majority, and stays within the maximum duration" {
  expect not is_allowed("cy", :committee, state => approve(edit state, "fits"))
  for id in ["fits", "too-long"] {
    expect (id == "fits") == is_allowed("cy", :committee, state => {
      state.votes.put((id, "cy"), approval)
      approve(edit state, id)
    })
  }
}
