// These tests break each rule in `State.rules` on purpose. The routes never do, so nothing else
// would notice if a rule were weakened or removed.
import server/members
import ./access { Role }
import ./samples {
  alerts, app, day_5, decision, granted, mfa, now, rejection, request, result, signed,
  starting_state, vote, with_ended,
}
import ./tally { Tally }
import ./waiver { Decision, Reinstatement, Stage }

// Only this module can build a State, so src/samples.tests starts from this one.
pub fn empty_state() -> State { State {} }

// Someone who makes a change, and the state that they find.
data Actor { id: Text, role: Role, at: Moment = now, finds: State = starting_state() }

fn root() -> Actor { Actor { id: "root", role: :admin } }
fn tess() -> Actor { Actor { id: "tess", role: :tester } }
fn ann() -> Actor { Actor { id: "ann", role: :requester } }
fn cy() -> Actor { Actor { id: "cy", role: :committee } }

// Returns the name of the first rule that the change breaks, so that a test can't pass because of
// some other rule.
fn Actor.breaks(self, make_edit: fn(edit State)) -> Text? {
  var after = copy @finds, tx = saved_state.fake_tx(@id, @at, @role.rank)
  make_edit(edit after)
  saved_state.run_rules(@finds, after, edit tx)
  "{(try tx.broken_rule).text()}"
}

fn set_stage(edit state: State, id: Str, stage: Stage) {
  _ = state.waivers.update(id, waiver => { waiver.stage = stage })
}

test "nobody acts in a role that they no longer have" {
  var after = starting_state(), tx = saved_state.fake_tx("", now, Role.admin.rank)
  outsider = members.add_account(edit tx, "eve", members.no_password(), database)
  saved_state.act_as(edit tx, outsider.id)
  after.committee.remove("cy")
  saved_state.run_rules(starting_state(), after, edit tx)
  expect "{tx.broken_rule?.text() else "none"}" == "nobody acts in a role that they no longer have"
}

// Returns the first rule that's broken if `by`, who began with `role`, makes Bo an admin. Al and Bo
// are outsiders by then.
fn promotion_breaks(by: Str, role: Role) -> Text? {
  var tx = saved_state.fake_tx(by, now, role.rank)
  al = members.add_account(edit tx, "al", members.no_password(), database)
  bo = members.add_account(edit tx, "bo", members.no_password(), database)
  if by == "al" { saved_state.act_as(edit tx, al.id) }
  if by == "bo" { saved_state.act_as(edit tx, bo.id) }
  members.set_role(edit tx, bo.id, Role.admin.rank, members.allowed_by_app(), database)
  saved_state.run_rules(starting_state(), starting_state(), edit tx)
  "{(try tx.broken_rule).text()}"
}

test "only an admin sets a role, and never their own" {
  rule = "only an admin sets a role, and never their own"
  expect promotion_breaks("root", :admin) is none
  expect promotion_breaks("cy", :committee) == rule
  for by in ["al", "bo"] { expect promotion_breaks(by, :admin) == rule }
}

test "nothing leaves the catalog" {
  rule = "nothing leaves the catalog"
  expect root().breaks(state => state.controls.remove(mfa)) == rule
  expect root().breaks(state => state.systems.remove(app)) == rule
}

test "only an admin changes a maximum duration or a department" {
  actor = Actor { id: "someone", role: each(Role.all) }
  expected: Text? = if actor.role is :admin { none } else { "only an admin changes the catalog" }
  expect actor.breaks(state => state.controls.put(mfa, Control { title: "t", max_days: 9 }))
    == expected
  moved = System { title: "t", department: Department("markets") }
  expect actor.breaks(state => state.systems.put(app, moved)) == expected
}

test "only an admin sets pass_days, and only from today on" {
  expect root().breaks(state => state.pass_days.put((mfa, 0), 9)) is none
  expect tess().breaks(state => state.pass_days.put((mfa, 0), 9))
    == "only an admin changes the catalog"

  rule = "pass_days is set from today on, and is never removed"
  var admin = root()
  for day in [-1, 0] { admin.finds.pass_days.put((mfa, day), 5) }
  expect admin.breaks(state => state.pass_days.put((mfa, 0), 9)) is none
  expect admin.breaks(state => state.pass_days.remove((mfa, 0))) == rule
  for day in [-2, -1, 1] {
    expect admin.breaks(state => state.pass_days.put((mfa, day), 9)) == rule
  }
}

test "only a tester adds a result, and nobody changes one" {
  key: TestKey = (alerts, app, 0, "1")
  next: TestKey = (alerts, app, 0, "2")
  expect tess().breaks(state => state.tests.put(next, result(false))) is none
  expect Actor { ..tess(), role: :admin }.breaks(state => state.tests.put(next, result(false)))
    == "only a tester records a test"

  rule = "a test's result is never changed or removed"
  expect tess().breaks(state => state.tests.put(key, result(false))) == rule
  expect tess().breaks(state => state.tests.remove(key)) == rule
}

test "nobody passes a substitute of their own waiver" {
  tester = Actor { ..ann(), role: :tester }
  pass = TestResult { ..result(true), recorded: signed("ann") }
  expect tester.breaks(state => state.tests.put((alerts, app, 0, "2"), pass))
    == "nobody passes a substitute of their own waiver"
  expect tester.breaks(state => state.tests.put((mfa, app, 0, "2"), pass)) is none
  failure = TestResult { ..pass, passed: false }
  expect tester.breaks(state => state.tests.put((alerts, app, 0, "2"), failure)) is none
}

test "no pass is entered late for a day with a failure" {
  var tester = tess()
  for day in [-1, 0] {
    tester.finds.tests.put((alerts, app, day, "2"), result(false))
  }

  expect tester.breaks(state => state.tests.put((alerts, app, -1, "3"), result(true)))
    == "no pass is entered late for a day with a failure"
  for (control, day, passed) in [
    (alerts, -2, true),
    (alerts, 0, true),
    (mfa, -1, true),
    (alerts, -1, false),
  ] {
    expect tester.breaks(state => state.tests.put((control, app, day, "3"), result(passed))) is none
  }
}

// ## Waivers

const not_one_step = "a waiver takes one step, and the rest of it stays"
const bad_filing = "a request is signed by someone who may file, by its first day"
const bad_withdrawal = "only its requester withdraws a request, and says when"
const bad_decision = "only another member decides a request, and says when"
const bad_end = "only its requester or a member ends a waiver, and signs the end"

test "a waiver keeps its terms, and only an end is ever taken back" {
  expect ann().breaks(state => state.waivers.put("new", request(1))) is none
  expect cy().breaks(state => state.waivers.put("new", request(1))) == bad_filing
  expect ann().breaks(state => state.waivers.put("fits", request(1))) == not_one_step
  expect ann().breaks(state => state.waivers.put("gone", request(4))) == not_one_step
  expect ann().breaks(state => state.waivers.remove("gone")) == not_one_step

  // A step that's fair in itself can't change them either.
  withdrawn = Waiver { ..request(4), stage: :withdrawn(now) }
  for edited in [
    Waiver { ..copy withdrawn, terms: request(1).terms },
    Waiver { ..copy withdrawn, requested: signed("ann", now - 1s) },
  ] {
    expect ann().breaks(state => state.waivers.put("fits", edited)) == not_one_step
  }
}

test "a request names what's in the catalog, and isn't its own substitute" {
  (fair, unknown) = (request(1), ControlId("unknown"))
  for terms in [
    Terms { ..fair.terms, control: unknown },
    Terms { ..fair.terms, systems: [app, SystemId("unknown")] },
    Terms { ..fair.terms, substitutes: [[alerts], [alerts, unknown]] },
    Terms { ..fair.terms, substitutes: [[alerts], [alerts, mfa]] },
  ] {
    expect ann().breaks(state => state.waivers.put("new", Waiver { ..fair, terms }))
      == "a request names what's in the catalog, and isn't its own substitute"
  }
}

test "an outsider files nothing, and only its requester withdraws a request" {
  outsider = Actor { ..ann(), role: :outsider }
  expect outsider.breaks(state => state.waivers.put("new", request(1))) == bad_filing
  expect ann().breaks(state => set_stage(edit state, "fits", :withdrawn(now))) is none
  for actor in [outsider, cy(), root()] {
    expect actor.breaks(state => set_stage(edit state, "fits", :withdrawn(now))) == bad_withdrawal
  }
}

test "a tester files nothing, but may withdraw or end what they filed before" {
  tester = Actor { ..ann(), role: :tester }
  expect tester.breaks(state => state.waivers.put("new", request(1))) == bad_filing
  expect tester.breaks(state => set_stage(edit state, "fits", :withdrawn(now))) is none
  expect tester.breaks(state => end(edit state, signed("ann"))) is none
}

fn end(edit state: State, by: Signature) { set_stage(edit state, "running", :ended(decision, by)) }

test "only its requester or the committee ends a waiver" {
  for actor in [ann(), cy()] {
    expect actor.breaks(state => end(edit state, signed(actor.id))) is none
  }

  for actor in [Actor { ..ann(), role: :outsider }, Actor { ..ann(), id: "bo" }, tess(), root()] {
    expect actor.breaks(state => end(edit state, signed(actor.id))) == bad_end
  }
}

test "only a member decides a request, and not their own, even if the votes are there" {
  choice = each(Choice.all)
  var finds = starting_state()
  finds.votes.put(("fits", "cy"), vote("cy", choice))
  stage: Stage = if choice is :approve { :approved(decision) } else { :rejected(rejection) }
  for actor in [Actor { ..ann(), role: :committee }, root()] {
    expect Actor { ..actor, finds: copy finds }.breaks(
      state => set_stage(edit state, "fits", stage)
    ) == bad_decision
  }
}

test "only an admin changes the committee" {
  expect root().breaks(state => state.committee.remove("cy")) is none
  expect cy().breaks(state => state.committee.put("di", ()))
    == "only an admin changes the committee"
}

test "a member votes for themselves, on someone else's pending request" {
  rule = "a member votes for themselves, on someone else's pending request"
  expect cy().breaks(state => state.votes.put(("fits", "cy"), vote("cy"))) is none
  expect cy().breaks(state => state.votes.put(("fits", "di"), vote("cy"))) == rule
  expect cy().breaks(state => state.votes.put(("gone", "cy"), vote("cy"))) == rule
  for voter in [Actor { ..ann(), role: :committee }, root()] {
    expect voter.breaks(state => state.votes.put(("fits", voter.id), vote(voter.id))) == rule
  }
}

fn approve(edit state: State, id: Str) {
  state.votes.put((id, "cy"), vote("cy"))
  state.last_check.put(0, objections.check_approval(state, id, now))
  set_stage(edit state, id, :approved(decision))
}

const no_majority = "a decision records the votes, and they carry it"

fn reject(edit state: State, voted: Choice, recorded: Decision) {
  state.votes.put(("fits", "cy"), vote("cy", voted))
  set_stage(edit state, "fits", :rejected(recorded))
}

test "a rejection takes votes, and records their true count" {
  expect cy().breaks(state => set_stage(edit state, "fits", :rejected(rejection))) == no_majority

  padded = Decision { at: now, tally: Tally { voters: 3, approve: 0, reject: 3 } }
  expect cy().breaks(state => reject(edit state, :reject, rejection)) is none
  expect cy().breaks(state => reject(edit state, :reject, padded)) == no_majority
  expect cy().breaks(state => reject(edit state, :approve, decision)) == no_majority
}

test "an approval takes a majority, and stays within the maximum duration" {
  expect cy().breaks(state => approve(edit state, "fits")) is none
  expect cy().breaks(state => set_stage(edit state, "fits", :approved(decision))) == no_majority
  expect cy().breaks(state => approve(edit state, "too-long")) == unchecked

  // The maximum has a rule of its own, which a check of some other state doesn't get past.
  var lenient = starting_state()
  lenient.controls.put(mfa, Control { title: "t", max_days: 6 })
  expect cy().breaks(state => {
    approve(edit state, "too-long")
    state.last_check.put(0, objections.check_approval(lenient, "too-long", now))
  }) == "no approval passes the maximum duration"
}

const unchecked = "an approval has a fresh check with no objection"

test "an approval that has no footing or closes a circle is refused" {
  var member = cy()
  member.finds.tests.put((alerts, app, 0, "2"), result(false))
  expect member.breaks(state => approve(edit state, "fits")) == unchecked

  // This one leans on mfa, and leaves "fits" in force on its last two days.
  terms = Terms { ..request(2).terms, control: alerts, substitutes: [[mfa]] }
  member = cy()
  member.finds.waivers.put("other", Waiver { ..request(2), terms, stage: :approved(decision) })
  expect objections.check_approval(member.finds, "fits", now).objection == some(:circle)
  expect member.breaks(state => approve(edit state, "fits")) == unchecked
}

test "a check is good for one waiver, one revision and one day" {
  var later = starting_state(), with_other = starting_state()
  later.revision += 1
  with_other.waivers.put("other", request(4))
  for checked in [
    objections.check_approval(starting_state(), "fits", now - 24h),
    objections.check_approval(later, "fits", now),
    objections.check_approval(with_other, "other", now),
  ] {
    expect checked.objection is none
    expect cy().breaks(state => {
      approve(edit state, "fits")
      state.last_check.put(0, checked)
    }) == unchecked
  }

  expect cy().breaks(state => {
    approve(edit state, "fits")
    state.last_check.remove(0)
  }) == unchecked
}

test "a result is signed, and isn't dated in the future" {
  rule = "a result is signed, and isn't dated in the future"
  expect tess().breaks(state => state.tests.put((alerts, app, -1, "2"), result(true))) is none
  expect tess().breaks(state => state.tests.put((alerts, app, 1, "2"), result(true))) == rule
  for actor in [Actor { ..tess(), id: "tom" }, Actor { ..tess(), at: now + 1s }] {
    expect actor.breaks(state => state.tests.put((alerts, app, 0, "2"), result(true))) == rule
  }
}

test "a vote is signed, and is never removed" {
  rule = "a vote is signed, and is never removed"
  expect cy().breaks(state => state.votes.put(("fits", "cy"), vote("di"))) == rule

  var member = cy()
  member.finds.votes.put(("fits", "cy"), vote("cy"))
  expect member.breaks(state => state.votes.remove(("fits", "cy"))) == rule
}

test "no stage of a waiver is backdated" {
  (later_ann, later_cy) = (Actor { ..ann(), at: now + 1s }, Actor { ..cy(), at: now + 1s })
  expect later_ann.breaks(state => state.waivers.put("new", request(1))) == bad_filing
  expect later_ann.breaks(state => set_stage(edit state, "fits", :withdrawn(now))) == bad_withdrawal
  expect later_cy.breaks(state => approve(edit state, "fits")) == bad_decision
  expect later_cy.breaks(state => reject(edit state, :reject, rejection)) == bad_decision
  expect later_cy.breaks(state => end(edit state, signed("cy"))) == bad_end
  expect cy().breaks(state => end(edit state, signed("ann"))) == bad_end
}

test "a request doesn't start in the past, and nothing happens to it after its last day" {
  (last_day, too_late) = (now + 48h, now + 72h)
  late = Waiver { ..request(4), requested: signed("ann", last_day) }
  expect Actor { ..ann(), at: last_day }.breaks(state => state.waivers.put("new", late))
    == bad_filing
  for at in [last_day, too_late] {
    broken = Actor { ..cy(), at }.breaks(state => end(edit state, signed("cy", at)))
    expect if at == last_day {
      broken is none
    } else {
      broken == "no waiver changes after its last day"
    }
  }
}

test "a decision is final, and an end keeps it" {
  for stage in [
    Stage.pending,
    :withdrawn(now),
    :rejected(rejection),
    :ended(rejection, signed("cy")),
  ] {
    expect cy().breaks(state => set_stage(edit state, "running", stage)) == not_one_step
  }

  expect cy().breaks(state => set_stage(edit state, "fits", :ended(decision, signed("cy"))))
    == not_one_step
}

// ## Taking back an end

fn reinstate(edit state: State, by: Signature) {
  state.last_check.put(0, objections.check_reinstatement(state, "over", days.day_of(by.at)))
  _ = state.waivers.update("over", waiver => {
    ended = waiver.stage.end() else panic("it's ended")
    waiver.reinstatements.push(Reinstatement { ended, reinstated: by })
    waiver.stage = :approved(decision)
  })
}

fn Actor.reinstating_breaks(self) -> Text? {
  @breaks(state => reinstate(edit state, signed(@id, @at)))
}

fn ann_after_her_end() -> Actor { Actor { ..ann(), at: day_5 + 1h, finds: with_ended() } }

test "an end is taken back only by its author, on its day" {
  rule = "an end is taken back only by its author, on its day"
  expect Actor { ..ann_after_her_end(), at: day_5 + 24h - 1ms }.reinstating_breaks() is none
  expect Actor { ..ann_after_her_end(), at: day_5 + 24h }.reinstating_breaks() == rule
  expect Actor { ..ann_after_her_end(), id: "cy", role: each(Role.all) }.reinstating_breaks()
    == rule
}

test "whoever takes back an end has to be allowed to end the waiver still" {
  rule = "whoever takes back an end may still end that waiver"
  role = each(Role.all)
  var actor = Actor { ..ann_after_her_end(), role }
  expect actor.reinstating_breaks() == if role is :outsider { some(rule) } else { none }

  actor.id = "cy"
  set_stage(edit actor.finds, "over", :ended(decision, signed("cy", day_5)))
  expect actor.reinstating_breaks() == if role is :committee { none } else { some(rule) }
}

test "a reinstated waiver has the decision that it had before" {
  redated = Decision { ..decision, at: day_5 }
  for stage in [Stage.pending, :approved(redated), :ended(decision, signed("ann", day_5 + 1h))] {
    expect ann_after_her_end().breaks(state => set_stage(edit state, "over", stage)) == not_one_step
  }
}

fn set_history(edit state: State, id: Str, history: List<Reinstatement>) {
  _ = state.waivers.update(id, waiver => { waiver.reinstatements = history })
}

test "each end that's taken back stays on record" {
  rule = "each end that's taken back stays on record"
  var author = ann_after_her_end()
  first = Reinstatement { ended: signed("cy"), reinstated: signed("cy") }
  second = Reinstatement { ended: signed("ann", day_5), reinstated: signed("ann", author.at) }
  set_history(edit author.finds, "over", [first])
  histories: List<List<Reinstatement>> = [
    [first, second],
    [first],
    [second],
    [second, first],
    [first, Reinstatement { ..second, ended: first.ended }],
    [first, Reinstatement { ..second, reinstated: second.ended }],
  ]

  for at, history in histories {
    broken = author.breaks(state => {
      reinstate(edit state, second.reinstated)
      set_history(edit state, "over", history)
    })

    expect if at == 0 { broken is none } else { broken == rule }
  }

  // No other change touches the list.
  made_up = Waiver { ..request(1), reinstatements: [first] }
  expect ann().breaks(state => state.waivers.put("new", made_up)) == not_one_step
  expect ann().breaks(state => {
    end(edit state, signed("ann"))
    set_history(edit state, "running", [first])
  }) == not_one_step
}

test "a reinstatement has a fresh check with no objection, and stays within the maximum" {
  author = Actor { ..ann_after_her_end(), finds: with_ended([granted(mfa, 12, 14)]) }
  expect author.reinstating_breaks() == "a reinstatement has a fresh check with no objection"
  expect author.breaks(state => {
    reinstate(edit state, signed("ann", author.at))
    state.last_check.put(
      0,
      objections.check_reinstatement(with_ended(), "over", days.day_of(author.at)),
    )
  }) == "no reinstatement joins one of today's waivers in too long a run"
}

// ## Making an end final

fn confirm(edit state: State, id: Str, by: Signature?) {
  _ = state.waivers.update(id, waiver => { waiver.end_confirmed = by })
}

fn Actor.confirming_breaks(self) -> Text? {
  @breaks(state => confirm(edit state, "over", signed(@id, @at)))
}

fn cy_after_her_end() -> Actor { Actor { ..ann_after_her_end(), id: "cy", role: :committee } }

test "an end is made final only by another member, on its day" {
  rule = "an end is made final only by another member, on its day"
  member = cy_after_her_end()
  for role in Role.all {
    expect Actor { ..copy member, role }.confirming_breaks()
      == if role is :committee { none } else { some(rule) }
  }

  expect Actor { ..copy member, id: "ann" }.confirming_breaks() == rule
  expect Actor { ..copy member, at: day_5 + 24h - 1ms }.confirming_breaks() is none
  expect Actor { ..copy member, at: day_5 + 24h }.confirming_breaks() == rule
  for forged in [signed("di", member.at), signed("cy", day_5)] {
    expect member.breaks(state => confirm(edit state, "over", forged)) == rule
  }

  // No other change confirms an end.
  made_up = Waiver { ..request(1), end_confirmed: signed("cy") }
  expect ann().breaks(state => state.waivers.put("new", made_up)) == not_one_step
  expect cy().breaks(state => {
    end(edit state, signed("cy"))
    confirm(edit state, "running", signed("cy"))
  }) == not_one_step
}

test "a final end is never changed" {
  rule = "a final end is never changed"
  var author = ann_after_her_end()
  confirm(edit author.finds, "over", signed("di", day_5))
  expect author.reinstating_breaks() == rule
  member = Actor { ..cy_after_her_end(), finds: author.finds }
  expect member.confirming_breaks() == rule
  expect member.breaks(state => confirm(edit state, "over", none)) == rule
}
