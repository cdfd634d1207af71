// The stored rules about roles, the catalog, the results of tests and votes. Each function of rules
// is inline, so that its rules are proved at every change.
part of state

inline fn role_rules(before: State, after: State, edit tx: Tx) {
  // A new table won't compile until it's listed here.
  State {
    controls,
    systems,
    tests,
    waivers,
    pass_days,
    committee,
    votes,
    revision: _,
    last_check: _,
  } = after

  // The other rules go by `tx.role`, which was read when the request began.
  has_role = not access.has_changed_role(tx)
  role_is_current = controls.all_changes(before.controls, (_, _, _) => has_role)
    and systems.all_changes(before.systems, (_, _, _) => has_role)
    and tests.all_changes(before.tests, (_, _, _) => has_role)
    and waivers.all_changes(before.waivers, (_, _, _) => has_role)
    and pass_days.all_changes(before.pass_days, (_, _, _) => has_role)
    and committee.all_changes(before.committee, (_, _, _) => has_role)
    and votes.all_changes(before.votes, (_, _, _) => has_role)
  kept_role_is_current =
    tx.keeps_rule("nobody acts in a role that they no longer have", role_is_current)
  proved require kept_role_is_current

  is_admin = access.may(tx.role, :administer)

  // Whoever sets a role is an admin once it's saved, so there's always one. It's only guarded,
  // since a proof isn't told that a change starts with no new roles.
  admin_remains = tx.members.new_roles().all(new => is_admin and has_role and new.id != tx.user_id)
  tx.guard_rule("only an admin sets a role, and never their own", admin_remains)

  seated_by_admin = committee.all_changes(before.committee, (_, _, _) => is_admin)
  kept_seated_by_admin = tx.keeps_rule("only an admin changes the committee", seated_by_admin)
  proved require kept_seated_by_admin
}

inline fn catalog_rules(before: State, after: State, edit tx: Tx) {
  catalog_stays = after.controls.all_changes(before.controls, (_, _, now) => now is not none)
    and after.systems.all_changes(before.systems, (_, _, now) => now is not none)
  kept_catalog_stays = tx.keeps_rule("nothing leaves the catalog", catalog_stays)
  proved require kept_catalog_stays

  is_admin = access.may(tx.role, :administer)
  listed_by_admin = after.controls.all_changes(before.controls, (_, _, _) => is_admin)
    and after.systems.all_changes(before.systems, (_, _, _) => is_admin)
    and after.pass_days.all_changes(before.pass_days, (_, _, _) => is_admin)
  kept_listed_by_admin = tx.keeps_rule("only an admin changes the catalog", listed_by_admin)
  proved require kept_listed_by_admin

  from_today = after.pass_days.all_changes(before.pass_days, ((_, day), _, now) => {
    now is not none and day == days.day_of(tx.now)
  })

  kept_from_today =
    tx.keeps_rule("pass_days is set from today on, and is never removed", from_today)
  proved require kept_from_today
}

inline fn result_rules(before: State, after: State, edit tx: Tx) {
  tests_stay = after.tests.all_old_rows(before.tests, _ => false)
  kept_tests_stay = tx.keeps_rule("a test's result is never changed or removed", tests_stay)
  proved require kept_tests_stay

  by_tester = after.tests.all_changes(before.tests, (_, _, _) => access.may(tx.role, :record_test))
  kept_by_tester = tx.keeps_rule("only a tester records a test", by_tester)
  proved require kept_by_tester

  tests_dated = after.tests.all_changes(before.tests, ((_, _, day, _), _, now) => {
    now is some(result) and is_signed(tx, result.recorded) and day <= days.day_of(tx.now)
  })

  kept_tests_dated = tx.keeps_rule("a result is signed, and isn't dated in the future", tests_dated)
  proved require kept_tests_dated

  not_for_own = after.tests.all_changes(before.tests, ((control, system, day, _), _, now) => {
    now?.passed != true or not access.has_stake(before, tx, control, system, day)
  })

  kept_not_for_own = tx.keeps_rule("nobody passes a substitute of their own waiver", not_for_own)
  proved require kept_not_for_own

  // meaning.failure_stands shows that no other late pass can undo a failure.
  not_over_failure = after.tests.all_changes(before.tests, ((control, system, day, _), _, now) => {
    now?.passed != true
      or day >= days.day_of(tx.now)
      or not safeguards.has_failure(before, control, system, day)
  })

  kept_not_over_failure =
    tx.keeps_rule("no pass is entered late for a day with a failure", not_over_failure)
  proved require kept_not_over_failure
}

inline fn vote_rules(before: State, after: State, edit tx: Tx) {
  own_vote = after.votes.all_changes(before.votes, ((id, voter), _, _) => {
    voter == tx.user_id
      and access.may(tx.role, :vote)
      and before.waivers.get(id) is some(waiver)
      and waiver.stage is :pending
      and waiver.requested.id != tx.user_id
  })

  kept_own_vote =
    tx.keeps_rule("a member votes for themselves, on someone else's pending request", own_vote)
  proved require kept_own_vote

  votes_signed = after.votes.all_changes(before.votes, (_, _, now) => {
    now is some(vote) and is_signed(tx, vote.cast)
  })

  kept_votes_signed = tx.keeps_rule("a vote is signed, and is never removed", votes_signed)
  proved require kept_votes_signed
}

fn is_signed(tx: Tx, signature: Signature) -> Bool {
  signature.id == tx.user_id and signature.at == tx.now
}
