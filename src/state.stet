// The stored data, and the rules that every change to it has to pass.
import json { Json }
import server/saved_state { Tx }
import server/store
import ./access
import ./days { Day }
import ./meaning
import ./objections { Checked }
import ./safeguards
import ./tally { Choice }
import ./voting
import ./waiver { Terms, Waiver }

// An id has only one spelling, so "MFA" can't be used to start a new count of days for "mfa".
pub type Slug = Text where is_slug(it), "must be 1 to 64 lower-case letters, digits and hyphens"

fn is_slug(text: Str) -> Bool {
  1 <= text.size <= 64 and text.bytes.all(byte => byte is 'a'..='z' | '0'..='9' | '-')
}

pub type ControlId = distinct Slug
pub type SystemId = distinct Slug
pub type Department = distinct Slug
pub type Title = Text where not it.is_blank() and it.size <= 200, "must be 1 to 200 bytes of text"
pub type Note = Text where it.size <= 4_000
pub type MaxDays = Int where 1 <= it <= 36_500
pub type MinBreakDays = Int where 1 <= it <= 3_650
pub type PassDays = Int where 1 <= it <= 3_650

// Controls that were saved before they had a `min_break_days` are read with this, so it can't
// change.
pub const usual_break_days = 30

pub data Control {
  title: Title,
  max_days: MaxDays,
  min_break_days: MinBreakDays = usual_break_days,
}

pub data System { title: Title, department: Department }

// Who did something, and when.
pub data Signature is Json { id: Text, name: Text, at: Moment }

// The last part is an id, which puts one day's results in the order they were recorded.
pub type TestKey = (ControlId, SystemId, Day, Text)

pub data TestResult { passed: Bool, note: Note, recorded: Signature }
pub data Vote is Json { choice: Choice, note: Note, cast: Signature }

pub data WaiverIndexes {
  // These two have only the waivers that switch a control off. `last_day` is the last when they do.
  safeguard: store.Index<(ControlId, SystemId)>,
  last_day: store.Index<Day>,
  requester: store.Index<Text>,
  end_open_until: store.Index<Day>,
}

pub WaiverIndexes is store.Indexes<Text, Waiver> {
  fn add_keys(edit self, _id: Text, waiver: Waiver) {
    claim every key: (ControlId, SystemId) {
      @safeguard.has(key)
        == ((old @safeguard).has(key)
          or (waiver.waived_days() is not none and meaning.names(waiver, key.0, key.1)))
    }

    claim every day: Day {
      @last_day.has(day) == ((old @last_day).has(day) or waiver.waived_days()?.last == day)
    }

    claim every id: Text {
      @requester.has(id) == ((old @requester).has(id) or waiver.requested.id == id)
    }

    claim every day: Day {
      @end_open_until.has(day) == ((old @end_open_until).has(day) or waiver.end_open_until() == day)
    }

    @requester.add(waiver.requested.id)
    if waiver.end_open_until() is some(day) { @end_open_until.add(day) }
    waived = waiver.waived_days() else return
    @last_day.add(waived.last)
    for system in waiver.terms.systems { @safeguard.add((waiver.terms.control, system)) }
  }
}

type OnlyKey = Int where it == 0

pub type State {
  pub controls: store.Table<ControlId, Control> = store.Table(),
  pub systems: store.Table<SystemId, System> = store.Table(),
  pub tests: store.Table<TestKey, TestResult> = store.Table(),
  pub waivers: store.Table<Text, Waiver, store.InMemory, WaiverIndexes> = store.Table(),

  // Each value holds from its key's day until the control's next. It's the last one saved that day.
  pub pass_days: store.Table<(ControlId, Day), PassDays> = store.Table(),

  // The ids of the people whose role is committee.
  pub committee: store.Table<Text, ()> = store.Table(),

  // A key is the waiver's id and the voter's.
  pub votes: store.Table<(Text, Text), Vote> = store.Table(),

  // This goes up with every change, so it shows whether what was read earlier still holds.
  pub readonly revision: Int = 0,

  // A change that approves a waiver puts its check here for the rules to see. It has one row at
  // most.
  pub last_check: store.Table<OnlyKey, Checked, store.Unsaved> = store.Table(),
}

pub State is store.Tables

pub const database = saved_state.Database<State>.new()

pub State is saved_state.Stored {
  keeps_members = true

  fn add_to_change(before: State, edit after: State, edit _tx: Tx) {
    after.revision = before.revision + 1
  }

  // This runs after every change, whichever route made it. If a rule is broken, nothing is saved.
  fn rules(before: State, after: State, edit tx: Tx) {
    // A new table won't compile until it's listed here.
    State { controls, systems, tests, waivers, pass_days, committee, votes, revision, last_check } =
      after

    // The other rules go by `tx.role`, which was read when the request began.
    has_role = not access.has_changed_role(tx)
    role_is_current = controls.all_changes(before.controls, (_, _, _) => has_role)
      and systems.all_changes(before.systems, (_, _, _) => has_role)
      and tests.all_changes(before.tests, (_, _, _) => has_role)
      and waivers.all_changes(before.waivers, (_, _, _) => has_role)
      and pass_days.all_changes(before.pass_days, (_, _, _) => has_role)
      and committee.all_changes(before.committee, (_, _, _) => has_role)
      and votes.all_changes(before.votes, (_, _, _) => has_role)
    kept_role_is_current =
      tx.keeps_rule("nobody acts in a role that they no longer have", role_is_current)
    proved require kept_role_is_current

    is_admin = access.may(tx.role, :administer)

    // Whoever sets a role is an admin once it's saved, so there's always one. It's only guarded,
    // since a proof isn't told that a change starts with no new roles.
    admin_remains =
      tx.members.new_roles().all(new => is_admin and has_role and new.id != tx.user_id)
    tx.guard_rule("only an admin sets a role, and never their own", admin_remains)

    catalog_stays = controls.all_changes(before.controls, (_, _, control) => control is not none)
      and systems.all_changes(before.systems, (_, _, system) => system is not none)
    kept_catalog_stays = tx.keeps_rule("nothing leaves the catalog", catalog_stays)
    proved require kept_catalog_stays

    listed_by_admin = controls.all_changes(before.controls, (_, _, _) => is_admin)
      and systems.all_changes(before.systems, (_, _, _) => is_admin)
      and pass_days.all_changes(before.pass_days, (_, _, _) => is_admin)
    kept_listed_by_admin = tx.keeps_rule("only an admin changes the catalog", listed_by_admin)
    proved require kept_listed_by_admin

    from_today = pass_days.all_changes(before.pass_days, ((_, day), _, now) => {
      now is not none and day == days.day_of(tx.now)
    })

    kept_from_today =
      tx.keeps_rule("pass_days is set from today on, and is never removed", from_today)
    proved require kept_from_today

    tests_stay = tests.all_old_rows(before.tests, _ => false)
    kept_tests_stay = tx.keeps_rule("a test's result is never changed or removed", tests_stay)
    proved require kept_tests_stay

    by_tester = tests.all_changes(before.tests, (_, _, _) => access.may(tx.role, :record_test))
    kept_by_tester = tx.keeps_rule("only a tester records a test", by_tester)
    proved require kept_by_tester

    tests_dated = tests.all_changes(before.tests, ((_, _, day, _), _, now) => {
      now is some(result) and is_signed(tx, result.recorded) and day <= days.day_of(tx.now)
    })

    kept_tests_dated =
      tx.keeps_rule("a result is signed, and isn't dated in the future", tests_dated)
    proved require kept_tests_dated

    not_for_own = tests.all_changes(before.tests, ((control, system, day, _), _, now) => {
      now?.passed != true or not access.has_stake(before, tx, control, system, day)
    })

    kept_not_for_own = tx.keeps_rule("nobody passes a substitute of their own waiver", not_for_own)
    proved require kept_not_for_own

    // meaning.failure_stands shows that no other late pass can undo a failure.
    not_over_failure = tests.all_changes(before.tests, ((control, system, day, _), _, now) => {
      now?.passed != true
        or day >= days.day_of(tx.now)
        or not safeguards.has_failure(before, control, system, day)
    })

    kept_not_over_failure =
      tx.keeps_rule("no pass is entered late for a day with a failure", not_over_failure)
    proved require kept_not_over_failure

    moves_forward = waivers.all_changes(before.waivers, (_, was, now) => match (was, now) {
      (_, none) => false
      (none, some(new)) => new.stage is :pending and new.requested.id == tx.user_id
      (some(earlier), some(later)) => earlier.terms == later.terms
        and earlier.requested == later.requested
        and earlier.stage.may_become(later.stage)
    })

    kept_moves_forward =
      tx.keeps_rule("a waiver keeps its terms, and only an end is ever taken back", moves_forward)
    proved require kept_moves_forward

    final_ends_stay = waivers.all_old_rows(before.waivers, was => not is_final(was))
    kept_final_ends_stay = tx.keeps_rule("a final end is never changed", final_ends_stay)
    proved require kept_final_ends_stay

    confirmed_by_member = waivers.all_changes(before.waivers, (_, was, now) => match now {
      some(waiver) => may_set_confirmation(tx, was, waiver)
      none => true
    })

    kept_confirmed_by_member =
      tx.keeps_rule("an end is made final only by another member, on its day", confirmed_by_member)
    proved require kept_confirmed_by_member

    own_end = waivers.all_changes(before.waivers, (_, was, now) => match taken_back(was, now) {
      some(ended) => ended.id == tx.user_id and days.day_of(tx.now) <= days.day_of(ended.at)
      none => true
    })

    kept_own_end = tx.keeps_rule("an end is taken back only by its author, on its day", own_end)
    proved require kept_own_end

    ends_stay = waivers.all_changes(before.waivers, (_, was, now) => match now {
      some(waiver) => keeps_ends(tx, was, waiver)
      none => true
    })

    kept_ends_stay = tx.keeps_rule("each end that's taken back stays on record", ends_stay)
    proved require kept_ends_stay

    terms_make_sense = waivers.all_changes(before.waivers, (_, was, now) => match (was, now) {
      (none, some(new)) => makes_sense(after, new.terms)
      else => true
    })

    kept_terms_make_sense = tx.keeps_rule(
      "a request names what's in the catalog, and isn't its own substitute",
      terms_make_sense,
    )
    proved require kept_terms_make_sense

    by_right_person = waivers.all_changes(before.waivers, (_, was, now) => match now {
      some(waiver) => may_set_stage(tx, was, waiver)
      none => true
    })

    kept_by_right_person =
      tx.keeps_rule("each stage of a waiver is set by someone who may", by_right_person)
    proved require kept_by_right_person

    stages_dated = waivers.all_changes(before.waivers, (_, was, now) => match now {
      some(waiver) => is_set_in_time(tx, was, waiver)
      none => true
    })

    kept_stages_dated =
      tx.keeps_rule("each stage of a waiver is set in time, and says when", stages_dated)
    proved require kept_stages_dated

    seated_by_admin = committee.all_changes(before.committee, (_, _, _) => is_admin)
    kept_seated_by_admin = tx.keeps_rule("only an admin changes the committee", seated_by_admin)
    proved require kept_seated_by_admin

    own_vote = votes.all_changes(before.votes, ((id, voter), _, _) => {
      voter == tx.user_id
        and access.may(tx.role, :vote)
        and before.waivers.get(id) is some(waiver)
        and waiver.stage is :pending
        and waiver.requested.id != tx.user_id
    })

    kept_own_vote =
      tx.keeps_rule("a member votes for themselves, on someone else's pending request", own_vote)
    proved require kept_own_vote

    votes_signed =
      votes.all_changes(before.votes, (_, _, now) => now is some(vote) and is_signed(tx, vote.cast))
    kept_votes_signed = tx.keeps_rule("a vote is signed, and is never removed", votes_signed)
    proved require kept_votes_signed

    by_majority = waivers.all_changes(before.waivers, (id, was, now) => match now {
      some(waiver) => is_ended(was) or rests_on_votes(after, id, waiver)
      none => true
    })

    kept_by_majority = tx.keeps_rule("a decision records the votes, and they carry it", by_majority)
    proved require kept_by_majority

    kept_revision = tx.keeps_rule("each change is a new revision", revision > before.revision)
    proved require kept_revision

    // A search for circles here would hold up other writers, so this asks for a check of the very
    // state that the change found.
    no_objection = waivers.all_changes(before.waivers, (id, _, now) => match now {
      some(waiver) if waiver.stage is :approved(_) => last_check.get(0) is some(checked)
        and checked.id == id
        and checked.revision == before.revision
        and checked.day == days.day_of(tx.now)
        and checked.objection is none
      else => true
    })

    kept_no_objection =
      tx.keeps_rule("an approval has a fresh check with no objection", no_objection)
    proved require kept_no_objection

    not_too_long = waivers.all_changes(before.waivers, (id, was, now) => match now {
      some(waiver) if waiver.stage is :approved(_) => if is_ended(was) {
        not objections.is_too_long_to_reinstate(after, id, days.day_of(tx.now))
      } else {
        not objections.is_too_long(after, waiver.terms)
      }
      else => true
    })

    tx.guard_rule("no approval passes the maximum duration", not_too_long)
  }
}

fn makes_sense(state: State, terms: Terms) -> Bool {
  state.controls.has(terms.control)
    and terms.systems.all(id => state.systems.has(id))
    and terms.substitutes.all(set => set.all(id => id != terms.control and state.controls.has(id)))
}

// A change to such a waiver can only reinstate it, with the decision that it had, or make its end
// final.
fn is_ended(was: Waiver?) -> Bool { was?.stage.end() is not none }

fn is_final(waiver: Waiver) -> Bool { is_ended(waiver) and waiver.end_confirmed is not none }

// Returns the end that a change takes back, if there is one.
fn taken_back(was: Waiver?, now: Waiver?) -> Signature? {
  if is_ended(now) { none } else { was?.stage.end() }
}

// A change that finds a waiver ended, and leaves it so, confirms the end. No other change does.
fn may_set_confirmation(tx: Tx, was: Waiver?, waiver: Waiver) -> Bool {
  earlier = was else return waiver.end_confirmed is none
  (:ended(_, ended), :ended(_, _)) =
    (earlier.stage, waiver.stage) else return waiver.end_confirmed == earlier.end_confirmed
  waiver.end_confirmed is some(confirmed)
    and is_signed(tx, confirmed)
    and access.may(tx.role, :end_any_waiver)
    and ended.id != tx.user_id
    and days.day_of(tx.now) <= days.day_of(ended.at)
}

// The list gains the end that this change takes back, if there is one, and otherwise stays as it
// was.
fn keeps_ends(tx: Tx, was: Waiver?, waiver: Waiver) -> Bool {
  earlier = was else return waiver.reinstatements.is_empty()
  ended = taken_back(was, waiver) else return waiver.reinstatements == earlier.reinstatements
  waiver.reinstatements.last() is some(last)
    and waiver.reinstatements == earlier.reinstatements + [last]
    and last.ended == ended
    and is_signed(tx, last.reinstated)
}

// Whether the person who is making this change may put the waiver in the stage that it now has.
fn may_set_stage(tx: Tx, was: Waiver?, waiver: Waiver) -> Bool {
  is_own = waiver.requested.id == tx.user_id
  may_end = is_own or access.may(tx.role, :end_any_waiver)
  access.may(tx.role, :take_part) and match waiver.stage {
    :pending => is_own and access.may(tx.role, :request_waiver)
    :withdrawn(_) => is_own
    :approved(_) if is_ended(was) => may_end
    :approved(_) | :rejected(_) => access.may(tx.role, :vote) and not is_own
    :ended(_, _) => may_end
  }
}

fn is_signed(tx: Tx, signature: Signature) -> Bool {
  signature.id == tx.user_id and signature.at == tx.now
}

// The days that a waiver covers are worked out from these times, so a false one would rewrite them.
fn is_set_in_time(tx: Tx, was: Waiver?, waiver: Waiver) -> Bool {
  today = days.day_of(tx.now)
  today <= waiver.terms.period.last and match waiver.stage {
    :pending => is_signed(tx, waiver.requested) and today <= waiver.terms.period.first
    :withdrawn(at) => at == tx.now
    // The time is in its `reinstatements` or its `end_confirmed`.
    :approved(_) | :ended(_, _) if is_ended(was) => true
    :approved(decision) | :rejected(decision) => decision.at == tx.now
    :ended(_, by) => is_signed(tx, by)
  }
}

fn rests_on_votes(state: State, id: Str, waiver: Waiver) -> Bool {
  (decision, choice) = match waiver.stage {
    :approved(decision) => (decision, Choice.approve)
    :rejected(decision) => (decision, Choice.reject)
    :pending | :withdrawn(_) | :ended(_, _) => return true
  }

  decision.tally == voting.tally_of(state, id, waiver) and decision.tally.carries(choice)
}
