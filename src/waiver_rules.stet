// The stored rules about waivers. A waiver changes one `Step` at a time, and each step's function
// below has all that it requires beyond the two rules in `waiver_rules`.
part of state

inline fn waiver_rules(before: State, after: State, edit tx: Tx) {
  one_step = after.waivers.all_changes(before.waivers, (_, was, now) => {
    now is some(waiver) and is_one_step(was, waiver)
  })

  kept_one_step = tx.keeps_rule("a waiver takes one step, and the rest of it stays", one_step)
  proved require kept_one_step

  in_time = after.waivers.all_changes(before.waivers, (_, _, now) => {
    now is some(waiver) and days.day_of(tx.now) <= waiver.terms.period.last
  })

  kept_in_time = tx.keeps_rule("no waiver changes after its last day", in_time)
  proved require kept_in_time

  filing_rules(before, after, edit tx)
  withdrawing_rules(before, after, edit tx)
  deciding_rules(before, after, edit tx)
  ending_rules(before, after, edit tx)
  reinstating_rules(before, after, edit tx)
  making_final_rules(before, after, edit tx)
}

fn is_one_step(was: Waiver?, waiver: Waiver) -> Bool {
  step = waiver.step_from(was) else return false
  earlier = was else return waiver.reinstatements.is_empty() and waiver.end_confirmed is none
  waiver.terms == earlier.terms
    and waiver.requested == earlier.requested
    and (step is :reinstate or waiver.reinstatements == earlier.reinstatements)
    and (step is :make_final or waiver.end_confirmed == earlier.end_confirmed)
}

// Whether `rule` holds for each waiver that takes one of these steps. It's given the waiver's id,
// its old row if it had one, and its new row.
inline fn all_steps(
  steps: [Step],
  before: State,
  after: State,
  rule: fn(Text, Waiver?, Waiver) -> Bool,
) -> Bool {
  after.waivers.all_changes(before.waivers, (id, was, now) => match now {
    some(waiver) if waiver.step_from(was) is some(step) and steps.has(step) => rule(id, was, waiver)
    else => true
  })
}

// ## Filing

inline fn filing_rules(before: State, after: State, edit tx: Tx) {
  filed_fairly = all_steps([:file], before, after, (_, _, waiver) => {
    access.may(tx.role, :request_waiver)
      and is_signed(tx, waiver.requested)
      and days.day_of(tx.now) <= waiver.terms.period.first
  })

  kept_filed_fairly =
    tx.keeps_rule("a request is signed by someone who may file, by its first day", filed_fairly)
  proved require kept_filed_fairly

  terms_make_sense =
    all_steps([:file], before, after, (_, _, waiver) => makes_sense(after, waiver.terms))
  kept_terms_make_sense = tx.keeps_rule(
    "a request names what's in the catalog, and isn't its own substitute",
    terms_make_sense,
  )
  proved require kept_terms_make_sense
}

fn makes_sense(state: State, terms: Terms) -> Bool {
  state.controls.has(terms.control)
    and terms.systems.all(id => state.systems.has(id))
    and terms.substitutes.all(set => set.all(id => id != terms.control and state.controls.has(id)))
}

// ## Withdrawing

inline fn withdrawing_rules(before: State, after: State, edit tx: Tx) {
  own_request = all_steps([:withdraw], before, after, (_, _, waiver) => {
    acts_as_requester(tx, waiver) and waiver.stage == :withdrawn(tx.now)
  })

  kept_own_request =
    tx.keeps_rule("only its requester withdraws a request, and says when", own_request)
  proved require kept_own_request
}

fn acts_as_requester(tx: Tx, waiver: Waiver) -> Bool {
  waiver.requested.id == tx.user_id and access.may(tx.role, :take_part)
}

// ## Approving and rejecting

inline fn deciding_rules(before: State, after: State, edit tx: Tx) {
  // The days that a waiver covers start from this time, so a false one would rewrite them.
  by_member = all_steps([:approve, :reject], before, after, (_, _, waiver) => {
    access.may(tx.role, :vote)
      and waiver.requested.id != tx.user_id
      and waiver.stage.decision()?.at == tx.now
  })

  kept_by_member = tx.keeps_rule("only another member decides a request, and says when", by_member)
  proved require kept_by_member

  by_majority = all_steps([:approve, :reject], before, after, (id, _, waiver) => {
    counted = voting.tally_of(after, id, waiver)
    choice: Choice = if waiver.stage is :approved(_) { :approve } else { :reject }
    waiver.stage.decision()?.tally == counted and counted.carries(choice)
  })

  kept_by_majority = tx.keeps_rule("a decision records the votes, and they carry it", by_majority)
  proved require kept_by_majority

  // A search for circles here would hold up other writers, so this takes the route's check.
  no_objection =
    all_steps([:approve], before, after, (id, _, _) => has_passed_check(before, after, tx, id))
  kept_no_objection = tx.keeps_rule("an approval has a fresh check with no objection", no_objection)
  proved require kept_no_objection

  not_too_long = all_steps([:approve], before, after, (_, _, waiver) => {
    not objections.is_too_long(after, waiver.terms)
  })

  tx.guard_rule("no approval passes the maximum duration", not_too_long)
}

// Whether this waiver was checked today, in the very state that the change found, and passed.
fn has_passed_check(before: State, after: State, tx: Tx, id: Str) -> Bool {
  after.last_check.get(0) is some(checked)
    and checked.id == id
    and checked.revision == before.revision
    and checked.day == days.day_of(tx.now)
    and checked.objection is none
}

// ## Ending

inline fn ending_rules(before: State, after: State, edit tx: Tx) {
  // The days that a waiver covers stop at this time, so a false one would rewrite them.
  ended_fairly = all_steps([:end], before, after, (_, _, waiver) => {
    may_end(tx, waiver) and waiver.stage.end() is some(ended) and is_signed(tx, ended)
  })

  kept_ended_fairly =
    tx.keeps_rule("only its requester or a member ends a waiver, and signs the end", ended_fairly)
  proved require kept_ended_fairly
}

fn may_end(tx: Tx, waiver: Waiver) -> Bool {
  acts_as_requester(tx, waiver) or access.may(tx.role, :end_any_waiver)
}

// ## Reinstating

inline fn reinstating_rules(before: State, after: State, edit tx: Tx) {
  own_end = all_steps([:reinstate], before, after, (_, was, _) => {
    was?.stage.end() is some(ended) and ended.id == tx.user_id and is_on_its_day(tx, ended)
  })

  kept_own_end = tx.keeps_rule("an end is taken back only by its author, on its day", own_end)
  proved require kept_own_end

  may_still_end = all_steps([:reinstate], before, after, (_, _, waiver) => may_end(tx, waiver))
  kept_may_still_end =
    tx.keeps_rule("whoever takes back an end may still end that waiver", may_still_end)
  proved require kept_may_still_end

  ends_stay = all_steps([:reinstate], before, after, (_, was, waiver) => {
    was is some(earlier)
      and waiver.reinstatements.last() is some(last)
      and waiver.reinstatements == earlier.reinstatements + [last]
      and earlier.stage.end() == last.ended
      and is_signed(tx, last.reinstated)
  })

  kept_ends_stay = tx.keeps_rule("each end that's taken back stays on record", ends_stay)
  proved require kept_ends_stay

  // This is how a proof shows that no route skips the check. The next rule then works the same
  // thing out from what's being saved, and is only guarded.
  no_objection =
    all_steps([:reinstate], before, after, (id, _, _) => has_passed_check(before, after, tx, id))
  kept_no_objection =
    tx.keeps_rule("a reinstatement has a fresh check with no objection", no_objection)
  proved require kept_no_objection

  not_too_long = all_steps([:reinstate], before, after, (id, _, _) => {
    not objections.is_too_long_to_reinstate(after, id, days.day_of(tx.now))
  })

  tx.guard_rule("no reinstatement joins one of today's waivers in too long a run", not_too_long)
}

fn is_on_its_day(tx: Tx, ended: Signature) -> Bool { days.day_of(tx.now) <= days.day_of(ended.at) }

// ## Making an end final

inline fn making_final_rules(before: State, after: State, edit tx: Tx) {
  final_ends_stay = after.waivers.all_old_rows(before.waivers, was => {
    was.stage.end() is none or was.end_confirmed is none
  })

  kept_final_ends_stay = tx.keeps_rule("a final end is never changed", final_ends_stay)
  proved require kept_final_ends_stay

  confirmed_by_member = all_steps([:make_final], before, after, (_, _, waiver) => {
    access.may(tx.role, :end_any_waiver)
      and waiver.stage.end() is some(ended)
      and ended.id != tx.user_id
      and is_on_its_day(tx, ended)
      and waiver.end_confirmed is some(confirmed)
      and is_signed(tx, confirmed)
  })

  kept_confirmed_by_member =
    tx.keeps_rule("an end is made final only by another member, on its day", confirmed_by_member)
  proved require kept_confirmed_by_member
}
