// The stored rules about waivers.
part of state

inline fn waiver_rules(before: State, after: State, edit tx: Tx) {
  moves_forward = after.waivers.all_changes(before.waivers, (_, was, now) => match (was, now) {
    (_, none) => false
    (none, some(new)) => new.stage is :pending and new.requested.id == tx.user_id
    (some(earlier), some(later)) => earlier.terms == later.terms
      and earlier.requested == later.requested
      and earlier.stage.may_become(later.stage)
  })

  kept_moves_forward =
    tx.keeps_rule("a waiver keeps its terms, and only an end is ever taken back", moves_forward)
  proved require kept_moves_forward

  final_ends_stay = after.waivers.all_old_rows(before.waivers, was => not is_final(was))
  kept_final_ends_stay = tx.keeps_rule("a final end is never changed", final_ends_stay)
  proved require kept_final_ends_stay

  confirmed_by_member = after.waivers.all_changes(before.waivers, (_, was, now) => match now {
    some(waiver) => may_set_confirmation(tx, was, waiver)
    none => true
  })

  kept_confirmed_by_member =
    tx.keeps_rule("an end is made final only by another member, on its day", confirmed_by_member)
  proved require kept_confirmed_by_member

  own_end = after.waivers.all_changes(before.waivers, (_, was, now) => match taken_back(was, now) {
    some(ended) => ended.id == tx.user_id and days.day_of(tx.now) <= days.day_of(ended.at)
    none => true
  })

  kept_own_end = tx.keeps_rule("an end is taken back only by its author, on its day", own_end)
  proved require kept_own_end

  ends_stay = after.waivers.all_changes(before.waivers, (_, was, now) => match now {
    some(waiver) => keeps_ends(tx, was, waiver)
    none => true
  })

  kept_ends_stay = tx.keeps_rule("each end that's taken back stays on record", ends_stay)
  proved require kept_ends_stay

  terms_make_sense = after.waivers.all_changes(before.waivers, (_, was, now) => match (was, now) {
    (none, some(new)) => makes_sense(after, new.terms)
    else => true
  })

  kept_terms_make_sense = tx.keeps_rule(
    "a request names what's in the catalog, and isn't its own substitute",
    terms_make_sense,
  )
  proved require kept_terms_make_sense

  by_right_person = after.waivers.all_changes(before.waivers, (_, was, now) => match now {
    some(waiver) => may_set_stage(tx, was, waiver)
    none => true
  })

  kept_by_right_person =
    tx.keeps_rule("each stage of a waiver is set by someone who may", by_right_person)
  proved require kept_by_right_person

  stages_dated = after.waivers.all_changes(before.waivers, (_, was, now) => match now {
    some(waiver) => is_set_in_time(tx, was, waiver)
    none => true
  })

  kept_stages_dated =
    tx.keeps_rule("each stage of a waiver is set in time, and says when", stages_dated)
  proved require kept_stages_dated

  by_majority = after.waivers.all_changes(before.waivers, (id, was, now) => match now {
    some(waiver) => is_ended(was) or rests_on_votes(after, id, waiver)
    none => true
  })

  kept_by_majority = tx.keeps_rule("a decision records the votes, and they carry it", by_majority)
  proved require kept_by_majority

  // A search for circles here would hold up other writers, so this asks for a check of the very
  // state that the change found.
  no_objection = after.waivers.all_changes(before.waivers, (id, _, now) => match now {
    some(waiver) if waiver.stage is :approved(_) => after.last_check.get(0) is some(checked)
      and checked.id == id
      and checked.revision == before.revision
      and checked.day == days.day_of(tx.now)
      and checked.objection is none
    else => true
  })

  kept_no_objection = tx.keeps_rule("an approval has a fresh check with no objection", no_objection)
  proved require kept_no_objection

  not_too_long = after.waivers.all_changes(before.waivers, (id, was, now) => match now {
    some(waiver) if waiver.stage is :approved(_) => if is_ended(was) {
      not objections.is_too_long_to_reinstate(after, id, days.day_of(tx.now))
    } else {
      not objections.is_too_long(after, waiver.terms)
    }
    else => true
  })

  tx.guard_rule("no approval passes the maximum duration", not_too_long)
}

fn makes_sense(state: State, terms: Terms) -> Bool {
  state.controls.has(terms.control)
    and terms.systems.all(id => state.systems.has(id))
    and terms.substitutes.all(set => set.all(id => id != terms.control and state.controls.has(id)))
}

// A change to such a waiver can only reinstate it, with the decision that it had, or make its end
// final.
fn is_ended(was: Waiver?) -> Bool { was?.stage.end() is not none }

fn is_final(waiver: Waiver) -> Bool { is_ended(waiver) and waiver.end_confirmed is not none }

// Returns the end that a change takes back, if there is one.
fn taken_back(was: Waiver?, now: Waiver?) -> Signature? {
  if is_ended(now) { none } else { was?.stage.end() }
}

// A change that finds a waiver ended, and leaves it so, confirms the end. No other change does.
fn may_set_confirmation(tx: Tx, was: Waiver?, waiver: Waiver) -> Bool {
  earlier = was else return waiver.end_confirmed is none
  (:ended(_, ended), :ended(_, _)) =
    (earlier.stage, waiver.stage) else return waiver.end_confirmed == earlier.end_confirmed
  waiver.end_confirmed is some(confirmed)
    and is_signed(tx, confirmed)
    and access.may(tx.role, :end_any_waiver)
    and ended.id != tx.user_id
    and days.day_of(tx.now) <= days.day_of(ended.at)
}

// The list gains the end that this change takes back, if there is one, and otherwise stays as it
// was.
fn keeps_ends(tx: Tx, was: Waiver?, waiver: Waiver) -> Bool {
  earlier = was else return waiver.reinstatements.is_empty()
  ended = taken_back(was, waiver) else return waiver.reinstatements == earlier.reinstatements
  waiver.reinstatements.last() is some(last)
    and waiver.reinstatements == earlier.reinstatements + [last]
    and last.ended == ended
    and is_signed(tx, last.reinstated)
}

// Whether the person who is making this change may put the waiver in the stage that it now has.
fn may_set_stage(tx: Tx, was: Waiver?, waiver: Waiver) -> Bool {
  is_own = waiver.requested.id == tx.user_id
  may_end = is_own or access.may(tx.role, :end_any_waiver)
  access.may(tx.role, :take_part) and match waiver.stage {
    :pending => is_own and access.may(tx.role, :request_waiver)
    :withdrawn(_) => is_own
    :approved(_) if is_ended(was) => may_end
    :approved(_) | :rejected(_) => access.may(tx.role, :vote) and not is_own
    :ended(_, _) => may_end
  }
}

// The days that a waiver covers are worked out from these times, so a false one would rewrite them.
fn is_set_in_time(tx: Tx, was: Waiver?, waiver: Waiver) -> Bool {
  today = days.day_of(tx.now)
  today <= waiver.terms.period.last and match waiver.stage {
    :pending => is_signed(tx, waiver.requested) and today <= waiver.terms.period.first
    :withdrawn(at) => at == tx.now
    // The time is in its `reinstatements` or its `end_confirmed`.
    :approved(_) | :ended(_, _) if is_ended(was) => true
    :approved(decision) | :rejected(decision) => decision.at == tx.now
    :ended(_, by) => is_signed(tx, by)
  }
}

fn rests_on_votes(state: State, id: Str, waiver: Waiver) -> Bool {
  (decision, choice) = match waiver.stage {
    :approved(decision) => (decision, Choice.approve)
    :rejected(decision) => (decision, Choice.reject)
    :pending | :withdrawn(_) | :ended(_, _) => return true
  }

  decision.tally == voting.tally_of(state, id, waiver) and decision.tally.carries(choice)
}
