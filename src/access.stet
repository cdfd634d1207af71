// Who may do what. Everyone with a role may read everything, since a waiver in one department can
// depend on any other's.
import error
import json { Json }
import server/saved_state { Tx }
import server/verbs
import ./days { Day }
import ./meaning
import ./state { ControlId, Signature, State, SystemId }
import ./waiver { Waiver }

// An account is stored with its role's rank, so a rank can't be changed or reused. Anyone can sign
// up, and is an outsider until an admin gives them a role.
pub table Role | rank: Int {
  outsider     | 0
  requester    | 1
  tester       | 2
  committee    | 3
  admin        | 4
}

pub Role is Json

// The caller of a route that outsiders may not use.
pub type Insider = verbs.HasRole<Text, 1>

pub fn role_of(rank: Int) -> Role {
  Role.all.first_where(role => role.rank == rank) else panic("only a Role's rank is ever stored")
}

// Anyone who may `take_part` can withdraw or end their own waiver.
pub type Action = take_part | request_waiver | record_test | vote | end_any_waiver | administer

// Duties are kept apart, so a higher rank doesn't include the lower ones' actions.
table role_may(role: Role, action: Action) -> Bool {
  :outsider  | _                        => false
  _          | :take_part               => true
  :tester    | :request_waiver          => false
  _          | :request_waiver          => true
  :tester    | :record_test             => true
  :committee | :vote or :end_any_waiver => true
  :admin     | :administer              => true
  _          | _                        => false
}

pub fn may(rank: Int, action: Action) -> Bool {
  // The routes and the stored rules both call this, so they'd share a slip in it.
  claim result == match action {
    :take_part => rank > Role.outsider.rank
    :request_waiver => rank > Role.outsider.rank and rank != Role.tester.rank
    :record_test => rank == Role.tester.rank
    :vote | :end_any_waiver => rank == Role.committee.rank
    :administer => rank == Role.admin.rank
  }

  role_may(role_of(rank), action)
}

// Whether the caller has been given another role since their request began. The library stops a
// write only if the rank went down, but here a higher rank loses duties too.
pub fn has_changed_role(tx: Tx) -> Bool {
  tx.members.get(tx.user_id) is some(member) and member.role != tx.role
}

// A change calls this even where its route has checked the role, since the stored rules are proved
// from what the change itself tests.
pub fn permit(tx: Tx, action: Action) {
  if has_changed_role(tx) {
    fail error.forbidden("your role changed during this request", code: "right_ended")
  }

  if not may(tx.role, action) { fail error.forbidden("your role may not do this") }
}

pub fn is_caller(tx: Tx, id: Str) -> Bool { id == tx.user_id }

pub fn is_requester(tx: Tx, waiver: Waiver) -> Bool { waiver.requested.id == tx.user_id }

pub fn permit_ending(tx: Tx, waiver: Waiver) {
  if not is_requester(tx, waiver) { permit(tx, :end_any_waiver) }
}

pub fn may_confirm(tx: Tx, ended: Signature) -> Bool {
  may(tx.role, :end_any_waiver) and ended.id != tx.user_id
}

// Whether a pass that's dated `day` could hold up a waiver that the caller has asked for.
pub fn has_stake(state: State, tx: Tx, control: ControlId, system: SystemId, day: Day) -> Bool {
  claim result == meaning.has_stake(state, tx.user_id, control, system, day, days.day_of(tx.now))

  today = days.day_of(tx.now)
  for row in state.waivers.all_with_key(it => it.requester, tx.user_id) {
    if row.value().could_stand_on(control, system, day, today) { return true }
  }

  false
}

// Returns the signature of whoever is making this change.
pub fn sign(tx: Tx) -> Signature {
  member = tx.members.get(tx.user_id) else panic("an account is never deleted")
  Signature { id: tx.user_id, name: member.name, at: tx.now }
}
