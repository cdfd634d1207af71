// The stored data, and the rules that every change to it has to pass.
part rules, waiver_rules

import json { Json }
import server/saved_state { Tx }
import server/store
import ./access
import ./days { Day }
import ./meaning
import ./objections { Checked }
import ./safeguards
import ./tally { Choice }
import ./voting
import ./waiver { Step, Terms, Waiver }

// An id has only one spelling, so "MFA" can't be used to start a new count of days for "mfa".
pub type Slug = Text where is_slug(it), "must be 1 to 64 lower-case letters, digits and hyphens"

fn is_slug(text: Str) -> Bool {
  1 <= text.size <= 64 and text.bytes.all(byte => byte is 'a'..='z' | '0'..='9' | '-')
}

pub type ControlId = distinct Slug
pub type SystemId = distinct Slug
pub type Department = distinct Slug
pub type Title = Text where not it.is_blank() and it.size <= 200, "must be 1 to 200 bytes of text"
pub type Note = Text where it.size <= 4_000
pub type MaxDays = Int where 1 <= it <= 36_500
pub type MinBreakDays = Int where 1 <= it <= 3_650
pub type PassDays = Int where 1 <= it <= 3_650

// Controls that were saved before they had a `min_break_days` are read with this, so it can't
// change.
pub const usual_break_days = 30

pub data Control {
  title: Title,
  max_days: MaxDays,
  min_break_days: MinBreakDays = usual_break_days,
}

pub data System { title: Title, department: Department }

// Who did something, and when.
pub data Signature is Json { id: Text, name: Text, at: Moment }

// The last part is an id, which puts one day's results in the order they were recorded.
pub type TestKey = (ControlId, SystemId, Day, Text)

pub data TestResult { passed: Bool, note: Note, recorded: Signature }
pub data Vote is Json { choice: Choice, note: Note, cast: Signature }

pub data WaiverIndexes {
  // These two have only the waivers that switch a control off. `last_day` is the last when they do.
  safeguard: store.Index<(ControlId, SystemId)>,
  last_day: store.Index<Day>,
  requester: store.Index<Text>,
  end_open_until: store.Index<Day>,
}

pub WaiverIndexes is store.Indexes<Text, Waiver> {
  fn add_keys(edit self, _id: Text, waiver: Waiver) {
    claim every key: (ControlId, SystemId) {
      @safeguard.has(key)
        == ((old @safeguard).has(key)
          or (waiver.waived_days() is not none and meaning.names(waiver, key.0, key.1)))
    }

    claim every day: Day {
      @last_day.has(day) == ((old @last_day).has(day) or waiver.waived_days()?.last == day)
    }

    claim every id: Text {
      @requester.has(id) == ((old @requester).has(id) or waiver.requested.id == id)
    }

    claim every day: Day {
      @end_open_until.has(day) == ((old @end_open_until).has(day) or waiver.end_open_until() == day)
    }

    @requester.add(waiver.requested.id)
    if waiver.end_open_until() is some(day) { @end_open_until.add(day) }
    waived = waiver.waived_days() else return
    @last_day.add(waived.last)
    for system in waiver.terms.systems { @safeguard.add((waiver.terms.control, system)) }
  }
}

type OnlyKey = Int where it == 0

pub type State {
  pub controls: store.Table<ControlId, Control> = store.Table(),
  pub systems: store.Table<SystemId, System> = store.Table(),
  pub tests: store.Table<TestKey, TestResult> = store.Table(),
  pub waivers: store.Table<Text, Waiver, store.InMemory, WaiverIndexes> = store.Table(),

  // Each value holds from its key's day until the control's next. It's the last one saved that day.
  pub pass_days: store.Table<(ControlId, Day), PassDays> = store.Table(),

  // The ids of the people whose role is committee.
  pub committee: store.Table<Text, ()> = store.Table(),

  // A key is the waiver's id and the voter's.
  pub votes: store.Table<(Text, Text), Vote> = store.Table(),

  // This goes up with every change, so it shows whether what was read earlier still holds.
  pub readonly revision: Int = 0,

  // A change that approves or reinstates a waiver puts that step's check here for the rules to see.
  // It has one row at most.
  pub last_check: store.Table<OnlyKey, Checked, store.Unsaved> = store.Table(),
}

pub State is store.Tables

pub const database = saved_state.Database<State>.new()

pub State is saved_state.Stored {
  keeps_members = true

  fn add_to_change(before: State, edit after: State, edit _tx: Tx) {
    after.revision = before.revision + 1
  }

  // This runs after every change, whichever route made it. If a rule is broken, nothing is saved.
  fn rules(before: State, after: State, edit tx: Tx) {
    role_rules(before, after, edit tx)
    catalog_rules(before, after, edit tx)
    result_rules(before, after, edit tx)
    waiver_rules(before, after, edit tx)
    vote_rules(before, after, edit tx)

    kept_revision = tx.keeps_rule("each change is a new revision", after.revision > before.revision)
    proved require kept_revision
  }
}
