// The tests that are due, and what happens if the days pass and no more results are recorded.
part proofs/tests_due

import ./days { Day, Span, all_time, covers }
import ./footing { Cause }
import ./meaning
import ./register
import ./safeguards
import ./state { ControlId, State, SystemId }
import ./surveys { Survey }
import ./waiver { Terms }

// Seen from the last day of all, each day has come, so no test is taken to be made on time.
const in_the_end = all_time.last

pub data DueTest { control: ControlId, system: SystemId, due: Day, cause: Cause }

// Lists go in this order.
pub fn DueTest.key(self) -> (Day, ControlId, SystemId) { (@due, @control, @system) }

// Whether a search looks at a control or a system. It's for those that a request names, if it has
// one, so that assessing a small request doesn't take a search of the whole bank.
data Scope { request: read Terms? }

fn Scope.has_control(self, control: ControlId) -> Bool {
  terms = @request else return true
  terms.control == control or terms.substitutes.any(set => set.has(control))
}

fn Scope.has_system(self, system: SystemId) -> Bool {
  terms = @request else return true
  terms.systems.has(system)
}

// The test is due on the first day, from today on, when it's wanted.
spec fn is_first_due(state: State, test: DueTest, today: Day) -> Bool {
  today <= test.due
    and meaning.wants_test(state, test.control, test.system, test.due)
    and every day: Day {
      if today <= day < test.due {
        not meaning.wants_test(state, test.control, test.system, day)
      }
    }
}

// If this test is wanted on some day from today on, `tests` has it.
spec fn is_listed(
  state: State,
  tests: [DueTest],
  control: ControlId,
  system: SystemId,
  today: Day,
) -> Bool {
  every day: Day {
    if today <= day and meaning.wants_test(state, control, system, day) {
      any test in tests {
        test.control == control and test.system == system and test.due <= day
      }
    }
  }
}

// Returns the tests that are due, in no particular order.
pub fn find(state: State, today: Day) -> List<DueTest> {
  claim every test in result { is_first_due(state, test, today) }
  claim every control: ControlId {
    every system: SystemId { is_listed(state, result, control, system, today) }
  }

  find_in(state, Scope { request: none }, today)
}

// Returns the items that name an approved waiver, or are for its own control on one of its systems.
pub fn around(state: State, id: Str, today: Day) -> List<Item> {
  (terms, waived) = register.granted(state, id)
  tests = find_in(state, Scope { request: terms }, today)
    .filter(test => test.control == terms.control or test.concerns(terms, waived))
  with_waivers(state, tests.sorted_by(test => test.key()), today)
}

fn find_in(state: State, scope: Scope, today: Day) -> List<DueTest> {
  claim every test in result { is_first_due(state, test, today) }
  claim every control: ControlId {
    every system: SystemId {
      if scope.has_control(control) and scope.has_system(system) {
        is_listed(state, result, control, system, today)
      }
    }
  }

  var found = List<DueTest>()
  needs = needed_days(state, scope, today)
  for (control, system), needed in needs {
    invariant every key, _ in needs {
      _rest.has(key) or is_listed(state, found, key.0, key.1, today)
    }

    if first_due_of(state, control, system, needed, today) is some(test) { found.push(test) }
  }

  found
}

fn first_due_of(
  state: State,
  control: ControlId,
  system: SystemId,
  needed: [Span],
  today: Day,
) -> DueTest? {
  proved require every day: Day {
    if today <= day {
      covers(needed, day) == meaning.is_relied_on(state, control, system, day)
    }
  }

  claim if result is some(test) {
    test.control == control and test.system == system and is_first_due(state, test, today)
  }

  claim every day: Day {
    if today <= day and meaning.wants_test(state, control, system, day) { result is not none }
  }

  ahead = Span { first: today, last: all_time.last }
  safeguard = safeguards.look_up(state, control, system, ahead, in_the_end)
  prove every day: Day {
    if today <= day {
      footing.lacks_test(safeguard, day) == meaning.lacks_test(state, control, system, day)
    }
  } by {
    safeguards.lacks_test_as_saved(state, ahead, safeguard, day)
  }

  (due, cause) = try safeguard.first_due(ahead, needed)
  DueTest { control, system, due, cause }
}

// The days on which each control is a substitute on each system.
type Needs = Map<(ControlId, SystemId), List<Span>>

// This leaves out the waivers that are over.
fn needed_days(state: State, scope: Scope, today: Day) -> Needs {
  claim every key, _ in result { scope.has_control(key.0) and scope.has_system(key.1) }
  claim every control: ControlId {
    every system: SystemId {
      every day: Day {
        if today <= day and scope.has_control(control) and scope.has_system(system) {
          is_needed(result, control, system, day)
            == meaning.is_relied_on(state, control, system, day)
        }
      }
    }
  }

  var needs: Needs = Map()
  ids = register.waivers_from(state, today)
  for at, id in ids {
    invariant every control: ControlId {
      every system: SystemId {
        every day: Day {
          if scope.has_control(control) and scope.has_system(system) {
            is_needed(needs, control, system, day)
              == any done in ids[..at] { meaning.relies_on(state, done, control, system, day) }
          }
        }
      }
    }

    (terms, waived) = register.granted(state, id)
    controls = terms.substitutes.flat_map(set => set).filter(control => scope.has_control(control))
    systems = terms.systems.filter(system => scope.has_system(system))
    prove every control: ControlId {
      controls.has(control)
        == (scope.has_control(control) and any set in terms.substitutes { set.has(control) })
    }

    add_needs(edit needs, controls, systems, waived)
  }

  needs
}

fn add_needs(edit needs: Needs, controls: [ControlId], systems: [SystemId], waived: Span) {
  claim every key, _ in needs {
    (old needs).has(key) or (controls.has(key.0) and systems.has(key.1))
  }

  claim every control: ControlId {
    every system: SystemId {
      every day: Day {
        is_needed(needs, control, system, day)
          == (is_needed(old needs, control, system, day)
            or (controls.has(control) and systems.has(system) and waived.has(day)))
      }
    }
  }

  for done, substitute in controls {
    for at, named in systems {
      invariant every control: ControlId {
        every system: SystemId {
          every day: Day {
            is_needed(needs, control, system, day)
              == (is_needed(old needs, control, system, day)
                or (controls[..done].has(control) and systems.has(system) and waived.has(day))
                or (control == substitute and systems[..at].has(system) and waived.has(day)))
          }
        }
      }

      needs.get_or_insert((substitute, named), []).push(waived)
    }
  }
}

// `suspended_from` is the waiver's first suspended day, for any reason, once the test is due.
pub data Warning { waiver: Text, suspended_from: Day? }
pub data Item { test: DueTest, waivers: List<Warning> }

fn DueTest.concerns(self, terms: Terms, waived: Span) -> Bool {
  @due <= waived.last and terms.has_substitute(@control, @system)
}

// The item has the waiver under `id`, as suspended on this day or sooner.
spec fn warns(item: Item, id: Str, day: Int) -> Bool {
  any warning in item.waivers {
    warning.waiver == id and warning.suspended_from is some(first) and first <= day
  }
}

// No suspension of this waiver, once the item's test is due, comes sooner than the item says.
spec fn warns_in_time(state: State, item: Item, id: Str, today: Day) -> Bool {
  every day: Day {
    if max(today, item.test.due) <= day
        and meaning.relies_on(state, id, item.test.control, item.test.system, day)
        and meaning.will_be_suspended(state, id, day) {
      warns(item, id, day)
    }
  }
}

// Each suspension that the item gives will come.
spec fn is_no_false_alarm(state: State, item: Item) -> Bool {
  every warning in item.waivers {
    if warning.suspended_from is some(day) {
      item.test.due <= day and meaning.will_be_suspended(state, warning.waiver, day)
    }
  }
}

// Gives each test its waivers, in order of id.
pub fn with_waivers(state: State, tests: [DueTest], today: Day) -> List<Item> {
  claim result.size == tests.size and every i, item in result { item.test == tests[i] }
  claim every item in result {
    is_no_false_alarm(state, item) and every id: Text { warns_in_time(state, item, id, today) }
  }

  if tests.is_empty() { return [] }
  var survey = Survey(state, Span { first: today, last: all_time.last }, in_the_end)
  var items = tests.map(test => Item { test, waivers: [] })
  ids = register.waivers_from(state, today).sorted()
  for at, id in ids {
    invariant identical(survey.state, state) and survey.today == in_the_end
    invariant survey.window == Span { first: today, last: all_time.last }
    invariant items.size == tests.size and every i, item in items { item.test == tests[i] }
    invariant every item in items { is_no_false_alarm(state, item) }
    invariant every item in items {
      every done in ids[..at] { warns_in_time(state, item, done, today) }
    }

    (terms, waived) = register.granted(state, id)
    if not tests.any(test => test.concerns(terms, waived)) { continue }
    left = Span { first: max(today, waived.first), last: waived.last }
    suspended = survey.footing_of(terms, left).suspended
    prove every day: Day {
      covers(suspended, day) == (today <= day and meaning.will_be_suspended(state, id, day))
    }

    add_warnings(edit items, id, terms, waived, suspended)
  }

  items
}

fn add_warnings(edit items: List<Item>, id: Str, terms: Terms, waived: Span, suspended: [Span]) {
  claim items.size == old items.size and every i, item in items {
    item.test == (old items)[i].test
      and item.waivers
        == if item.test.concerns(terms, waived) {
          (old items)[i].waivers
            + [Warning { waiver: id, suspended_from: days.first_covered(suspended, item.test.due) }]
        } else {
          (old items)[i].waivers
        }
  }

  for edit item in items {
    if item.test.concerns(terms, waived) {
      suspended_from = days.first_covered(suspended, item.test.due)
      item.waivers.push(Warning { waiver: id, suspended_from })
    }
  }
}
