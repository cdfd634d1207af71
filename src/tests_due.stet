// The tests that are due, and what happens if the days pass and no more results are recorded.
import ./days { Day, Span, all_time }
import ./footing { Cause }
import ./register { Survey }
import ./safeguards
import ./state { ControlId, State, SystemId }
import ./waiver { Terms }

// Seen from the last day of all, each day has come, so no test is taken to be made on time.
const in_the_end = all_time.last

pub data DueTest { control: ControlId, system: SystemId, due: Day, cause: Cause }

// Lists go in this order.
pub fn DueTest.key(self) -> (Day, ControlId, SystemId) { (@due, @control, @system) }

// Whether a search looks at a control or a system. It's for those that a request names, if it has
// one, so that assessing a small request doesn't take a search of the whole bank.
data Scope { request: read Terms? }

fn Scope.has_control(self, control: ControlId) -> Bool {
  terms = @request else return true
  terms.control == control or terms.substitutes.any(set => set.has(control))
}

fn Scope.has_system(self, system: SystemId) -> Bool {
  terms = @request else return true
  terms.systems.has(system)
}

// Returns the tests that are due, in no particular order.
pub fn find(state: State, today: Day) -> List<DueTest> {
  find_in(state, Scope { request: none }, today)
}

// Returns the items that name an approved waiver, or are for its own control on one of its systems.
pub fn around(state: State, id: Str, today: Day) -> List<Item> {
  (terms, waived) = register.granted(state, id)
  tests = find_in(state, Scope { request: terms }, today)
    .filter(test => test.control == terms.control or test.concerns(terms, waived))
  with_waivers(state, tests.sorted_by(test => test.key()), today)
}

fn find_in(state: State, scope: Scope, today: Day) -> List<DueTest> {
  ahead = Span { first: today, last: all_time.last }
  var found = List<DueTest>()
  for (control, system), needed in needed_days(state, scope, today) {
    safeguard = safeguards.look_up(state, control, system, ahead, in_the_end)
    (due, cause) = safeguard.first_due(ahead, needed) else continue
    found.push(DueTest { control, system, due, cause })
  }

  found
}

// Returns the days on which each control is a substitute on each system, for the waivers that
// aren't over.
fn needed_days(state: State, scope: Scope, today: Day) -> Map<(ControlId, SystemId), List<Span>> {
  var needed = Map<(ControlId, SystemId), List<Span>>()
  for id in register.waivers_from(state, today) {
    (terms, waived) = register.granted(state, id)
    systems = terms.systems.filter(system => scope.has_system(system))
    for set in terms.substitutes {
      for control in set {
        if not scope.has_control(control) { continue }
        for system in systems { needed.get_or_insert((control, system), []).push(waived) }
      }
    }
  }

  needed
}

// `suspended_from` is the waiver's first suspended day, for any reason, once the test is due.
pub data Warning { waiver: Text, suspended_from: Day? }
pub data Item { test: DueTest, waivers: List<Warning> }

fn DueTest.concerns(self, terms: Terms, waived: Span) -> Bool {
  @due <= waived.last and terms.has_substitute(@control, @system)
}

// Gives each test its waivers, in order of id. A waiver is judged once, however many it has.
pub fn with_waivers(state: State, tests: [DueTest], today: Day) -> List<Item> {
  if tests.is_empty() { return [] }
  var survey = Survey(state, Span { first: today, last: all_time.last }, in_the_end)
  var items = tests.map(test => Item { test, waivers: [] })
  for id in register.waivers_from(state, today).sorted() {
    (terms, waived) = register.granted(state, id)
    if not tests.any(test => test.concerns(terms, waived)) { continue }
    left = Span { first: max(today, waived.first), last: waived.last }
    suspended = survey.footing_of(terms, left).suspended
    for edit item in items {
      if item.test.concerns(terms, waived) {
        suspended_from = days.first_covered(suspended, item.test.due)
        item.waivers.push(Warning { waiver: id, suspended_from })
      }
    }
  }

  items
}
