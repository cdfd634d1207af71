// The tests that are due, and what happens if the days pass and no more results are recorded.
import ./days { Day, Span, all_time }
import ./footing { Cause }
import ./register { Survey }
import ./safeguards
import ./state { ControlId, State, SystemId }
import ./waiver { Terms }

// Seen from the last day of all, each day has come, so no test is taken to be made on time.
const in_the_end = all_time.last

pub data DueTest { control: ControlId, system: SystemId, due: Day, cause: Cause }

// Returns the tests that are due, in no particular order.
pub fn find(state: State, today: Day) -> List<DueTest> {
  ahead = Span { first: today, last: all_time.last }
  var found = List<DueTest>()
  for (control, system), needed in needed_days(state, today) {
    safeguard = safeguards.look_up(state, control, system, ahead, in_the_end)
    (due, cause) = safeguard.first_due(ahead, needed) else continue
    found.push(DueTest { control, system, due, cause })
  }

  found
}

// Returns the days on which each control is a substitute on each system, for the waivers that
// aren't over.
fn needed_days(state: State, today: Day) -> Map<(ControlId, SystemId), List<Span>> {
  var needed = Map<(ControlId, SystemId), List<Span>>()
  for id in register.waivers_from(state, today) {
    (terms, waived) = register.granted(state, id)
    for set in terms.substitutes {
      for control in set {
        for system in terms.systems { needed.get_or_insert((control, system), []).push(waived) }
      }
    }
  }

  needed
}

// `suspended_from` is the waiver's first suspended day, for any reason, once the test is due.
pub data Warning { waiver: Text, suspended_from: Day? }
pub data Item { test: DueTest, waivers: List<Warning> }

fn DueTest.concerns(self, terms: Terms, waived: Span) -> Bool {
  @due <= waived.last and terms.has_substitute(@control, @system)
}

// Gives each test its waivers, in order of id. A waiver is judged once, however many it has.
pub fn with_waivers(state: State, tests: [DueTest], today: Day) -> List<Item> {
  var survey = Survey(state, Span { first: today, last: all_time.last }, in_the_end)
  var items = tests.map(test => Item { test, waivers: [] })
  for id in register.waivers_from(state, today).sorted() {
    (terms, waived) = register.granted(state, id)
    if not tests.any(test => test.concerns(terms, waived)) { continue }
    left = Span { first: max(today, waived.first), last: waived.last }
    suspended = survey.footing_of(terms, left).suspended
    for edit item in items {
      if item.test.concerns(terms, waived) {
        suspended_from = days.first_covered(suspended, item.test.due)
        item.waivers.push(Warning { waiver: id, suspended_from })
      }
    }
  }

  items
}
