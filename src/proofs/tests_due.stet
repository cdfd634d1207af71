part of tests_due

spec fn is_needed(needs: Needs, control: ControlId, system: SystemId, day: Int) -> Bool {
  needs.get((control, system)) is some(needed) and covers(needed, day)
}

// If only time passes, no waiver is suspended with a stale substitute sooner than the list warned.
pub proof fn no_surprise(
  state: State,
  today: Day,
  id: Text,
  control: ControlId,
  system: SystemId,
  day: Day,
) {
  require today <= day and meaning.will_be_suspended(state, id, day)
  require meaning.relies_on(state, id, control, system, day)
  require meaning.is_stale(state, control, system, day)
  claim if find(state, today) returns tests {
    if with_waivers(state, tests, today) returns items {
      any item in items {
        item.test.control == control and item.test.system == system and warns(item, id, day)
      }
    }
  }

  if find(state, today) returns tests {
    if with_waivers(state, tests, today) returns items {
      prove is_listed(state, tests, control, system, today)
      prove every i, test in tests {
        if test.control == control and test.system == system and test.due <= day {
          items[i].test == test and warns(items[i], id, day)
        }
      }
    }
  }
}
