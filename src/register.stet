// Looks up the saved waivers, by their id, their last day or their open end.
import ./days { Day, Span }
import ./meaning
import ./state { State }
import ./waiver { Terms }

// Returns the ids of the waivers whose ends could still be taken back, in order.
pub fn open_ends(state: State, today: Day) -> List<Text> {
  claim every id: Text {
    result.has(id)
      == (state.waivers.row(id) is some(waiver) and meaning.has_open_end(waiver, today))
  }

  ids = state.waivers.all_by(it => it.end_open_until).from(today).keys()
  prove every id: Text {
    every last: Day {
      if state.waivers.row(id) is some(waiver)
          and waiver.end_open_until() == last
          and today <= last {
        ids.has(id)
      }
    }
  }

  // A proof doesn't know that the index has no other rows.
  ids.filter(id => state.waivers.get(id)?.has_open_end(today) == true).sorted()
}

// Returns the terms and the days of a waiver that's known to switch its control off.
pub fn granted(state: State, id: Str) -> (Terms, Span) {
  waiver = state.waivers.get(id) else panic("a waiver is never removed")
  (waiver.terms, waiver.waived_days() else panic("this waiver was approved by its last day"))
}

pub spec fn has_no_repeats(ids: [Text]) -> Bool {
  every j in 0..ids.size {
    every i in 0..j { ids[i] != ids[j] }
  }
}

// Returns the id of each waiver that switches its control off on or after `first`.
pub fn waivers_from(state: State, first: Day) -> List<Text> {
  claim has_no_repeats(result)
  claim every id in result { state.waivers.row(id) is not none }
  claim every id: Text {
    every day: Day {
      if state.waivers.row(id) is some(waiver)
          and first <= day
          and meaning.switches_off(waiver, day) {
        result.has(id)
      }
    }
  }

  ids = state.waivers.all_by(it => it.last_day).from(first).keys()
  prove every id: Text {
    if state.waivers.row(id) is some(waiver)
        and waiver.waived_days() is some(days)
        and first <= days.last {
      ids.has(id)
    }
  }

  Set.of(ids).keys()  // A proof doesn't know that the index has each row only once.
}
