// What the saved rows mean, a day at a time and in the words of README.md. Only claims use these,
// and they share no code with what they judge but `day_of`, which has a claim of its own.
import ./days { Day, Span, day_of }
import ./exposure { Peak }
import ./state { Control, ControlId, Department, PassDays, State, SystemId, TestKey }
import ./tally { Choice }
import ./waiver { Terms, Waiver }

// ## Waived days

// A waiver switches its control off on the days that it asked for, but not before the day of its
// approval or after the day that it was ended.
pub spec fn switches_off(waiver: Waiver, day: Int) -> Bool {
  waiver.terms.period.first <= day <= waiver.terms.period.last and match waiver.stage {
    :pending | :withdrawn(_) | :rejected(_) => false
    :approved(decision) => day_of(decision.at) <= day
    :ended(decision, by) => day_of(decision.at) <= day <= day_of(by.at)
  }
}

// A day that was asked for counts toward the maximum duration if the waiver switches its control
// off then or later.
pub spec fn uses_up(waiver: Waiver, day: Int) -> Bool {
  waiver.terms.period.first <= day
    and any later: Day { day <= later and switches_off(waiver, later) }
}

pub spec fn names(waiver: Waiver, control: ControlId, system: SystemId) -> Bool {
  waiver.terms.control == control and waiver.terms.systems.has(system)
}

// The waiver that's saved under `id` switches this control off on this system.
pub spec fn waives(state: State, id: Str, control: ControlId, system: SystemId, day: Int) -> Bool {
  state.waivers.row(id) is some(waiver)
    and names(waiver, control, system)
    and switches_off(waiver, day)
}

pub spec fn is_waived(state: State, control: ControlId, system: SystemId, day: Int) -> Bool {
  any id: Text { waives(state, id, control, system, day) }
}

// ## Footing

// This is the value that was saved for the latest day up to `day`.
pub spec fn has_pass_days(state: State, control: ControlId, day: Int, pass_days: PassDays) -> Bool {
  any since: Day {
    since <= day and state.pass_days.row((control, since)) == some(pass_days) and every later: Day {
      if since < later <= day { state.pass_days.row((control, later)) is none }
    }
  }
}

// A result is saved under this key, for this control and system, and is dated no later than `day`.
pub spec fn is_result_by(
  state: State,
  key: TestKey,
  control: ControlId,
  system: SystemId,
  day: Int,
) -> Bool {
  state.tests.row(key) is not none and key.0 == control and key.1 == system and key.2 <= day
}

// Of those results, the one with the last day and then the last id is a pass.
pub spec fn passed_latest(state: State, control: ControlId, system: SystemId, day: Int) -> Bool {
  any key: TestKey {
    is_result_by(state, key, control, system, day)
      and state.tests.row(key)?.passed == true
      and every other: TestKey {
        if is_result_by(state, other, control, system, day) { other <= key }
      }
  }
}

// Some result for this very day is a failure, whatever else is saved for it.
pub spec fn failed_on(state: State, control: ControlId, system: SystemId, day: Int) -> Bool {
  any key: TestKey {
    key.0 == control and key.1 == system and key.2 == day and state.tests.row(key)?.passed == false
  }
}

// The latest result is a pass that's dated `tested`.
pub spec fn is_latest_pass(
  state: State,
  control: ControlId,
  system: SystemId,
  day: Int,
  tested: Int,
) -> Bool {
  any key: TestKey {
    key.2 == tested
      and is_result_by(state, key, control, system, day)
      and state.tests.row(key)?.passed == true
      and every other: TestKey {
        if is_result_by(state, other, control, system, day) { other <= key }
      }
  }
}

// The control has `pass_days` on this day. Its latest result is a pass that's at least that old, or
// that it has been waived on or after.
pub spec fn has_stale_pass(state: State, control: ControlId, system: SystemId, day: Int) -> Bool {
  any tested: Day {
    any pass_days: PassDays {
      is_latest_pass(state, control, system, day, tested)
        and has_pass_days(state, control, day, pass_days)
        and (day - tested >= pass_days or any off: Day {
          tested <= off <= day and is_waived(state, control, system, off)
        })
    }
  }
}

// A stale pass is why the control isn't operating. (On a failed day, a pass can only be the latest
// result if it's dated that day, and is then stale only if the control is waived.)
pub spec fn is_stale(state: State, control: ControlId, system: SystemId, day: Int) -> Bool {
  has_stale_pass(state, control, system, day) and not is_waived(state, control, system, day)
}

// A day after `today` is taken to be stale exactly if today is.
pub spec fn is_operating(
  state: State,
  control: ControlId,
  system: SystemId,
  day: Int,
  today: Int,
) -> Bool {
  passed_latest(state, control, system, day)
    and not failed_on(state, control, system, day)
    and not is_waived(state, control, system, day)
    and not is_stale(state, control, system, min(day, today))
}

// Every control in one of these terms' sets is operating on every one of their systems.
pub spec fn has_footing(state: State, terms: Terms, day: Int, today: Int) -> Bool {
  any set in terms.substitutes {
    every control in set {
      every system in terms.systems { is_operating(state, control, system, day, today) }
    }
  }
}

// The waiver under `id` is in force on this day, and would be suspended in the state `trial`.
pub spec fn loses_footing(state: State, trial: State, id: Str, day: Int, today: Int) -> Bool {
  state.waivers.row(id) is some(waiver)
    and switches_off(waiver, day)
    and has_footing(state, waiver.terms, day, today)
    and not has_footing(trial, waiver.terms, day, today)
}

pub spec fn is_ever_in_force(state: State, id: Str, today: Int) -> Bool {
  state.waivers.row(id) is some(waiver) and any day: Day {
    switches_off(waiver, day) and has_footing(state, waiver.terms, day, today)
  }
}

// The control passed on this system in the last `pass_days` days, and hasn't been waived since.
pub spec fn has_recent_pass(
  state: State,
  control: ControlId,
  system: SystemId,
  day: Int,
  pass_days: Int,
) -> Bool {
  any key: TestKey {
    is_result_by(state, key, control, system, day)
      and state.tests.row(key)?.passed == true
      and day - pass_days < key.2
      and every since: Day {
        if key.2 <= since <= day { not is_waived(state, control, system, since) }
      }
  }
}

// Today and on past days, a waiver stands only on a set whose passes are all recent.
pub proof fn never_stands_on_old_passes(state: State, terms: Terms, day: Day, today: Day) {
  claim if day <= today and has_footing(state, terms, day, today) {
    any set in terms.substitutes {
      every control in set {
        every system in terms.systems {
          every pass_days: PassDays {
            if has_pass_days(state, control, day, pass_days) {
              has_recent_pass(state, control, system, day, pass_days)
            }
          }
        }
      }
    }
  }

  prove every control: ControlId {
    every system: SystemId {
      every pass_days: PassDays {
        if day <= today
            and is_operating(state, control, system, day, today)
            and has_pass_days(state, control, day, pass_days) {
          has_recent_pass(state, control, system, day, pass_days)
        }
      }
    }
  }
}

// A change that sets `pass_days` only under today's keys, as State.rules asks, leaves each earlier
// day as it was judged when it came.
pub proof fn earlier_days_stay(before: State, after: State, terms: Terms, day: Day, today: Day) {
  require identical((after.waivers, after.tests), (before.waivers, before.tests))
  require every key: (ControlId, Day) {
    key.1 == today or after.pass_days.row(key) == before.pass_days.row(key)
  }

  claim if day < today {
    has_footing(after, terms, day, today) == has_footing(before, terms, day, day)
  }
}

// State.rules lets a late pass in only if its day has no failure. Such a pass, dated before a
// failure or on its day, changes nothing from that failure on.
pub proof fn failure_stands(
  before: State,
  after: State,
  key: TestKey,
  failed: Day,
  day: Day,
  today: Day,
) {
  require identical((after.waivers, after.pass_days), (before.waivers, before.pass_days))
  require every other: TestKey {
    other == key or after.tests.row(other) == before.tests.row(other)
  }

  require not failed_on(before, key.0, key.1, key.2)
  require failed_on(before, key.0, key.1, failed) and key.2 <= failed < today and failed <= day
  claim is_operating(after, key.0, key.1, day, today)
    == is_operating(before, key.0, key.1, day, today)
  claim lacks_test(after, key.0, key.1, day) == lacks_test(before, key.0, key.1, day)
}

// ## The tests that are due

// The waiver under `id` waives this day, and has this substitute on this system.
pub spec fn relies_on(
  state: State,
  id: Str,
  control: ControlId,
  system: SystemId,
  day: Int,
) -> Bool {
  state.waivers.row(id) is some(waiver)
    and switches_off(waiver, day)
    and waiver.terms.systems.has(system)
    and any set in waiver.terms.substitutes { set.has(control) }
}

pub spec fn is_relied_on(state: State, control: ControlId, system: SystemId, day: Int) -> Bool {
  any id: Text { relies_on(state, id, control, system, day) }
}

// The control isn't waived, and its latest result is a failure or a stale pass, or it has none.
pub spec fn lacks_test(state: State, control: ControlId, system: SystemId, day: Int) -> Bool {
  not is_waived(state, control, system, day)
    and (not passed_latest(state, control, system, day)
      or has_stale_pass(state, control, system, day))
}

pub spec fn wants_test(state: State, control: ControlId, system: SystemId, day: Int) -> Bool {
  is_relied_on(state, control, system, day) and lacks_test(state, control, system, day)
}

// If only time passes, the waiver under `id` is suspended when this day comes.
pub spec fn will_be_suspended(state: State, id: Str, day: Int) -> Bool {
  state.waivers.row(id) is some(waiver)
    and switches_off(waiver, day)
    and not has_footing(state, waiver.terms, day, day)
}

// ## Vouching

// The waiver is still waiting for a decision, or has an end that could be taken back.
pub spec fn could_be_granted(waiver: Waiver, today: Int) -> Bool {
  (waiver.stage is :pending and today <= waiver.terms.period.last) or has_open_end(waiver, today)
}

// The waiver has this substitute on this system. It could still be approved or reinstated, or it
// waives some day from `day` onward.
pub spec fn needs_pass(
  waiver: Waiver,
  control: ControlId,
  system: SystemId,
  day: Int,
  today: Int,
) -> Bool {
  waiver.terms.systems.has(system)
    and (any set in waiver.terms.substitutes { set.has(control) })
    and (could_be_granted(waiver, today)
      or any later: Day { day <= later and switches_off(waiver, later) })
}

// This person has asked for such a waiver.
pub spec fn has_stake(
  state: State,
  person: Str,
  control: ControlId,
  system: SystemId,
  day: Int,
  today: Int,
) -> Bool {
  any id: Text {
    state.waivers.row(id) is some(waiver)
      and waiver.requested.id == person
      and needs_pass(waiver, control, system, day, today)
  }
}

// A result from someone who has no stake in it changes the footing of no waiver of theirs, on a day
// that it waives or could still be approved or reinstated for.
pub proof fn no_stake_no_gain(
  before: State,
  after: State,
  key: TestKey,
  today: Day,
  id: Text,
  day: Day,
) {
  require every other: TestKey {
    other == key or after.tests.row(other) == before.tests.row(other)
  }

  require identical((after.waivers, after.pass_days), (before.waivers, before.pass_days))
  claim if before.waivers.row(id) is some(waiver)
      and not has_stake(before, waiver.requested.id, key.0, key.1, key.2, today)
      and (switches_off(waiver, day)
        or (could_be_granted(waiver, today) and today <= day <= waiver.terms.period.last)) {
    has_footing(after, waiver.terms, day, today) == has_footing(before, waiver.terms, day, today)
  }
}

// ## Circles

// The waiver under `id` is suspended, and the one under `on` waives one of its substitutes.
pub spec fn leans_on(state: State, id: Str, on: Str, day: Int, today: Int) -> Bool {
  state.waivers.row(id) is some(waiver)
    and switches_off(waiver, day)
    and not has_footing(state, waiver.terms, day, today)
    and takes_from(state, on, waiver.terms, day)
}

// The waiver under `id` waives a substitute of these terms, on one of their systems.
pub spec fn takes_from(state: State, id: Str, terms: Terms, day: Int) -> Bool {
  any set in terms.substitutes {
    any control in set {
      any system in terms.systems { waives(state, id, control, system, day) }
    }
  }
}

// Each waiver of `ring` leans on the next. It ends with the one that it begins with, and goes
// through some other.
pub spec fn is_circle(state: State, ring: [Text], day: Int, today: Int) -> Bool {
  ring.size > 2
    and ring[0] == ring[ring.size - 1]
    and ring[0] != ring[1]
    and every i in 1..ring.size { leans_on(state, ring[i - 1], ring[i], day, today) }
}

pub spec fn is_ever_in_circle(state: State, id: Str, today: Int) -> Bool {
  any ring: List<Text> {
    any day: Day { is_circle(state, ring, day, today) and ring[0] == id }
  }
}

// ## The maximum duration

pub spec fn is_used_up(state: State, control: ControlId, system: SystemId, day: Int) -> Bool {
  any id: Text {
    state.waivers.row(id) is some(waiver)
      and names(waiver, control, system)
      and uses_up(waiver, day)
  }
}

// These terms ask for this day, or it's already used up.
pub spec fn is_counted(state: State, terms: Terms, system: SystemId, day: Int) -> Bool {
  terms.period.first <= day <= terms.period.last or is_used_up(state, terms.control, system, day)
}

pub spec fn counted_in(state: State, terms: Terms, system: SystemId, stretch: Span) -> Int {
  range_list(stretch.first, stretch.last + 1).count(day => is_counted(state, terms, system, day))
}

// None of the `min_break` days from `first` on is counted.
pub spec fn is_break(
  state: State,
  terms: Terms,
  system: SystemId,
  first: Int,
  min_break: Int,
) -> Bool {
  every day: Day {
    if first <= day < first + min_break { not is_counted(state, terms, system, day) }
  }
}

// There's no such break within `stretch`.
pub spec fn is_unbroken(
  state: State,
  terms: Terms,
  system: SystemId,
  min_break: Int,
  stretch: Span,
) -> Bool {
  every first: Day {
    if stretch.first <= first and first + min_break - 1 <= stretch.last {
      not is_break(state, terms, system, first, min_break)
    }
  }
}

// `run` has the period that these terms ask for, and goes from the first counted day after a full
// break to the last before the next.
pub spec fn is_whole_run(
  state: State,
  terms: Terms,
  system: SystemId,
  min_break: Int,
  run: Span,
) -> Bool {
  run.first <= terms.period.first
    and terms.period.last <= run.last
    and is_counted(state, terms, system, run.first)
    and is_counted(state, terms, system, run.last)
    and is_unbroken(state, terms, system, min_break, run)
    and is_break(state, terms, system, run.first - min_break, min_break)
    and is_break(state, terms, system, run.last + 1, min_break)
}

// These terms would be part of a stretch with no full break and more counted days than the maximum.
pub spec fn passes_maximum_on(
  state: State,
  terms: Terms,
  system: SystemId,
  control: Control,
) -> Bool {
  any stretch: Span {
    stretch.first <= terms.period.last
      and terms.period.first <= stretch.last
      and is_unbroken(state, terms, system, control.min_break_days, stretch)
      and counted_in(state, terms, system, stretch) > control.max_days
  }
}

pub spec fn passes_maximum(state: State, terms: Terms) -> Bool {
  state.controls.row(terms.control) is some(control)
    and any system in terms.systems { passes_maximum_on(state, terms, system, control) }
}

// If terms are within the maximum, then around their days the control is never really off for more
// than `max_days` without being back on for `min_break_days` in a row.
pub proof fn maximum_bounds_waived_days(
  state: State,
  terms: Terms,
  system: SystemId,
  control: Control,
  stretch: Span,
) {
  require state.controls.row(terms.control) == some(control) and terms.systems.has(system)
  require not passes_maximum(state, terms)
  require stretch.first <= terms.period.last and terms.period.first <= stretch.last
  require every first: Day {
    if stretch.first <= first and first + control.min_break_days - 1 <= stretch.last {
      any day: Day {
        first <= day < first + control.min_break_days
          and is_waived(state, terms.control, system, day)
      }
    }
  }

  claim range_list(stretch.first, stretch.last + 1)
      .count(day => is_waived(state, terms.control, system, day))
    <= control.max_days

  // Every waived day is counted, so the counted days have no break here either, and are no fewer.
  prove is_unbroken(state, terms, system, control.min_break_days, stretch)

  days.counts_no_fewer(
    stretch.first,
    stretch.last,
    day => is_waived(state, terms.control, system, day),
    stretch.first,
    stretch.last,
    day => is_counted(state, terms, system, day),
  )
}

// ## Taking back an end

// The waiver was ended on a day that isn't over, and nobody has made that final.
pub spec fn has_open_end(waiver: Waiver, today: Int) -> Bool {
  waiver.stage is :ended(_, by)
    and today <= day_of(by.at)
    and today <= waiver.terms.period.last
    and waiver.end_confirmed is none
}

// The waiver under `id` was ended in `before`, and in `after` is approved as it had been.
pub spec fn is_back(before: State, after: State, id: Str) -> Bool {
  before.waivers.row(id) is some(was)
    and was.stage is :ended(decision, _)
    and after.waivers.row(id) is some(now)
    and now.terms == was.terms
    and now.stage == :approved(decision)
}

// `after` is `before`, with any number of its open ends taken back.
pub spec fn takes_back_open_ends(before: State, after: State, today: Int) -> Bool {
  identical(
    (after.controls, after.systems, after.tests, after.pass_days),
    (before.controls, before.systems, before.tests, before.pass_days),
  )
    and every id: Text {
      after.waivers.row(id) == before.waivers.row(id)
        or (before.waivers.row(id) is some(was)
          and has_open_end(was, today)
          and is_back(before, after, id))
    }
}

pub spec fn takes_back_every_open_end(before: State, after: State, today: Int) -> Bool {
  takes_back_open_ends(before, after, today) and every id: Text {
    if before.waivers.row(id) is some(was) and has_open_end(was, today) {
      is_back(before, after, id)
    }
  }
}

// `after` is `before`, except that the waiver under `id` was ended and is approved as it had been.
pub spec fn is_reinstated(before: State, after: State, id: Str) -> Bool {
  identical(
    (after.controls, after.systems, after.tests, after.pass_days),
    (before.controls, before.systems, before.tests, before.pass_days),
  )
    and (every other: Text {
      other == id or after.waivers.row(other) == before.waivers.row(other)
    })
    and is_back(before, after, id)
}

// A reinstatement on the day of its end, as State.rules asks, leaves each waiver with the same days
// up to today, and the same footing on them.
pub proof fn days_so_far_stay(
  before: State,
  after: State,
  id: Text,
  other: Text,
  day: Day,
  today: Day,
) {
  require is_reinstated(before, after, id)
  require before.waivers.row(id)?.stage is some(:ended(_, by)) and today <= day_of(by.at)
  claim if day <= today and before.waivers.row(other) is some(was) {
    after.waivers.row(other) is some(now)
      and switches_off(now, day) == switches_off(was, day)
      and has_footing(after, now.terms, day, today) == has_footing(before, was.terms, day, today)
  }
}

pub spec fn is_granted_since(waiver: Waiver, day: Int) -> Bool {
  match waiver.stage {
    :pending | :withdrawn(_) | :rejected(_) => false
    :approved(decision) | :ended(decision, _) => day <= day_of(decision.at)
      or any each in waiver.reinstatements { day <= day_of(each.reinstated.at) }
  }
}

// A day of `run` is used up by a waiver that was approved or reinstated today, other than `id`.
pub spec fn has_newcomer(
  state: State,
  id: Str,
  control: ControlId,
  system: SystemId,
  run: Span,
  today: Int,
) -> Bool {
  any other: Text {
    other != id
      and state.waivers.row(other) is some(waiver)
      and names(waiver, control, system)
      and is_granted_since(waiver, today)
      and any day: Day { run.first <= day <= run.last and uses_up(waiver, day) }
  }
}

// On one of its systems, the waiver under `id` passes the maximum in a run that has such a waiver.
pub spec fn passes_maximum_anew(state: State, id: Str, today: Int) -> Bool {
  state.waivers.row(id) is some(waiver)
    and state.controls.row(waiver.terms.control) is some(control)
    and any system in waiver.terms.systems {
      passes_maximum_on(state, waiver.terms, system, control) and any run: Span {
        is_whole_run(state, waiver.terms, system, control.min_break_days, run)
          and has_newcomer(state, id, waiver.terms.control, system, run, today)
      }
    }
}

// ## Exposure

// The risk that the waiver under `id` puts on a department, if it names any of its systems.
pub spec fn risk_of(state: State, id: Str, department: Department, day: Int) -> Int {
  waiver = state.waivers.row(id) else return 0
  is_exposed = any system in waiver.terms.systems {
    state.systems.row(system)?.department == department
  }

  if is_exposed and switches_off(waiver, day) { waiver.terms.risk } else { 0 }
}

pub spec fn exposure_of(state: State, department: Department, day: Int) -> Int {
  state.waivers.contents().keys().sum(id => risk_of(state, id, department, day))
}

// The exposure is never higher than `peak` in `window`, and first gets that high on its day.
pub spec fn is_peak(state: State, department: Department, window: Span, peak: Peak) -> Bool {
  window.first <= peak.day <= window.last
    and exposure_of(state, department, peak.day) == peak.risk
    and every day: Day {
      (if window.first <= day <= window.last { exposure_of(state, department, day) <= peak.risk })
        and if window.first <= day < peak.day { exposure_of(state, department, day) < peak.risk }
    }
}

// ## Votes

// The number of people on the committee who may vote on a request of this person's.
pub spec fn voter_count(state: State, requester: Str) -> Int {
  state.committee.entries().count(seat => seat.0 != requester)
}

// How many of them have a vote for `choice` saved under this waiver's id.
pub spec fn vote_count(state: State, id: Str, requester: Str, choice: Choice) -> Int {
  state.committee.entries().count(seat => {
    seat.0 != requester and state.votes.row((id, seat.0)) is some(vote) and vote.choice == choice
  })
}
