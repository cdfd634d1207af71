// A waiver, from its request to its end.
import ./days { Day, Span, all_time }
import ./meaning { switches_off, uses_up }
import ./state { ControlId, Note, Signature, SystemId, Title }
import ./tally { Tally }

pub type Risk = Int where 1 <= it <= 100

pub type Systems = List<SystemId>
  where 1 <= it.size <= 50 and has_no_repeats(it), "must have 1 to 50 different systems"

// An empty set would always be complete, and so would let a waiver stand on nothing.
pub type SubstituteSet = List<ControlId>
  where 1 <= it.size <= 8 and has_no_repeats(it), "must have 1 to 8 different controls"

pub type SubstituteSets = List<SubstituteSet> where 1 <= it.size <= 8, "must have 1 to 8 sets"

fn has_no_repeats<T: Equal>(items: [T]) -> Bool {
  items.all(item => items.count(other => other == item) == 1)
}

// What was asked for, which never changes. Any one of the `substitutes` is enough, if each of its
// controls is operating on each of the `systems`.
pub data Terms {
  title: Title,
  reason: Note,
  control: ControlId,
  systems: Systems,
  period: Span,
  risk: Risk,
  substitutes: SubstituteSets,
}

pub fn Terms.has_substitute(self, control: ControlId, system: SystemId) -> Bool {
  @systems.has(system) and @substitutes.any(set => set.has(control))
}

pub data Decision { at: Moment, tally: Tally }

pub type Stage =
  | pending
  | withdrawn(Moment)
  | rejected(Decision)
  | approved(Decision)
  | ended(Decision, Signature)

// An end that was taken back.
pub data Reinstatement { ended: Signature, reinstated: Signature }

pub data Waiver {
  terms: Terms,
  requested: Signature,
  stage: Stage = :pending,
  reinstatements: List<Reinstatement> = [],  // The oldest comes first.
  end_confirmed: Signature? = none,          // The member who made its end final.
}

// A request lapses if it's still undecided when its last day is over.
pub fn Waiver.awaits_decision(self, today: Day) -> Bool {
  @stage is :pending and today <= @terms.period.last
}

// An end is open, and so can be taken back, until it's made final or its day is over. Returns that
// day, if there's an end that isn't final.
pub fn Waiver.end_open_until(self) -> Day? {
  claim every today: Day {
    (result is some(last) and today <= last) == meaning.has_open_end(self, today)
  }

  ended = try @stage.end()
  if @end_confirmed is none { min(days.day_of(ended.at), @terms.period.last) } else { none }
}

pub fn Waiver.has_open_end(self, today: Day) -> Bool {
  @end_open_until() is some(last) and today <= last
}

// Returns the days on which this waiver switches its control off. An approval never reaches back
// before the day it's given. The day of an early end is included, since the control was off for
// part of it.
pub fn Waiver.waived_days(self) -> Span? {
  claim every day: Day {
    (result is some(span) and span.has(day)) == switches_off(self, day)
  }

  (decision, last) = match @stage {
    :pending | :withdrawn(_) | :rejected(_) => return none
    :approved(decision) => (decision, all_time.last)
    :ended(decision, by) => (decision, days.day_of(by.at))
  }

  first = days.day_of(decision.at)
  if first <= last { @terms.period.overlap(Span { first, last }) } else { none }
}

// Returns the days that count toward the maximum duration. They start on the day that was asked
// for, or a late vote on a renewal would leave a gap, and so start the count again.
pub fn Waiver.counted_days(self) -> Span? {
  claim every day: Day {
    (result is some(span) and span.has(day)) == uses_up(self, day)
  }

  // No day on which the control is off goes uncounted.
  claim every day: Day {
    if switches_off(self, day) { result is some(span) and span.has(day) }
  }

  Span { first: @terms.period.first, last: (try @waived_days()).last }
}

// Whether it was approved or reinstated on `day` or later.
pub fn Waiver.is_granted_since(self, day: Day) -> Bool {
  claim result == meaning.is_granted_since(self, day)

  (:approved(decision) | :ended(decision, _)) = @stage else return false
  day <= days.day_of(decision.at)
    or @reinstatements.any(each => day <= days.day_of(each.reinstated.at))
}

// Whether a pass for this control and system, dated `day`, could hold this waiver up.
pub fn Waiver.could_stand_on(
  self,
  control: ControlId,
  system: SystemId,
  day: Day,
  today: Day,
) -> Bool {
  claim result == meaning.needs_pass(self, control, system, day, today)

  @terms.has_substitute(control, system)
    and (@awaits_decision(today)
      or @has_open_end(today)
      or (@waived_days() is some(waived) and day <= waived.last))
}

// The ways in which a waiver can change.
pub type Step = file | withdraw | reject | approve | end | reinstate | make_final

// Returns the step that leads to this waiver's stage from its earlier row, or from having none.
// Returns none if no step does. A waiver keeps its decision through any ends and reinstatements.
pub fn Waiver.step_from(self, was: Waiver?) -> Step? {
  earlier = was else return if @stage is :pending { :file } else { none }
  match earlier.stage {
    :pending => match @stage {
      :withdrawn(_) => :withdraw
      :rejected(_) => :reject
      :approved(_) => :approve
      :pending | :ended(_, _) => none
    }
    :approved(decision) if @stage is :ended(kept, _) and kept == decision => :end
    :ended(decision, _) if @stage == :approved(decision) => :reinstate

    // Making an end final sets `end_confirmed`, and leaves the stage as it was.
    :ended(_, _) if @stage == earlier.stage => :make_final
    else => none
  }
}

pub fn Stage.end(self) -> Signature? {
  if self is :ended(_, by) { by } else { none }
}

pub fn Stage.decision(self) -> Decision? {
  match self {
    :pending | :withdrawn(_) => none
    :rejected(decision) | :approved(decision) | :ended(decision, _) => decision
  }
}
