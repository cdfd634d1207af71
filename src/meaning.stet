// What the saved rows mean, a day at a time and in the words of NOTES.md. Only claims use these,
// and they call none of the code that they judge.
import ./days { Day, day_of }
import ./state { State }
import ./tally { Choice }
import ./waiver { Waiver }

// A waiver switches its control off on the days that it asked for, but not before the day of its
// approval or after the day that it was ended.
pub spec fn switches_off(waiver: Waiver, day: Int) -> Bool {
  waiver.terms.period.first <= day <= waiver.terms.period.last and match waiver.stage {
    :pending | :withdrawn(_) | :rejected(_) => false
    :approved(decision) => day_of(decision.at) <= day
    :ended(decision, by) => day_of(decision.at) <= day <= day_of(by.at)
  }
}

// A day that was asked for counts toward the maximum duration if the waiver switches its control
// off then or later.
pub spec fn uses_up(waiver: Waiver, day: Int) -> Bool {
  waiver.terms.period.first <= day
    and any later: Day { day <= later and switches_off(waiver, later) }
}

// The number of people on the committee who may vote on a request of this person's.
pub spec fn voter_count(state: State, requester: Str) -> Int {
  state.committee.entries().count(seat => seat.0 != requester)
}

// How many of them have a vote for `choice` saved under this waiver's id.
pub spec fn vote_count(state: State, id: Str, requester: Str, choice: Choice) -> Int {
  state.committee.entries().count(seat => {
    seat.0 != requester and state.votes.row((id, seat.0)) is some(vote) and vote.choice == choice
  })
}
