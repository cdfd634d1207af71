// Imagined states, in which a change is judged before it's made. Each is a copy that shares its
// rows with the real state, and is never saved.
import ./days { Day }
import ./meaning
import ./register
import ./state { State }
import ./tally { Tally }
import ./waiver { Decision }

// Returns the state as it would be if this pending request were approved now.
pub fn approved(state: State, id: Str, now: Moment) -> State {
  claim identical(
    (result.controls, result.systems, result.tests, result.pass_days),
    (state.controls, state.systems, state.tests, state.pass_days),
  )
  claim every other: Text {
    other == id or result.waivers.row(other) == state.waivers.row(other)
  }

  claim if state.waivers.row(id) is some(asked) {
    result.waivers.row(id) is some(approved)
      and approved.terms == asked.terms
      and approved.stage is :approved(decided)
      and decided.at == now
  }

  var trial = copy state
  decision = Decision { at: now, tally: Tally { voters: 0, approve: 0, reject: 0 } }
  _ = trial.waivers.update(id, waiver => { waiver.stage = :approved(decision) })
  trial
}

// Returns the state as it would be if this waiver's end were taken back.
pub fn reinstated(state: State, id: Str) -> State {
  claim if state.waivers.row(id)?.stage is some(:ended(_, _)) {
    meaning.is_reinstated(state, result, id)
  }

  var trial = copy state
  take_back_end(edit trial, id)
  trial
}

fn take_back_end(edit trial: State, id: Str) {
  _ = trial.waivers.update(id, waiver => {
    if waiver.stage is :ended(decision, _) { waiver.stage = :approved(decision) }
  })
}

// Returns the state as it would be if every open end were taken back. A request is judged in this,
// since that can happen after the vote, and needs no other.
pub fn open_ends_taken_back(state: State, today: Day) -> State {
  claim meaning.takes_back_every_open_end(state, result, today)

  var trial = copy state
  ids = register.open_ends(state, today)
  for at, id in ids {
    invariant meaning.takes_back_open_ends(state, trial, today)
    invariant every done in ids[..at] { meaning.is_back(state, trial, done) }

    take_back_end(edit trial, id)
  }

  trial
}
