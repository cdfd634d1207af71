// Counting the committee's votes on one request.
import json { Json }

pub type Choice = approve | reject
pub Choice is Json

// `voters` is the number of members who may vote on this request.
pub data Tally is Json { voters: Size, approve: Size, reject: Size }

// Only the votes of those who are on the committee now are counted, and never the requester's.
pub fn count(committee: [Text], requester: Str, choices: Map<Text, Choice>) -> Tally {
  // A request is approved exactly when those who back it outnumber all the others who could.
  claim result.carries(:approve)
    == (committee.count(member => member != requester and choices.get(member) == some(:approve))
      > committee.count(member => member != requester and choices.get(member) != some(:approve)))
  claim not (result.carries(:approve) and result.carries(:reject))
  claim result.voters == committee.count(member => member != requester)
  claim result.approve
    == committee.count(member => member != requester and choices.get(member) == some(:approve))
  claim result.reject
    == committee.count(member => member != requester and choices.get(member) == some(:reject))

  var tally = Tally { voters: 0, approve: 0, reject: 0 }
  for at, member in committee {
    invariant tally.approve
      == committee[..at].count(each => each != requester and choices.get(each) == some(:approve))
    invariant tally.voters - tally.approve
      == committee[..at].count(each => each != requester and choices.get(each) != some(:approve))
    invariant tally.reject
      == committee[..at].count(each => each != requester and choices.get(each) == some(:reject))

    if member == requester { continue }
    tally.voters += 1
    choice = choices.get(member) else continue
    match choice {
      :approve => tally.approve += 1
      :reject => tally.reject += 1
    }
  }

  tally
}

// Approval takes more than half of the voters, so half of them are enough to reject.
pub fn Tally.carries(self, choice: Choice) -> Bool {
  claim if choice is :approve { result == (@approve > @voters - @approve) }
  claim if choice is :reject { result == (@reject >= @voters - @reject) }

  match choice {
    :approve => 2 * @approve > @voters
    :reject => 2 * @reject >= @voters
  }
}
