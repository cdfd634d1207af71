// The committee's votes, and the decision that they add up to.
import error
import json { Json }
import server/http { Request, Response }
import server/verbs { Verbs }
import ./access { Insider }
import ./days
import ./meaning { vote_count, voter_count }
import ./objections { Checked }
import ./state { Note, State, Vote, database }
import ./tally { Choice, Tally }
import ./waiver { Decision, Waiver }
import ./waivers { WaiverView }

pub fn add_routes(edit router: http.Router<Text>) {
  router.read("GET /waivers/:id/votes", list)

  // A time limit lets the change go past its usual second, in case it has to search for circles.
  // A request may compute for 40 times its `cpu` in all, so this lets it use the whole minute.
  router.with(http.Options { time_limit: 60s, cpu: 1500ms }, group => {
    group.write("POST /waivers/:id/votes", vote)
  })
}

pub fn tally_of(state: State, id: Str, waiver: Waiver) -> Tally {
  claim result.voters == voter_count(state, waiver.requested.id)
  claim result.approve == vote_count(state, id, waiver.requested.id, :approve)
  claim result.reject == vote_count(state, id, waiver.requested.id, :reject)

  var choices = Map<Text, Choice>()
  for row in state.votes.all().under(id) {
    invariant every voter: Text {
      choices.get(voter)
        == if _rest.rows_left().has((id, voter)) {
          none
        } else {
          state.votes.row((id, voter))?.choice
        }
    }

    choices[row.key().1] = row.value().choice
  }

  prove every voter: Text { choices.get(voter) == state.votes.row((id, voter))?.choice }
  tally.count(committee_of(state), waiver.requested.id, choices)
}

fn committee_of(state: State) -> List<Text> {
  claim result == state.committee.entries().map(seat => seat.0)

  members = state.committee.all().keys()
  spec seated = state.committee.entries().map(seat => seat.0)
  prove every j in 0..members.size {
    every i in 0..j { members[i] < members[j] }
  }

  prove every j in 0..seated.size {
    every i in 0..j { seated[i] < seated[j] }
  }

  prove every member in members { seated.has(member) }
  prove every member in seated { members.has(member) }
  proof same_members_sorted(members, seated, (one, other) => one < other)
  members
}

// A decided request shows the count that decided it, whoever has joined or left since.
data VotesView is Json { tally: Tally, votes: List<Vote> }

fn list(_: Insider, request: Request, id: Str) -> VotesView {
  database.read(request, state => {
    waiver = error.found(state.waivers.get(id))
    VotesView {
      tally: waiver.stage.decision()?.tally else tally_of(state, id, waiver),
      votes: state.votes.all().under(id).values(),
    }
  })
}

// Other writers wait for a change, so the search for circles is done beforehand, in a read.
// Returns none unless there's such a request and it awaits a decision.
fn check_ahead(state: State, id: Str, now: Moment) -> Checked? {
  if not (try state.waivers.get(id)).awaits_decision(days.day_of(now)) { return none }
  objections.check_approval(state, id, now)
}

data VoteForm is Json { choice: Choice, note: Note = "" }
data VoteReply is Json { tally: Tally, waiver: WaiverView }

// A member's new vote replaces their earlier one. The vote that completes a majority decides.
fn vote(by: Insider, request: Request, id: Str, form: VoteForm) -> Response {
  now = Clock.now()
  ahead = database.read(request, state => {
    if form.choice is :approve { check_ahead(state, id, now) } else { none }
  })

  database.write(request, by.caller, (state, tx) => {
    access.permit(tx, :vote)
    today = days.day_of(tx.now)
    var waiver = error.found(state.waivers.get(id))
    if access.is_requester(tx, waiver) {
      fail error.forbidden("you can't vote on your own request", code: "own_request")
    }

    waivers.check_awaits_decision(waiver, today)
    if form.choice is :approve {
      checked = objections.check_approval_again(state, id, tx.now, ahead)
      if checked.objection is some(objection) { fail objection.as_error() }
      state.last_check.put(0, checked)
    }

    cast = Vote { choice: form.choice, note: form.note, cast: access.sign(tx) }
    state.votes.put((id, tx.user_id), cast)

    counted = tally_of(state, id, waiver)
    if counted.carries(form.choice) {
      decision = Decision { at: tx.now, tally: counted }
      waiver.stage = match form.choice {
        :approve => :approved(decision)
        :reject => :rejected(decision)
      }

      state.waivers.put(id, waiver)
    }

    http.json_of(200, VoteReply {
      tally: counted,
      waiver: waivers.view_waiver(state, id, waiver, today),
    })
  })
}
