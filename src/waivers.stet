// The routes for asking for a waiver, looking one up, ending one and taking an end back.
import error
import json { Json }
import time { Date }
import server/http { Created, Reply, Request, Response }
import server/verbs { Verbs }
import ./access { Insider }
import ./days { Dates, Day, Span }
import ./meaning
import ./objections { Objection }
import ./paging { Page, PageSize }
import ./state { ControlId, Note, Signature, State, SystemId, Title, database }
import ./surveys { Survey }
import ./waiver { Reinstatement, Risk, SubstituteSets, Systems, Terms, Waiver }

pub fn add_routes(edit router: http.Router<Text>) {
  router.read("GET /waivers", list)
  router.read("GET /waivers/:id", show)
  router.write("POST /waivers", request_waiver)
  router.write("POST /waivers/:id/withdraw", withdraw)
  router.write("POST /waivers/:id/end", end)

  // Its change goes through every waiver of the same control, which may take over the usual second.
  router.with(http.Options { time_limit: 60s }, group => {
    group.write("POST /waivers/:id/reinstate", reinstate)
  })
}

type Status =
  | pending
  | lapsed
  | withdrawn
  | rejected
  | scheduled
  | in_force
  | suspended
  | expired
  | ended

// This is worked out each time, so a suspension needs no job and is never late.
fn status_on(edit survey: Survey, waiver: Waiver, today: Day) -> Status {
  require survey.window.has(today) and survey.today == today
  spec state = (old survey).state
  spec is_running = waiver.stage is :approved(_) and meaning.switches_off(waiver, today)
  claim (result is :in_force)
    == (is_running and meaning.has_footing(state, waiver.terms, today, today))
  claim (result is :suspended)
    == (is_running and not meaning.has_footing(state, waiver.terms, today, today))

  match waiver.stage {
    :pending => if waiver.awaits_decision(today) { :pending } else { :lapsed }
    :withdrawn(_) => :withdrawn
    :rejected(_) => :rejected
    :ended(_, _) => :ended
    :approved(_) => {
      waived = waiver.waived_days() else panic("a request is approved by its last day")
      if today < waived.first { return :scheduled }
      if today > waived.last { return :expired }

      standing = survey.footing_of(waiver.terms, Span { first: today, last: today })
      prove every span in standing.in_force { days.covers(standing.in_force, span.first) }
      if standing.in_force.is_empty() { :suspended } else { :in_force }
    }
  }
}

pub data WaiverView is Json {
  id: Text,
  status: Status,
  title: Text,
  reason: Text,
  control: ControlId,
  systems: List<SystemId>,
  first_day: Date,
  last_day: Date,
  risk: Int,
  substitutes: SubstituteSets,
  requested: Signature,
  decided_at: Moment?,
  ended: Signature?,
  end_confirmed: Signature?,
  waived: Dates?,
  reinstatements: List<Reinstatement>,
}

// To show many waivers, share one survey among them as `list` does.
pub fn view_waiver(state: State, id: Str, waiver: Waiver, today: Day) -> WaiverView {
  var survey = Survey(state, Span { first: today, last: today }, today)
  view_with_status(id, waiver, status_on(edit survey, waiver, today))
}

fn view_with_status(id: Str, waiver: Waiver, status: Status) -> WaiverView {
  Terms { title, reason, control, systems, period, risk, substitutes } = waiver.terms
  WaiverView {
    id,
    status,
    title,
    reason,
    control,
    systems,
    first_day: Date.from_day_number(period.first),
    last_day: Date.from_day_number(period.last),
    risk,
    substitutes,
    requested: waiver.requested,
    decided_at: waiver.stage.decision()?.at,
    ended: waiver.stage.end(),
    end_confirmed: waiver.end_confirmed,
    waived: waiver.waived_days()?.dates(),
    reinstatements: waiver.reinstatements,
  }
}

data Search is http.Query { status: Status? = none, cursor: Text = "", limit: PageSize = 50 }

// The latest request comes first.
fn list(_: Insider, request: Request, search: Search) -> Page<WaiverView> {
  today = days.day_of(Clock.now())
  database.read(request, state => {
    var survey = Survey(state, Span { first: today, last: today }, today)
    page = state.waivers.all().reversed().page(search.cursor, search.limit, (id, waiver) => {
      status = status_on(edit survey, waiver, today)
      if search.status is some(wanted) and status != wanted { return none }
      view_with_status(id, waiver, status)
    })

    Page { items: page.items, next: page.next }
  })
}

fn show(_: Insider, request: Request, id: Str) -> WaiverView {
  today = days.day_of(Clock.now())
  database.read(request, state => view_waiver(state, id, error.found(state.waivers.get(id)), today))
}

data WaiverForm is Json {
  title: Title,
  reason: Note = "",
  control: ControlId,
  systems: Systems,
  first_day: Date,
  last_day: Date,
  risk: Risk,
  substitutes: SubstituteSets,
}

fn check_field(field: Str, is_valid: Bool, take problem: error.Sentence) {
  if not is_valid { fail error.with_field(error.bad_request(problem), field) }
}

// Fails with 400 if the form makes no sense.
fn read_terms(state: State, form: WaiverForm, today: Day) -> Terms {
  WaiverForm { title, reason, control, systems, first_day, last_day, risk, substitutes } = form
  (first, last) = (first_day.day_number(), last_day.day_number())
  check_field("first_day", today <= first, "can't be in the past")
  check_field("last_day", first <= last, "can't be before first_day")
  check_field("control", state.controls.has(control), "isn't in the catalog")
  check_field("systems", systems.all(id => state.systems.has(id)), "must all be in the catalog")
  for set in substitutes {
    check_field("substitutes", set.all(id => state.controls.has(id)), "must all be in the catalog")
    check_field("substitutes", not set.has(control), "can't include the control that's waived")
  }

  Terms { title, reason, control, systems, period: Span { first, last }, risk, substitutes }
}

fn request_waiver(by: Insider, request: Request, form: WaiverForm) -> Response {
  database.write(request, by.caller, (state, tx) => {
    access.permit(tx, :request_waiver)
    today = days.day_of(tx.now)
    waiver = Waiver { terms: read_terms(state, form, today), requested: access.sign(tx) }
    if objections.is_too_long(state, waiver.terms) { fail Objection.too_long.as_error() }
    id = tx.new_id()
    state.waivers.insert(id, waiver)
    Created(view_waiver(state, id, waiver, today)).respond()
  })
}

// Fails with 409 unless the request is still waiting for a decision.
pub fn check_awaits_decision(waiver: Waiver, today: Day) {
  if not waiver.awaits_decision(today) {
    fail error.conflict("this request isn't waiting for a decision", code: "not_pending")
  }
}

fn withdraw(by: Insider, request: Request, id: Str) -> Response {
  database.write(request, by.caller, (state, tx) => {
    access.permit(tx, :take_part)
    today = days.day_of(tx.now)
    var waiver = error.found(state.waivers.get(id))
    if not access.is_requester(tx, waiver) {
      fail error.forbidden("only its requester may do this")
    }

    check_awaits_decision(waiver, today)
    waiver.stage = :withdrawn(tx.now)
    state.waivers.put(id, waiver)
    http.json_of(200, view_waiver(state, id, waiver, today))
  })
}

// Ending a waiver says that its control is back on, and so can be a substitute from tomorrow.
// A member who ends it after someone else makes that end final.
fn end(by: Insider, request: Request, id: Str) -> Response {
  database.write(request, by.caller, (state, tx) => {
    access.permit(tx, :take_part)
    today = days.day_of(tx.now)
    var waiver = error.found(state.waivers.get(id))
    access.permit_ending(tx, waiver)
    match waiver.stage {
      :approved(decision) if today <= waiver.terms.period.last =>
        waiver.stage = :ended(decision, access.sign(tx))
      :ended(_, ended) if waiver.has_open_end(today) and access.may_confirm(tx, ended) =>
        waiver.end_confirmed = access.sign(tx)
      else => fail not_running()
    }

    // Filling the store mustn't keep a waiver going. But a key takes more room than the end does,
    // and would let a requester use up the reserve that failed tests need.
    if request.header("idempotency-key") is none { tx.allow_when_full() }
    state.waivers.put(id, waiver)
    http.json_of(200, view_waiver(state, id, waiver, today))
  })
}

fn not_running() -> error.Error {
  error.conflict("this waiver isn't approved, or is already over", code: "not_running")
}

fn reinstate(by: Insider, request: Request, id: Str) -> Response {
  database.write(request, by.caller, (state, tx) => {
    access.permit(tx, :take_part)
    today = days.day_of(tx.now)
    var waiver = error.found(state.waivers.get(id))
    :ended(decision, ended) =
      waiver.stage else fail error.conflict("this waiver isn't ended", code: "not_ended")

    if not access.is_caller(tx, ended.id) {
      fail error.forbidden("only whoever ended it may do this")
    }

    access.permit_ending(tx, waiver)
    if not waiver.has_open_end(today) {
      fail error.conflict("this end has been made final, or its day is over", code: "too_late")
    }

    checked = objections.check_reinstatement(state, id, today)
    if checked.objection is some(objection) { fail objection.as_error() }
    state.last_check.put(0, checked)

    waiver.reinstatements.push(Reinstatement { ended, reinstated: access.sign(tx) })
    waiver.stage = :approved(decision)
    state.waivers.put(id, waiver)
    http.json_of(200, view_waiver(state, id, waiver, today))
  })
}
