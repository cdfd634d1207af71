// The results of testing a control on a system.
import error
import json { Json }
import time { Date }
import server/http { Created, Reply, Request, Response }
import server/verbs { Verbs }
import ./access { Insider }
import ./days
import ./paging { Page, Paging }
import ./safeguards
import ./state { ControlId, Note, Signature, SystemId, TestResult, database }

pub fn add_routes(edit router: http.Router<Text>) {
  router.read("GET /systems/:system/controls/:control/tests", list)
  router.write("POST /systems/:system/controls/:control/tests", record)
}

data TestView is Json { day: Date, passed: Bool, note: Text, recorded: Signature }

fn view_test(day: time.DayNumber, result: TestResult) -> TestView {
  TestResult { passed, note, recorded } = result
  TestView { day: Date.from_day_number(day), passed, note, recorded }
}

// The latest result comes first.
fn list(
  _: Insider,
  request: Request,
  system: SystemId,
  control: ControlId,
  paging: Paging,
) -> Page<TestView> {
  database.read(request, state => {
    if not (state.systems.has(system) and state.controls.has(control)) { fail error.not_found() }
    rows = state.tests.all().under((control, system)).reversed()
    page = rows.page(paging.cursor, paging.limit, ((_, _, day, _), row) => view_test(day, row))
    Page { items: page.items, next: page.next }
  })
}

// `day` is when the test was made, which is today if it's left out.
data TestForm is Json { passed: Bool, day: Date? = none, note: Note = "" }

const no_room = "(no room for the note)"

fn record(
  by: Insider,
  request: Request,
  system: SystemId,
  control: ControlId,
  form: TestForm,
) -> Response {
  save(by, request, system, control, form) catch error.Error(e) {
    if e.status != 507 or form.passed or form.note.size <= no_room.size { fail e }

    // A full store takes only small changes. It saved nothing, so the request's one write and its
    // idempotency key are still unused.
    save(by, request, system, control, TestForm { ..form, note: no_room })
  }
}

fn save(
  by: Insider,
  request: Request,
  system: SystemId,
  control: ControlId,
  form: TestForm,
) -> Response {
  database.write(request, by.caller, (state, tx) => {
    access.permit(tx, :record_test)
    if not (state.systems.has(system) and state.controls.has(control)) { fail error.not_found() }
    today = days.day_of(tx.now)
    day = form.day?.day_number() else today
    if day > today {
      fail error.with_field(error.bad_request("can't be in the future"), "day")
    }

    if form.passed and access.has_stake(state, tx, control, system, day) {
      fail error.forbidden("you can't pass a substitute of your own waiver", code: "own_waiver")
    }

    // A result has no time of day, so this pass may be from before that failure.
    if form.passed and day < today and safeguards.has_failure(state, control, system, day) {
      fail error.conflict("this control failed a test here on that day", code: "failed_that_day")
    }

    // A failure has to suspend its waivers, even if someone has filled the store with requests.
    if not form.passed { tx.allow_when_full() }

    result = TestResult { passed: form.passed, note: form.note, recorded: access.sign(tx) }
    state.tests.insert((control, system, day, tx.new_id()), result)
    Created(view_test(day, result)).respond()
  })
}
