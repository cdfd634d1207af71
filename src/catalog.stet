// The controls and systems that a waiver can name.
import json { Json }
import server/http { Request, Response, Staff }
import server/verbs { Verbs }
import ./access { Insider }
import ./days
import ./paging { Page, Paging }
import ./staleness
import ./state {
  Control, ControlId, Department, MaxDays, MinBreakDays, PassDays, System, SystemId, Title,
  database, usual_break_days,
}

pub fn add_routes(edit router: http.Router<Text>) {
  router.read("GET /controls", list_controls)
  router.write("PUT /controls/:id", put_control)
  router.read("GET /systems", list_systems)
  router.write("PUT /systems/:id", put_system)
}

// A setting that's left out keeps its present value.
data ControlForm {
  title: Title,
  max_days: MaxDays,
  min_break_days: MinBreakDays? = none,
  pass_days: PassDays? = none,
}

ControlForm is Json { null_is_none = false }

data ControlView { id: ControlId, title: Text, max_days: Int, min_break_days: Int, pass_days: Int? }
ControlView is Json { writes_null = true }

fn view_control(id: ControlId, control: Control, pass_days: PassDays?) -> ControlView {
  Control { title, max_days, min_break_days } = control
  ControlView { id, title, max_days, min_break_days, pass_days }
}

fn list_controls(_: Insider, request: Request, paging: Paging) -> Page<ControlView> {
  today = days.day_of(Clock.now())
  database.read(request, state => {
    page = state.controls.all().page(paging.cursor, paging.limit, (id, row) => {
      view_control(id, row, staleness.pass_days_on(state, id, today))
    })

    Page { items: page.items, next: page.next }
  })
}

fn put_control(
  caller: Staff<Text>,
  request: Request,
  id: ControlId,
  form: ControlForm,
) -> Response {
  database.write(request, caller, (state, tx) => {
    access.permit(tx, :administer)
    min_break_days =
      form.min_break_days else state.controls.get(id)?.min_break_days else usual_break_days
    control = Control { title: form.title, max_days: form.max_days, min_break_days }
    state.controls.put(id, control)

    today = days.day_of(tx.now)
    present = staleness.pass_days_on(state, id, today)
    if form.pass_days is some(new) and present != new { state.pass_days.put((id, today), new) }
    http.json_of(200, view_control(id, control, form.pass_days else present))
  })
}

data SystemForm is Json { title: Title, department: Department }
data SystemView is Json { id: SystemId, title: Text, department: Department }

fn view_system(id: SystemId, system: System) -> SystemView {
  SystemView { id, title: system.title, department: system.department }
}

fn list_systems(_: Insider, request: Request, paging: Paging) -> Page<SystemView> {
  database.read(request, state => {
    page = state.systems.all().page(paging.cursor, paging.limit, (id, row) => view_system(id, row))
    Page { items: page.items, next: page.next }
  })
}

fn put_system(caller: Staff<Text>, request: Request, id: SystemId, form: SystemForm) -> Response {
  database.write(request, caller, (state, tx) => {
    access.permit(tx, :administer)
    system = System { title: form.title, department: form.department }
    state.systems.put(id, system)
    http.json_of(200, view_system(id, system))
  })
}
