// The controls that a waiver can name.
import json { Json }
import server/http { Request, Response, Staff }
import server/verbs { Verbs }
import ./state { Control, ControlId, MaxDays, Title, database }

pub fn add_routes(edit router: http.Router<Text>) { router.write("PUT /controls/:id", put_control) }

data ControlForm is Json { title: Title, max_days: MaxDays }
data ControlView is Json { id: ControlId, title: Text, max_days: Int }

fn view_control(id: ControlId, control: Control) -> ControlView {
  ControlView { id, title: control.title, max_days: control.max_days }
}

fn put_control(
  caller: Staff<Text>,
  request: Request,
  id: ControlId,
  form: ControlForm,
) -> Response {
  database.write(request, caller, (state, _) => {
    control = Control { title: form.title, max_days: form.max_days }
    state.controls.put(id, control)
    http.json_of(200, view_control(id, control))
  })
}
