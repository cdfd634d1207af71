// The routes that show how waivers stand across time.
import error
import json { Json }
import server/http { Request }
import server/verbs { Verbs }
import ./access { Insider }
import ./days { Dates, Span }
import ./footing { Cause, Footing, Outage }
import ./register
import ./state { ControlId, SystemId, database }

pub fn add_routes(edit router: http.Router<Text>) {
  router.read("GET /waivers/:id/footing", show_footing)
}

fn dates_of(spans: [Span]) -> List<Dates> { spans.map(span => span.dates()) }

data OutageView { control: ControlId, system: SystemId, days: Dates, cause: Cause, waiver: Text? }

data FootingView is Json {
  in_force: List<Dates>,
  suspended: List<Dates>,
  outages: List<OutageView>,
}

fn view_footing(standing: Footing) -> FootingView {
  FootingView {
    in_force: dates_of(standing.in_force),
    suspended: dates_of(standing.suspended),
    outages: standing.outages().map(outage => {
      Outage { control, system, days, cause, waiver } = outage
      OutageView { control, system, days: days.dates(), cause, waiver }
    }),
  }
}

fn show_footing(_: Insider, request: Request, id: Str) -> FootingView {
  database.read(request, state => {
    waiver = error.found(state.waivers.get(id))
    waived =
      waiver.waived_days() else fail error.conflict("this waives no days", code: "not_granted")
    view_footing(register.footing_of(state, waiver.terms, waived))
  })
}
