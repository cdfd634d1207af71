// The routes that show how waivers stand across time.
import error
import json { Json }
import time { Date }
import server/http { Request }
import server/store
import server/verbs { Verbs }
import ./access { Insider }
import ./assessment { Assessment }
import ./circle_search
import ./circles { Circle }
import ./days { Dates, Day, Span, all_time }
import ./departments
import ./exposure { Peak }
import ./footing { Cause, Footing, Outage }
import ./objections { Objection }
import ./paging { Page, PageSize }
import ./state { ControlId, Department, SystemId, database }
import ./surveys
import ./tests_due { DueTest, Item }
import ./waivers

pub fn add_routes(edit router: http.Router<Text>) {
  router.read("GET /waivers/:id/footing", show_footing)
  router.read("GET /circles", show_circles)
  router.read("GET /exposure", show_exposure)
  router.read("GET /tests-due", list_tests_due)

  // Its `tests_due` has no pages, and can be thousands of items that each name hundreds of waivers.
  router.with(http.Options { memory: 1 << 30, cpu: 2s }, group => {
    group.read("GET /waivers/:id/assessment", show_assessment)
  })
}

fn dates_of(spans: [Span]) -> List<Dates> { spans.map(span => span.dates()) }

data OutageView { control: ControlId, system: SystemId, days: Dates, cause: Cause, waiver: Text? }

data FootingView is Json {
  in_force: List<Dates>,
  suspended: List<Dates>,
  outages: List<OutageView>,
}

fn view_footing(standing: Footing) -> FootingView {
  FootingView {
    in_force: dates_of(standing.in_force),
    suspended: dates_of(standing.suspended),
    outages: standing.outages().map(outage => {
      Outage { control, system, days, cause, waiver } = outage
      OutageView { control, system, days: days.dates(), cause, waiver }
    }),
  }
}

fn show_footing(_: Insider, request: Request, id: Str) -> FootingView {
  today = days.day_of(Clock.now())
  database.read(request, state => {
    waiver = error.found(state.waivers.get(id))
    waived =
      waiver.waived_days() else fail error.conflict("this waives no days", code: "not_granted")
    view_footing(surveys.footing_of(state, waiver.terms, waived, today))
  })
}

// A report runs from today to the end of time, unless it's asked for other days.
data Period is http.Query { first_day: Date? = none, last_day: Date? = none }

fn Period.window(self, today: Day) -> Span {
  first = @first_day?.day_number() else today
  last = @last_day?.day_number() else all_time.last
  if first > last {
    fail error.with_field(error.bad_request("can't be before first_day"), "last_day")
  }

  Span { first, last }
}

data CircleView { waivers: List<Text>, days: List<Dates> }
data CirclesView is Json { circles: List<CircleView> }

fn view_circle(circle: Circle) -> CircleView {
  CircleView { waivers: circle.waivers, days: dates_of(circle.days) }
}

fn show_circles(_: Insider, request: Request, period: Period) -> CirclesView {
  today = days.day_of(Clock.now())
  window = period.window(today)
  database.read(request, state => {
    CirclesView { circles: circle_search.during(state, window, today).map(view_circle) }
  })
}

data PeakView { risk: Int, day: Date }
data DepartmentView { department: Department, peak: PeakView }
data ExposureView is Json { departments: List<DepartmentView> }

fn view_peak(peak: Peak) -> PeakView {
  PeakView { risk: peak.risk, day: Date.from_day_number(peak.day) }
}

fn show_exposure(_: Insider, request: Request, period: Period) -> ExposureView {
  window = period.window(days.day_of(Clock.now()))
  database.read(request, state => ExposureView {
    departments: departments.peaks(state, window)
      .map(((department, peak)) => { DepartmentView { department, peak: view_peak(peak) } }),
  })
}

data WarningView { waiver: Text, suspended_from: Date? }
WarningView is Json { writes_null = true }

data DueView is Json {
  control: ControlId,
  system: SystemId,
  due: Date,
  cause: Cause,
  waivers: List<WarningView>,
}

fn view_due(item: Item) -> DueView {
  DueTest { control, system, due, cause } = item.test
  warnings = item.waivers.map(warning => WarningView {
    waiver: warning.waiver,
    suspended_from: warning.suspended_from.map(day => Date.from_day_number(day)),
  })

  DueView { control, system, due: Date.from_day_number(due), cause, waivers: warnings }
}

data DueQuery is http.Query { last_day: Date? = none, cursor: Text = "", limit: PageSize = 50 }

fn list_tests_due(_: Insider, request: Request, query: DueQuery) -> Page<DueView> {
  today = days.day_of(Clock.now())
  last = query.last_day?.day_number() else all_time.last
  if last < today {
    fail error.with_field(error.bad_request("can't be in the past"), "last_day")
  }

  database.read(request, state => {
    var in_order = store.Table<(Day, ControlId, SystemId), DueTest>()
    for test in tests_due.find(state, today) {
      // allow(lost-edit): this table is only here to give the list the same cursors as the others.
      if test.due <= last { in_order.put(test.key(), test) }
    }

    page = in_order.all().page(query.cursor, query.limit, (_, test) => test)
    Page { items: tests_due.with_waivers(state, page.items, today).map(view_due), next: page.next }
  })
}

data RunView { system: SystemId, days: Dates, length: Int, max_days: Int, min_break_days: Int }
data UnderminedView { waiver: Text, title: Text, systems: List<SystemId>, suspended: List<Dates> }
data ChangeView { department: Department, now: PeakView, if_approved: PeakView }

data AssessmentView is Json {
  days: Dates,
  objections: List<Objection>,
  footing: FootingView,
  runs: List<RunView>,
  circles: List<CircleView>,
  undermines: List<UnderminedView>,
  exposure: List<ChangeView>,
  tests_due: List<DueView>,
  open_ends: List<Text>,
}

fn view_assessment(found: Assessment) -> AssessmentView {
  review = found.review
  AssessmentView {
    days: review.footing.window.dates(),
    objections: review.objections(),
    footing: view_footing(review.footing),
    runs: review.runs.map(run => RunView {
      system: run.system,
      days: run.days.dates(),
      length: run.length,
      max_days: run.max_days,
      min_break_days: run.min_break_days,
    }),
    circles: found.circles.map(view_circle),
    undermines: found.undermines.map(other => UnderminedView {
      waiver: other.waiver,
      title: other.title,
      systems: other.systems,
      suspended: dates_of(other.suspended),
    }),
    exposure: found.exposure.map(change => ChangeView {
      department: change.department,
      now: view_peak(change.now),
      if_approved: view_peak(change.if_approved),
    }),
    tests_due: found.tests_due.map(view_due),
    open_ends: found.open_ends,
  }
}

fn show_assessment(_: Insider, request: Request, id: Str) -> AssessmentView {
  now = Clock.now()
  database.read(request, state => {
    waivers.check_awaits_decision(error.found(state.waivers.get(id)), days.day_of(now))
    view_assessment(assessment.assess(state, id, now))
  })
}
