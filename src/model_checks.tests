// Compares what the server shows with what the model expects.
import json
import random
import server/scenarios { Reply }
import ./model { Filed, Model, circles_json, days_where, due_json, horizon, takes_from }
import ./scenes { Bank, date, dates }

fn circles_in(reply: Reply) -> List<Text> {
  List.filled_by(reply.int_at("circles.size"), at => reply.json_at("circles.{at}")).sorted()
}

data Outage is json.Json {
  control: Text,
  system: Text,
  days: json.RawJson,
  cause: Text,
  waiver: Text = "",
}

fn outages_in(list: Str) -> List<Text> {
  json.decode<List<Outage>>(list)
    .map(it => "{it.control} {it.system} {it.days.text()} {it.cause}{it.waiver}")
    .sorted()
}

// Compares a pending request's assessment, and returns the first objection to it.
pub fn compare_assessment(bank: Bank, saved: Model, request: Filed) -> Text? {
  model = saved.with_open_ends_taken_back()
  (id, ask, new) = (request.id, request.ask, model.granting(request))
  next = Model { ..model, waivers: model.waivers + [new] }
  var objections = List<Text>()
  if model.is_too_long(ask) { objections.push("too_long") }
  circles = next.circles(new.start, new.stop)
  if circles.any((ids, _) => ids.has(id)) { objections.push("circle") }
  in_force = days_where(day => next.is_in_force(new, day))
  if in_force == "[]" { objections.push("no_footing") }

  shown = bank.assess(id)
  open_ends = saved.waivers.filter(it => it.has_open_end(saved.today)).map(it => it.id).sorted()
  expect shown.json_at("open_ends") == json.encode(open_ends)
  expect shown.json_at("objections") == json.encode(objections)
  expect shown.json_at("footing.in_force") == in_force
  expect outages_in(shown.json_at("footing.outages")) == next.outages(new)
  expect circles_in(shown) == circles_json(circles, known: model.circles(new.start, new.stop))
  expect shown.int_at("runs.size") == ask.systems.size
  for at, system in ask.systems {
    (first, last, length) = model.run(ask, system)
    expect shown.text_at("runs.{at}.system") == system
    expect shown.json_at("runs.{at}.days") == dates(first, last)
    expect shown.int_at("runs.{at}.length") == length
    expect shown.int_at("runs.{at}.min_break_days") == model.min_break_days[ask.control]
    expect shown.int_at("runs.{at}.max_days") == model.max_days[ask.control]
  }

  expect shown.int_at("exposure.size") == model.departments().size
  for at, name in model.departments() {
    expect shown.text_at("exposure.{at}.department") == name
    expect shown.json_at("exposure.{at}.now") == model.peak(name, new.start, new.stop)
    expect shown.json_at("exposure.{at}.if_approved") == next.peak(name, new.start, new.stop)
  }

  undermined = model.waivers.filter(
    it => takes_from(new, it) and max(it.start, new.start) <= min(it.stop, new.stop)
  )
  expect shown.int_at("undermines.size") == undermined.size
  for at, other in undermined.sorted_by(it => it.id[..]) {
    lost = days_where(day => model.is_in_force(other, day) and not next.is_in_force(other, day))
    expect shown.text_at("undermines.{at}.waiver") == other.id
    expect shown.json_at("undermines.{at}.systems")
      == json.encode(other.ask.systems.filter(system => ask.systems.has(system)))
    expect shown.json_at("undermines.{at}.suspended") == lost
  }

  due = next.tests_due().filter(it => {
    it.waivers.any(((waiver, _)) => waiver == id) or new.waives(it.control, it.system)
  })

  expect shown.json_at("tests_due") == due_json(due)
  objections.first()
}

pub fn compare_waivers(bank: Bank, model: Model) {
  for waiver in model.waivers {
    listed = bank.admin.get("/waivers/{waiver.id}")
    expect listed.text_at("status") == model.status(waiver)
    if waiver.ended_by is some(name) { expect listed.text_at("ended.name") == name }
    match waiver.confirmed_by {
      some(name) => expect listed.text_at("end_confirmed.name") == name
      none => expect not listed.contains("end_confirmed")
    }

    expect listed.int_at("reinstatements.size") == waiver.reinstated_by.size
    for at, name in waiver.reinstated_by {
      expect listed.text_at("reinstatements.{at}.reinstated.name") == name
    }

    if waiver.start > waiver.stop { continue }
    shown = bank.footing(waiver.id)
    expect shown.json_at("in_force") == days_where(day => model.is_in_force(waiver, day))
    expect shown.json_at("suspended") == days_where(day => model.is_suspended(waiver, day))
    expect outages_in(shown.json_at("outages")) == model.outages(waiver)
  }
}

// `query` has to ask for the days from `first` through `last`.
fn compare_reports(bank: Bank, model: Model, query: Str, first: Int, last: Int) {
  expect circles_in(bank.admin.get("/circles{query}")) == circles_json(model.circles(first, last))

  shown = bank.admin.get("/exposure{query}")
  expect shown.int_at("departments.size") == model.departments().size
  for at, name in model.departments() {
    expect shown.text_at("departments.{at}.department") == name
    expect shown.json_at("departments.{at}.peak") == model.peak(name, first, last)
  }
}

pub fn compare(bank: Bank, model: Model, edit rng: random.Rng) {
  compare_waivers(bank, model)
  compare_reports(bank, model, "", model.today, horizon)
  compare_reports(bank, model, "?first_day={date(0)}", 0, horizon)
  first = rng.below(model.today + 5)
  last = first + rng.below(5)
  compare_reports(bank, model, "?first_day={date(first)}&last_day={date(last)}", first, last)

  due = model.tests_due()
  expect bank.tests_due() == due_json(due)
  by = model.today + rng.below(5)
  expect bank.tests_due("?last_day={date(by)}") == due_json(due.filter(it => it.day <= by))
}
