import tasks
import server/scenarios
import ./scenes { Ask, healthy_bank, pass_days, with_server }

fn span(first: Day, last: Day) -> Span { Span { first, last } }

expect run_with(span(5, 6), []) == span(5, 6)
expect run_with(span(5, 6), [span(7, 9), span(0, 1), span(11, 12), span(2, 5)]) == span(0, 9)
expect run_with(span(5, 6), [span(0, 3), span(8, 9)]) == span(5, 6)
expect run_with(all_time, [span(0, 3)]) == all_time

test "a request may last the maximum, and not a day more" with scenarios {
  with_server(() => {
    bank = healthy_bank()
    expect bank.ask(Ask { last: 30 }).text_at("error") == "too_long"
    expect bank.status(bank.grant(Ask { last: 29 })) == "in_force"
  })
}

test "back-to-back waivers count as one, whatever else differs" with scenarios {
  with_server(() => {
    bank = healthy_bank()
    _ = bank.grant(Ask { systems: ["app", "cards"], last: 19 })
    pass_days(20)
    renewal = Ask { title: "Another name", systems: ["fx", "cards"], first: 20, last: 30 }
    expect bank.ask(renewal).text_at("error") == "too_long"
    expect bank.ask(Ask { ..renewal, last: 29 }).status() == 201
    expect bank.ask(Ask { ..renewal, first: 21 }).status() == 201
    expect bank.ask(Ask { ..renewal, systems: ["fx"] }).status() == 201
    expect bank.ask(Ask { ..renewal, control: "c" }).status() == 201
  })
}

test "a waiver that fills a gap joins the runs on both sides" with scenarios {
  with_server(() => {
    bank = healthy_bank()
    _ = (bank.grant(Ask { last: 14 }), bank.grant(Ask { first: 16, last: 30 }))
    expect bank.ask(Ask { first: 15, last: 15 }).text_at("error") == "too_long"
  })
}

test "an early end gives back only the days that weren't used" with scenarios {
  with_server(() => {
    bank = healthy_bank()
    id = bank.grant(Ask { last: 29 })
    pass_days(9)
    expect bank.end(id).status() == 200
    expect bank.ask(Ask { first: 10, last: 30 }).text_at("error") == "too_long"
    expect bank.ask(Ask { first: 10, last: 29 }).status() == 201
  })
}

test "a late vote on a renewal doesn't start the count again" with scenarios {
  with_server(() => {
    bank = healthy_bank()
    (too_long, fits) =
      (bank.file(Ask { first: 10, last: 35 }), bank.file(Ask { first: 10, last: 29 }))
    _ = bank.grant(Ask { last: 9 })
    pass_days(12)
    expect bank.approve(too_long).text_at("error") == "too_long"
    expect bank.approve(fits).status() == 200
    expect bank.ask(Ask { first: 30, last: 30 }).text_at("error") == "too_long"
  })
}

test "of two halves that are approved at the same moment, one is refused" with scenarios {
  with_server(() => {
    bank = healthy_bank()
    ids = [bank.file(Ask { last: 19 }), bank.file(Ask { first: 20, last: 39 })]
    statuses = simulate(only: [], () => tasks.map_index(2, at => bank.approve(ids[at]).status()))
    expect statuses.sorted() == [200, 409]
  })
}
