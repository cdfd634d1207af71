// Making an end final.
import server/scenarios { kill, start }
import ./scenes { cards_bank, dates, end_as, grant_w, pass_days, refusal, reinstate, with_server }

test "a member makes a requester's end final, and then nobody can take it back" with scenarios {
  with_server(() => {
    bank = cards_bank()
    w = grant_w(bank)
    ended = bank.end(w)
    expect ended.status() == 200 and not ended.contains("end_confirmed")
    expect refusal(bank.end(w)) == "409 not_running"
    expect end_as(bank.admin, w).status() == 403

    scenarios.wait(1m)
    final = end_as(bank.chair, w)
    expect final.status() == 200 and final.text_at("status") == "ended"
    expect final.json_at("waived") == dates(0, 0)
    expect final.json_at("ended") == ended.json_at("ended")
    expect final.text_at("end_confirmed.name") == "cy"
    expect final.text_at("end_confirmed.at") > ended.text_at("ended.at")

    kill()
    start([])
    expect refusal(reinstate(bank.requester, w)) == "409 too_late"
    expect reinstate(bank.chair, w).status() == 403
    expect refusal(end_as(bank.chair, w)) == "409 not_running"
    expect bank.admin.get("/waivers/{w}").body == final.body
  })
}

test "an end isn't made final by its author, by a requester or on a later day" with scenarios {
  with_server(() => {
    bank = cards_bank()
    w = grant_w(bank)
    expect end_as(bank.chair, w).status() == 200
    for client in [bank.chair, bank.requester] {
      expect refusal(end_as(client, w)) == "409 not_running"
    }

    expect reinstate(bank.chair, w).status() == 200

    expect bank.end(w).status() == 200
    pass_days(1)
    expect refusal(end_as(bank.chair, w)) == "409 not_running"
    expect not bank.admin.get("/waivers/{w}").contains("end_confirmed")
  })
}
