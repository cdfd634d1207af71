import server/scenarios
import ./scenes { call_slowly, date, give_role, hire, open_bank, with_server }

const path = "/systems/app/controls/a/tests"

test "results are listed by their day, and then by when they were recorded" with scenarios {
  with_server(() => {
    bank = open_bank()
    expect bank.tester.post(path, `{"passed":false}`).text_at("day") == date(0)
    expect bank.record("a", "app", 0, true).text_at("recorded.name") == "tess"
    expect bank.record("a", "app", -9, false).status() == 201
    expect bank.record("b", "app", 0, false).status() == 201

    listed = bank.admin.get(path)
    expect listed.int_at("items.size") == 3
    expect listed.json_at("items.0.passed") == "true" and listed.text_at("items.2.day") == date(-9)
  })
}

test "a result needs a tester, a known control and system, and a day that has come" with scenarios {
  with_server(() => {
    bank = open_bank()
    for client in [bank.admin, bank.chair] {
      expect client.post(path, `{"passed":true}`).status() == 403
    }

    expect bank.record("z", "app", 0, true).status() == 404
    expect bank.record("a", "z", 0, true).status() == 404
    expect bank.record("a", "app", 1, true).status() == 400
    expect bank.tester.post(path, "\{}").status() == 400
    expect bank.admin.get(path).int_at("items.size") == 0
  })
}

test "a tester who has joined the committee can't finish a result that they'd begun to send"
    with scenarios {
  with_server(() => {
    bank = open_bank()
    tom = hire(bank.admin, "tom", "tester")
    reply = call_slowly(tom.client, "POST", path, `{"passed":true}`, () => {
      expect give_role(bank.admin, tom.id, "committee").status() == 200
    })

    expect reply.status() == 403
    expect bank.admin.get(path).int_at("items.size") == 0
  })
}
