import server/scenarios
import ./scenes { signed_in, sign_up, with_server }

const mfa = `{"title":"Two-factor login","max_days":90}`

test "only an admin adds a control" with scenarios {
  with_server(() => {
    expect sign_up("ann").put("/controls/mfa", mfa).status() == 403
    expect signed_in("root").put("/controls/mfa", mfa).int_at("max_days") == 90
    expect signed_in("root").get("/controls").text_at("items.0.id") == "mfa"
  })
}

test "a control has one spelling, a title and a maximum duration" with scenarios {
  with_server(() => {
    admin = signed_in("root")
    expect admin.put("/controls/MFA", mfa).status() == 404
    expect admin.put("/controls/mfa", mfa.replace("90", "0")).status() == 400
    expect admin.put("/controls/mfa", mfa.replace("Two-factor login", " ")).status() == 400
  })
}

test "a control's break is 1 to 3,650 days, starts at 30, and is kept if it's left out"
    with scenarios {
  with_server(() => {
    admin = signed_in("root")
    expect admin.put("/controls/mfa", mfa).int_at("min_break_days") == 30
    for (days, status) in [(1, 200), (3_650, 200), (0, 400), (3_651, 400)] {
      body = json.object().put("title", "t").put("max_days", 30).put("min_break_days", days)
      expect admin.put("/controls/mfa", body.finish()).status() == status
    }

    expect admin.get("/controls").int_at("items.0.min_break_days") == 3_650
    expect admin.put("/controls/mfa", mfa).int_at("min_break_days") == 3_650
    expect admin.put("/controls/mfa", mfa.replace("90", `90,"min_break_days":null`)).status() == 400
    expect admin.get("/controls").int_at("items.0.min_break_days") == 3_650
  })
}

test "a system belongs to one department at a time" with scenarios {
  with_server(() => {
    admin = signed_in("root")
    for department in ["retail", "markets"] {
      body = json.object().put("title", "Ledger").put("department", department).finish()
      expect admin.put("/systems/ledger", body).status() == 200
    }

    listed = admin.get("/systems")
    expect listed.int_at("items.size") == 1 and listed.text_at("items.0.department") == "markets"
  })
}
