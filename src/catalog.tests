import server/scenarios { kill, start }
import ./scenes { ControlBody, advance_days, sign_up, signed_in, with_server }

const mfa = `{"title":"Two-factor login","max_days":90}`

test "only an admin adds a control" with scenarios {
  with_server(() => {
    expect sign_up("ann").put("/controls/mfa", mfa).status() == 403
    expect signed_in("root").put("/controls/mfa", mfa).int_at("max_days") == 90
    expect signed_in("root").get("/controls").text_at("items.0.id") == "mfa"
  })
}

test "a control has one spelling, a title and a maximum duration" with scenarios {
  with_server(() => {
    admin = signed_in("root")
    expect admin.put("/controls/MFA", mfa).status() == 404
    expect admin.put("/controls/mfa", mfa.replace("90", "0")).status() == 400
    expect admin.put("/controls/mfa", mfa.replace("Two-factor login", " ")).status() == 400
  })
}

test "a control's break is 1 to 3,650 days, starts at 30, and is kept if it's left out"
    with scenarios {
  with_server(() => {
    admin = signed_in("root")
    expect admin.put("/controls/mfa", mfa).int_at("min_break_days") == 30
    for (days, status) in [(1, 200), (3_650, 200), (0, 400), (3_651, 400)] {
      body = ControlBody { max_days: 30, min_break_days: days }
      expect scenes.put_control(admin, "mfa", body).status() == status
    }

    expect admin.get("/controls").int_at("items.0.min_break_days") == 3_650
    expect admin.put("/controls/mfa", mfa).int_at("min_break_days") == 3_650
    expect admin.put("/controls/mfa", mfa.replace("90", `90,"min_break_days":null`)).status() == 400
    expect admin.get("/controls").int_at("items.0.min_break_days") == 3_650
  })
}

test "a control's pass_days is null at first, and then 1 to 3,650" with scenarios {
  with_server(() => {
    admin = signed_in("root")
    expect admin.put("/controls/mfa", mfa).json_at("pass_days") == "null"
    expect admin.get("/controls").json_at("items.0.pass_days") == "null"
    for (days, status) in [("1", 200), ("3650", 200), ("0", 400), ("3651", 400), ("null", 400)] {
      body = mfa.replace("90", "90,\"pass_days\":{days}")
      expect admin.put("/controls/mfa", body).status() == status
    }

    expect admin.get("/controls").int_at("items.0.pass_days") == 3_650
  })
}

test "correcting a control's title loosens nothing" with scenarios {
  with_server(() => {
    admin = signed_in("root")
    strict = mfa.replace("90", `90,"pass_days":10,"min_break_days":7`)
    expect admin.put("/controls/review", strict).int_at("pass_days") == 10
    advance_days(1)
    kept = admin.put("/controls/review", mfa)
    expect kept.int_at("pass_days") == 10 and kept.int_at("min_break_days") == 7
    expect admin.put("/controls/mfa", mfa).json_at("pass_days") == "null"

    kill()
    start([])
    expect admin.get("/controls").json_at("items.1") == kept.body
  })
}

test "a system belongs to one department at a time" with scenarios {
  with_server(() => {
    admin = signed_in("root")
    for department in ["retail", "markets"] {
      body = json.object().put("title", "Ledger").put("department", department).finish()
      expect admin.put("/systems/ledger", body).status() == 200
    }

    listed = admin.get("/systems")
    expect listed.int_at("items.size") == 1 and listed.text_at("items.0.department") == "markets"
  })
}
