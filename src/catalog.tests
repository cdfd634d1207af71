import server/scenarios { stored_rows }
import ./scenes { signed_in, sign_up, with_server }

const mfa = `{"title":"Two-factor login","max_days":90}`

test "only an admin adds a control" with scenarios {
  with_server(() => {
    expect sign_up("ann").put("/controls/mfa", mfa).status() == 403
    expect signed_in("root").put("/controls/mfa", mfa).int_at("max_days") == 90
    expect stored_rows("controls").size == 1
  })
}

test "a control has one spelling, a title and a maximum duration" with scenarios {
  with_server(() => {
    admin = signed_in("root")
    expect admin.put("/controls/MFA", mfa).status() == 404
    expect admin.put("/controls/mfa", mfa.replace("90", "0")).status() == 400
    expect admin.put("/controls/mfa", mfa.replace("Two-factor login", " ")).status() == 400
  })
}
