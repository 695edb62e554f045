import server/scenarios { anonymous }
import ./scenes { try_password, operator, with_server }

test "staff sign in with their password, and out again" with scenarios {
  with_server(() => {
    refused = anonymous().get("/password")
    expect refused.status() == 401 and refused.body.contains(`action="/login"`)
    expect try_password("a wrong guess").status() == 401

    pat = operator()
    expect pat.get("/password").status() == 200
    expect pat.post("/logout", "", :form).status() == 303
    expect pat.get("/password").status() == 401
  })
}

test "a new password replaces the old one, and signs out other sessions" with scenarios {
  with_server(() => {
    (pat, other) = (operator(), operator())
    expect pat.post("/password", "password=a+wrong+guess&new_password=toner+and+glue", :form)
        .status()
      == 403
    expect pat.post("/password", "password=ink+and+paper&new_password=toner+and+glue", :form)
        .status()
      == 303
    expect other.get("/password").status() == 401
    expect try_password("ink and paper").status() == 401
      and try_password("toner and glue").status() == 303
  })
}
