import server/scenarios {
  TestClient, anonymous, checkpoint, close, kill, listen_at, power_loss, start, stored_rows,
}
import ./scenes {
  Upload, first_password, operator, refusal_of_start, send_mixed_jobs, shown_batches, sign_in,
  with_server,
}

test "staff sign in with their password, and out again" with scenarios {
  with_server(() => {
    refused = anonymous().get("/password")
    expect refused.status() == 401 and refused.body.contains(`action="/login"`)
    expect sign_in("pat", "a wrong guess").status() == 401

    pat = operator()
    expect pat.get("/password").status() == 200
    expect pat.post("/logout", "", :form).status() == 303
    expect pat.get("/password").status() == 401
  })
}

test "a new password replaces the old one, and signs out other sessions" with scenarios {
  with_server(() => {
    (pat, other) = (operator(), operator())
    expect pat.post("/password", "password=a+wrong+guess&new_password=toner+and+glue", :form)
        .status()
      == 403
    expect pat.post("/password", "password=ink+and+paper&new_password=toner+and+glue", :form)
        .status()
      == 303
    expect other.get("/password").status() == 401
    expect sign_in("pat").status() == 401 and sign_in("pat", "toner and glue").status() == 303
  })
}

fn add_sam() -> TestClient {
  start(["STAFF_NAME=sam"])
  operator("sam")
}

test "someone who has been removed can't see or do anything that's for staff" with scenarios {
  with_server(() => {
    send_mixed_jobs()
    receipt = Upload {}.send().header("location")
    (pat, sam) = (operator(), add_sam())
    expect pat.get("/queue").status() == 200
    page = sam.get("/queue")
    batch = shown_batches(page)[0]

    // An empty setting is the same as none. The last start tries to add pat again.
    for (name, removed) in [("sam", "pat"), ("sam", "pat"), ("sam", ""), ("pat", "")] {
      start(["STAFF_NAME={name}", "STAFF_REMOVE={removed}"])
      for path in ["/queue", "/schedule.csv", "{receipt}/artwork", "/password"] {
        expect pat.get(path).status() == 401
      }

      for step in ["start", "finish"] { expect batch.mark(pat, step).status() == 401 }
      expect pat.post("{receipt}/remove", "", :form).status() == 401
      expect sign_in("pat").status() == 401

      expect sam.get("/queue").body == page.body
      expect sam.get("{receipt}/artwork").body == Upload {}.artwork
    }
  })
}

test "a removal is on the disk before any request is answered, whatever fails" with scenarios {
  set_time_limit(120s)
  with_server(() => {
    (pat, sam) = (operator(), add_sam())
    simulate(() => start(["STAFF_REMOVE=pat"]))
    expect pat.get("/queue").status() == 401

    power_loss()
    start(["STAFF_REMOVE="])
    expect pat.get("/queue").status() == 401 and sam.get("/queue").status() == 200
  })
}

test "the last member of staff can be replaced, in one start or in two" with scenarios {
  with_server(() => {
    pat = operator()
    if each(false, true) { start(["STAFF_NAME=", "STAFF_REMOVE=PAT"]) }
    start(["STAFF_NAME=sam", "STAFF_REMOVE=PAT"])
    expect pat.get("/queue").status() == 401 and sign_in("sam").status() == 303
  })
}

test "removing a name that nobody has only logs a warning" with scenarios {
  with_server(() => {
    (pat, since) = (operator(), checkpoint())
    start(["STAFF_REMOVE=patt"])
    expect since.was_logged("warn: STAFF_REMOVE: nobody has the name patt")
    expect pat.get("/queue").status() == 200
  })
}

test "the server doesn't start if it's to remove STAFF_NAME, however that's spelled"
    with scenarios {
  with_server(() => {
    sam = add_sam()
    (rows, since) = (stored_rows(), checkpoint())
    (name, removed) = each(
      ("sam", "sam"),
      ("sam", "SAM"),
      ("sam", " sam "),
      ("sam", "s\u{200d}am"),
      ("zoë", "zoe\u{308}"),  // She isn't added either.
    )
    start(["STAFF_NAME={name}", "STAFF_REMOVE={removed}"])
    expect since.exit_codes().last() == 2 and stored_rows() == rows

    start(["STAFF_NAME=sam", "STAFF_REMOVE="])
    expect sam.get("/queue").status() == 200 and sign_in("sam").status() == 303
  })
}

fn refusal_of_staff(removed: Str, name: Str, password: Str) -> Text? {
  refusal_of_start(["STAFF_REMOVE={removed}", "STAFF_NAME={name}", "STAFF_PASSWORD={password}"])
}

fn start_as_usual() { expect refusal_of_staff("", "", "") is none }

test "nobody is removed if their replacement can't be added" with scenarios {
  with_server(() => {
    pat = operator()
    expect refusal_of_staff("pat", "pat2", "toner") is some(why) and why.contains("STAFF_PASSWORD")
    start_as_usual()
    expect pat.get("/queue").status() == 200 and sign_in("pat").status() == 303

    expect refusal_of_staff("pat", "pat2", "toner and glue") is none
    expect pat.get("/queue").status() == 401 and sign_in("pat2", "toner and glue").status() == 303

    expect refusal_of_staff("pat2", "pat", "paper and string") is some(reason)
      and reason.contains("STAFF_NAME")
    start_as_usual()
    expect sign_in("pat2", "toner and glue").status() == 303
  })
}

test "STAFF_PASSWORD only counts for a new name, and a removed name isn't new" with scenarios {
  with_server(() => {
    _ = add_sam()
    expect refusal_of_staff("pat", "sam", "toner") is none
    expect sign_in("pat").status() == 401
    expect sign_in("sam").status() == 303 and sign_in("sam", "toner").status() == 401

    expect refusal_of_staff("sam", "pat", "toner") is some(why) and why.contains("STAFF_PASSWORD")

    expect refusal_of_staff("", "pat", good_password) is none
    expect sign_in("sam").status() == 303
    expect sign_in("pat", each(first_password, good_password)).status() == 401
  })
}

test "nobody is removed if the server's port is taken" with scenarios {
  with_server(() => {
    pat = operator()
    kill()
    listen_at("another program", scenarios.port)
    since = checkpoint()
    start(["STAFF_REMOVE=pat", "STAFF_NAME=pat2"])
    expect since.exit_codes() == [1]

    close("another program")
    start_as_usual()
    expect pat.get("/queue").status() == 200
  })
}

// What STAFF_NAME may be, in a shop where pat and sam are staff and kim was removed.
table Name  | text: Str | is_staff: Bool | is_free: Bool {
  unset     | ""        | false          | false
  staff     | "sam"     | true           | false
  respelled | " SAM "   | true           | false
  new       | "jo"      | false          | true
  removed   | "Kim"     | false          | false
  blank     | "  "      | false          | false
  padded    | " jo "    | false          | false
  with_tab  | "j\to"    | false          | false
}

const good_password = "toner and glue"

test "a start leaves the new name on the staff, or else is refused and changes nothing"
    with scenarios {
  with_server(() => {
    start(["STAFF_NAME=kim"])
    start(["STAFF_NAME=sam", "STAFF_REMOVE=kim"])
    (pat, rows) = (operator(), stored_rows())

    (removed, name) = (each("", "pat", "kim"), each(Name.all))
    password = each(good_password, "", "toner", "password", "toner and\nglue")
    is_added = name.is_free and password == good_password
    refusal = refusal_of_staff(removed, name.text, password)
    expect (refusal is none) == (removed == "" or name is :unset or name.is_staff or is_added)

    if refusal is some(why) {
      expect why.contains("STAFF_NAME") != why.contains("STAFF_PASSWORD")
      expect if why.contains("STAFF_NAME") { not name.is_free } else { password != good_password }
      expect stored_rows() == rows
      start_as_usual()
    }

    expect pat.get("/queue").status()
      == if removed == "pat" and refusal is none { 401 } else { 200 }
    expect sign_in("sam").status() == 303
    expect sign_in("jo", good_password).status() == if is_added { 303 } else { 401 }
  })
}

test "the wrong setting is named even if the shop has never had any staff" with scenarios {
  with_server(() => {
    start(["DATA=empty", "STAFF_NAME="])
    expect refusal_of_staff("pat", "j\to", good_password) is some(why)
      and why.contains("STAFF_NAME")
    expect refusal_of_staff("pat", "jo", "toner") is some(reason)
      and reason.contains("STAFF_PASSWORD")
  })
}
