import tasks
import server/scenarios {
  anonymous, count_files_containing, count_writes_containing, kill, move_clock, power_loss, start,
  stored_rows,
}
import ./scenes { Upload, post_form, with_server }

test "a job and its artwork outlast a power failure" with scenarios {
  with_server(() => {
    expect Upload {}.send().status() == 303
    power_loss()
    start([])
    expect stored_rows("jobs").size == 1
    expect count_files_containing("the flyer's artwork") == 1
  })
}

fn expect_nothing_stored() {
  expect stored_rows("jobs").is_empty()
  expect count_writes_containing("artwork!") == 0 and count_writes_containing("ann@example") == 0
}

test "artwork over the limit is refused, and nothing is stored" with scenarios {
  with_server(() => {
    at_limit = "artwork!".repeat(125)
    expect Upload { artwork: at_limit + "x" }.send().status() == 413
    expect Upload { artwork: at_limit.repeat(70) }.send().status() == 413
    expect_nothing_stored()

    expect Upload { artwork: at_limit }.send().status() == 303
    expect count_writes_containing("artwork!") > 0 and count_writes_containing("ann@example") > 0
  })
}

test "an unknown stock or another bad field is refused, and nothing is stored" with scenarios {
  with_server(() => {
    good = Upload { artwork: "artwork!" }
    bad_forms = [
      ("stock", Upload { ..good, stock: "vellum" }),
      ("stock", Upload { ..good, stock: "" }),
      ("finishing", Upload { ..good, finishing: "gilding" }),
      ("quantity", Upload { ..good, quantity: "0" }),
      ("quantity", Upload { ..good, quantity: "1000001" }),
      ("quantity", Upload { ..good, quantity: "1.5" }),
      ("due", Upload { ..good, due: "2027-03-01T08:59" }),
      ("email", Upload { ..good, email: "ann@example.com\r\nBcc: bo@example.com" }),
      ("artwork", Upload { ..good, artwork: "" }),
    ]

    for (field, form) in bad_forms {
      reply = form.send()
      expect reply.status() == 400 and reply.contains("{field}: ")
    }

    expect post_form([:field("stock", "gloss")]).status() == 400
    expect_nothing_stored()
  })
}

test "the form offers the shop's stocks, and an upload leads to its receipt" with scenarios {
  with_server(() => {
    form = anonymous().get("/")
    expect form.body.contains(">gloss</option>") and form.body.contains(">matte</option>")

    receipt = anonymous().get(Upload {}.send().header("location"))
    expect receipt.contains("Job 1") and receipt.contains("2027-03-01 17:00")
    expect not receipt.contains("ann@example.com")
    expect anonymous().get("/jobs/1").status() == 404
  })
}

test "a form that's sent twice at once makes one job" with scenarios {
  with_server(() => {
    replies = simulate(only: [], () => tasks.map_index(2, _ => Upload { form_id: "f" }.send()))
    expect replies[0].header("location") == replies[1].header("location")
    expect stored_rows("jobs").size == 1
  })
}

test "a form that's sent again after its stock's rate has changed makes one job" with scenarios {
  with_server(() => {
    receipt = Upload { form_id: "f" }.send().header("location")
    kill()
    start(["SHOP=later-shop.json"])
    expect Upload { form_id: "f" }.send().header("location") == receipt
    expect stored_rows("jobs").size == 1
  })
}

test "a form that's sent again after its due time leads to its job" with scenarios {
  with_server(() => {
    form = Upload { form_id: "f", due: "2027-03-01T09:45" }
    receipt = form.send().header("location")
    move_clock(1h)
    again = form.send()
    expect again.status() == 303 and again.header("location") == receipt
    expect stored_rows("jobs").size == 1
  })
}

test "a due time is still to come, unless the form is the very one that was accepted"
    with scenarios {
  with_server(() => {
    expect Upload { due: "2027-03-01T09:00" }.send().status() == 400
    first = Upload { form_id: "f", due: "2027-03-01T09:01" }
    expect first.send().status() == 303

    move_clock(1m)
    others = [
      Upload { ..first, form_id: "g" },
      Upload { ..first, form_id: "" },
      Upload { ..first, email: "bo@example.com" },
      Upload { ..first, artwork: "artwork!" },
    ]

    for form in others {
      reply = form.send()
      expect reply.status() == 400 and reply.contains("due: has already gone by")
    }

    expect stored_rows("jobs").size == 1 and count_writes_containing("artwork!") == 0
  })
}

test "a form that's edited and sent again makes another job" with scenarios {
  with_server(() => {
    first = Upload { form_id: "f" }
    forms = [first, Upload { ..first, quantity: "31" }, Upload { ..first, artwork: "another" }]
    for form in forms { expect form.send().status() == 303 }
    expect stored_rows("jobs").size == 3
  })
}

test "whatever fails, an accepted job is kept, and a retry doesn't add it twice" with scenarios {
  set_time_limit(120s)
  with_server(() => {
    form = Upload { form_id: "f" }
    reply = simulate(() => form.send())
    if reply.end is :status(303) {
      expect anonymous().get(reply.header("location")).status() == 200
    }

    expect form.send().status() == 303

    // Until a restart, the count would include the file's temporary name.
    power_loss()
    start([])
    expect stored_rows("jobs").size == 1
    expect count_files_containing(form.artwork) == 1
  })
}
