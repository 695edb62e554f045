import server/scenarios {
  count_files_containing, count_writes_containing, power_loss, start, stored_rows,
}
import ./scenes { Upload, post_form, with_server }

test "a job and its artwork outlast a power failure" with scenarios {
  with_server(() => {
    expect Upload {}.send().status() == 201
    power_loss()
    start([])
    expect stored_rows("jobs").size == 1
    expect count_files_containing("the flyer's artwork") == 1
  })
}

fn expect_nothing_stored() {
  expect stored_rows("jobs").is_empty()
  expect count_writes_containing("artwork!") == 0 and count_writes_containing("ann@example") == 0
}

test "artwork over the limit is refused, and nothing is stored" with scenarios {
  with_server(() => {
    at_limit = "artwork!".repeat(125)
    expect Upload { artwork: at_limit + "x" }.send().status() == 413
    expect Upload { artwork: at_limit.repeat(70) }.send().status() == 413
    expect_nothing_stored()

    expect Upload { artwork: at_limit }.send().status() == 201
    expect count_writes_containing("artwork!") > 0 and count_writes_containing("ann@example") > 0
  })
}

test "an unknown stock or another bad field is refused, and nothing is stored" with scenarios {
  with_server(() => {
    good = Upload { artwork: "artwork!" }
    bad_forms = [
      ("stock", Upload { ..good, stock: "vellum" }),
      ("stock", Upload { ..good, stock: "" }),
      ("finishing", Upload { ..good, finishing: "gilding" }),
      ("quantity", Upload { ..good, quantity: "0" }),
      ("quantity", Upload { ..good, quantity: "1000001" }),
      ("quantity", Upload { ..good, quantity: "1.5" }),
      ("due", Upload { ..good, due: "2027-03-01T08:59" }),
      ("email", Upload { ..good, email: "ann@example.com\r\nBcc: bo@example.com" }),
      ("artwork", Upload { ..good, artwork: "" }),
    ]

    for (field, form) in bad_forms {
      reply = form.send()
      expect reply.status() == 400 and reply.contains("{field}: ")
    }

    expect post_form([:field("stock", "gloss")]).status() == 400
    expect_nothing_stored()
  })
}
