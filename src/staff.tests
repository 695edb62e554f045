import server/scenarios { anonymous, move_clock, send_sigterm, start }
import ./scenes { Upload, operator, send_mixed_jobs, shown_batches, with_server }

test "the queue groups jobs by stock and finishing" with scenarios {
  with_server(() => {
    pat = operator()
    expect pat.get("/queue").contains("0 jobs in 0 batches")

    send_mixed_jobs()
    page = pat.get("/queue")
    expect shown_batches(page).map(batch => batch.jobs) == ["1 3", "2"]
    expect page.contains("2027-03-01 09:01 to 2027-03-01 10:11, beginning with a changeover")
    expect page.contains("2027-03-01 10:11 to 2027-03-01 11:21, beginning with a changeover")
    expect not page.body.contains(">late<")
  })
}

test "the queue gives up a batch as time runs out, and then says that a job is late"
    with scenarios {
  with_server(() => {
    send_mixed_jobs()
    pat = operator()

    // Job 2 is due at 12:00. It takes until 11:21 behind both of the others, or 10:51 behind one.
    move_clock(39m)
    expect shown_batches(pat.get("/queue")).map(batch => batch.jobs) == ["1 3", "2"]
    move_clock(1m)
    expect shown_batches(pat.get("/queue")).map(batch => batch.jobs) == ["1", "2", "3"]
    move_clock(29m)
    expect not pat.get("/queue").body.contains(">late<")
    move_clock(1m)
    expect pat.get("/queue").body.count(">late<") == 1
  })
}

test "a waiting job follows its stock's rate, and stays if the stock is dropped" with scenarios {
  with_server(() => {
    send_mixed_jobs()
    send_sigterm()
    start(["SHOP=faster-gloss-only.json"])

    page = operator().get("/queue")
    expect page.contains("09:01 to 2027-03-01 09:41") and page.contains("09:41 to 2027-03-01 10:51")
    expect Upload { stock: "matte" }.send().status() == 400
  })
}

test "staff get the artwork, and nobody else does" with scenarios {
  with_server(() => {
    receipt = Upload { file_name: "<b>.html", artwork: "<script>" }.send().header("location")
    pat = operator()
    download = pat.get("{receipt}/artwork")
    expect download.body == "<script>"
    expect download.header("content-disposition").starts_with("attachment")
    expect not pat.get("/queue").body.contains("<b>")

    for path in ["{receipt}/artwork", "/queue"] { expect anonymous().get(path).status() == 401 }
  })
}
