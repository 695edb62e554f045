import tasks
import server/scenarios {
  anonymous, becomes_true, count_files_containing, move_clock, send_sigterm, start, stored_rows,
  wait,
}
import ./scenes { Upload, operator, send_mixed_jobs, shown_batches, with_server }

test "the queue groups jobs by stock and finishing" with scenarios {
  with_server(() => {
    pat = operator()
    expect pat.get("/queue").contains("0 jobs in 0 batches")

    send_mixed_jobs()
    page = pat.get("/queue")
    expect shown_batches(page).map(batch => batch.jobs) == ["1 3", "2"]
    expect page.contains("2027-03-01 09:01 to 2027-03-01 10:11, beginning with a changeover")
    expect page.contains("2027-03-01 10:11 to 2027-03-01 11:21, beginning with a changeover")
    expect not page.body.contains(">late<")
  })
}

test "the queue gives up a batch as time runs out, and then says that a job is late"
    with scenarios {
  with_server(() => {
    send_mixed_jobs()
    pat = operator()

    // Job 2 is due at 12:00. It takes until 11:21 behind both of the others, or 10:51 behind one.
    move_clock(39m)
    expect shown_batches(pat.get("/queue")).map(batch => batch.jobs) == ["1 3", "2"]
    move_clock(1m)
    expect shown_batches(pat.get("/queue")).map(batch => batch.jobs) == ["1", "2", "3"]
    move_clock(29m)
    expect not pat.get("/queue").body.contains(">late<")
    move_clock(1m)
    expect pat.get("/queue").body.count(">late<") == 1
  })
}

test "a waiting job follows its stock's rate, and stays if the stock is dropped" with scenarios {
  with_server(() => {
    send_mixed_jobs()
    send_sigterm()
    start(["SHOP=later-shop.json"])

    page = operator().get("/queue")
    expect page.contains("09:01 to 2027-03-01 09:41") and page.contains("09:41 to 2027-03-01 10:51")
    expect Upload { stock: "matte" }.send().status() == 400
  })
}

test "staff get the artwork, and nobody else does" with scenarios {
  with_server(() => {
    receipt = Upload { file_name: "<b>.html", artwork: "<script>" }.send().header("location")
    pat = operator()
    download = pat.get("{receipt}/artwork")
    expect download.body == "<script>"
    expect download.header("content-disposition").starts_with("attachment")
    expect not pat.get("/queue").body.contains("<b>")

    for path in ["{receipt}/artwork", "/queue"] { expect anonymous().get(path).status() == 401 }
  })
}

test "the operator runs the batches in turn" with scenarios {
  with_server(() => {
    send_mixed_jobs()
    pat = operator()
    [gloss, matte] = shown_batches(pat.get("/queue")) else panic("there are two batches")
    expect pat.get("/queue").body.count("/start") == 1
    expect pat.get("/queue").contains("/batches/{gloss.id}/start")
    expect matte.mark(pat, "start").status() == 409
    expect gloss.mark(pat, "finish").status() == 409
    expect gloss.mark(anonymous(), "start").status() == 401

    expect gloss.mark(pat, "start").status() == 303
    expect pat.get("/queue").contains("/batches/{gloss.id}/finish")
    expect not pat.get("/queue").contains("/start")
    expect matte.mark(pat, "start").status() == 409
    expect gloss.mark(anonymous(), "finish").status() == 401

    expect gloss.mark(pat, "finish").status() == 303
    expect shown_batches(pat.get("/queue")).map(it => (it.id, it.jobs)) == [(matte.id, matte.jobs)]
    for step in ["start", "finish"] { expect matte.mark(pat, step).status() == 303 }
    expect shown_batches(pat.get("/queue")).is_empty()
  })
}

test "a receipt follows its job" with scenarios {
  with_server(() => {
    (receipt, pat) = (Upload {}.send().header("location"), operator())
    batch = shown_batches(pat.get("/queue"))[0]
    expect anonymous().get(receipt).contains("in the queue")
    _ = batch.mark(pat, "start")
    expect anonymous().get(receipt).contains("on the press")
    _ = batch.mark(pat, "finish")
    expect anonymous().get(receipt).contains("Your job is done")
  })
}

test "waiting jobs are planned from the end of the running batch, with its setup" with scenarios {
  with_server(() => {
    _ = Upload {}.send()
    pat = operator()
    _ = shown_batches(pat.get("/queue"))[0].mark(pat, "start")
    _ = Upload {}.send()
    expect shown_batches(pat.get("/queue")).map(batch => batch.jobs) == ["1", "2"]
    expect pat.get("/queue").contains("09:41 to 2027-03-01 10:11, with no changeover")

    move_clock(1h)  // The running batch has overrun.
    expect pat.get("/queue").contains("10:01 to 2027-03-01 10:31, with no changeover")
  })
}

test "a batch from an old page isn't started once it would make a job late" with scenarios {
  with_server(() => {
    send_mixed_jobs()
    pat = operator()
    gloss = shown_batches(pat.get("/queue"))[0]
    move_clock(40m)
    expect gloss.mark(pat, "start").status() == 409
    expect stored_rows("batches").is_empty()
  })
}

test "starts and an upload at the same time leave each job in one batch" with scenarios {
  with_server(() => {
    _ = Upload {}.send()
    pat = operator()
    batch = shown_batches(pat.get("/queue"))[0]
    replies = simulate(only: [], () => tasks.map_index(3, i => {
      if i == 0 { Upload {}.send() } else { batch.mark(pat, "start") }
    }))

    was_started = replies[1..].any(reply => reply.status() == 303)
    shown = shown_batches(pat.get("/queue")).map(it => it.jobs).join(", ")
    expect shown == if was_started { "1, 2" } else { "1 2" }
  })
}

test "staff remove a waiting job with its artwork, but not one that has started" with scenarios {
  with_server(() => {
    started = Upload { artwork: "wanted art" }.send().header("location")
    pat = operator()
    _ = shown_batches(pat.get("/queue"))[0].mark(pat, "start")
    junk = Upload { artwork: "junk art" }.send().header("location")

    expect anonymous().post("{junk}/remove", "", :form).status() == 401
    expect pat.post("{started}/remove", "", :form).status() == 409
    expect pat.post("{junk}/remove", "", :form).status() == 303
    expect pat.post("{junk}/remove", "", :form).status() == 404
    expect shown_batches(pat.get("/queue")).map(batch => batch.jobs) == ["1"]
    expect becomes_true(1m, () => count_files_containing("junk art") == 0)
    expect pat.get("{started}/artwork").body == "wanted art"
  })
}

test "finished jobs are kept until the shop says otherwise, and others always" with scenarios {
  with_server(() => {
    receipts = ["folding", "binding", "lamination"].map(finishing => {
      Upload { finishing, artwork: "art for {finishing}" }.send().header("location")
    })

    pat = operator()
    batches = shown_batches(pat.get("/queue"))
    for step in ["start", "finish"] { _ = batches[0].mark(pat, step) }
    _ = batches[1].mark(pat, "start")

    move_clock(50h)
    wait(5s)
    expect receipts.map(path => pat.get("{path}/artwork").status()) == [200, 200, 200]

    _ = batches[1].mark(pat, "finish")
    send_sigterm()
    start(["SHOP=later-shop.json"])
    move_clock(47h)
    wait(5s)
    expect receipts.map(path => pat.get("{path}/artwork").status()) == [404, 200, 200]
    expect becomes_true(1m, () => count_files_containing("art for folding") == 0)

    move_clock(2h)
    wait(5s)
    expect receipts.map(path => pat.get("{path}/artwork").status()) == [404, 404, 200]
    expect stored_rows("batches").is_empty()
  })
}
