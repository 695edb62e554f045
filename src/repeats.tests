// Ordering a job again, on the real server with the supplied rates and hours.
import multipart
import tasks
import server/scenarios {
  Reply, TestClient, anonymous, becomes_true, checkpoint, count_files_containing, move_clock,
  power_loss, remove_file, send_sigterm, start, stored_rows, wait, write_file,
}
import ./scenes {
  Repeat, Settings, Upload, friday, load_repeat, lose_artwork, mark_first_batch, operator,
  restart_with, set_clock, shown_batches, weekdays, with_server,
}

const usual = Settings { opening_hours: weekdays }
const slower_gloss = Settings { ..usual, copies_per_hour: `{"gloss-170":1500}` }
const no_gloss = Settings { ..usual, copies_per_hour: `{"matte-250":1800}` }

const menu = Upload {
  stock: "gloss-170",
  quantity: "3000",
  due: "2035-06-08T17:00",
  file_name: "menu.pdf",
  artwork: "soup of the day",
}

// It's Friday 2035-06-01, just short of 10:00, and the menu is job 1. The scene is given the form
// on job 1's receipt, filled in.
fn with_menu(scene: fn(TestClient, Repeat)) {
  with_server(() => {
    restart_with(usual)
    set_clock("{friday} 10:00")
    receipt = menu.send().header("location")
    scene(operator(), filled_in(receipt))
  })
}

fn filled_in(receipt: Str) -> Repeat {
  Repeat { ..load_repeat(receipt), quantity: "1500", due: "2035-06-15T12:00" }
}

// Returns the path of the receipt that the reply leads to.
fn expect_job(reply: Reply, number: Int) -> Text {
  expect reply.status() == 303
  receipt = reply.header("location")
  expect anonymous().get(receipt).contains("<h1>Job {number}</h1>")
  receipt
}

fn expect_refused(reply: Reply, status: Int, why: Str) {
  expect reply.status() == status and reply.contains("Go back to try again") and reply.contains(why)
}

fn expect_shown(page: Reply, texts: [Str]) {
  for text in texts { expect page.contains(text) }
}

fn expect_in_sheet(pat: TestClient, cells: Str) {
  expect pat.get("/schedule.csv?day={friday}").body.replace("\"", "").contains(cells)
}

test "a receipt has the form whether its job is waiting, on the press or done" with scenarios {
  with_menu((pat, repeat) => {
    mark_first_batch(pat, ["start", "finish"][..each(0..=2)])
    page = anonymous().get(repeat.receipt)
    expect_shown(page, ["<h2>Order this again</h2>", "Keep this page's link", "09:59 UTC now"])
    expect page.body.count("<input") == 3 and page.body.count(" required>") == 2
    expect page.body.contains(`<input type="hidden" name="form_id"`)
    expect page.header("cache-control") == "private"  // No cache hands one form_id to two people.

    form = load_repeat(repeat.receipt)
    expect form.quantity == "3000" and form.due == ""
  })
}

test "a form that's sent twice makes one job, but an edited or a fresh one makes another"
    with scenarios {
  with_menu((pat, repeat) => {
    second = expect_job(repeat.send(), 2)
    _ = expect_job(repeat.send(), 2)
    _ = expect_job(Repeat { ..repeat, quantity: "1600" }.send(), 3)
    _ = expect_job(filled_in(repeat.receipt).send(), 4)

    // A repeat can be ordered again.
    form = load_repeat(second)
    expect form.quantity == "1500" and form.due == ""
    receipt = expect_job(Repeat { ..form, due: repeat.due }.send(), 5)
    expect_in_sheet(pat, ",5,ann@example.com,menu.pdf,1500,30,")
    expect pat.get("{receipt}/artwork").body == menu.artwork

    _ = expect_job(Repeat { ..repeat, due: "2035-06-15T12:01" }.send(), 6)
    for number in [7, 8] {
      _ = expect_job(Repeat { ..repeat, form_id: "" }.send(), number)
    }
  })
}

test "a finished job is ordered again, as a job of its own" with scenarios {
  with_menu((pat, repeat) => {
    first_mail = checkpoint()
    mark_first_batch(pat, ["start", "finish"])
    expect becomes_true(1s, () => first_mail.outgoing_calls("MAIL").size == 1)

    since = checkpoint()
    receipt = expect_job(repeat.send(), 2)
    expect_shown(anonymous().get(receipt), [
      "in the queue", "gloss-170", "folding", "1,500", "2035-06-15 12:00",
    ])

    expect_shown(anonymous().get(repeat.receipt), ["job is done", "3,000", "2035-06-08 17:00"])
    download = pat.get("{receipt}/artwork")
    expect download.body == menu.artwork
    expect download.header("content-disposition").contains("job-2-menu.pdf")

    mark_first_batch(pat, ["start"])
    wait(5s)
    expect since.outgoing_calls("MAIL").is_empty()
    mark_first_batch(pat, ["finish"])
    wait(5s)
    expect since.outgoing_calls("MAIL").size == 1
    expect since.outgoing_calls("MAIL ann@example.com")[0].contains("job 2")
  })
}

test "a repeat is batched with its waiting job" with scenarios {
  with_menu((pat, repeat) => {
    _ = expect_job(repeat.send(), 2)
    page = pat.get("/queue")
    expect shown_batches(page).map(batch => batch.jobs) == ["1 2"]
    expect page.contains("2035-06-01 10:00 to 2035-06-01 11:45")
  })
}

test "a repeat doesn't join its job on the press" with scenarios {
  with_menu((pat, repeat) => {
    mark_first_batch(pat, ["start"])
    expect anonymous().get(expect_job(repeat.send(), 2)).contains("in the queue")
    expect anonymous().get(repeat.receipt).contains("on the press")

    page = pat.get("/queue")
    expect shown_batches(page).map(batch => batch.jobs) == ["1", "2"]
    expect page.contains("to 2035-06-01 11:15, beginning with a changeover")
    expect page.contains("2035-06-01 11:15 to 2035-06-01 11:45, with no changeover")
  })
}

test "a bad repeat is refused, says why, and uses no number" with scenarios {
  with_menu((pat, repeat) => {
    for quantity in ["0", "1000001", "1,500", ""] {
      expect_refused(Repeat { ..repeat, quantity }.send(), 400, "quantity: ")
    }

    for due in ["2035-05-31T10:00", "2035-06-01T09:59:59", "2035-06-15", ""] {
      expect_refused(Repeat { ..repeat, due }.send(), 400, "due: ")
    }

    expect_refused(Repeat { ..repeat, form_id: "f".repeat(101) }.send(), 400, "form_id: ")
    expect_refused(repeat.send_body("due={repeat.due}"), 400, "quantity: is needed")
    expect_refused(repeat.send_body("quantity=1500"), 400, "due: is needed")
    expect_refused(repeat.send_body("{repeat.body()}&quantity=1"), 400, "quantity")

    made_up = Repeat { ..repeat, receipt: "/jobs/made-up" }
    for body in [repeat.body(), "", "quantity=1&quantity=2"] {
      reply = made_up.send_body(body)
      expect reply.status() == 404 and reply.contains("no job at this link")
    }

    expect stored_rows("jobs").size == 1
    receipt = expect_job(repeat.send(), 2)
    form = filled_in(receipt)
    expect pat.post("{receipt}/remove", "", :form).status() == 303
    expect form.send().status() == 404
  })
}

test "an upload and a repeat get one refusal at a time, in the same order" with scenarios {
  with_menu((_, repeat) => {
    gone_by = "2035-05-31T10:00"
    var upload = Upload {
      ..menu,
      stock: "vellum",
      quantity: "0",
      artwork: "x".repeat(1_001),
      due: gone_by,
    }

    expect_refused(upload.send(), 400, "stock: ")
    upload.stock = menu.stock
    expect_refused(upload.send(), 400, "quantity: ")
    upload.quantity = menu.quantity
    expect_refused(upload.send(), 413, "artwork: ")
    upload.artwork = menu.artwork
    expect_refused(upload.send(), 400, "due: ")

    var again = Repeat { ..repeat, quantity: "0", due: gone_by }
    restart_with(Settings { ..no_gloss, max_artwork_bytes: "1" })
    expect_refused(again.send(), 400, "stock: ")
    restart_with(Settings { ..usual, max_artwork_bytes: "1" })
    expect_refused(again.send(), 400, "quantity: ")
    again.quantity = repeat.quantity
    expect_refused(again.send(), 413, "artwork: ")
    restart_with(usual)
    expect_refused(again.send(), 400, "due: ")

    _ = expect_job(repeat.send(), 2)
  })
}

test "a repeat's quantity and due time are read as an upload's are" with scenarios {
  with_menu((_, repeat) => {
    for (quantity, due) in [
      (" 1 ", " 2035-06-01T10:00 "),
      ("1000000", "2035-06-15T12:00:59+02:00"),
      ("+07", "9999-12-31T23:59"),
    ] {
      details = [Upload { ..menu, quantity, due }.send(), Repeat { ..repeat, quantity, due }.send()]
        .map(
          reply => Text(anonymous().get(reply.header("location")).body.cut_text("<dl>").1 else "")
        )
        .map(rest => Text(rest.cut_text("</dl>").0))
      expect details[0].contains("gloss-170") and details[1] == details[0]
    }
  })
}

test "a repeat is planned at today's rate, and keeps it if the stock is then dropped"
    with scenarios {
  with_menu((pat, repeat) => {
    mark_first_batch(pat, ["start", "finish"])
    restart_with(slower_gloss)
    _ = expect_job(repeat.send(), 2)
    expect_in_sheet(pat, ",1,ann@example.com,menu.pdf,3000,60,")
    expect_in_sheet(pat, ",2,ann@example.com,menu.pdf,1500,60,")

    restart_with(no_gloss)
    expect_in_sheet(pat, ",2,ann@example.com,menu.pdf,1500,60,")
  })
}

test "a repeat is refused if its stock has been dropped, or its artwork is now too large"
    with scenarios {
  with_menu((_, repeat) => {
    restart_with(no_gloss)
    expect_refused(repeat.send(), 400, "stock: isn't one that the shop has")
    restart_with(Settings { ..usual, max_artwork_bytes: "{menu.artwork.size - 1}" })
    expect_refused(repeat.send(), 413, "artwork: is over")

    restart_with(Settings { ..usual, max_artwork_bytes: "{menu.artwork.size}" })
    _ = expect_job(repeat.send(), 2)
  })
}

test "a repeat is refused while its artwork's file is missing" with scenarios {
  with_menu((pat, repeat) => {
    send_sigterm()
    file = lose_artwork(menu.artwork)
    start([])

    rows = stored_rows()
    reply = repeat.send()
    expect reply.status() == 503 and reply.contains("can't find the artwork")
    expect reply.body.contains(`<a href="/">`)
    expect stored_rows() == rows
    expect shown_batches(pat.get("/queue")).map(batch => batch.jobs) == ["1"]
    expect_refused(Repeat { ..repeat, quantity: "0" }.send(), 400, "quantity: ")

    file.put_back()
    expect pat.get("{expect_job(repeat.send(), 2)}/artwork").body == menu.artwork
  })
}

test "a repeat needs its own job's file, though another job has the same bytes" with scenarios {
  with_menu((pat, repeat) => {
    // Job 1's file can only be told from job 2's before there are two.
    file = lose_artwork(menu.artwork)
    file.put_back()
    twin = expect_job(menu.send(), 2)

    remove_file(file.path)
    expect repeat.send().status() == 503
    expect pat.get("{expect_job(filled_in(twin).send(), 3)}/artwork").body == menu.artwork

    write_file(file.path, "")
    expect repeat.send().status() == 503
  })
}

test "missing artwork only stops a repeat that would otherwise make a job" with scenarios {
  with_menu((_, repeat) => {
    _ = expect_job(repeat.send(), 2)
    _ = lose_artwork(menu.artwork)
    _ = expect_job(repeat.send(), 2)
    expect_refused(Repeat { ..repeat, due: "2035-05-31T10:00" }.send(), 400, "due: has already")
    restart_with(Settings { ..usual, max_artwork_bytes: "1" })
    expect_refused(filled_in(repeat.receipt).send(), 413, "artwork: is over")
  })
}

test "fields that try to change a repeat's other details are ignored" with scenarios {
  with_menu((pat, repeat) => {
    others = "email=bob@example.com&stock=card-350&finishing=binding"
    receipt = expect_job(repeat.send_body("{repeat.body()}&{others}"), 2)
    expect_shown(anonymous().get(receipt), ["gloss-170", "folding"])
    expect_in_sheet(pat, ",2,ann@example.com,menu.pdf,")

    form = multipart.encode([
      :file("artwork", "other.pdf", "application/pdf", "other artwork"),
      :field("quantity", repeat.quantity),
      :field("due", repeat.due),
      :field("form_id", "multipart"),
    ])

    reply = anonymous()
      .with_header("content-type", form.content_type)
      .call_with_bytes("POST", "{repeat.receipt}/again", form.body)
    expect pat.get("{expect_job(reply, 3)}/artwork").body == menu.artwork
  })
}

test "repeats and uploads share an address's tries" with scenarios {
  with_menu((_, repeat) => {
    start([])  // A restart forgets the menu's own upload.
    for _ in 0..119 {
      expect Upload { ..menu, quantity: "0" }.send().status() == 400
    }

    _ = expect_job(repeat.send(), 2)
    expect menu.send().status() == 429
    expect_refused(repeat.send(), 429, "")
    expect stored_rows("jobs").size == 2
  })
}

test "the artwork is kept until the last job that has it is removed" with scenarios {
  with_menu((pat, repeat) => {
    receipts = [repeat.receipt, expect_job(repeat.send(), 2)]
    gone = each(0, 1)
    expect pat.post("{receipts[gone]}/remove", "", :form).status() == 303
    wait(1m)
    power_loss()
    start([])
    wait(1m)
    expect pat.get("{receipts[1 - gone]}/artwork").body == menu.artwork

    expect pat.post("{receipts[1 - gone]}/remove", "", :form).status() == 303
    expect becomes_true(1m, () => count_files_containing(menu.artwork) == 0)
  })
}

test "a repeat keeps its artwork when its original expires" with scenarios {
  with_menu((pat, repeat) => {
    restart_with(Settings { ..usual, keep_finished_days: "1" })
    mark_first_batch(pat, ["start", "finish"])
    receipt = expect_job(repeat.send(), 2)
    move_clock(26h)
    wait(1m)
    expect repeat.send().status() == 404
    expect pat.get("{receipt}/artwork").body == menu.artwork
  })
}

test "a repeat that races its job's removal has the artwork, or gets 404" with scenarios {
  with_menu((pat, repeat) => {
    replies = simulate(only: [], () => tasks.map_index(2, i => {
      if i == 0 { repeat.send() } else { pat.post("{repeat.receipt}/remove", "", :form) }
    }))

    expect replies[1].status() == 303
    wait(1m)
    if replies[0].status() == 404 {
      expect stored_rows("jobs").is_empty() and count_files_containing(menu.artwork) == 0
    } else {
      expect pat.get("{expect_job(replies[0], 2)}/artwork").body == menu.artwork
    }
  })
}

test "a repeat that's sent twice at once makes one job" with scenarios {
  with_menu((_, repeat) => {
    replies = simulate(only: [], () => tasks.map_index(2, _ => repeat.send()))
    for reply in replies { _ = expect_job(reply, 2) }
    expect stored_rows("jobs").size == 2
  })
}

test "a resent repeat leads to its job, at a new rate and after its due time" with scenarios {
  with_menu((_, repeat) => {
    _ = expect_job(repeat.send(), 2)
    restart_with(slower_gloss)
    move_clock(24h * 15)
    _ = expect_job(repeat.send(), 2)
    expect_refused(filled_in(repeat.receipt).send(), 400, "due: has already gone by")
  })
}

test "a resent repeat is new once its own job is removed, and gets 404 once the original is"
    with scenarios {
  with_menu((pat, repeat) => {
    expect pat.post("{expect_job(repeat.send(), 2)}/remove", "", :form).status() == 303
    _ = expect_job(repeat.send(), 3)
    expect pat.post("{repeat.receipt}/remove", "", :form).status() == 303
    expect repeat.send().status() == 404
  })
}

test "a repeat's form_id matches no upload, and no repeat of another job" with scenarios {
  with_menu((pat, repeat) => {
    _ = expect_job(repeat.send(), 2)

    // This guess at the address and the artwork is right, but the reply doesn't show that.
    guess = Upload { ..menu, quantity: repeat.quantity, due: repeat.due, form_id: repeat.form_id }
    twin = expect_job(Upload { ..guess, file_name: "twin.pdf" }.send(), 3)
    _ = expect_job(Repeat { ..repeat, receipt: twin }.send(), 4)
    expect_in_sheet(pat, ",4,ann@example.com,twin.pdf,")

    _ = expect_job(repeat.send(), 2)
    _ = expect_job(guess.send(), 3)
  })
}

test "whatever fails, an accepted repeat is kept, and a retry doesn't add it twice" with scenarios {
  set_time_limit(120s)
  with_menu((_, repeat) => {
    reply = simulate(() => repeat.send())
    if reply.end is :status(303) { _ = expect_job(reply, 2) }
    receipt = expect_job(repeat.send(), 2)

    power_loss()
    start([])
    expect stored_rows("jobs").size == 2
    expect operator().get("{receipt}/artwork").body == menu.artwork
  })
}
