// What the pages for refusals say, on the real server.
import server/scenarios { Reply, anonymous, move_clock, served_routes, start, wait }
import ./scenes { Repeat, Upload, mark_first_batch, operator, with_server }

// The answers to a browser that opens a receipt, and sends its form.
fn visit(receipt: Str) -> List<Reply> {
  var browser = anonymous().with_cookies()
  [browser.get(receipt), browser.post("{receipt}/again", Repeat { receipt }.body())]
}

test "a removed job's link says to ask the shop, and not to try again" with scenarios {
  with_server(() => {
    receipt = Upload {}.send().header("location")
    expect operator().post("{receipt}/remove", "", :form).status() == 303

    pages = visit(receipt) + visit("/jobs/never-was")
    for page in pages { expect page.status() == 404 and page.body == pages[0].body }
    for words in [
      "no job at this link",
      "may have removed it",
      "once it was finished",
      "ask the shop",
    ] {
      expect pages[0].contains(words)
    }

    expect pages[0].body.contains(`<a href="/">`) and not pages[0].contains("try again")
  })
}

test "a link with no job has the same page, however that came about" with scenarios {
  with_server(() => {
    (pat, receipt) = (operator(), Upload {}.send().header("location"))
    mistyped = [
      receipt[..receipt.size - 1],
      receipt + "0",
      receipt + ".",
      receipt + "/x",
      "/jobs/1",
    ]

    var pages = mistyped.flat_map(link => visit(link))
    for link in [receipt + "/", "/jobs/"] { pages.push(anonymous().get(link)) }

    mark_first_batch(pat, ["start", "finish"])
    start(["SHOP=later-shop.json"])
    move_clock(50h)
    wait(5s)
    pages.extend(visit(receipt))

    for page in pages { expect page.status() == 404 and page.body == pages[0].body }
    expect pages[0].contains("no job at this link")
  })
}

// This finds each route by itself, including any that's added later.
test "no page for something that isn't there says to try again" with scenarios {
  with_server(() => {
    client = if each(false, true) { operator() } else { anonymous() }
    var missing = 0
    for (method, pattern) in served_routes() + [("GET", "/:id")] {
      if not pattern.contains(":id") { continue }
      page = client.call(method, pattern.replace(":id", "never-was"), "", :form)
      if page.status() != 404 { continue }
      missing += 1
      expect not page.contains("try again")
    }

    expect missing >= 3
  })
}

test "another site's page can't remove a job, and is told why" with scenarios {
  with_server(() => {
    receipt = Upload {}.send().header("location")
    forged = operator().with_header("origin", "https://elsewhere.example")
    page = forged.post("{receipt}/remove", "", :form)
    expect page.status() == 403 and page.contains("came from another site's page")
    expect anonymous().get(receipt).contains("in the queue")
  })
}

test "staff aren't told to ask the shop for the artwork of a job that never was" with scenarios {
  with_server(() => {
    page = operator().get("/jobs/never-was/artwork")
    expect page.status() == 404
    expect not page.contains("ask the shop") and not page.contains("try again")

    for_guest = anonymous().get("/jobs/never-was/artwork")
    expect for_guest.status() == 401 and for_guest.body.contains(`action="/login"`)
  })
}

test "a wrong name and a wrong password get the same page, in words" with scenarios {
  with_server(() => {
    var browser = anonymous().with_cookies()
    pages = ["pat", "kim"].map(name => browser.post("/login", "name={name}&password=a+wrong+guess"))
    for page in pages { expect page.status() == 401 and page.body == pages[0].body }
    expect pages[0].contains("name or password is wrong") and not pages[0].contains("bad_password")
    expect pages[0].body.contains(`action="/login"`)
  })
}

test "a wrong current password is said to be wrong" with scenarios {
  with_server(() => {
    page = operator().post("/password", "password=a+wrong+guess&new_password=toner+and+glue", :form)
    expect page.status() == 403 and page.contains("current password is wrong")
    expect not page.contains("bad_password")
  })
}

test "the 121st upload in an hour is told to try again later" with scenarios {
  with_server(() => {
    for _ in 0..120 { expect Upload { quantity: "0" }.send().status() == 400 }
    page = Upload {}.send()
    expect page.status() == 429 and page.header("retry-after").to_int() is not none
    expect page.contains("too many tries") and page.contains("try again later")
    expect not page.contains("too_many")
  })
}

// A code, or the name of something in the program, has an underscore or stands alone.
fn is_plain(words: Str) -> Bool { not words.contains("_") and words.contains(" ") }

const odd_forms = [
  "",
  "name=pat",
  "password=wrong",
  "name=&password=",
  "name=%ff&password=%ff&quantity=%ff",
  "name=pat&password=wrong&new_password=toner+and+glue",
  "password=ink+and+paper&new_password=short",
  "quantity=1&quantity=2",
]

const odd_headers = [
  ("accept", "text/html"),
  ("origin", "https://elsewhere.example"),
  ("content-type", "multipart/form-data; boundary=edge"),
  ("idempotency-key", "the same for every request"),
  ("stet-owner", "someone else"),
  ("if-match", `"another version"`),
]

// This finds each route by itself, including any that's added later.
test "every route gives its reason in plain words, whatever is wrong" with scenarios {
  set_time_limit(120s)
  with_server(() => {
    id = Text(Upload {}.send().header("location").trim_prefix("/jobs/"))
    (is_staff, (header, value)) = (each(false, true), each(odd_headers))
    for (method, pattern) in served_routes() {
      client = (if is_staff { operator() } else { anonymous() }).with_header(header, value)
      for path in [pattern.replace(":id", "never-was"), pattern.replace(":id", id) + "?day=never"] {
        for form in odd_forms {
          page = client.call(method, path, form, :form)
          if page.status() < 400 { continue }
          expect is_plain((page.body.cut_text("<p>").1 else "").cut_text("</p>").0)
        }
      }
    }
  })
}

// That can't reach every one of the library's refusals.
test "a refusal that only has a code is put into words" {
  (status, kind) = (each(u16(400), 401, 403, 409, 412, 429, 503, 507), each(error.ServerKind.all))
  failure = error.new(status, code: "{kind}")
  expect is_plain(reason(failure)) and is_plain(reason(error.with_field(failure, "name")))
}
