// Opening hours, on the real server with the supplied rates.
import time
import server/scenarios { TestClient, anonymous, becomes_true, checkpoint, move_clock, start }
import ./scenes {
  Settings, mark_first_batch, operator, order, order_hour_jobs, refusal_of_settings, restart_with,
  set_clock, set_up_for_gloss, shown_plan, weekdays, with_server,
}

// The settings

fn expect_refused(settings: Settings, words: Str) {
  expect refusal_of_settings(settings) is some(why) and why.contains(words)
}

fn expect_accepted(settings: Settings) {
  restart_with(settings)
  expect operator().get("/queue").status() == 200
}

test "the server doesn't start with bad opening hours, and names the setting" with scenarios {
  with_server(() => {
    for bad in [
      `{"mon":["17:00-09:00"]}`,
      `{"mon":["09:00-09:00"]}`,
      `{"mon":["9-17"]}`,
      `{"mon":["09:00-24:01"]}`,
      `{"mon":["09:00-13:00","12:00-17:00"]}`,
      `{"mon":["12:59-17:00","18:00-19:00","09:00-13:00"]}`,
      `{"mon":["09:00-17:00","09:00-17:00"]}`,
      `{"monday":["09:00-17:00"]}`,
      `{"mon":["09:00-17:00"],"monday":[]}`,
      `{"mon":"09:00-17:00"}`,
      `{"mon":["09:00-17:00"],"tue":null}`,
      `[]`,
      `{}`,
      `{"mon":[]}`,
    ] {
      expect_refused(Settings { opening_hours: bad }, "opening_hours")
    }

    for good in [
      `{"mon":["09:00-09:01"]}`,
      `{"sun":["12:00-24:00","00:00-12:00"],"sat":[],"mon":["00:00-13:00"]}`,
    ] {
      expect_accepted(Settings { opening_hours: good })
    }
  })
}

// The JSON reader refuses any repeated name, and gives its place in the file.
test "the server doesn't start with a day that's given twice" with scenarios {
  with_server(() => {
    twice = `{"mon":["09:00-12:00"],"mon":["13:00-17:00"]}`
    expect_refused(Settings { opening_hours: twice }, "appears twice")
  })
}

test "a span has two times of day, each with four digits" {
  bad = each("", "09:00", "9:00-17:00", "+9:00-17:00", "09:60-17:00", "24:00-24:00", "09.00-17.00")
  expect parse_span(:mon, bad) is none
  expect parse_span(:mon, each("09:00-17:00-18:00", "09:00 - 17:00", "é:00-17:00")) is none
}

test "a span reads back as it's written" (span: Span) {
  expect parse_span(span.day, span.hours()) == span
}

fn dates(count: Int) -> Text {
  texts = List.filled_by(count, at => "\"{time.Date.from_day_number(20_000 + at)}\"")
  "[{texts.join(",")}]"
}

test "the server only starts with up to 1,000 real dates as closed days" with scenarios {
  with_server(() => {
    for bad in [`["2035-02-30"]`, `["2035-6-4"]`, `"2035-06-04"`, `[20350604]`] {
      expect_refused(Settings { closed_days: bad }, "closed_days")
    }

    expect_refused(Settings { closed_days: dates(1_001) }, "closed_days")
    expect_accepted(Settings { closed_days: dates(1_000) })
    expect_accepted(Settings {
      closed_days: `["9999-12-31","0000-01-01","2035-06-04","2035-06-04"]`,
    })

    expect_accepted(Settings { closed_days: "[]" })
  })
}

// Planning. Every job is folded, and times are in 2035, whose June begins on a Friday.

const on_weekdays = Settings { opening_hours: weekdays }

// The press is set up for gloss, and `utc` is as "06-01 15:00".
fn with_shop(settings: Settings, utc: Str, scene: fn(TestClient)) {
  with_server(() => {
    restart_with(settings)
    set_up_for_gloss(operator())
    set_clock("2035-{utc}")
    scene(operator())
  })
}

// Shows each row's job, and whether it's late.
fn sheet(pat: TestClient, day: Str) -> List<Text> {
  rows = pat.get("/schedule.csv?day=2035-{day}").body.replace("\"", "")
  expect rows.contains("batch,status,")
  rows.lines()[1..].map(row => {
    cells = row.split(',').list()
    if cells[13] == "yes" { "{cells[7]}, late" } else { Text(cells[7]) }
  })
}

test "a job that's due on Monday morning isn't planned for the weekend" with scenarios {
  with_shop(on_weekdays, "06-01 15:00", pat => {
    order_hour_jobs(10)
    order(200, "card-350", "2035-06-04T09:30")
    expect shown_plan(pat) == [
      "2: 15:00 to 16:00",
      "*12: 16:00 to 16:35",
      "*3: 16:35 to 06-04 09:50, pauses",
      "4 5 6 7 8 9 10: 06-04 09:50 to 06-04 16:50",
      "11: 06-04 16:50 to 06-05 09:50, pauses",
    ]

    restart_with(Settings {})
    expect shown_plan(pat)
      == ["2 3 4 5 6 7 8 9 10 11: 15:00 to 06-02 01:00", "*12: 06-02 01:00 to 06-02 01:35"]
  })
}

test "a closing cuts a batch, but spans that touch have none between them" with scenarios {
  with_lunch = Settings {
    opening_hours: `{"fri":["09:00-12:30","13:00-17:00"]}`,
    max_batch_minutes: "120",
  }

  with_shop(with_lunch, "06-01 11:00", pat => {
    order_hour_jobs(4)
    expect shown_plan(pat)
      == ["2: 11:00 to 12:00", "3: 12:00 to 13:30, pauses", "4 5: 13:30 to 15:30"]

    restart_with(Settings { ..with_lunch, opening_hours: `{"fri":["12:30-17:00","09:00-12:30"]}` })
    expect shown_plan(pat) == ["2 3: 11:00 to 13:00", "4 5: 13:00 to 15:00"]

    restart_with(Settings { opening_hours: `{"fri":["22:00-24:00"],"sat":["00:00-06:00"]}` })
    expect shown_plan(pat) == ["2 3 4 5: 22:00 to 06-02 02:00"]
  })
}

test "the margin counts open minutes" with scenarios {
  with_shop(Settings { ..on_weekdays, margin_minutes: "60" }, "06-01 15:00", pat => {
    order_hour_jobs(1)
    order(500, "gloss-170", "2035-06-04T09:10")
    expect shown_plan(pat) == ["3 2: 15:00 to 16:10"]

    restart_with(Settings { ..on_weekdays, margin_minutes: "61" })
    expect shown_plan(pat) == ["3: 15:00 to 15:10", "2: 15:10 to 16:10"]
  })
}

test "jobs that are due while the shop is closed keep their order, and can be late" with scenarios {
  with_shop(on_weekdays, "06-01 16:00", pat => {
    for due in ["2035-06-03T12:00", "2035-06-02T12:00"] { order(3_000, "gloss-170", due) }
    expect shown_plan(pat) == ["3: 16:00 to 17:00", "2: 06-04 09:00 to 06-04 10:00, late"]
    expect sheet(pat, "06-01") == ["3"] and sheet(pat, "06-04") == ["2, late"]
  })
}

const monday = `["2035-06-04"]`

test "a waiting batch isn't in the spreadsheet of a day that it's paused for" with scenarios {
  with_shop(Settings { ..on_weekdays, closed_days: monday }, "06-01 16:30", pat => {
    order_hour_jobs(1)
    expect shown_plan(pat) == ["2: 16:30 to 06-05 09:30, pauses"]
    for day in ["06-01", "06-05"] { expect sheet(pat, day) == ["2"] }
    for day in ["05-31", "06-02", "06-03", "06-04", "06-06"] { expect sheet(pat, day).is_empty() }

    // Once it has started, it's in them all.
    mark_first_batch(pat, ["start"])
    for day in ["06-01", "06-02", "06-03", "06-04", "06-05"] { expect sheet(pat, day) == ["2"] }
  })
}

test "a shop with no opening hours is closed for just its closed days" with scenarios {
  with_shop(Settings { closed_days: monday }, "06-03 23:30", pat => {
    order_hour_jobs(1)
    expect shown_plan(pat) == ["2: 06-03 23:30 to 06-05 00:30, pauses"]
    expect ["06-03", "06-04", "06-05"].map(day => sheet(pat, day).size) == [1, 0, 1]
  })
}

fn closed_notice(pat: TestClient) -> Text? {
  (try pat.get("/queue").body.cut_text("The shop is closed. ").1).cut('<').0
}

test "the queue page says when the shop opens, from its closing until then" with scenarios {
  with_shop(on_weekdays, "06-01 17:00", pat => {
    expect closed_notice(pat) is none
    move_clock(30s)
    expect closed_notice(pat) == "It opens on Monday, 2035-06-04 09:00."
    set_clock("2035-06-04 09:00")
    expect closed_notice(pat) == "It opens on Monday, 2035-06-04 09:00."
    move_clock(30s)
    expect closed_notice(pat) is none

    restart_with(Settings { closed_days: monday })
    expect closed_notice(pat) == "It opens on Tuesday, 2035-06-05 00:00."
    restart_with(Settings {})
    expect closed_notice(pat) is none
  })
}

test "a batch can be run in overtime, but no plan counts on that" with scenarios {
  with_shop(on_weekdays, "06-02 10:01", pat => {
    expect closed_notice(pat) == "It opens on Monday, 2035-06-04 09:00."
    order_hour_jobs(1)
    order(250, "card-350")
    expect shown_plan(pat) == ["2: 06-04 09:00 to 06-04 10:00", "*3: 06-04 10:00 to 06-04 10:40"]

    mark_first_batch(pat, ["start"])
    expect shown_plan(pat) == ["2: 06-02 10:00 to 06-04 10:00", "*3: 06-04 10:00 to 06-04 10:40"]
    restart_with(Settings { ..on_weekdays, closed_days: monday })
    expect shown_plan(pat) == ["2: 06-02 10:00 to 06-04 10:00", "*3: 06-05 09:00 to 06-05 09:40"]

    set_clock("2035-06-02 11:01")
    since = checkpoint()
    mark_first_batch(pat, ["finish"])
    expect becomes_true(1s, () => since.outgoing_calls("MAIL").any(mail => mail.contains("job 2")))
    expect sheet(pat, "06-02") == ["2"] and sheet(pat, "06-04").is_empty()
    expect shown_plan(pat) == ["*3: 06-05 09:00 to 06-05 09:40"]
  })
}

const london = "TZ=GMT0BST,M3.5.0/1,M10.5.0"
const early_sundays = Settings { opening_hours: `{"sun":["00:00-04:00"]}` }

test "the shop opens by its own clock after that has gone forward" with scenarios {
  with_shop(on_weekdays, "03-23 16:30", pat => {
    start([london])
    order_hour_jobs(1)
    expect shown_plan(pat) == ["2: 03-23 16:30 to 03-26 09:30, pauses"]
  })
}

test "an hour that the clocks skip doesn't count" with scenarios {
  with_shop(early_sundays, "03-24 12:00", pat => {
    start([london])
    order(10_000, "gloss-170")
    expect shown_plan(pat) == ["2: 03-25 00:00 to 04-01 00:20, pauses"]
  })
}

test "an hour that the clocks repeat counts twice" with scenarios {
  with_shop(early_sundays, "10-27 12:00", pat => {
    start([london])
    order(15_000, "gloss-170", "2035-11-30T17:00")
    expect shown_plan(pat) == ["2: 10-28 00:00 to 10-28 04:00"]
  })
}

// It takes over a million years.
test "a batch that outlasts the calendar can be started, and has others behind it" with scenarios {
  with_server(() => {
    restart_with(Settings {
      copies_per_hour: `{"vellum":1}`,
      opening_hours: `{"tue":["09:00-09:01"]}`,
    })

    for _ in 0..2 { order(1_000_000, "vellum", "9999-12-31T12:00") }
    pat = operator()
    mark_first_batch(pat, ["start"])
    start([])
    expect shown_plan(pat) == [
      "*1: 2027-03-01 09:00 to after the year 9999, late",
      "2: after the year 9999 to after the year 9999, pauses, late",
    ]

    expect sheet(pat, "06-05") == ["1, late"]
  })
}

// The order form

fn on_form(before: Str, after: Str) -> List<Text> {
  parts = anonymous().get("/").body.split_text(before).list()
  parts[1..].map(part => part.cut_text(after).0.replace("</th><td>", ": "))
}

test "the form shows the week's hours, if they're set" with scenarios {
  with_shop(Settings { ..on_weekdays, closed_days: monday }, "06-01 16:30", _ => {
    expect on_form("<tr><th>", "</td>").count(row => row.ends_with("day: 09:00-17:00")) == 5
    expect on_form("<li>", "</li>") == ["2035-06-04"]

    restart_with(Settings {
      opening_hours: `{"sun":["00:00-24:00"],"tue":["13:00-17:00","09:00-12:30"]}`,
    })

    expect on_form("<h2>", "</h2>") == ["Opening hours"]
    expect on_form("<tr><th>", "</td>") == [
      "Monday: closed",
      "Tuesday: 09:00-12:30, 13:00-17:00",
      "Wednesday: closed",
      "Thursday: closed",
      "Friday: closed",
      "Saturday: closed",
      "Sunday: 00:00-24:00",
    ]

    restart_with(Settings {})
    expect on_form("<h2>", "</h2>").is_empty()
  })
}

test "the form shows each closed day from the shop's today until 60 days after it" with scenarios {
  closed = `["2035-08-01","2035-07-31","2035-06-02","2035-06-01","2035-05-31","2035-06-02"]`
  with_shop(Settings { closed_days: closed }, "06-01 16:30", _ => {
    expect on_form("<h2>", "</h2>") == ["Closed days"]
    expect on_form("<li>", "</li>") == ["2035-06-01", "2035-06-02", "2035-07-31"]

    start(["TZ=JST-9"])  // It's the next day there.
    expect on_form("<li>", "</li>") == ["2035-06-02", "2035-07-31", "2035-08-01"]
  })
}
