// The margin and the limit on a batch, on the real server with the supplied rates. Every job is
// folded, and minutes count from 09:01, when the first plan starts.
import server/scenarios { TestClient, move_clock }
import ./scenes {
  Settings, Upload, operator, refusal_of_settings, restart_with, shown_batches, with_server,
}

fn clock_time(minute: Int) -> Text {
  of_day = 9 * 60 + 1 + minute
  "2027-03-01 {(of_day / 60).zero_pad(2)}:{(of_day % 60).zero_pad(2)}"
}

// Without a due time, it's due in three weeks.
fn order(copies: Int, stock: Str, due_at: Int? = none) {
  due = due_at.map(minute => clock_time(minute).replace(" ", "T")) else "2027-03-22T09:00"
  expect Upload { stock, quantity: "{copies}", due }.send().status() == 303
}

fn order_hour_jobs(count: Int) {
  for _ in 0..count { order(3_000, "gloss-170") }
}

fn mark_first_batch(pat: TestClient, step: Str) {
  expect shown_batches(pat.get("/queue"))[0].mark(pat, step).status() == 303
}

// This uses up job number 1.
fn set_up_for_gloss(pat: TestClient) {
  order(1, "gloss-170")
  for step in ["start", "finish"] { mark_first_batch(pat, step) }
}

fn minute_at(text: Str) -> Int {
  for minute in 0..12 * 60 {
    if text.starts_with(clock_time(minute)) { return minute }
  }

  panic("the time is within twelve hours")
}

// Shows each batch's jobs, its start and its end, with a * for a changeover.
fn waiting(pat: TestClient) -> List<Text> {
  page = pat.get("/queue")
  sections = page.body.split_text(`<section id="batch-`).list()
  var shown = List<Text>()
  for at, batch in shown_batches(page) {
    if sections[at + 1].contains(`class="running"`) { continue }
    times = sections[at + 1].cut_text("<p>").1 else panic("a batch has its times")
    (starts, ends) = times.cut_text(" to ")
    mark = if times.contains("beginning with a changeover") { "*" } else { "" }
    shown.push("{mark}{batch.jobs}: {minute_at(starts)} to {minute_at(ends else "")}")
  }

  shown
}

fn is_any_late(pat: TestClient) -> Bool {
  on_page = pat.get("/queue").body.contains(">late<")
  rows = pat.get("/schedule.csv").body.replace("\"", "").lines().map(row => Text(row))
  expect rows.any(row => row.ends_with(",yes")) == on_page
  on_page
}

// Job 10 is the card.
fn order_hour_jobs_and_card(pat: TestClient) {
  set_up_for_gloss(pat)
  order_hour_jobs(8)
  order(250, "card-350", due_at: 460)
}

test "a wider margin lets less work go ahead of a job" with scenarios {
  with_server(() => {
    pat = operator()
    restart_with(Settings {})
    order_hour_jobs_and_card(pat)
    expect waiting(pat) == ["2 3 4 5 6 7 8: 0 to 420", "*10: 420 to 460", "*9: 460 to 535"]

    restart_with(Settings { margin_minutes: "60" })
    expect waiting(pat) == ["2 3 4 5 6 7: 0 to 360", "*10: 360 to 400", "*8 9: 400 to 535"]

    restart_with(Settings { margin_minutes: "61" })
    expect waiting(pat) == ["2 3 4 5 6: 0 to 300", "*10: 300 to 340", "*7 8 9: 340 to 535"]
  })
}

test "an overrun uses up the margin, and a job is only late after its real due time"
    with scenarios {
  with_server(() => {
    pat = operator()
    restart_with(Settings { margin_minutes: "60" })
    order_hour_jobs_and_card(pat)
    mark_first_batch(pat, "start")
    move_clock(390m)
    mark_first_batch(pat, "finish")
    expect waiting(pat)[0] == "*10: 390 to 430" and not is_any_late(pat)

    move_clock(30m)
    expect waiting(pat)[0] == "*10: 420 to 460" and not is_any_late(pat)
    move_clock(1m)
    expect is_any_late(pat)
  })
}

test "a batch is cut in two to keep its first job's margin" with scenarios {
  with_server(() => {
    pat = operator()
    restart_with(Settings { margin_minutes: "20" })
    set_up_for_gloss(pat)
    order_hour_jobs(1)
    order(500, "gloss-170", due_at: 90)
    expect waiting(pat) == ["3 2: 0 to 70"]

    restart_with(Settings { margin_minutes: "21" })
    expect waiting(pat) == ["3: 0 to 10", "2: 10 to 70"]
  })
}

test "the server only starts with a margin of 0 to 10,080 whole minutes" with scenarios {
  with_server(() => {
    for bad in ["-1", "1.5", "10081", `"30"`] {
      expect refusal_of_settings(Settings { margin_minutes: bad }) is not none
    }

    for good in ["0", "10080"] {
      restart_with(Settings { margin_minutes: good })
      expect operator().get("/queue").status() == 200
    }
  })
}

test "short batches leave room for an urgent job" with scenarios {
  with_server(() => {
    pat = operator()
    restart_with(Settings { margin_minutes: "30", max_batch_minutes: "120" })
    order_hour_jobs(10)
    expect waiting(pat) == [
      "*1: 0 to 75",
      "2 3: 75 to 195",
      "4 5: 195 to 315",
      "6 7: 315 to 435",
      "8 9: 435 to 555",
      "10: 555 to 615",
    ]

    mark_first_batch(pat, "start")
    order(50, "card-350", due_at: 180)
    expect waiting(pat)[0] == "*11: 75 to 95"
  })
}

test "a job that's longer than the limit is a batch by itself" with scenarios {
  with_server(() => {
    pat = operator()
    restart_with(Settings { max_batch_minutes: "120" })
    set_up_for_gloss(pat)
    for copies in [9_000, 500] { order(copies, "gloss-170") }
    expect waiting(pat) == ["2: 0 to 180", "3: 180 to 190"]
  })
}

test "new settings apply to waiting jobs, and leave a running batch alone" with scenarios {
  with_server(() => {
    pat = operator()
    restart_with(Settings {})
    order_hour_jobs(3)
    mark_first_batch(pat, "start")
    order_hour_jobs(3)
    expect waiting(pat) == ["4 5 6: 195 to 375"]

    restart_with(Settings { margin_minutes: "30", max_batch_minutes: "120" })
    expect shown_batches(pat.get("/queue"))[0].jobs == "1 2 3"
    expect waiting(pat) == ["4 5: 195 to 315", "6: 315 to 375"]
  })
}

test "the server only starts with a limit of 1 to 10,080 whole minutes" with scenarios {
  with_server(() => {
    for bad in ["0", "1.5", "10081"] {
      expect refusal_of_settings(Settings { max_batch_minutes: bad }) is not none
    }

    for good in ["1", "10080"] {
      restart_with(Settings { margin_minutes: "0", max_batch_minutes: good })
      expect operator().get("/queue").status() == 200
    }
  })
}
