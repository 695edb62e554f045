// The margin and the limit on a batch, on the real server with the supplied rates. Every job is
// folded, and the first plan starts at 09:00.
import server/scenarios { TestClient, move_clock }
import ./scenes {
  Settings, friday, mark_first_batch, operator, order, order_hour_jobs, refusal_of_settings,
  restart_with, set_up_for_gloss, shown_batches, shown_plan, with_friday, with_server,
}

fn is_any_late(pat: TestClient) -> Bool {
  on_page = pat.get("/queue").body.contains(">late<")
  rows = pat.get("/schedule.csv").body.replace("\"", "").lines().map(row => Text(row))
  expect rows.any(row => row.ends_with(",yes")) == on_page
  on_page
}

// Job 10 is the card.
fn order_hour_jobs_and_card(pat: TestClient) {
  set_up_for_gloss(pat)
  order_hour_jobs(8)
  order(250, "card-350", due: "{friday}T16:40")
}

test "a wider margin lets less work go ahead of a job" with scenarios {
  with_friday(Settings {}, pat => {
    order_hour_jobs_and_card(pat)
    expect shown_plan(pat)
      == ["2 3 4 5 6 7 8: 09:00 to 16:00", "*10: 16:00 to 16:40", "*9: 16:40 to 17:55"]

    restart_with(Settings { margin_minutes: "60" })
    expect shown_plan(pat)
      == ["2 3 4 5 6 7: 09:00 to 15:00", "*10: 15:00 to 15:40", "*8 9: 15:40 to 17:55"]

    restart_with(Settings { margin_minutes: "61" })
    expect shown_plan(pat)
      == ["2 3 4 5 6: 09:00 to 14:00", "*10: 14:00 to 14:40", "*7 8 9: 14:40 to 17:55"]
  })
}

test "an overrun uses up the margin, and a job is only late after its real due time"
    with scenarios {
  with_friday(Settings { margin_minutes: "60" }, pat => {
    order_hour_jobs_and_card(pat)
    mark_first_batch(pat, ["start"])
    move_clock(390m)
    mark_first_batch(pat, ["finish"])
    expect shown_plan(pat)[0] == "*10: 15:30 to 16:10" and not is_any_late(pat)

    move_clock(30m)
    expect shown_plan(pat)[0] == "*10: 16:00 to 16:40" and not is_any_late(pat)
    move_clock(1m)
    expect is_any_late(pat)
  })
}

test "a batch is cut in two to keep its first job's margin" with scenarios {
  with_friday(Settings { margin_minutes: "20" }, pat => {
    set_up_for_gloss(pat)
    order_hour_jobs(1)
    order(500, "gloss-170", due: "{friday}T10:30")
    expect shown_plan(pat) == ["3 2: 09:00 to 10:10"]

    restart_with(Settings { margin_minutes: "21" })
    expect shown_plan(pat) == ["3: 09:00 to 09:10", "2: 09:10 to 10:10"]
  })
}

test "the server only starts with a margin of 0 to 10,080 whole minutes" with scenarios {
  with_server(() => {
    for bad in ["-1", "1.5", "10081", `"30"`] {
      expect refusal_of_settings(Settings { margin_minutes: bad }) is not none
    }

    for good in ["0", "10080"] {
      restart_with(Settings { margin_minutes: good })
      expect operator().get("/queue").status() == 200
    }
  })
}

test "short batches leave room for an urgent job" with scenarios {
  with_friday(Settings { margin_minutes: "30", max_batch_minutes: "120" }, pat => {
    order_hour_jobs(10)
    expect shown_plan(pat) == [
      "*1: 09:00 to 10:15",
      "2 3: 10:15 to 12:15",
      "4 5: 12:15 to 14:15",
      "6 7: 14:15 to 16:15",
      "8 9: 16:15 to 18:15",
      "10: 18:15 to 19:15",
    ]

    mark_first_batch(pat, ["start"])
    order(50, "card-350", due: "{friday}T12:00")
    expect shown_plan(pat)[1] == "*11: 10:15 to 10:35"
  })
}

test "a job that's longer than the limit is a batch by itself" with scenarios {
  with_friday(Settings { max_batch_minutes: "120" }, pat => {
    set_up_for_gloss(pat)
    for copies in [9_000, 500] { order(copies, "gloss-170") }
    expect shown_plan(pat) == ["2: 09:00 to 12:00", "3: 12:00 to 12:10"]
  })
}

test "new settings apply to waiting jobs, and leave a running batch alone" with scenarios {
  with_friday(Settings {}, pat => {
    order_hour_jobs(3)
    mark_first_batch(pat, ["start"])
    order_hour_jobs(3)
    expect shown_plan(pat)[1..] == ["4 5 6: 12:15 to 15:15"]

    restart_with(Settings { margin_minutes: "30", max_batch_minutes: "120" })
    expect shown_batches(pat.get("/queue"))[0].jobs == "1 2 3"
    expect shown_plan(pat)[1..] == ["4 5: 12:15 to 14:15", "6: 14:15 to 15:15"]
  })
}

test "the server only starts with a limit of 1 to 10,080 whole minutes" with scenarios {
  with_server(() => {
    for bad in ["0", "1.5", "10081"] {
      expect refusal_of_settings(Settings { max_batch_minutes: bad }) is not none
    }

    for good in ["1", "10080"] {
      restart_with(Settings { margin_minutes: "0", max_batch_minutes: good })
      expect operator().get("/queue").status() == 200
    }
  })
}
