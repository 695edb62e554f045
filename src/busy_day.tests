// A day with little time to spare, on the real server with the supplied settings.
import server/scenarios { TestClient }
import ./scenes {
  Upload, friday, mark_first_batch, order, set_clock, shown_batches, shown_plan, supplied_settings,
  with_friday,
}

// Each of these takes five minutes.
const gloss = Upload { stock: "gloss-170", quantity: "250" }
const matte = Upload { stock: "matte-250", quantity: "150" }
const card = Upload { stock: "card-350", quantity: "50" }

// Goes round the nine setups three times, and returns the receipts' paths.
fn order_27_jobs() -> List<Text> {
  var receipts = List<Text>()
  for _ in 0..3 {
    for form in [gloss, matte, card] {
      for finishing in ["lamination", "folding", "binding"] {
        reply = Upload { ..form, finishing, due: "{friday}T14:00" }.send()
        receipts.push(reply.header("location"))
      }
    }
  }

  receipts
}

// Starts the next batch, and finishes it at that time.
fn work_until(pat: TestClient, time: Str) {
  mark_first_batch(pat, ["start"])
  set_clock(time)
  mark_first_batch(pat, ["finish"])
}

test "27 small jobs are all on time in nine batches, and working them keeps to that plan"
    with scenarios {
  with_friday(supplied_settings, pat => {
    _ = order_27_jobs()
    times = [
      "09:00", "09:30", "10:00", "10:30", "11:00", "11:30", "12:00", "12:30", "13:00", "13:30",
    ]
    plan = List.filled_by(9, at => "*{at + 1} {at + 10} {at + 19}: {times[at]} to {times[at + 1]}")
    expect shown_plan(pat) == plan
    expect pat.get("/queue").contains("with 9 changeovers")

    for done in 1..=9 {
      work_until(pat, "{friday} {times[done]}")
      expect shown_plan(pat) == plan[done..]
    }
  })
}

test "removing one of the 27 makes none of the others late" with scenarios {
  with_friday(supplied_settings, pat => {
    expect pat.post("{order_27_jobs()[9]}/remove", "", :form).status() == 303
    expect pat.get("/queue").contains("26 jobs")
    expect not shown_batches(pat.get("/queue")).any(batch => batch.is_late)
  })
}

test "the 13 that had their margin in plain order are on time after an overrun of that long"
    with scenarios {
  with_friday(supplied_settings, pat => {
    _ = order_27_jobs()
    var on_time = copy shown_batches(pat.get("/queue"))[0].jobs
    work_until(pat, "{friday} 10:00")
    while shown_batches(pat.get("/queue")).first() is some(batch)
        and batch.ends <= "{friday} 14:00" {
      on_time.add(" {batch.jobs}")
      work_until(pat, batch.ends)
    }

    for number in 1..=13 { expect on_time.split(' ').has("{number}") }
  })
}

test "no job goes ahead of one that would lose its margin and be later than in plain order"
    with scenarios {
  with_friday(supplied_settings, pat => {
    for form in [gloss, matte, gloss, matte] {
      expect Upload { ..form, due: "{friday}T10:10" }.send().status() == 303
    }

    expect shown_plan(pat) == [
      "*1: 09:00 to 09:20",
      "*2: 09:20 to 09:40",
      "*3: 09:40 to 10:00",
      "*4: 10:00 to 10:20, late",
    ]
  })
}

// Job 4 is inside its margin, so it can only be passed by what the batch has saved it.
test "a job goes ahead of one that then ends just when it would in plain order, but no later"
    with scenarios {
  with_friday(supplied_settings, pat => {
    quantity = each("750", "800")
    for form in [gloss, matte, gloss, card, Upload { ..gloss, quantity }] {
      expect Upload { ..form, due: "{friday}T10:40" }.send().status() == 303
    }

    expect shown_plan(pat)
      == if quantity == "750" {
        ["*1 3 5: 09:00 to 09:40", "*2: 09:40 to 10:00", "*4: 10:00 to 10:20"]
      } else {
        ["*1 3: 09:00 to 09:25", "*2: 09:25 to 09:45", "*4: 09:45 to 10:05", "*5: 10:05 to 10:36"]
      }
  })
}
