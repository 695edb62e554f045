// A day with little time to spare, on the real server with the supplied settings.
import server/scenarios { TestClient }
import ./scenes {
  Upload, operator, restart_with, set_clock, shown_batches, supplied_settings, with_server,
}

const friday = "2027-03-05"

// Each of these takes five minutes.
const gloss = Upload { stock: "gloss-170", quantity: "250" }
const matte = Upload { stock: "matte-250", quantity: "150" }
const card = Upload { stock: "card-350", quantity: "50" }

fn with_friday(scene: fn(TestClient)) {
  with_server(() => {
    restart_with(supplied_settings)
    set_clock("{friday} 09:00")
    scene(operator())
  })
}

// Goes round the nine setups three times, and returns the receipts' paths.
fn order_27_jobs() -> List<Text> {
  var receipts = List<Text>()
  for _ in 0..3 {
    for form in [gloss, matte, card] {
      for finishing in ["lamination", "folding", "binding"] {
        reply = Upload { ..form, finishing, due: "{friday}T14:00" }.send()
        receipts.push(reply.header("location"))
      }
    }
  }

  receipts
}

data Planned { jobs: Text, ends: Text, is_late: Bool = false }

fn planned(pat: TestClient) -> List<Planned> {
  page = pat.get("/queue")
  sections = page.body.split_text(`<section id="batch-`).list()
  batches = shown_batches(page)
  List.filled_by(batches.size, at => {
    ends = sections[at + 1].cut_text(" to {friday} ").1 else panic("the batch ends on Friday")
    Planned {
      jobs: batches[at].jobs,
      ends: ends[..5],
      is_late: sections[at + 1].contains(">late<"),
    }
  })
}

fn run_first_batch(pat: TestClient, until: Str) {
  batch = shown_batches(pat.get("/queue"))[0]
  expect batch.mark(pat, "start").status() == 303
  set_clock("{friday} {until}")
  expect batch.mark(pat, "finish").status() == 303
}

test "27 small jobs are all on time in nine batches, and working them keeps to that plan"
    with scenarios {
  with_friday(pat => {
    _ = order_27_jobs()
    ends = ["09:30", "10:00", "10:30", "11:00", "11:30", "12:00", "12:30", "13:00", "13:30"]
    plan = List.filled_by(9, at => Planned { jobs: "{at + 1} {at + 10} {at + 19}", ends: ends[at] })
    expect planned(pat) == plan
    expect pat.get("/queue").contains("with 9 changeovers")

    for at, batch in plan {
      run_first_batch(pat, until: batch.ends)
      expect planned(pat) == plan[at + 1..]
    }
  })
}

test "removing one of the 27 makes none of the others late" with scenarios {
  with_friday(pat => {
    expect pat.post("{order_27_jobs()[9]}/remove", "", :form).status() == 303
    expect pat.get("/queue").contains("26 jobs")
    expect not planned(pat).any(batch => batch.is_late)
  })
}

test "the 13 that had their margin in plain order are on time after an overrun of that long"
    with scenarios {
  with_friday(pat => {
    _ = order_27_jobs()
    var on_time = copy planned(pat)[0].jobs
    run_first_batch(pat, until: "10:00")
    while planned(pat).first() is some(batch) and batch.ends <= "14:00" {
      on_time.add(" {batch.jobs}")
      run_first_batch(pat, until: batch.ends)
    }

    for number in 1..=13 { expect on_time.split(' ').has("{number}") }
  })
}

test "no job goes ahead of one that would lose its margin and be later than in plain order"
    with scenarios {
  with_friday(pat => {
    for form in [gloss, matte, gloss, matte] {
      expect Upload { ..form, due: "{friday}T10:10" }.send().status() == 303
    }

    expect planned(pat) == [
      Planned { jobs: "1", ends: "09:20" },
      Planned { jobs: "2", ends: "09:40" },
      Planned { jobs: "3", ends: "10:00" },
      Planned { jobs: "4", ends: "10:20", is_late: true },
    ]
  })
}
