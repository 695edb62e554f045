import tasks
import server/scenarios {
  TestClient, anonymous, becomes_true, checkpoint, consistently, last_as_reply, move_clock,
  power_loss, set_peer, start, wait,
}
import ./scenes {
  ShownBatch, Upload, mark_first_batch, operator, send_mixed_jobs, shown_batches, value_of,
  with_server,
}

// It has Ann's job and Cy's, and Bo's is left waiting.
fn running_batch() -> ShownBatch {
  send_mixed_jobs()
  pat = operator()
  mark_first_batch(pat, ["start"])
  shown_batches(pat.get("/queue"))[0]
}

test "a batch's customers are mailed once when it's finished, and not before" with scenarios {
  with_server(() => {
    since = checkpoint()
    (batch, pat) = (running_batch(), operator())
    expect consistently(10s, () => since.outgoing_calls("MAIL").is_empty())

    statuses = simulate(only: [], () => tasks.map_index(2, _ => batch.mark(pat, "finish").status()))
    expect statuses == [303, 303]
    expect becomes_true(10s, () => since.outgoing_calls("MAIL").size == 2)
    expect consistently(10s, () => since.outgoing_calls("MAIL").size == 2)

    for (address, number) in [("ann@example.com", 1), ("cy@example.com", 3)] {
      sent = last_as_reply(since.outgoing_calls("MAIL {address}"))
      expect sent.header("subject") == "Your print job {number} is done"
      expect sent.contains("Paper stock: gloss") and sent.contains("Quantity: 30")
    }
  })
}

test "mail outlasts the relay's outage and a power failure" with scenarios {
  with_server(() => {
    batch = running_batch()
    set_peer("smtp", :down)
    expect batch.mark(operator(), "finish").status() == 303
    wait(1h, jumps: 10)
    power_loss()
    start([])

    since = checkpoint()
    set_peer("smtp", :ok)
    expect becomes_true(20m, () => since.outgoing_calls("MAIL").size == 2)
  })
}

test "whatever fails, customers are mailed exactly if their batch was finished" with scenarios {
  set_time_limit(120s)
  with_server(() => {
    (batch, pat) = (running_batch(), operator())
    since = checkpoint()
    reply = simulate(() => batch.mark(pat, "finish"))

    if shown_batches(pat.get("/queue")).any(it => it.id == batch.id) {
      expect reply.end is not :status(303)
      expect consistently(10s, () => since.outgoing_calls("MAIL").is_empty())
    } else {
      for to in ["ann@example.com", "cy@example.com"] {
        expect becomes_true(20m, () => not since.outgoing_calls("MAIL {to}").is_empty())
      }
    }
  })
}

// Each row of the queue page's list, with commas between its cells.
fn unsent_rows(pat: TestClient) -> List<Text> {
  page = pat.get("/queue")
  expect page.status() == 200
  section = page.body.cut_text(`<section id="unsent-mail">`).1 else return []
  rows = section.cut_text("</section>").0
    .split_text("<tr><td>")
    .list()[1..]
    .map(row => row.cut_text("</td></tr>").0.replace("</td><td>", ", "))
  expect not rows.is_empty()
  rows
}

// Returns the path of its receipt.
fn print_job_for(email: Str, pat: TestClient) -> Text {
  receipt = Upload { email }.send().header("location")
  mark_first_batch(pat, ["start", "finish"])
  receipt
}

// Each load of a receipt has a new form_id.
fn without_form_id(receipt: Str) -> Text {
  page = anonymous().get(receipt).body
  page.replace(value_of("form_id", page), "")
}

test "staff see the mail that has failed until it's sent, and customers don't" with scenarios {
  with_server(() => {
    pat = operator()
    set_peer("smtp", :down)
    first = print_job_for("ann@example.com", pat)
    expect becomes_true(10s, () => unsent_rows(pat) == ["1, ann@example.com, still being tried"])
    first_receipt = without_form_id(first)

    start([])
    expect unsent_rows(pat) == ["1, ann@example.com, still being tried"]

    since = checkpoint()
    set_peer("smtp", :ok)
    expect becomes_true(1m, () => unsent_rows(pat).is_empty())
    expect since.outgoing_calls("MAIL ann@example.com").size == 1
    expect without_form_id(first) == first_receipt

    set_peer("smtp", :status(550))
    second = print_job_for("bo@example.com", pat)
    expect becomes_true(10s, () => unsent_rows(pat) == ["2, bo@example.com, given up"])
    expect without_form_id(second) == first_receipt.replace("Job 1", "Job 2").replace(first, second)
    expect not anonymous().get("/queue").contains("bo@example.com")
  })
}

test "a mail is listed once its first try has failed, and for as long as it's tried"
    with scenarios {
  with_server(() => {
    pat = operator()
    set_peer("smtp", :slow(5s))
    _ = print_job_for("ann@example.com", pat)
    expect consistently(10s, () => unsent_rows(pat).is_empty())
    wait(1m)

    set_peer("smtp", each(:down, :drop, :status(421), :status(451), :status(504), :status(554)))
    _ = print_job_for("bo@example.com", pat)
    expect becomes_true(10s, () => unsent_rows(pat) == ["2, bo@example.com, still being tried"])

    // The next try hangs. After a refusal, it comes five minutes later.
    set_peer("smtp", :stall)
    for _ in 0..6 {
      wait(1m)
      expect unsent_rows(pat) == ["2, bo@example.com, still being tried"]
    }
  })
}

test "a mail is listed for 30 days after it's given up, even once its job is gone" with scenarios {
  with_server(() => {
    start(["SHOP=later-shop.json"])
    set_peer("smtp", :down)
    receipt = print_job_for("ann@example.com", operator())
    wait(71h, jumps: 10)
    expect unsent_rows(operator()) == ["1, ann@example.com, still being tried"]
    wait(2h, jumps: 10)
    expect unsent_rows(operator()) == ["1, ann@example.com, given up"]
    expect anonymous().get(receipt).status() == 404

    if each(false, true) { start([]) }
    move_clock(24h * 30 - 2h)
    wait(5s)
    expect unsent_rows(operator()) == ["1, ann@example.com, given up"]
    move_clock(2h)
    wait(5s)
    expect unsent_rows(operator()).is_empty()
  })
}

test "the page lists 100 mails, and says when there are more" with scenarios {
  set_time_limit(120s)
  with_server(() => {
    pat = operator()
    set_peer("smtp", :status(550))
    for number in 1..=100 {
      expect Upload { email: "c{number}@example.com", quantity: "1" }.send().status() == 303
    }

    mark_first_batch(pat, ["start", "finish"])
    expect becomes_true(1m, () => unsent_rows(pat).size == 100)
    expect Set.of(unsent_rows(pat))
      == Set.of(List.filled_by(100, at => "{at + 1}, c{at + 1}@example.com, given up"))
    expect not pat.get("/queue").contains("There are more")

    _ = print_job_for("ann@example.com", pat)
    expect becomes_true(1m, () => pat.get("/queue").contains("There are more than these 100."))
    expect unsent_rows(pat).size == 100
  })
}

test "a mail that an older release queued still has its job's number" {
  saved = `{"to":"ann@example.com","subject":"Your print job 1234 is done","text":""}`
  expect json.decode<DoneMail>(saved).job_number() == 1234
}
