import tasks
import server/scenarios {
  becomes_true, checkpoint, consistently, last_as_reply, power_loss, set_peer, start, wait,
}
import ./scenes { ShownBatch, operator, send_mixed_jobs, shown_batches, with_server }

// It has Ann's job and Cy's, and Bo's is left waiting.
fn start_first_batch() -> ShownBatch {
  send_mixed_jobs()
  pat = operator()
  batch = shown_batches(pat.get("/queue"))[0]
  expect batch.mark(pat, "start").status() == 303
  batch
}

test "a batch's customers are mailed once when it's finished, and not before" with scenarios {
  with_server(() => {
    since = checkpoint()
    (batch, pat) = (start_first_batch(), operator())
    expect consistently(10s, () => since.outgoing_calls("MAIL").is_empty())

    statuses = simulate(only: [], () => tasks.map_index(2, _ => batch.mark(pat, "finish").status()))
    expect statuses == [303, 303]
    expect becomes_true(10s, () => since.outgoing_calls("MAIL").size == 2)
    expect consistently(10s, () => since.outgoing_calls("MAIL").size == 2)

    for (address, number) in [("ann@example.com", 1), ("cy@example.com", 3)] {
      sent = last_as_reply(since.outgoing_calls("MAIL {address}"))
      expect sent.header("subject") == "Your print job {number} is done"
      expect sent.contains("Paper stock: gloss") and sent.contains("Quantity: 30")
    }
  })
}

test "mail outlasts the relay's outage and a power failure" with scenarios {
  with_server(() => {
    batch = start_first_batch()
    set_peer("smtp", :down)
    expect batch.mark(operator(), "finish").status() == 303
    wait(1h, jumps: 10)
    power_loss()
    start([])

    since = checkpoint()
    set_peer("smtp", :ok)
    expect becomes_true(20m, () => since.outgoing_calls("MAIL").size == 2)
  })
}

test "whatever fails, customers are mailed exactly if their batch was finished" with scenarios {
  set_time_limit(120s)
  with_server(() => {
    (batch, pat) = (start_first_batch(), operator())
    since = checkpoint()
    reply = simulate(() => batch.mark(pat, "finish"))

    if shown_batches(pat.get("/queue")).has(batch) {
      expect reply.end is not :status(303)
      expect consistently(10s, () => since.outgoing_calls("MAIL").is_empty())
    } else {
      for to in ["ann@example.com", "cy@example.com"] {
        expect becomes_true(20m, () => not since.outgoing_calls("MAIL {to}").is_empty())
      }
    }
  })
}
