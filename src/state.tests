// These break each rule on purpose. The routes never do, so nothing else would notice its loss.

const setup = Setup { stock: "gloss", finishing: :folding }

fn sample_batch(finished_at: Moment?) -> StartedBatch {
  at = Moment.epoch()
  StartedBatch {
    setup,
    changes_over: true,
    jobs: [],
    started_at: at,
    expected_end: at,
    finished_at,
  }
}

// The edit is made to a state with a waiting job, a running one and a finished one.
fn is_allowed(make_edit: fn(edit State)) -> Bool {
  var before = State {}
  order = Order { email: "a@b.c", setup, quantity: 1, due: Moment.epoch(), copies_per_hour: 1 }
  job = Job {
    number: 1,
    order,
    artwork: attachments.fake_file("a"),
    artwork_name: "a",
    form_id: none,
  }

  before.jobs.put("waiting", job)
  before.jobs.put("running", Job { ..job, batch_id: "running" })
  before.jobs.put("finished", Job { ..job, batch_id: "finished" })
  before.batches.put("running", sample_batch(none))
  before.batches.put("finished", sample_batch(Moment.epoch()))

  var after = copy before, tx = saved_state.fake_tx("pat", Moment.epoch())
  make_edit(edit after)
  saved_state.run_rules(before, after, edit tx)
  tx.broken_rule is none
}

fn may_edit_job(id: Str, make_edit: fn(edit Job)) -> Bool {
  is_allowed(state => { expect state.jobs.update(id, make_edit) })
}

test "a job keeps its order and its artwork" {
  expect not may_edit_job("waiting", job => job.order.quantity = 2)
  expect not may_edit_job("waiting", job => job.artwork = attachments.fake_file("b"))
}

test "a job that has been started stays in its batch" {
  expect may_edit_job("waiting", job => job.batch_id = "running")
  expect not may_edit_job("running", job => job.batch_id = none)
  expect not may_edit_job("finished", job => job.batch_id = "running")

  expect is_allowed(state => state.jobs.remove("waiting"))
  expect not is_allowed(state => state.jobs.remove("running"))
}

test "a finished batch doesn't change" {
  later = sample_batch(Moment.epoch() + 1h)
  expect is_allowed(state => state.batches.put("running", later))
  expect not is_allowed(state => state.batches.put("finished", later))
}

test "the press runs one batch at a time" {
  expect not is_allowed(state => state.batches.put("another", sample_batch(none)))
}
