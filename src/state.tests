// These break each rule on purpose. The routes never do, so nothing else would notice its loss.

const setup = Setup { stock: "gloss", finishing: :folding }

fn sample_batch(job_ids: [Str], finished_at: Moment? = none) -> StartedBatch {
  at = Moment.epoch()
  StartedBatch {
    setup,
    changes_over: true,
    jobs: job_ids.map(job_id => JobRun { job_id, minutes: 1 }),
    started_at: at,
    expected_end: at,
    finished_at,
  }
}

// The edit is made to a state with two waiting jobs, a running one and a finished one.
fn is_allowed(make_edit: fn(edit State)) -> Bool {
  var before = State {}
  order = Order { email: "a@b.c", setup, quantity: 1, due: Moment.epoch(), copies_per_hour: 1 }
  job = Job {
    number: 1,
    order,
    artwork: attachments.fake_file("a"),
    artwork_name: "a",
    form_id: none,
  }

  before.jobs.put("waiting", job)
  before.jobs.put("also waiting", job)
  before.jobs.put("running", Job { ..job, batch_id: "running" })
  before.jobs.put("finished", Job { ..job, batch_id: "finished" })
  before.batches.put("running", sample_batch(["running"]))
  before.batches.put("finished", sample_batch(["finished"], Moment.epoch()))

  var after = copy before, tx = saved_state.fake_tx("pat", Moment.epoch())
  make_edit(edit after)
  saved_state.run_rules(before, after, edit tx)
  tx.broken_rule is none
}

fn may_edit_job(id: Str, make_edit: fn(edit Job)) -> Bool {
  is_allowed(state => { expect state.jobs.update(id, make_edit) })
}

test "a job keeps its order and its artwork" {
  expect not may_edit_job("waiting", job => job.order.quantity = 2)
  expect not may_edit_job("waiting", job => job.artwork = attachments.fake_file("b"))
}

fn may_repeat(id: Str, make_edit: fn(edit Job)) -> Bool {
  is_allowed(state => {
    var job = Job { ..(state.jobs.get("waiting") else panic("it's stored")), repeat_of: id }
    make_edit(edit job)
    state.jobs.put("repeat", job)
  })
}

test "a repeat has its original's artwork, setup and address" {
  expect may_repeat(each("waiting", "running", "finished"), job => job.order.quantity = 2)
  expect not may_repeat("unknown", _ => {})
  expect not may_repeat("finished", job => job.artwork = attachments.fake_file("b"))
  expect not may_repeat("finished", job => job.artwork_name = "b")
  expect not may_repeat("finished", job => job.order.setup.stock = "matte")
  expect not may_repeat("finished", job => job.order.setup.finishing = :binding)
  expect not may_repeat("finished", job => job.order.email = "d@e.f")
}

test "a job that has been started stays in its batch" {
  expect not may_edit_job("running", job => job.batch_id = none)
  expect not may_edit_job("finished", job => job.batch_id = "running")

  expect is_allowed(state => state.jobs.remove("waiting"))
  expect not is_allowed(state => state.jobs.remove("running"))
}

fn State.finish(edit self, id: Str) {
  expect @batches.update(id, batch => batch.finished_at = Moment.epoch() + 1h)
}

// Starts a batch that lists some jobs, and gives its id to those that are `marked`.
fn State.start(edit self, listed: [Str], marked: [Str]) {
  @batches.put("new", sample_batch(listed))
  for id in marked { expect @jobs.update(id, job => job.batch_id = "new") }
}

fn may_start(listed: [Str], marked: [Str]) -> Bool {
  is_allowed(state => {
    state.finish("running")
    state.start(listed, marked)
  })
}

test "a batch lists just the jobs that have its id, once each" {
  both = ["waiting", "also waiting"]
  expect may_start(["waiting"], ["waiting"]) and may_start(both, both)

  expect not may_start(["waiting"], both) and not may_start(both, ["waiting"])
  expect not may_start(["waiting"], ["also waiting"])
  expect not may_start(["waiting", "waiting"], both)
  expect not may_start(["unknown"], ["waiting"])
}

test "a waiting job can't take the id of a batch that doesn't list it" {
  expect not may_edit_job("waiting", job => job.batch_id = each("running", "finished", "unknown"))
}

test "two batches can't list one job" {
  expect not may_start(["finished"], each([], ["finished"], ["waiting"]))
}

test "a batch stays as it was started, until it's finished" {
  expect not is_allowed(state => state.batches.put("running", sample_batch(["waiting"])))
  expect not is_allowed(state => {
    _ = state.batches.update("running", it => it.jobs[0].minutes = 2)
  })

  expect not is_allowed(state => {
    state.start(["waiting"], ["waiting"])
    state.finish("new")
  })
}

fn may_remove(batch_id: Str, job_id: Str) -> Bool {
  is_allowed(state => {
    state.batches.remove(batch_id)
    state.jobs.remove(job_id)
  })
}

test "a batch is only removed once it's finished, and with its jobs" {
  expect may_remove("finished", "finished")
  expect not may_remove("finished", "waiting") and not may_remove("running", "running")
}

test "a finished batch doesn't change" {
  expect is_allowed(state => state.finish("running"))
  expect not is_allowed(state => state.finish("finished"))
}

test "the press runs one batch at a time" {
  expect not is_allowed(state => state.start(["waiting"], ["waiting"]))
}
