// The changes that the operator makes at the press, by starting and finishing batches.
import error
import server/saved_state { Tx }
import ./done_mail
import ./schedule
import ./shop { Shop }
import ./state { Job, JobRun, StartedBatch, State }

// Only the next batch of the plan as it now is may start, since any other could make a job late.
// Starting a batch again changes nothing.
pub fn start_batch(edit state: State, shop: Shop, id: Str, now: Moment) {
  claim if (old state).is_valid() { state.is_valid() }

  // What's started is the plan's first batch, and only its jobs stop waiting.
  claim if succeeds and not (old state).batches.has(id) {
    schedule.waiting(old state, shop, now).first() is some(next)
      and state.batches.row(id) is some(batch)
      and batch.jobs.map(run => run.job_id) == next.lines.map(line => line.job_id)
      and batch.expected_end == next.ends
      and state.loaded == next.setup
  }

  if state.batches.has(id) { return }
  if schedule.running(state, now) is not none {
    fail error.conflict("Another batch is on the press. Finish that one first.")
  }

  plan = schedule.waiting(state, shop, now)
  if plan.first()?.id != id {
    fail error.conflict("That batch isn't next. Reload the queue.")
  }

  next = plan[0]
  for done, line in next.lines {
    invariant every job_id: Text {
      state.jobs.row(job_id)
        == if next.lines[..done].any(it => it.job_id == job_id) {
          (old state).jobs.row(job_id).map(job => Job { ..job, batch_id: next.id })
        } else {
          (old state).jobs.row(job_id)
        }
    }

    state.jobs.put(line.job_id, Job { ..line.job, batch_id: next.id })
  }

  state.loaded = next.setup
  state.batches.insert(
    next.id,
    StartedBatch(
      setup: next.setup,
      changes_over: next.changes_over,
      jobs: next.lines.map(line => JobRun { job_id: line.job_id, minutes: line.minutes }),
      started_at: now,
      expected_end: next.ends,
    ),
  )

  spec runs = next.lines.map(line => JobRun { job_id: line.job_id, minutes: line.minutes })
  prove every job_id: Text {
    runs.any(run => run.job_id == job_id) == next.lines.any(it => it.job_id == job_id)
  }

  prove runs.all_distinct(run => run.job_id)
  prove every run in runs {
    (old state).jobs.row(run.job_id) is some(job) and job.batch_id is none
  }

  prove every run in runs { state.jobs.row(run.job_id)?.batch_id == id }
  prove if (old state).is_valid() { state.started_jobs_are_listed() }
  prove if (old state).is_valid() { state.listed_jobs_are_started() }
}

// The mail is queued in the same change, so a crash can't lose it. Finishing a batch again changes
// nothing.
pub fn finish_batch(edit state: State, edit tx: Tx, id: Str) {
  // Any batch that has been started can be finished, and no other batch is.
  claim succeeds == (old state).batches.has(id)
  claim if succeeds { state.batches.row(id)?.finished_at is not none }
  claim state.batches.differs_only_at((old state).batches, id)

  // If it was running, a mail is queued for each of its jobs in turn. Otherwise none is.
  claim done_mail.add.calls.size == unmailed_jobs(old state, id).size
  claim before done_mail.add(_, job) {
    unmailed_jobs(old state, id).get(done_mail.add.calls.size) is some(run)
      and (old state).jobs.row(run.job_id) == job
  }

  batch = state.batches.get(id) else fail error.conflict("That batch hasn't been started.")
  if batch.finished_at is not none { return }

  state.batches.put(id, batch.finished(tx.now))
  for run in batch.jobs {
    done_mail.add(edit tx, state.jobs.get(run.job_id) else panic("a batch's jobs are stored"))
  }
}

spec fn unmailed_jobs(state: State, id: Str) -> [JobRun] {
  if state.batches.row(id) is some(batch) and batch.finished_at is none { batch.jobs } else { [] }
}
