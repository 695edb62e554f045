// The stored data, and the rules that every change to it has to pass.
import server/attachments
import server/saved_state { Tx }
import server/store
import ./printing { CopiesPerHour, Quantity, RunMinutes, Setup }

// What a customer asked for.
pub data Order {
  email: Text,
  setup: Setup,
  quantity: Quantity,
  due: Moment,
  copies_per_hour: CopiesPerHour,  // the stock's rate when the order was taken
}

// A job's key can't be guessed. Its number is for people, and gives the order of arrival.
pub data Job {
  number: Int,
  order: Order,
  artwork: attachments.File,
  artwork_name: Text,
  form_id: FormId?,
  batch_id: Text? = none,   // none while it's waiting
  repeat_of: Text? = none,  // the original that was ordered again, which may have been deleted
}

fn Job.has_details_of(self, original: Job) -> Bool {
  @artwork == original.artwork
    and @artwork_name == original.artwork_name
    and @order.setup == original.order.setup
    and @order.email == original.order.email
}

pub type FormId = Text where 1 <= it.size <= 100

pub data JobIndexes { is_waiting: store.Index<Bool>, form_id: store.Index<Text> }

pub JobIndexes is store.Indexes<Text, Job> {
  fn add_keys(edit self, _id: Text, job: Job) {
    if job.batch_id is none { @is_waiting.add(true) }
    if job.form_id is some(form_id) { @form_id.add(form_id) }
  }
}

// A batch is stored once it has been started, and its jobs are fixed from then on.
pub type StartedBatch {
  pub setup: Setup,
  pub changes_over: Bool,
  pub jobs: List<JobRun>,
  pub started_at: Moment,
  pub expected_end: Moment,
  pub readonly finished_at: Moment? = none,
}

pub StartedBatch is store.Row

pub fn StartedBatch.new(
  setup: Setup,
  changes_over: Bool,
  take jobs: List<JobRun>,
  started_at: Moment,
  expected_end: Moment,
) -> StartedBatch {
  StartedBatch { setup, changes_over, jobs, started_at, expected_end }
}

// This is the only way to finish a batch, so that main can claim that it goes with the mail.
pub fn StartedBatch.finished(self, at: Moment) -> StartedBatch {
  StartedBatch { ..self, finished_at: at }
}

pub data JobRun { job_id: Text, minutes: RunMinutes }

pub data BatchIndexes { running: store.Index<Moment>, finished: store.Index<Moment> }

pub BatchIndexes is store.Indexes<Text, StartedBatch> {
  fn add_keys(edit self, _id: Text, batch: StartedBatch) {
    if batch.finished_at is some(at) { @finished.add(at) } else { @running.add(batch.started_at) }
  }
}

pub type State {
  pub jobs: store.Table<Text, Job, store.InMemory, JobIndexes> = store.Table(),
  pub batches: store.Table<Text, StartedBatch, store.InMemory, BatchIndexes> = store.Table(),
  pub last_job_number: Int = 0,
  pub loaded: Setup? = none,  // the setup of the last batch that was started
}

pub State is store.Tables

pub const database = saved_state.Database<State>.new()

pub State is saved_state.Stored {
  keeps_files = true
  keeps_jobs = true
  keeps_members = true

  fn rules(before: State, after: State, edit tx: Tx) {
    // This stops compiling if State gets a field, which may need a rule.
    State { jobs: _, batches: _, last_job_number: _, loaded: _ } = after
    if not tx.skips_proof {
      proved require if before.is_valid() { after.is_valid() }
    }

    guard_and_prove(
      edit tx,
      before,
      "a job keeps its order and its artwork",
      jobs_keep_orders(before, after),
    )

    guard_and_prove(
      edit tx,
      before,
      "a repeat has its original's artwork, setup and address",
      repeats_match(before, after),
    )

    guard_and_prove(
      edit tx,
      before,
      "a job that has been started stays in its batch",
      jobs_stay_in_batches(before, after),
    )

    guard_and_prove(
      edit tx,
      before,
      "a batch lists only its own jobs, and is only removed with them",
      batches_list_own_jobs(before, after),
    )

    // This counts rows, as a quick test of what `is_valid` says of each job. So the rule is already
    // proved above, as `started_jobs_are_listed` and `listed_jobs_are_started`.
    tx.guard_rule(
      "a job that has been started is listed by its batch, once",
      listings_add_up(before, after),
    )

    guard_and_prove(
      edit tx,
      before,
      "a batch stays as it was started, until it's finished",
      batches_stay_as_started(before, after),
    )

    guard_and_prove(
      edit tx,
      before,
      "a finished batch doesn't change",
      finished_batches_stay(before, after),
    )

    // This counts too, and is already proved as `has_one_press`.
    tx.guard_rule("the press runs one batch at a time", running_count(after) <= 1)
  }
}

// The rule is tested at every change, and it's proved that no route or background job can break it.
// Only a test may skip the proof.
inline fn guard_and_prove(edit tx: Tx, before: State, name: Literal, holds: Bool) {
  tx.guard_rule(name, holds)
  if not tx.skips_proof {
    proved require if before.is_valid() { holds }
  }
}

fn jobs_keep_orders(before: State, after: State) -> Bool {
  after.jobs.all_changes(before.jobs, (_, old_job, new_job) => match (old_job, new_job) {
    (some(was), some(job)) => job == Job { ..was, batch_id: job.batch_id }
    _ => true
  })
}

fn repeats_match(before: State, after: State) -> Bool {
  after.jobs.all_changes(before.jobs, (_, old_job, new_job) => match (old_job, new_job) {
    (none, some(job)) => {
      original_id = job.repeat_of else return true
      before.jobs.get(original_id) is some(original) and job.has_details_of(original)
    }
    _ => true
  })
}

fn jobs_stay_in_batches(before: State, after: State) -> Bool {
  after.jobs.all_changes(before.jobs, (_, old_job, new_job) => match (old_job, new_job) {
    (some(was), some(job)) => was.batch_id is none or job.batch_id == was.batch_id
    (some(was), none) => not (was.batch_id is some(id) and after.batches.has(id))
    _ => true
  })
}

fn batches_list_own_jobs(before: State, after: State) -> Bool {
  after.batches.all_changes(before.batches, (id, old_batch, new_batch) => {
    match (old_batch, new_batch) {
      (none, some(batch)) => batch.jobs.all(run => after.jobs.get(run.job_id)?.batch_id == id)
      (some(was), none) => was.jobs.all(run => not after.jobs.has(run.job_id))
      _ => true
    }
  })
}

// Given the rule above, counting is enough. A search of the batch for each job would be slow.
fn listings_add_up(before: State, after: State) -> Bool {
  started = after.jobs.total_change(before.jobs, job => if job.batch_id is none { 0 } else { 1 })
  listed = after.batches.total_change(before.batches, batch => batch.jobs.size)
  started == listed
    and after.batches.all_changes(
      before.batches,
      (_, _, batch) => not lists_a_job_twice(batch?.jobs else []),
    )
}

fn lists_a_job_twice(runs: [JobRun]) -> Bool {
  Set.of(runs.map(run => run.job_id)).size < runs.size
}

fn batches_stay_as_started(before: State, after: State) -> Bool {
  after.batches.all_changes(before.batches, (_, old_batch, new_batch) => {
    match (old_batch, new_batch) {
      (some(was), some(batch)) => batch == StartedBatch { ..was, finished_at: batch.finished_at }
      (some(was), none) => was.finished_at is not none
      (none, some(batch)) => batch.finished_at is none
      (none, none) => true
    }
  })
}

fn finished_batches_stay(before: State, after: State) -> Bool {
  after.batches.all_changes(before.batches, (_, old_batch, new_batch) => {
    old_batch?.finished_at is none or new_batch is none or new_batch == old_batch
  })
}

fn running_count(state: State) -> Int { state.batches.all_by(it => it.running).count() }

pub spec fn State.is_valid(self) -> Bool {
  @started_jobs_are_listed() and @listed_jobs_are_started() and @has_one_press()
}

pub spec fn State.started_jobs_are_listed(self) -> Bool {
  every id: Text {
    if @jobs.row(id) is some(job) and job.batch_id is some(batch_id) {
      @batches.row(batch_id) is some(batch) and batch.jobs.any(run => run.job_id == id)
    }
  }
}

// A job has only one batch's id, so no two batches list it.
pub spec fn State.listed_jobs_are_started(self) -> Bool {
  every id: Text {
    if @batches.row(id) is some(batch) {
      batch.jobs.all_distinct(run => run.job_id)
        and every run in batch.jobs { @jobs.row(run.job_id)?.batch_id == id }
    }
  }
}

pub spec fn State.has_one_press(self) -> Bool {
  every id: Text {
    every other: Text {
      if @is_running(id) and @is_running(other) { id == other }
    }
  }
}

pub spec fn State.is_running(self, id: Str) -> Bool {
  @batches.row(id) is some(batch) and batch.finished_at is none
}

pub proof fn new_state_is_valid() { claim State {}.is_valid() }
