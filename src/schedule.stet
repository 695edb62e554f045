// The schedule as staff see it. It isn't stored, but is planned again each time that it's needed.
part schedule_terms, schedule_lemmas, schedule_hours

import codec
import sha256
import ./batching
import ./calendar { minute_of, moment_of }
import ./printing { RunMinutes, Setup }
import ./shop { Shop }
import ./state { Job, StartedBatch, State }

pub data Line { job_id: Text, job: Job, minutes: RunMinutes }

pub type Status = waiting | running | finished

pub data Batch {
  id: Text,
  status: Status,
  setup: Setup,
  changes_over: Bool,
  starts: Moment,
  ends: Moment,
  will_pause: Bool = false,  // only ever true of a waiting batch
  lines: List<Line>,
}

pub fn Batch.is_late_for(self, job: Job) -> Bool { @ends.round_down(1m) > job.order.due }

pub fn status_of(state: State, job: Job) -> Status {
  id = job.batch_id else return :waiting
  started_status(state.batches.get(id) else panic("a started job's batch is stored"))
}

fn started_status(batch: StartedBatch) -> Status {
  if batch.finished_at is none { :running } else { :finished }
}

pub fn running(state: State, now: Moment) -> Batch? {
  claim if result is some(batch) {
    state.batches.row(batch.id) is some(stored)
      and stored.finished_at is none
      and batch.ends == max(stored.expected_end, now)
  } else {
    every id: Text { not state.is_running(id) }
  }

  for row in state.batches.all_by(it => it.running) {
    return started(state, row.key(), row.value(), now)
  }

  none
}

// The batches of the waiting jobs, in the order that they're to run.
pub fn waiting(state: State, shop: Shop, now: Moment) -> List<Batch> {
  // It's the planner's answer for the stored jobs and the press as it is, so the planner's claims
  // hold of it.
  claim shows_plan(
    shop,
    result,
    batching.plan(press_at(state, shop, now), waiting_jobs(state, shop)),
  )

  // Each waiting job is in exactly one batch, and no other job is in any.
  claim every id: Text {
    times_listed(result, id) == if is_waiting(state, id) { 1 } else { 0 }
  }

  claim every batch in result {
    every line in batch.lines {
      state.jobs.row(line.job_id) == line.job
        and line.job.batch_id is none
        and line.job.order.setup == batch.setup
    }
  }

  claim every batch in result { batch.lines.all_distinct(line => line.job_id) }

  queue = waiting_jobs(state, shop)
  plan = batching.plan(press_at(state, shop, now), queue)
  shown = plan.map(planned => to_show(state, shop, planned))
  prove every id: Text {
    times_listed(shown, id) == if is_waiting(state, id) { 1 } else { 0 }
  } by {
    listed_as_planned(shop, shown, plan, id)
    counted_once(queue, id)
  }

  prove every batch in shown { batch.lines.all_distinct(line => line.job_id) } by {
    listed_at_most_once(shown, batch)
  }

  proof planned_from(plan, queue)

  shown
}

fn press_at(state: State, shop: Shop, now: Moment) -> batching.Press {
  claim is_open_time(shop, result.free_at, running(state, now)?.ends else now)
  claim result.loaded == state.loaded and result.changeover_minutes == shop.changeover_minutes
  claim result.margin_minutes == shop.margin_minutes
  claim result.max_batch_minutes == shop.max_batch_minutes and result.calendar == shop.calendar

  batching.Press {
    free_at: open_before(shop, running(state, now)?.ends else now),
    loaded: state.loaded,
    changeover_minutes: shop.changeover_minutes,
    margin_minutes: shop.margin_minutes,
    max_batch_minutes: shop.max_batch_minutes,
    calendar: shop.calendar,
  }
}

fn waiting_jobs(state: State, shop: Shop) -> List<batching.Job> {
  claim every id: Text { result.any(job => job.id == id) == is_waiting(state, id) }
  claim result.all_distinct(job => job.id)
  claim every job in result {
    state.jobs.row(job.id) is some(stored) and is_as_ordered(shop, job, stored.order)
  }

  // They're in order of arrival.
  claim every at in 1..result.size {
    number_of(state, result[at - 1].id) <= number_of(state, result[at].id)
  }

  var rows = state.jobs.all_with_key(it => it.is_waiting, true).to_list()
  rows.sort_by(row => row.1.number)
  rows.map(((id, job)) => to_plan(shop, id, job))
}

fn to_show(state: State, shop: Shop, planned: batching.Batch) -> Batch {
  claim shows_batch(shop, result, planned)
  claim every line in result.lines { state.jobs.row(line.job_id) == line.job }

  starts = shop.calendar.start_of(planned.starts)
  ends = shop.calendar.end_of(planned.ends)
  proof calendar.numbers_rise(shop.calendar, last_minute + 1, starts)
  proof calendar.numbers_rise(shop.calendar, last_minute, ends - 1)

  Batch {
    id: batch_id(planned),
    status: :waiting,
    setup: planned.setup,
    changes_over: planned.changes_over,
    starts: moment_of(starts),
    ends: moment_of(ends),
    will_pause: shop.calendar.closes_within(planned.starts, planned.ends),
    lines: planned.jobs.map(job => line(state, job.id, job.minutes)),
  }
}

// The batches that were on the press, or are to be, at any time from `from` until just before
// `until`. A waiting batch is only on the press in open minutes.
pub fn between(state: State, shop: Shop, now: Moment, from: Moment, until: Moment) -> List<Batch> {
  var batches = List<Batch>()
  for row in state.batches.all_by(it => it.finished).from(from) {
    finished = row.value()
    if finished.started_at < until { batches.push(started(state, row.key(), finished, now)) }
  }

  if running(state, now) is some(batch) { batches.push(batch) }
  batches.retain(batch => batch.starts < until and (batch.starts >= from or batch.ends > from))

  var planned = waiting(state, shop, now)
  planned.retain(batch => {
    open_before(shop, max(batch.starts, from)) < open_before(shop, min(batch.ends, until))
  })

  batches + planned
}

fn open_before(shop: Shop, moment: Moment) -> Int { shop.calendar.open_before(minute_of(moment)) }

// A batch that has overrun is taken to be about to end.
fn started(state: State, id: Str, batch: StartedBatch, now: Moment) -> Batch {
  Batch {
    id,
    status: started_status(batch),
    setup: batch.setup,
    changes_over: batch.changes_over,
    starts: batch.started_at,
    ends: batch.finished_at else max(batch.expected_end, now),
    lines: batch.jobs.map(run => line(state, run.job_id, run.minutes)),
  }
}

fn to_plan(shop: Shop, id: Str, job: Job) -> batching.Job {
  claim result.id == id and is_as_ordered(shop, result, job.order)

  order = job.order

  // A stock that the shop has dropped still has to be printed for those who ordered it.
  rate = shop.copies_per_hour.get(order.setup.stock) else order.copies_per_hour
  minutes = printing.run_minutes(order.quantity, rate)
  real_due = minute_of(order.due)
  batching.Job {
    id,
    setup: order.setup,
    minutes,
    due: shop.calendar.open_before(real_due),
    real_due,
  }
}

fn line(state: State, job_id: Str, minutes: RunMinutes) -> Line {
  Line { job_id, job: state.jobs.get(job_id) else panic("a batch's jobs are stored"), minutes }
}

// A batch is named by its jobs, so an id from an old page can't stand for other jobs than it
// showed.
fn batch_id(batch: batching.Batch) -> Text {
  job_ids = batch.jobs.map(job => job.id).join(" ")
  codec.hex(sha256.sha256(job_ids)[..16])
}
