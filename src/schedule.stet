// The schedule as staff see it. It isn't stored, but is planned again each time that it's needed.
import codec
import sha256
import ./batching
import ./printing { RunMinutes, Setup }
import ./shop { Shop }
import ./state { Job, State }

pub data Line { job_id: Text, job: Job, minutes: RunMinutes }

pub data Batch {
  id: Text,
  setup: Setup,
  changes_over: Bool,
  starts: Moment,
  ends: Moment,
  lines: List<Line>,
}

pub fn Batch.is_late_for(self, job: Job) -> Bool { @ends > job.order.due }

// The batches of the waiting jobs, in the order that they're to run.
pub fn waiting(state: State, shop: Shop, now: Moment) -> List<Batch> {
  press = batching.Press {
    free_at: minute_of(now),
    loaded: none,
    changeover_minutes: shop.changeover_minutes,
  }

  var queue = List<batching.Job>()
  for row in state.jobs.all_by(it => it.waiting) {
    queue.push(to_plan(shop, row.key(), row.value()))
  }

  batching.plan(press, queue).map(planned => Batch {
    id: batch_id(planned),
    setup: planned.setup,
    changes_over: planned.changes_over,
    starts: moment_of(planned.starts),
    ends: moment_of(planned.ends),
    lines: planned.jobs.map(job => line(state, job.id, job.minutes)),
  })
}

fn to_plan(shop: Shop, id: Str, job: Job) -> batching.Job {
  order = job.order

  // A stock that the shop has dropped still has to be printed for those who ordered it.
  rate = shop.copies_per_hour.get(order.setup.stock) else order.copies_per_hour
  minutes = printing.run_minutes(order.quantity, rate)
  batching.Job { id, setup: order.setup, minutes, due: minute_of(order.due) }
}

fn line(state: State, job_id: Str, minutes: RunMinutes) -> Line {
  Line { job_id, job: state.jobs.get(job_id) else panic("a batch's jobs are stored"), minutes }
}

// A batch is named by its jobs, so an id from an old page can't stand for other jobs than it
// showed.
fn batch_id(batch: batching.Batch) -> Text {
  job_ids = batch.jobs.map(job => job.id).join(" ")
  codec.hex(sha256.sha256(job_ids)[..16])
}

// This rounds up, so that a plan never counts on time that has gone. Due times are whole minutes.
fn minute_of(moment: Moment) -> Int { moment.round_up(1m).seconds() / 60 }

fn moment_of(minute: Int) -> Moment { Moment.epoch() + 1m * minute }
