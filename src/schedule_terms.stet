// The terms that the claims in schedule.stet use. They call none of the code that they judge.
part of schedule

import ./state { Order }

spec fn is_waiting(state: State, id: Str) -> Bool {
  state.jobs.row(id) is some(job) and job.batch_id is none
}

spec fn number_of(state: State, id: Str) -> Int { state.jobs.row(id)?.number else 0 }

// Moments come to an end, so nothing is claimed of times after this, which is in the year 11476.
const last_minute = 5_000_000_000
const micros_per_minute = 60_000_000

// `minute` is the first whole one that isn't before `moment`.
spec fn is_minute_from(minute: Int, moment: Moment) -> Bool {
  if moment.micros() <= last_minute * micros_per_minute {
    (minute - 1) * micros_per_minute < moment.micros() <= minute * micros_per_minute
  }
}

// `open` is the number of open minutes before the first whole minute from `moment`.
spec fn is_open_time(shop: Shop, open: Int, moment: Moment) -> Bool {
  if moment.micros() <= last_minute * micros_per_minute {
    open == shop.calendar.open_minutes(0, moment.micros().ceil_div(micros_per_minute))
  }
}

spec fn minute_at(moment: Moment) -> Int { moment.micros().floor_div(micros_per_minute) }

spec fn is_whole_minute(moment: Moment) -> Bool {
  moment.micros() == minute_at(moment) * micros_per_minute
}

// `moment` is the start of an open minute, and `open` others came before it.
spec fn is_start(shop: Shop, moment: Moment, open: Int) -> Bool {
  minute = minute_at(moment)
  if minute > last_minute {
    return shop.calendar.open_minutes(0, last_minute + 1) <= open
  }

  is_whole_minute(moment)
    and shop.calendar.is_open(minute)
    and shop.calendar.open_minutes(0, minute) == open
}

// `moment` is the end of an open minute, and that makes `open` of them.
spec fn is_end(shop: Shop, moment: Moment, open: Int) -> Bool {
  minute = minute_at(moment)
  if minute > last_minute { return shop.calendar.open_minutes(0, last_minute) < open }
  is_whole_minute(moment)
    and shop.calendar.is_open(minute - 1)
    and shop.calendar.open_minutes(0, minute) == open
}

spec fn is_as_ordered(shop: Shop, job: batching.Job, order: Order) -> Bool {
  rate = shop.copies_per_hour.get(order.setup.stock) else order.copies_per_hour
  job.setup == order.setup
    and (job.minutes - 1) * rate < order.quantity * 60 <= job.minutes * rate
    and is_minute_from(job.real_due, order.due)
    and is_open_time(shop, job.due, order.due)
}

spec fn shows_batch(shop: Shop, shown: Batch, planned: batching.Batch) -> Bool {
  shown.status is :waiting
    and shown.setup == planned.setup
    and shown.changes_over == planned.changes_over
    and is_start(shop, shown.starts, planned.starts)
    and is_end(shop, shown.ends, planned.ends)
    and shown.will_pause == not shop.calendar.is_unbroken(planned.starts, planned.ends)
    and shown.lines.size == planned.jobs.size
    and every at, job in planned.jobs {
      shown.lines[at].job_id == job.id and shown.lines[at].minutes == job.minutes
    }
}

spec fn shows_plan(shop: Shop, shown: [Batch], plan: [batching.Batch]) -> Bool {
  shown.size == plan.size and every at, planned in plan { shows_batch(shop, shown[at], planned) }
}

spec fn times_listed(batches: [Batch], id: Str) -> Int {
  batches.sum(batch => batch.lines.count(line => line.job_id == id))
}
