// Rules 1 and 11, in the times that staff see. Nothing calls this code, which is only here to be
// proved.
part of schedule

// Every waiting batch is planned exactly the open minutes that it needs. It's marked as pausing
// just if the shop closes before it ends, and then it has only one job.
pub proof fn batches_fit_the_hours(state: State, shop: Shop, now: Moment) {
  claim if waiting(state, shop, now) returns shown {
    every batch in shown { fits_the_hours(shop, batch) }
  }

  if waiting(state, shop, now) returns shown {
    spec plan = batching.plan(press_at(state, shop, now), waiting_jobs(state, shop))
    prove every at in 0..shown.size { fits_the_hours(shop, shown[at]) } by {
      shown_to_fit(shop, shown[at], plan[at])
    }
  }
}

spec fn fits_the_hours(shop: Shop, batch: Batch) -> Bool {
  (starts, ends) = (minute_at(batch.starts), minute_at(batch.ends))
  changeover = if batch.changes_over { shop.changeover_minutes } else { 0 }

  (if batch.lines.size >= 2 { not batch.will_pause })
    and if ends <= last_minute {
      shop.calendar.open_minutes(starts, ends) == changeover + batch.lines.sum(line => line.minutes)
        and shop.calendar.is_open(starts)
        and shop.calendar.is_open(ends - 1)
        and batch.will_pause == not every minute in starts..ends { shop.calendar.is_open(minute) }
    }
}

proof fn shown_to_fit(shop: Shop, shown: Batch, planned: batching.Batch) {
  spec changeover = if planned.changes_over { shop.changeover_minutes } else { 0 }

  require shows_batch(shop, shown, planned), planned.jobs.size > 0
  require planned.ends == planned.starts + changeover + planned.jobs.sum(job => job.minutes)
  require if planned.jobs.size >= 2 { shop.calendar.is_unbroken(planned.starts, planned.ends) }

  claim fits_the_hours(shop, shown)

  spec starts = minute_at(shown.starts)
  spec ends = minute_at(shown.ends)
  prove planned.starts < planned.ends
  if ends <= last_minute { calendar.unbroken_if_all_open(shop.calendar, starts, ends) }
}

// If the shop is open long enough before my job is due for plain order to finish it, it isn't late.
pub proof fn batching_makes_no_job_late(state: State, shop: Shop, now: Moment) {
  claim if waiting(state, shop, now) returns shown
      and press_at(state, shop, now) returns press
      and waiting_jobs(state, shop) returns queue {
    plain = batching.plain_order(queue)
    every batch in shown {
      every line in batch.lines {
        every place, job in plain {
          if job.id == line.job_id
              and is_open_for(
                shop,
                batching.end_of(press, plain[..place + 1]),
                line.job.order.due,
              ) {
            batch.ends <= line.job.order.due
          }
        }
      }
    }
  }

  if waiting(state, shop, now) returns shown {
    spec press = press_at(state, shop, now)
    spec queue = waiting_jobs(state, shop)
    spec plain = batching.plain_order(queue)
    spec plan = batching.plan(press, queue)
    permutation_distinct(plain, queue, job => job.id)
    planned_from(plan, queue)
    prove every at in 0..shown.size {
      every row in 0..shown[at].lines.size {
        every place in 0..plain.size {
          due = shown[at].lines[row].job.order.due
          if plain[place].id == shown[at].lines[row].job_id
              and is_open_for(shop, batching.end_of(press, plain[..place + 1]), due) {
            shown[at].ends <= due
          }
        }
      }
    } by {
      spec due = shown[at].lines[row].job.order.due
      prove shows_batch(shop, shown[at], plan[at])
      prove plan[at].jobs[row].id == shown[at].lines[row].job_id
      prove queue.has(plan[at].jobs[row])
      prove plain.has(plan[at].jobs[row])
      prove is_open_time(shop, plan[at].jobs[row].due, due)
      on_time_in_open_minutes(shop, shown[at].ends, plan[at].ends, due)
    }
  }
}

// The shop has had that many open minutes by `due`, which is a whole minute, as the form makes it.
spec fn is_open_for(shop: Shop, minutes: Int, due: Moment) -> Bool {
  is_whole_minute(due)
    and minute_at(due) <= last_minute
    and minutes <= shop.calendar.open_minutes(0, minute_at(due))
}

proof fn on_time_in_open_minutes(shop: Shop, ends: Moment, open: Int, due: Moment) {
  claim if is_end(shop, ends, open) and is_open_for(shop, open, due) { ends <= due }
}
