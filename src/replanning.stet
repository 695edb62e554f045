// The server plans again after every change, so rules 1 and 8 have to last from one plan to the
// next. Nothing calls this code, which is only here to be proved.
part of batching

// Starting the first batch leaves the rest of the plan as it was, with the same times.
pub proof fn plan_survives_a_start(press: Press, queue: [Job]) {
  require are_distinct(queue)
  claim if plan(press, queue) returns planned
      and planned.first() is some(first)
      and plan(press.after(first), apart_from(queue, first.jobs)) returns replanned {
    replanned == planned[1..]
  }

  permutation_distinct(plain_order(queue), queue, job => job.id)
  if plan(press, queue).first() is some(first) { leaving_keeps_plain_order(queue, first.jobs) }
}

// What may happen before a batch is started, and while it runs.
pub data Turn {
  removed: List<Job> = [],
  minutes_idle: Size = 0,
  minutes_over: Size = 0,
  minutes_early: Size = 0,
}

spec fn delay_in(turns: [Turn]) -> Int { turns.sum(turn => turn.minutes_idle + turn.minutes_over) }

// Plans, runs the first batch, and plans again, as the operator does. Returns the batches that ran.
// New jobs aren't covered.
pub fn work_through(press: Press, queue: [Job], turns: [Turn]) -> List<Batch> {
  proved require are_distinct(queue)
  spec plain = plain_order(queue)

  // Apart from the delays so far, a job keeps its margin or is no later than plain order had it at
  // the outset, whichever others are removed and however early a batch ends.
  claim result.size <= turns.size and every at, batch in result {
    every job in batch.jobs {
      is_soon_enough(press, plain, job, batch.ends - delay_in(turns[..at + 1]))
    }
  }

  // If plain order had my job at least as early as those delays add up to, and they're within the
  // margin, it isn't late.
  claim every at, batch in result {
    delay = delay_in(turns[..at + 1])
    every place, job in plain {
      if batch.jobs.has(job)
          and delay <= press.margin_minutes
          and end_of(press, plain[..place + 1]) + delay <= job.due {
        batch.ends <= job.due
      }
    }
  }

  proof permutation_distinct(plain, queue, job => job.id)
  var finished = List<Batch>(), waiting = copy queue, current_press = press
  for done, turn in turns {
    invariant are_distinct(waiting) and current_press.margin_minutes == press.margin_minutes

    // Plain order of what's waiting only falls behind by the delays, and no plan is worse.
    invariant stay_within(
      press,
      plain,
      current_press,
      plain_order(waiting),
      delay_in(turns[..done]),
    )

    spec delay = delay_in(turns[..done]) + turn.minutes_idle
    current_press.free_at += turn.minutes_idle
    proof after_a_removal(press, plain, current_press, waiting, delay, turn.removed)
    waiting = remove_jobs(waiting, turn.removed)

    planned = plan(current_press, waiting).first() else break
    proof after_a_batch(press, plain, current_press, waiting, delay, planned)
    waiting = remove_jobs(waiting, planned.jobs)

    batch = Batch { ..planned, ends: planned.ends + turn.minutes_over - turn.minutes_early }
    spec planned_press = current_press.after(planned)
    current_press = current_press.after(batch)
    proof after_a_delay(
      press,
      plain,
      planned_press,
      plain_order(waiting),
      delay,
      current_press,
      turn.minutes_over,
    )
    finished.push(batch)
  }

  finished
}

// As `stay_soon_enough`, but for `delay` minutes.
spec fn stay_within(
  press: Press,
  plain: [Job],
  current_press: Press,
  left: [Job],
  delay: Int,
) -> Bool {
  every at in 0..left.size {
    is_soon_enough(press, plain, left[at], end_of(current_press, left[..at + 1]) - delay)
  }
}

fn remove_jobs(jobs: [Job], gone: [Job]) -> List<Job> {
  claim result == apart_from(jobs, gone)

  jobs.filter(job => not gone.has(job))
}

proof fn after_a_delay(
  press: Press,
  plain: [Job],
  current_press: Press,
  left: [Job],
  delay: Int,
  next_press: Press,
  more: Int,
) {
  require stay_within(press, plain, current_press, left, delay)
  require next_press.free_at <= current_press.free_at + more,
    next_press == Press { ..current_press, free_at: next_press.free_at }
  claim stay_within(press, plain, next_press, left, delay + more)
}

proof fn after_a_removal(
  press: Press,
  plain: [Job],
  current_press: Press,
  waiting: [Job],
  delay: Int,
  gone: [Job],
) {
  require current_press.margin_minutes == press.margin_minutes, delay >= 0
  require stay_within(press, plain, current_press, plain_order(waiting), delay)
  claim stay_within(press, plain, current_press, plain_order(apart_from(waiting, gone)), delay)

  leaving_keeps_plain_order(waiting, gone)
  less_work_is_no_later(current_press, plain_order(waiting), gone)
}

proof fn after_a_batch(
  press: Press,
  plain: [Job],
  current_press: Press,
  waiting: [Job],
  delay: Int,
  first: Batch,
) {
  require current_press.margin_minutes == press.margin_minutes, delay >= 0
  require are_distinct(waiting),
    stay_within(press, plain, current_press, plain_order(waiting), delay)
  require batch_by_batch(current_press, plain_order(waiting)).first() == first
  claim every job in first.jobs { is_soon_enough(press, plain, job, first.ends - delay) }
  claim stay_within(
    press,
    plain,
    current_press.after(first),
    plain_order(apart_from(waiting, first.jobs)),
    delay,
  )

  spec left = apart_from(plain_order(waiting), first.jobs)
  permutation_distinct(plain_order(waiting), waiting, job => job.id)
  leaving_keeps_plain_order(waiting, first.jobs)
  prove split_first(current_press, plain_order(waiting)) is some((batch, rest))
    and batch == first
    and rest == left
}
