// The server plans again after every change, so rule 1 has to last from one plan to the next.
// Nothing calls this code, which is only here to be proved.
part of batching

// Starting the first batch leaves the rest of the plan as it was, with the same times.
pub proof fn plan_survives_a_start(press: Press, queue: [Job]) {
  require are_distinct(queue)
  claim if plan(press, queue).first() is some(first) {
    plan(press.after(first), apart_from(queue, first.jobs)) == plan(press, queue)[1..]
  }

  permutation_distinct(plain_order(queue), queue, job => job.id)
  if plan(press, queue).first() is some(first) { leaving_keeps_plain_order(queue, first.jobs) }
}

// What may happen before a batch is started, and while it runs.
pub data Turn { removed: List<Job>, minutes_early: Size }

// Plans, runs the first batch, and plans again, as the operator does. Returns the batches that ran.
pub fn work_through(press: Press, queue: [Job], turns: [Turn]) -> List<Batch> {
  proved require are_distinct(queue)

  // A job that plain order had on time at the outset is finished on time, whichever others are
  // removed and however early a batch ends. New jobs, overruns and a press left idle aren't
  // covered.
  claim are_soon_enough(press, plain_order(queue), result)

  var finished = List<Batch>(), waiting = copy queue, now = press
  spec plain = plain_order(queue)
  for turn in turns {
    invariant are_distinct(waiting) and now.margin_minutes == press.margin_minutes

    // Plain order of what's waiting stays as good as it was at the outset, and no plan is worse.
    invariant stay_soon_enough(press, plain, now, plain_order(waiting))

    proof after_a_removal(press, plain, now, waiting, turn.removed)
    waiting = remove_jobs(waiting, turn.removed)

    planned = plan(now, waiting).first() else break
    batch = Batch { ..planned, ends: planned.ends - turn.minutes_early }
    proof after_a_batch(press, plain, now, waiting, planned, now.after(batch))
    (now, waiting) = (now.after(batch), remove_jobs(waiting, planned.jobs))
    finished.push(batch)
  }

  finished
}

fn remove_jobs(jobs: [Job], gone: [Job]) -> List<Job> {
  claim result == apart_from(jobs, gone)

  jobs.filter(job => not gone.has(job))
}

proof fn after_a_removal(press: Press, plain: [Job], now: Press, waiting: [Job], gone: [Job]) {
  require now.margin_minutes == press.margin_minutes
  require stay_soon_enough(press, plain, now, plain_order(waiting))
  claim stay_soon_enough(press, plain, now, plain_order(apart_from(waiting, gone)))

  leaving_keeps_plain_order(waiting, gone)
  less_work_is_no_later(now, now, plain_order(waiting), gone)
}

proof fn after_a_batch(
  press: Press,
  plain: [Job],
  now: Press,
  waiting: [Job],
  first: Batch,
  later: Press,
) {
  require now.margin_minutes == press.margin_minutes
  require are_distinct(waiting), stay_soon_enough(press, plain, now, plain_order(waiting))
  require batch_by_batch(now, plain_order(waiting)).first() == first
  require later.free_at <= first.ends, later == Press { ..now.after(first), free_at: later.free_at }
  claim every job in first.jobs { is_soon_enough(press, plain, job, first.ends) }
  claim stay_soon_enough(press, plain, later, plain_order(apart_from(waiting, first.jobs)))

  spec left = apart_from(plain_order(waiting), first.jobs)
  permutation_distinct(plain_order(waiting), waiting, job => job.id)
  leaving_keeps_plain_order(waiting, first.jobs)
  prove split_first(now, plain_order(waiting)) is some((batch, rest))
    and batch == first
    and rest == left
  prove stay_soon_enough(press, plain, now.after(first), left)
  less_work_is_no_later(now.after(first), later, left, [])
  filter_all(left, job => not List<Job>().has(job))
  prove apart_from(left, []) == left
}

// A plan is its first batch, and then the plan for the jobs that this leaves.
spec fn batch_by_batch(press: Press, plain: [Job]) -> [Batch] {
  decreases plain.size

  if plain.size > 1 << 48 { return [] }  // No list is that long.
  (first, left) = split_first(press, plain) else return []
  [first] + batch_by_batch(press.after(first), left)
}

// A claim can't call `first_batch`, since that edits its jobs.
fn split_first(press: Press, plain: [Job]) -> (Batch, List<Job>)? {
  claim if result is some((_, left)) { left.size < plain.size }
  claim if result is some((first, left)) {
    are_soon_enough(press, plain, [first])
      and stay_soon_enough(press, plain, press.after(first), left)
      and if are_distinct(plain) { left == apart_from(plain, first.jobs) }
  }

  if plain.is_empty() { return none }
  var jobs = copy plain
  first = first_batch(press, edit jobs)
  (first, jobs.split_off(first.jobs.size))
}
