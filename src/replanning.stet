// The server plans again after every change, so rule 1 has to last from one plan to the next.
// Nothing calls this code, which is only here to be proved.
part of batching

// Starting the first batch leaves the rest of the plan as it was, with the same times.
pub proof fn plan_survives_a_start(press: Press, queue: [Job]) {
  require are_distinct(queue)
  claim if plan(press, queue).first() is some(first) {
    plan(press.after(first), apart_from(queue, first.jobs)) == plan(press, queue)[1..]
  }

  permutation_distinct(plain_order(queue), queue, job => job.id)
  if plan(press, queue).first() is some(first) { leaving_keeps_plain_order(queue, first.jobs) }
}

// A plan is its first batch, and then the plan for the jobs that this leaves.
spec fn batch_by_batch(press: Press, plain: [Job]) -> [Batch] {
  decreases plain.size

  if plain.size > 1 << 48 { return [] }  // No list is that long.
  (first, left) = split_first(press, plain) else return []
  [first] + batch_by_batch(press.after(first), left)
}

// A claim can't call `first_batch`, since that edits its jobs.
fn split_first(press: Press, plain: [Job]) -> (Batch, List<Job>)? {
  claim if result is some((_, left)) { left.size < plain.size }

  if plain.is_empty() { return none }
  var jobs = copy plain
  first = first_batch(press, edit jobs)
  (first, jobs.split_off(first.jobs.size))
}
