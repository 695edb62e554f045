// The lemmas behind the claims in schedule.stet. Nothing here changes what's claimed.
part of schedule

proof fn listed_as_planned(shop: Shop, shown: [Batch], plan: [batching.Batch], id: Str) {
  require shows_plan(shop, shown, plan)
  claim times_listed(shown, id) == plan.flat_map(batch => batch.jobs).count(job => job.id == id)

  if plan.size > 0 {
    listed_as_planned(shop, shown[..shown.size - 1], plan[..plan.size - 1], id)
  }
}

proof fn counted_once(queue: [batching.Job], id: Str) {
  require queue.all_distinct(job => job.id)
  claim queue.count(job => job.id == id) == if queue.any(job => job.id == id) { 1 } else { 0 }

  if queue.size > 0 { counted_once(queue[..queue.size - 1], id) }
}

proof fn planned_from(plan: [batching.Batch], queue: [batching.Job]) {
  require every job in plan.flat_map(batch => batch.jobs) { queue.has(job) }
  claim every batch in plan {
    every job in batch.jobs { queue.has(job) }
  }

  if plan.last() is some(last) {
    spec earlier = plan[..plan.size - 1]
    planned_from(earlier, queue)
  }
}

proof fn listed_at_most_once(shown: [Batch], batch: Batch) {
  require shown.has(batch), every id: Text { times_listed(shown, id) <= 1 }
  claim batch.lines.all_distinct(line => line.job_id)

  prove every later in 0..batch.lines.size {
    every at in 0..later { batch.lines[at].job_id != batch.lines[later].job_id }
  } by {
    spec id = batch.lines[later].job_id
    prove batch.lines.count(line => line.job_id == id) <= times_listed(shown, id)
  }
}
