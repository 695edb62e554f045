// The changes that take a job from its upload to its end.
import server/attachments
import server/saved_state { Tx }
import ./state { FormId, Job, Order, State }

// Returns the job's id. A form that's sent twice, as by a double click, makes one job. One that was
// edited in between makes two.
pub fn add_job(
  edit state: State,
  edit tx: Tx,
  order: Order,
  artwork: attachments.File,
  artwork_name: Str,
  form_id: FormId?,
) -> Text {
  if form_id is some(sent) {
    for row in state.jobs.all_with_key(it => it.form_id, sent) {
      earlier = row.value()
      if earlier.order == order and earlier.artwork.sha256 == artwork.sha256 { return row.key() }
    }
  }

  id = tx.new_id()
  state.last_job_number += 1
  state.jobs.insert(id, Job {
    number: state.last_job_number,
    order,
    artwork,
    artwork_name,
    form_id,
  })

  id
}
