// The changes that add a job to the queue, or remove one that's waiting.
import error
import server/attachments
import server/saved_state { Tx }
import ./order_form { RepeatForm }
import ./refusals
import ./resending { SentForm }
import ./shop { Shop }
import ./state { FormId, Job, Order, State }

// Anyone can upload, and the time that planning takes can grow with the square of this.
const max_waiting_jobs = 5_000

// Returns the id of the upload's job, which the same form may have made already. The route has
// checked the order.
pub fn add_job(
  edit state: State,
  edit tx: Tx,
  order: Order,
  artwork: attachments.File,
  artwork_name: Str,
  form_id: FormId?,
) -> Text {
  spec upload = SentForm { id: form_id, order, source: :upload(artwork.sha256) }

  // The job has the order and the artwork that were given, and a new one takes the next number.
  claim if succeeds and not (old state).jobs.has(result) {
    state.jobs.row(result)
        == Job { number: state.last_job_number, order, artwork, artwork_name, form_id }
      and state.last_job_number == (old state).last_job_number + 1
  }

  claim if succeeds and (old state).jobs.row(result) is some(job) {
    form_id is not none and upload.asks_for(job)
  }

  // Nobody else's job is touched.
  claim if succeeds { state.jobs.differs_only_at((old state).jobs, result) }

  // A form that already has a job doesn't get another.
  claim if upload.has_job(old state) { succeeds and (old state).jobs.has(result) }

  // Only a full queue refuses it.
  claim if (old state).jobs.count_by(it => it.is_waiting, true) < 5_000 { succeeds }

  sent = SentForm { id: form_id, order, source: :upload(artwork.sha256) }
  if sent.find_job(state) is some(made) { return made }
  check_room(state)

  number = take_number(edit state)
  id = tx.new_id()
  state.jobs.insert(id, Job { number, order, artwork, artwork_name, form_id })
  id
}

// Orders a job again, under today's settings, and returns the repeat's id. The two jobs share one
// file, which the store keeps until both have gone. `has_artwork` says whether it's on the disk.
// A repeat writes no file, so unlike an upload it can be checked here, in the change that saves it.
pub fn repeat_job(
  edit state: State,
  edit tx: Tx,
  shop: Shop,
  original_id: Str,
  form: RepeatForm,
  has_artwork: Bool,
) -> Text {
  // The original, every other job and the batches stay as they were.
  claim every other: Text {
    if (old state).jobs.has(other) { state.jobs.row(other) == (old state).jobs.row(other) }
  }

  claim identical(state.batches, (old state).batches) and state.loaded == (old state).loaded
  claim if succeeds { state.jobs.differs_only_at((old state).jobs, result) }
  claim if fails { identical(state, old state) }

  // The result is the form's repeat of that job, and today's settings allow its stock and artwork.
  claim if succeeds {
    (old state).jobs.row(original_id) is some(original)
      and order_form.read_repeat(shop, original.order, form) returns order
      and order_form.read_form_id(form.form_id) returns form_id
      and state.jobs.row(result) is some(job)
      and SentForm { id: form_id, order, source: :repeat(original_id) }.asks_for(job)
      and shop.copies_per_hour.has(original.order.setup.stock)
      and original.artwork.blob.size <= shop.max_artwork_bytes
  }

  // No job is made that the shop has no artwork for.
  claim if not has_artwork { identical(state, old state) }

  // A new one is waiting, has the next number, and has the original's details.
  claim if succeeds and not (old state).jobs.has(result) {
    (old state).jobs.row(original_id) is some(original)
      and state.jobs.row(result) is some(job)
      and job.artwork == original.artwork
      and job.artwork_name == original.artwork_name
      and job.order.setup == original.order.setup
      and job.order.email == original.order.email
      and shop.copies_per_hour.get(job.order.setup.stock) == job.order.copies_per_hour
      and job.batch_id is none
      and job.number == state.last_job_number
      and state.last_job_number == (old state).last_job_number + 1
  }

  // A good form leads to the repeat that it has already made, if there is one. Otherwise it makes
  // one, just if it's due in the future, the queue has room and the artwork is there.
  claim if (old state).jobs.row(original_id) is some(original)
      and 0 < original.artwork.blob.size <= shop.max_artwork_bytes
      and order_form.read_repeat(shop, original.order, form) returns order
      and order_form.read_form_id(form.form_id) returns form_id {
    if SentForm { id: form_id, order, source: :repeat(original_id) }.has_job(old state) {
      succeeds and (old state).jobs.has(result)
    } else {
      has_room = (old state).jobs.count_by(it => it.is_waiting, true) < 5_000
      succeeds == (order.due > (old tx).now and has_room and has_artwork)
        and if succeeds { not (old state).jobs.has(result) }
    }
  }

  original = state.jobs.get(original_id) else fail refusals.no_job()
  order = order_form.read_repeat(shop, original.order, form)
  order_form.check_artwork_size(shop, original.artwork.blob.size)
  form_id = order_form.read_form_id(form.form_id)

  sent = SentForm { id: form_id, order, source: :repeat(original_id) }
  if order.due <= tx.now { return sent.find_job_or_refuse_due(state) }
  if sent.find_job(state) is some(made) { return made }
  check_room(state)
  if not has_artwork { fail refusals.no_artwork(original.number) }

  number = take_number(edit state)
  repeat_id = tx.new_id()
  state.jobs.insert(repeat_id, Job {
    number,
    order,
    artwork: original.artwork,
    artwork_name: original.artwork_name,
    form_id,
    repeat_of: original_id,
  })

  repeat_id
}

fn check_room(state: State) {
  if state.jobs.count_by(it => it.is_waiting, true) >= max_waiting_jobs {
    fail error.conflict("The queue is full. Please try again later.")
  }
}

fn take_number(edit state: State) -> Int {
  state.last_job_number += 1
  state.last_job_number
}

// The store deletes the artwork along with the row.
pub fn remove_waiting_job(edit state: State, id: Str) {
  // Any waiting job can be removed, and it's the only one that goes.
  claim succeeds == ((old state).jobs.row(id) is some(job) and job.batch_id is none)
  claim if succeeds { not state.jobs.has(id) }
  claim state.jobs.differs_only_at((old state).jobs, id)

  job = error.found(state.jobs.get(id))
  if job.batch_id is not none { fail error.conflict("That job has already been started.") }
  state.jobs.remove(id)
}
