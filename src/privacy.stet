// Proves that a receipt or a repeat gives away nobody's address or artwork. Nothing calls this
// code.
import error
import server/attachments
import server/http { Response }
import server/saved_state { Tx }
import ./customers
import ./order_form { RepeatForm }
import ./queue
import ./shop { Shop }
import ./state { State }

// main claims that every other route is for staff. Before you add one here that reads a job, give
// it a proof like the receipt's.
pub const routes_for_others: List<Text> = [
  "GET /",
  "POST /jobs",
  "GET /jobs/:id",
  "POST /jobs/:id/again",
  "GET /login",
  "POST /login",
  "POST /logout",
  "GET /password",
  "POST /password",
  "GET /healthz",
]

type Outcome = replied(Response) | refused(error.Error)

fn ask_for_receipt(state: State, settings: Shop, id: Str, form_id: Str, now: Moment) -> Outcome {
  reply = customers.receipt_reply(state, settings, id, form_id, now) catch refusal {
    return :refused(refusal)
  }

  :replied(reply)
}

// Changing any job's address, artwork or file name makes no difference to any receipt, even its
// own, or to a refusal.
pub fn receipts_keep_secrets(
  edit state: State,
  settings: Shop,
  asked_id: Str,
  form_id: Str,
  now: Moment,
  job_id: Str,
  other_email: Text,
  other_artwork: attachments.File,
  other_name: Text,
) -> ProofOnly<Bool> fails nothing {
  claim result

  var job = state.jobs.get(job_id) else return proof_only(true)
  before = ask_for_receipt(state, settings, asked_id, form_id, now)
  (job.order.email, job.artwork, job.artwork_name) = (other_email, other_artwork, other_name)
  state.jobs.put(job_id, job)
  after = ask_for_receipt(state, settings, asked_id, form_id, now)
  proof_only(identical(before, after))
}

type RepeatOutcome = made(Text) | resent | refused(error.Error)

fn ask_for_repeat(
  state: State,
  tx: Tx,
  settings: Shop,
  id: Str,
  form: RepeatForm,
  has_artwork: Bool,
) -> RepeatOutcome {
  var after = copy state, own_tx = copy tx

  // allow(lost-edit): it's a dry run, so that both runs begin alike.
  repeat_id = queue.repeat_job(
    edit after,
    edit own_tx,
    settings,
    id,
    form,
    has_artwork,
  ) catch refusal {
    return :refused(refusal)
  }

  if state.jobs.has(repeat_id) { :resent } else { :made(repeat_id) }
}

// Nor does it make a difference to whether a repeat makes a job, or to why it's refused. All that
// shows is whether the artwork is on the disk, and within the shop's limit. Stored artwork is never
// empty.
pub fn repeats_keep_secrets(
  edit state: State,
  tx: Tx,
  settings: Shop,
  asked_id: Str,
  form: RepeatForm,
  has_artwork: Bool,
  job_id: Str,
  other_email: Text,
  other_artwork: attachments.File,
  other_name: Text,
) -> ProofOnly<Bool> fails nothing {
  claim result

  var job = state.jobs.get(job_id) else return proof_only(true)
  (size, other_size) = (job.artwork.blob.size, other_artwork.blob.size)
  limit = settings.max_artwork_bytes
  if size == 0 or other_size == 0 or (size > limit) != (other_size > limit) {
    return proof_only(true)
  }

  before = ask_for_repeat(state, tx, settings, asked_id, form, has_artwork)
  (job.order.email, job.artwork, job.artwork_name) = (other_email, other_artwork, other_name)
  state.jobs.put(job_id, job)
  after = ask_for_repeat(state, tx, settings, asked_id, form, has_artwork)
  proof_only(identical(before, after))
}
