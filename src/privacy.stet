// Proves that a receipt gives away nobody's address or artwork. Nothing calls this code.
import error
import server/attachments
import server/http { Response }
import ./customers
import ./shop { Shop }
import ./state { State }

// main claims that every other route is for staff. Before you add one here that reads a job, give
// it a proof like the receipt's.
pub const routes_for_others: List<Text> = [
  "GET /",
  "POST /jobs",
  "GET /jobs/:id",
  "POST /jobs/:id/again",
  "GET /login",
  "POST /login",
  "POST /logout",
  "GET /password",
  "POST /password",
  "GET /healthz",
]

type Outcome = replied(Response) | refused(error.Error)

fn ask_for_receipt(state: State, settings: Shop, id: Str, form_id: Str, now: Moment) -> Outcome {
  reply = customers.receipt_reply(state, settings, id, form_id, now) catch refusal {
    return :refused(refusal)
  }

  :replied(reply)
}

// Changing any job's address, artwork or file name makes no difference to any receipt, even its
// own, or to a refusal.
pub fn receipts_keep_secrets(
  edit state: State,
  settings: Shop,
  asked_id: Str,
  form_id: Str,
  now: Moment,
  job_id: Str,
  other_email: Text,
  other_artwork: attachments.File,
  other_name: Text,
) -> ProofOnly<Bool> fails nothing {
  claim result

  var job = state.jobs.get(job_id) else return proof_only(true)
  before = ask_for_receipt(state, settings, asked_id, form_id, now)
  (job.order.email, job.artwork, job.artwork_name) = (other_email, other_artwork, other_name)
  state.jobs.put(job_id, job)
  after = ask_for_receipt(state, settings, asked_id, form_id, now)
  proof_only(identical(before, after))
}
