// The routes that customers use. They have no accounts.
import codec
import error
import multipart
import sha256
import server/attachments
import server/http { Anyone, Request, Response }
import server/rate
import server/rules
import server/saved_state
import server/verbs { Verbs }
import ./artwork_file
import ./customer_pages
import ./layout
import ./order_form { RepeatForm }
import ./queue
import ./refusals
import ./resending { SentForm }
import ./schedule
import ./shop { Shop }
import ./state { database, State }

// A body may be this much larger than its artwork.
const room_for_fields = 65_536

pub fn add_routes(edit router: http.Router<Text>) {
  router.read("GET /", show_form)
  router.read("GET /jobs/:id", show_receipt)
  router.write("POST /jobs/:id/again", order_again)

  max_body = shop.current().max_artwork_bytes + room_for_fields
  upload_limits = http.Options { max_body, memory: 4 * max_body + (64 << 20), cpu: 5s }
  router.with(upload_limits, group => group.write("POST /jobs", upload))
}

fn new_form_id() -> Text { codec.hex(Random.bytes(16)) }

fn show_form(_: Anyone) -> Response {
  claim never uses saved_state.Store

  form = customer_pages.order_form(shop.current(), new_form_id(), Clock.now())
  layout.respond("Send a print job", form)
}

fn show_receipt(_: Anyone, id: Str) -> Response {
  claim if succeeds {
    last receipt_reply returned reply and identical(reply, result)
  }

  receipt_reply(database.state(), shop.current(), id, new_form_id(), Clock.now())
}

// privacy.stet proves that this gives nothing away, so keep all of the route's logic here.
pub fn receipt_reply(state: State, settings: Shop, id: Str, form_id: Str, now: Moment) -> Response {
  job = state.jobs.get(id) else fail refusals.no_job()
  receipt = customer_pages.receipt(settings, id, job, schedule.status_of(state, job), form_id, now)
  layout.respond("Job {job.number}", receipt)
}

// Repeats count as uploads.
type Uploads {}
Uploads is http.Limit { rate = rate.Rate { name: "uploads", n: 120, per: 1h } }

// The form is read whole, since its fields may follow the file, and nothing may reach the disk
// until they've all been checked.
fn upload(_: Anyone<Uploads>, form: multipart.Form) -> Response {
  // Nothing is stored until the form's order has been accepted under the shop's own settings.
  claim before attachments.create_many(_, _, _, _, _, _) {
    any shop.current returned own {
      any order_form.read_order(given, fields) returned order {
        identical(given, own)
          and identical(fields, form.fields)
          and own.copies_per_hour.has(order.setup.stock)
      }
    }
  }

  // There's one file, which is within the shop's limit.
  claim before attachments.create_many(_, _, _, contents, _, _) {
    contents.size == 1
      and any shop.current returned own { 0 < contents[0].size <= own.max_artwork_bytes }
  }

  // It's the form's artwork.
  claim before attachments.create_many(_, _, _, contents, _, _) {
    any multipart.Form.file(_, name) returned file {
      name == "artwork"
        and file is some(artwork)
        and contents.size == 1
        and contents[0] == artwork.content
    }
  }

  // The order that's stored is the one that was accepted.
  claim order_form.read_order.calls.size <= 1
  claim before queue.add_job(_, _, order, _, _, _) { order_form.read_order returned order }

  // The customer only gets a receipt once it's saved, now or when the form was first sent.
  claim if succeeds {
    attachments.create_many returned _ or SentForm.find_job returned some(_)
  }

  claim never uses files except [attachments.create_many]

  settings = shop.current()
  order = order_form.read_order(settings, form.fields)
  artwork =
    form.file("artwork") else fail error.with_field(error.bad_request("is needed"), "artwork")
  order_form.check_artwork_size(settings, artwork.content.size)
  artwork_name: Text = artwork.header.client_file_name.last_bytes(200)
  form_id = order_form.read_form_id(form.fields.get("form_id"))

  // Like the checks above, this can't wait for add_job, which runs once the artwork is on the disk.
  if order.due <= Clock.now() {
    artwork_sha256 = codec.hex(sha256.sha256(artwork.content))
    sent = SentForm { id: form_id, order, source: :upload(artwork_sha256) }
    return http.redirect("/jobs/{sent.find_job_or_refuse_due(database.state())}")
  }

  id = attachments.create_many(
    rules.no_caller(),
    "shop",
    database.upload_folder(),
    [artwork.content[..]],
    database,
    (state, tx, files) => queue.add_job(
      edit state,
      edit tx,
      order,
      files[0],
      artwork_name,
      form_id,
    ),
  )

  http.redirect("/jobs/{id}")
}

fn order_again(
  _: Anyone<Uploads>,
  request: Request,
  id: Str,
  plain_form: http.Later<RepeatForm>,
  multipart_form: http.Later<multipart.Form>,
) -> Response {
  // All that it changes is to repeat the path's job, under the shop's own settings.
  claim before queue.repeat_job(_, _, given, original_id, _, _) {
    original_id == id and any shop.current returned own { identical(given, own) }
  }

  // The artwork is only said to be there once it has been read.
  claim before queue.repeat_job(_, _, _, _, _, has_artwork) {
    artwork_file.is_on_disk returned has_artwork
  }

  // A job that isn't there gets 404, even if the form can't be read.
  artwork = database.state().jobs.get(id)?.artwork else fail refusals.no_job()

  // An http.Form would refuse a file, which is to be ignored like any other extra field.
  is_multipart = request.media_type() == "multipart/form-data"
  form = if is_multipart { RepeatForm.of(multipart_form.read().fields) } else { plain_form.read() }

  (settings, has_artwork) = (shop.current(), artwork_file.is_on_disk(artwork))
  repeat_id = database.change(rules.no_caller(), (state, tx) => {
    queue.repeat_job(edit state, edit tx, settings, id, form, has_artwork)
  })

  http.redirect("/jobs/{repeat_id}")
}
