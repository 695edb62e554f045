// The routes for the shop's staff.
import error
import server/attachments
import server/http { Request, Response, Staff }
import server/verbs { Verbs }
import ./layout
import ./queue
import ./queue_page
import ./schedule
import ./shop
import ./state { database }

pub fn add_routes(edit router: http.Router<Text>) {
  router.stream("GET /jobs/:id/artwork", download_artwork)

  // These may go through the whole queue.
  router.with(http.Options { cpu: 5s }, group => {
    group.read("GET /queue", show_queue)
    group.write("POST /batches/:id/start", start_batch)
    group.write("POST /batches/:id/finish", finish_batch)
  })
}

fn show_queue(_: Staff<Text>, request: Request) -> Response {
  (settings, now) = (shop.current(), Clock.now())
  content = database.read(request, state => {
    queue_page.render(
      settings,
      schedule.running(state, now),
      schedule.waiting(state, settings, now),
    )
  })

  layout.respond("Press queue", content)
}

fn start_batch(caller: Staff<Text>, request: Request, id: Str) -> Response {
  database.write(request, caller, (state, tx) => {
    queue.start_batch(edit state, shop.current(), id, tx.now)
    http.redirect("/queue")
  })
}

fn finish_batch(caller: Staff<Text>, request: Request, id: Str) -> Response {
  database.write(request, caller, (state, tx) => {
    queue.finish_batch(edit state, edit tx, id)
    http.redirect("/queue")
  })
}

fn download_artwork(_: Staff<Text>, edit out: http.Stream, id: Str, request: Request) {
  job = error.found(database.state().jobs.get(id))
  name = "job-{job.number}-{job.artwork_name}"
  folder = database.upload_folder()
  attachments.send(request, folder, job.artwork, "application/octet-stream", name, edit out)
}
