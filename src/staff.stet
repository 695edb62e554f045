// The routes for the shop's staff.
import error
import time
import server/attachments
import server/http { Request, Response, Staff }
import server/sheets
import server/verbs { Verbs }
import ./day_sheet
import ./done_mail
import ./layout
import ./press_work
import ./queue
import ./queue_page
import ./schedule
import ./shop
import ./state { database }

pub fn add_routes(edit router: http.Router<Text>) {
  claim before http.Router.adds(_, route, _) { route.entry is :staff }

  router.stream("GET /jobs/:id/artwork", download_artwork)
  router.write("POST /jobs/:id/remove", remove_job)

  // These may go through the whole queue.
  router.with(http.Options { cpu: 5s }, group => {
    group.read("GET /queue", show_queue)
    group.read("GET /schedule.csv", download_schedule)
    group.write("POST /batches/:id/start", start_batch)
    group.write("POST /batches/:id/finish", finish_batch)
  })
}

fn show_queue(_: Staff<Text>, request: Request) -> Response {
  (settings, now, queues) = (shop.current(), Clock.now(), database.jobs())
  content = database.read(request, state => {
    queue_page.render(
      settings,
      now,
      schedule.running(state, now),
      schedule.waiting(state, settings, now),
      // One more shows that there are more.
      done_mail.unsent(queues, most: queue_page.max_mails + 1),
    )
  })

  layout.respond("Press queue", content)
}

data WantedDay is http.Query { day: time.Date? }

fn download_schedule(_: Staff<Text>, request: Request, wanted: WantedDay) -> Response {
  (settings, now) = (shop.current(), Clock.now())
  day = wanted.day else settings.zone.to_local(now).date
  next_day = error.check_field("day", day.plus_days(1), "is too far ahead")
  (from, until) = (settings.zone.start_of_day(day), settings.zone.start_of_day(next_day))

  database.read(request, state => {
    batches = schedule.between(state, settings, now, from, until)
    sheets.download("schedule-{day}.csv", day_sheet.write(settings, batches))
  })
}

fn start_batch(caller: Staff<Text>, request: Request, id: Str) -> Response {
  database.write(request, caller, (state, tx) => {
    press_work.start_batch(edit state, shop.current(), id, tx.now)
    http.redirect("/queue")
  })
}

fn finish_batch(caller: Staff<Text>, request: Request, id: Str) -> Response {
  database.write(request, caller, (state, tx) => {
    press_work.finish_batch(edit state, edit tx, id)
    http.redirect("/queue")
  })
}

fn remove_job(caller: Staff<Text>, request: Request, id: Str) -> Response {
  database.write(request, caller, (state, _) => {
    queue.remove_waiting_job(edit state, id)
    http.redirect("/queue")
  })
}

fn download_artwork(_: Staff<Text>, edit out: http.Stream, id: Str, request: Request) {
  job = error.found(database.state().jobs.get(id))
  name = "job-{job.number}-{job.artwork_name}"
  folder = database.upload_folder()
  attachments.send(request, folder, job.artwork, "application/octet-stream", name, edit out)
}
