// A print shop's queue. NOTES.md lists the rules that must always hold.
import io
import settings
import system
import server/attachments
import server/auth
import server/config
import server/http
import server/jobs
import server/mail
import server/members
import server/saved_state
import ./accounts
import ./customers
import ./done_mail { Mailer }
import ./expiry
import ./press_work
import ./privacy
import ./queue
import ./refusals
import ./shop
import ./staff
import ./staff_changes
import ./state { database }

// These two routes, which have claims of their own, are the only ways to add a job.
claim never uses queue.add_job except [customers.upload]
claim never uses queue.repeat_job except [customers.order_again]

// A batch can only be made by the function that holds it to the plan.
claim never uses state.StartedBatch.new except [press_work.start_batch]

// Finishing a batch and queuing its mail only happen together, and only queued mail is sent.
claim never uses state.StartedBatch.finished except [press_work.finish_batch]
claim never uses done_mail.add except [press_work.finish_batch]
claim never uses mail.try_send_smtp except [done_mail.Mailer.send_queued]

// Unsent mail is only read for the queue page.
claim never uses done_mail.unsent except [staff.show_queue]

// An account is only removed as the server starts, since add_routes rules out this function.
claim never uses members.remove_account except [staff_changes.remove]

const store_options = saved_state.Options {
  members: members.Options { token_transport: :cookie },
  // All artwork counts against one owner, the shop.
  files: attachments.Options {
    max_bytes_per_owner: system.no_limit,
    max_files_per_owner: 1_000_000,
  },
}

fn add_routes(edit router: http.Router<Text>, mailer: Mailer) {
  from mailer
  claim before http.Router.adds(_, route, _) {
    route.entry is :staff or privacy.routes_for_others.has(route.text)
  }

  claim never uses staff_changes.remove

  accounts.add_routes(edit router)
  customers.add_routes(edit router)
  staff.add_routes(edit router)
  router.background(() => mailer.send_queued())
  router.background(() => jobs.every(database, "sweep", 1h, expiry.sweep))
  router.health("/healthz", () => true)
}

fn sign_in(request: http.SignInRequest) -> auth.SignIn<Text> {
  members.identify_caller(request, database.members())
}

// The library marks an upload in this folder until its row is saved, so that a restart can delete
// one that has no row. But it doesn't sync the folder when it makes it, so a power failure during
// the first upload could lose the mark, and leave the artwork on the disk for good.
fn prepare_for_uploads() {
  io.make_folders("{database.upload_folder().path}/blobs/-unfinished")
}

fn main() {
  // The settings that the routes are given are the ones that were loaded.
  claim before settings.give<shop.Shop>(given) {
    last shop.load returned loaded and identical(given, loaded)
  }

  // The data isn't opened if STAFF_REMOVE is refused, and no request comes before its removal.
  claim before saved_state.Database.open(_, _) { staff_changes.load_name_to_remove returned _ }
  claim before http.serve {
    last staff_changes.load_name_to_remove returned wanted
      and if wanted is some(name) {
        any staff_changes.remove(removed) returned _ { removed == name }
      }
  }

  // Nobody is removed until the server has its port, and any STAFF_NAME is on the staff.
  claim before staff_changes.remove(_) {
    config.reserve_port returned _ and staff_changes.add_or_refuse returned _
  }

  system.private_file_modes()
  host = settings.host("HOST") else "127.0.0.1"
  port = settings.port("PORT") else 8080
  http_config = http.Config { max_body: 65_536, staff_role: accounts.staff_role }

  // The settings are checked first, since opening the data may upgrade it.
  http_config.validate(host)
  mailer = done_mail.load_mailer()
  name_to_remove = staff_changes.load_name_to_remove()
  with settings.Given = settings.give(shop.load()),
      saved_state.Store = database.open(store_options) {
    prepare_for_uploads()
    staff_changes.apply(name_to_remove, host, port)
    http.serve(
      host,
      port,
      http_config,
      sign_in,
      refusals.page,
      router => add_routes(edit router, mailer),
      store: database.upkeep(),
    )
  }
}
