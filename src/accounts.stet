// Signing staff in and out. Nobody can sign up, since only staff_changes.stet adds an account.
import markup
import server/account
import server/http { Anyone, NoLimit, Request, Response, SignedIn }
import server/members
import server/verbs { Verbs }
import ./layout
import ./state { database }

pub const staff_role = 1

pub fn add_routes(edit router: http.Router<Text>) {
  router.read("GET /login", (_: Anyone) => sign_in_page())
  router.write("POST /logout", log_out)
  router.read("GET /password", show_password_form)

  // These hash a password, so they get a longer time limit.
  router.with(members.slow, group => {
    group.write("POST /login", log_in)
    group.write("POST /password", change_password)
  })
}

const sign_in_form: Html = embed "sign_in_form.html"

pub fn sign_in_page(notice: Html = "", status: u16 = 200) -> Response {
  layout.respond("Staff sign-in", "{notice}{sign_in_form}", status)
}

// server/members limits guessing itself.
fn log_in(_: Anyone<NoLimit>, request: Request) -> Response {
  members.log_in(
    request,
    members.login_in(request, "name"),
    database,
    (_, _) => http.redirect("/queue"),
  )
}

fn log_out(caller: SignedIn<Text>, request: Request) -> Response {
  members.log_out(request, caller, database, http.redirect("/login"))
}

fn show_password_form(_: SignedIn<Text>) -> Response {
  layout.respond(
    "Change your password",
    """
      <form class="fields" method="post" action="/password">
      <label>Current password <input type="password" name="password" required></label>
      <label>New password
        <input type="password" name="new_password" autocomplete="new-password" required></label>
      <button>Change it</button>
      </form>
      """,
  )
}

fn change_password(caller: SignedIn<Text>, request: Request) -> Response {
  current = account.password_in(request)
  wanted = account.password_in(request, "new_password")
  members.new_password(
    request,
    caller,
    current,
    wanted,
    database,
    (_, _) => http.redirect("/queue"),
  )
}
