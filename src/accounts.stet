// Signing staff in and out. Nobody can sign up, since main adds and removes staff as the
// settings say.
import logging
import markup
import settings
import unicode
import server/account
import server/http { Anyone, NoLimit, Request, Response, SignedIn }
import server/members
import server/rules
import server/verbs { Verbs }
import ./layout
import ./state { database }

pub const staff_role = 1

pub fn add_routes(edit router: http.Router<Text>) {
  router.read("GET /login", (_: Anyone) => sign_in_page())
  router.write("POST /logout", log_out)
  router.read("GET /password", show_password_form)

  // These hash a password, so they get a longer time limit.
  router.with(members.slow, group => {
    group.write("POST /login", log_in)
    group.write("POST /password", change_password)
  })
}

const sign_in_form: Html = embed "sign_in_form.html"

pub fn sign_in_page(notice: Html = "", status: u16 = 200) -> Response {
  layout.respond("Staff sign-in", "{notice}{sign_in_form}", status)
}

// server/members limits guessing itself.
fn log_in(_: Anyone<NoLimit>, request: Request) -> Response {
  members.log_in(
    request,
    members.login_in(request, "name"),
    database,
    (_, _) => http.redirect("/queue"),
  )
}

fn log_out(caller: SignedIn<Text>, request: Request) -> Response {
  members.log_out(request, caller, database, http.redirect("/login"))
}

fn show_password_form(_: SignedIn<Text>) -> Response {
  layout.respond(
    "Change your password",
    """
      <form class="fields" method="post" action="/password">
      <label>Current password <input type="password" name="password" required></label>
      <label>New password
        <input type="password" name="new_password" autocomplete="new-password" required></label>
      <button>Change it</button>
      </form>
      """,
  )
}

fn change_password(caller: SignedIn<Text>, request: Request) -> Response {
  current = account.password_in(request)
  wanted = account.password_in(request, "new_password")
  members.new_password(
    request,
    caller,
    current,
    wanted,
    database,
    (_, _) => http.redirect("/queue"),
  )
}

// While the shop has any staff, this only logs a warning if STAFF_NAME can't be added.
pub fn add_staff() {
  members.add_admin_from_env("STAFF_NAME", "STAFF_PASSWORD", database, staff_role)
}

// Fails, with the setting that's wrong, if STAFF_NAME is set and doesn't end up on the staff.
pub fn add_staff_or_refuse() {
  claim if succeeds {
    last settings.text(setting) returned wanted
      and setting == "STAFF_NAME"
      and if wanted is some(name) {
        any members.Members.by_name(_, sought) returned some(_) { sought == name }
      }
  }

  name = settings.text("STAFF_NAME") else return
  add_staff() catch failure {
    // That's the code for a bad setting, which the library may not name.
    if failure.exit_code() != 2 { fail failure }
  }

  if database.members().by_name(name) is not none { return }

  // The library doesn't say why. This fails if it was the password.
  _ = account.hash_env_password("STAFF_PASSWORD", account.PasswordRules {})
  fail settings.invalid(
    "STAFF_NAME",
    "it can't be added. Choose a plain name that's never been used",
  )
}

pub fn load_name_to_remove() -> Text? {
  name = try settings.text("STAFF_REMOVE")
  if settings.text("STAFF_NAME") is some(kept) and name_key(kept) == name_key(name) {
    fail settings.invalid("STAFF_REMOVE", "it's the same name as STAFF_NAME")
  }

  "{name}"
}

// Spellings that server/members takes for one name have the same key. It ignores joiners too.
fn name_key(name: Str) -> Text {
  unicode.name_key(name.replace("\u{200c}", "").replace("\u{200d}", ""))
}

// This also ends their sessions. STAFF_NAME only adds a name once, so it can't bring them back.
pub fn remove_staff(name: Str) {
  member = database.members().by_name(name) else {
    logging.warn("STAFF_REMOVE: nobody has the name {name}")
    return
  }

  // Whoever starts the server may remove anyone.
  database.change(rules.no_caller(), (_, tx) => {
    members.remove_account(edit tx, member.id, members.allowed_by_app(), database)
  })

  logging.info("removed {name} from the staff")
}
