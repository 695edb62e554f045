// Adds and removes staff as the server starts, as STAFF_NAME and STAFF_REMOVE say.
import error
import logging
import net
import settings
import unicode
import server/account
import server/config
import server/members
import server/rules
import ./accounts
import ./state { database }

pub fn load_name_to_remove() -> Text? {
  name = try settings.text("STAFF_REMOVE")
  if settings.text("STAFF_NAME") is some(kept) and name_key(kept) == name_key(name) {
    fail settings.invalid("STAFF_REMOVE", "it's the same name as STAFF_NAME")
  }

  "{name}"
}

// Spellings that server/members takes for one name have the same key. It ignores joiners too.
fn name_key(name: Str) -> Text {
  unicode.name_key(name.replace("\u{200c}", "").replace("\u{200d}", ""))
}

// `host` and `port` are where the server is about to listen.
pub fn apply(name_to_remove: Text?, host: net.Host, port: net.Port) {
  name = name_to_remove else return try_to_add()

  // A removal can't be undone, so whatever could refuse the start comes first.
  config.reserve_port(host, port)
  add_or_refuse()
  remove(name)
}

// While the shop has any staff, this only logs a warning if STAFF_NAME can't be added.
fn try_to_add() {
  members.add_admin_from_env("STAFF_NAME", "STAFF_PASSWORD", database, accounts.staff_role)
}

// Fails, with the setting that's wrong, if STAFF_NAME is set and doesn't end up on the staff.
pub fn add_or_refuse() {
  claim if succeeds {
    last settings.text(setting) returned wanted
      and setting == "STAFF_NAME"
      and if wanted is some(name) {
        any members.Members.by_name(_, sought) returned some(_) { sought == name }
      }
  }

  name = settings.text("STAFF_NAME") else return

  // In a shop with no staff a bad setting fails here, but the library may not say which it was.
  try_to_add() catch failure {
    if not is_bad_setting(failure) { fail failure }
  }

  if database.members().by_name(name) is not none { return }

  // This fails if it was the password.
  _ = account.hash_env_password("STAFF_PASSWORD", account.PasswordRules {})
  fail settings.invalid(
    "STAFF_NAME",
    "it can't be added. Choose a plain name that's never been used",
  )
}

// This goes by the code that main would exit with, since the library doesn't give a bad name the
// cause `:setting`.
fn is_bad_setting(failure: error.Error) -> Bool { failure.exit_code() == bad_setting_exit_code }

const bad_setting_exit_code = 2

// This also ends their sessions. STAFF_NAME only adds a name once, so it can't bring them back.
pub fn remove(name: Str) {
  member = database.members().by_name(name) else {
    logging.warn("STAFF_REMOVE: nobody has the name {name}")
    return
  }

  // Whoever starts the server may remove anyone.
  database.change(rules.no_caller(), (_, tx) => {
    members.remove_account(edit tx, member.id, members.allowed_by_app(), database)
  })

  logging.info("removed {name} from the staff")
}
