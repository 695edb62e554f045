// The page for a request that's refused, or that fails.
import error
import markup
import server/http { Request, Response }
import ./accounts
import ./layout

// The refusals that have words of their own. A failure's code says which one it is.
type OwnRefusal = no_job | no_artwork

// For a customer whose link has no job. Staff get a plain 404, since they needn't ask the shop.
pub fn no_job() -> error.Error { error.new(404, code: "{OwnRefusal.no_job}") }

pub fn no_artwork(job_number: Int) -> error.Error {
  error.unavailable("job {job_number}'s artwork is missing", code: "{OwnRefusal.no_artwork}")
}

fn OwnRefusal.content(self) -> Html {
  match self {
    :no_job => """
      <p>There's no job at this link. The shop may have removed it, or deleted it once it was finished.
      Please ask the shop.</p>
      <p><a href="/">Send a new job</a></p>
      """
    :no_artwork => """
      <p>The shop can't find the artwork for this job, so it hasn't been ordered again.</p>
      <p>You can <a href="/">send it as a new job</a>, or ask the shop.</p>
      """
  }
}

fn own_refusal(request: Request, failure: error.Error) -> OwnRefusal? {
  // A receipt's link that's mistyped may reach no route, which would have said `no_job`.
  is_unrouted = failure.status == 404 and request.route().is_empty()
  if is_unrouted and request.path.starts_with("/jobs/") { return :no_job }
  OwnRefusal.from_name(failure.client_code())
}

pub fn page(request: Request, failure: error.Error) -> Response {
  if failure.status == 401 {
    return accounts.sign_in_page("<p>{reason(failure)}</p>", 401)
  }

  content: Html = match own_refusal(request, failure) {
    some(refusal) => refusal.content()
    none => "<p>{reason(failure)}</p>{advice(failure.status)}"
  }

  layout.respond("That didn't work", "<section>{content}</section>", failure.status)
}

// Some of the library's messages are only a code, and one is written for a programmer.
fn reason(failure: error.Error) -> Text {
  if failure.status == 429 { return "There have been too many tries." }
  if failure.cause is :cross_site { return "That request came from another site's page." }

  message = failure.public_message()
  is_in_words = message.trim_prefix("{error.field_of(failure)}: ").contains(" ")
  if is_in_words { message } else { code_in_words(failure.status, failure.client_code()) }
}

table code_in_words(status: u16, code: Str) -> Str {
  401 | "bad_password" => "The name or password is wrong."
  403 | "bad_password" => "Your current password is wrong."
  _   | "bad_name"     => "The name is missing, or can't be read."
  401 | _              => "Please sign in to do this."
  403 | _              => "You aren't allowed to do that."
  409 | _              => "That has already been done, or clashes with something that has."
  _   | _              => "The shop couldn't accept that request."
}

table advice(status: u16) -> Html {
  404  => ""
  429  => "<p>Go back to try again later.</p>"
  else => "<p>Go back to try again.</p>"
}
