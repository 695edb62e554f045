// The page for a request that's refused, or that fails.
import error
import markup
import server/http { Request, Response }
import ./layout

pub fn page(request: Request, failure: error.Error) -> Response {
  if failure.status == 401 {
    return layout.respond("Staff sign-in", "<p>{reason(failure)}</p>{layout.login_form}", 401)
  }

  content: Html = if failure.status == 404 and is_for_a_receipt(request) {
    no_job
  } else if failure.client_code() == "no_artwork" {
    no_artwork
  } else {
    "<p>{reason(failure)}</p>{advice(failure.status)}"
  }

  layout.respond("That didn't work", "<section>{content}</section>", failure.status)
}

// A mistyped link may match no route.
fn is_for_a_receipt(request: Request) -> Bool {
  request.path.starts_with("/jobs/") and request.route() is "/jobs/:id" | "/jobs/:id/again" | ""
}

const no_job: Html = """
  <p>There's no job at this link. The shop may have removed it, or deleted it once it was finished.
  Please ask the shop.</p>
  <p><a href="/">Send a new job</a></p>
  """

const no_artwork: Html = """
  <p>The shop can't find the artwork for this job, so it hasn't been ordered again.</p>
  <p>You can <a href="/">send it as a new job</a>, or ask the shop.</p>
  """

// Some of the library's messages are only a code, and one is written for a programmer.
fn reason(failure: error.Error) -> Text {
  if failure.status == 429 { return "There have been too many tries." }
  if failure.cause is :cross_site { return "That request came from another site's page." }

  message = failure.public_message()
  is_in_words = message.trim_prefix("{error.field_of(failure)}: ").contains(" ")
  if is_in_words { message } else { code_in_words(failure.status, failure.client_code()) }
}

table code_in_words(status: u16, code: Str) -> Str {
  401 | "bad_password" => "The name or password is wrong."
  403 | "bad_password" => "Your current password is wrong."
  _   | "bad_name"     => "The name is missing, or can't be read."
  401 | _              => "Please sign in to do this."
  403 | _              => "You aren't allowed to do that."
  409 | _              => "That has already been done, or clashes with something that has."
  _   | _              => "The shop couldn't accept that request."
}

table advice(status: u16) -> Html {
  404  => ""
  429  => "<p>Go back to try again later.</p>"
  else => "<p>Go back to try again.</p>"
}
