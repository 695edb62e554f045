// The page for a request that's refused, or that fails.
import error
import markup
import server/http { Request, Response }
import ./layout

pub fn page(request: Request, failure: error.Error) -> Response {
  if failure.status == 401 {
    return layout.respond(
      "Staff sign-in",
      "<p>{failure.public_message()}</p>{layout.login_form}",
      401,
    )
  }

  content: Html = if failure.status == 404 and is_for_a_receipt(request) {
    no_job
  } else if failure.client_code() == "no_artwork" {
    no_artwork
  } else {
    "<p>{failure.public_message()}</p>{advice(failure.status)}"
  }

  layout.respond("That didn't work", "<section>{content}</section>", failure.status)
}

// A mistyped link may match no route.
fn is_for_a_receipt(request: Request) -> Bool {
  request.path.starts_with("/jobs/") and request.route() is "/jobs/:id" | "/jobs/:id/again" | ""
}

const no_job: Html = """
  <p>There's no job at this link. The shop may have removed it, or deleted it once it was finished.
  Please ask the shop.</p>
  <p><a href="/">Send a new job</a></p>
  """

const no_artwork: Html = """
  <p>The shop can't find the artwork for this job, so it hasn't been ordered again.</p>
  <p>You can <a href="/">send it as a new job</a>, or ask the shop.</p>
  """

fn advice(status: u16) -> Html {
  if status == 404 { "" } else { "<p>Go back to try again.</p>" }
}
