// What every page has in common.
import error
import markup
import server/http { Request, Response }
import server/page

const style: Html = embed "style.html"

pub fn respond(title: Str, content: Html, status: u16 = 200) -> Response {
  page.html(status, """
    <!doctype html>
    <html lang="en">
    <head>
    <meta charset="utf-8">
    <meta name="viewport" content="width=device-width, initial-scale=1">
    <title>{title}</title>
    {style}
    </head>
    <body><main><h1>{title}</h1>{content}</main></body>
    </html>
    """)
}

pub const login_form: Html = embed "login_form.html"

const no_artwork: Html = """
  <section>
  <p>The shop can't find the artwork for this job, so it hasn't been ordered again.</p>
  <p>You can <a href="/">send it as a new job</a>, or ask the shop.</p>
  </section>
  """

pub fn error_page(_request: Request, failure: error.Error) -> Response {
  if failure.status == 401 {
    return respond("Staff sign-in", "<p>{failure.public_message()}</p>{login_form}", 401)
  }

  if failure.client_code() == "no_artwork" {
    return respond("That didn't work", no_artwork, failure.status)
  }

  content: Html = """
    <section><p>{failure.public_message()}</p><p>Go back to try again.</p></section>
    """
  respond("That didn't work", content, failure.status)
}
