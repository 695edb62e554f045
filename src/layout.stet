// What every page has in common.
import markup
import server/http { Response }
import server/page

const style: Html = embed "style.html"

pub fn respond(title: Str, content: Html, status: u16 = 200) -> Response {
  page.html(status, """
    <!doctype html>
    <html lang="en">
    <head>
    <meta charset="utf-8">
    <meta name="viewport" content="width=device-width, initial-scale=1">
    <title>{title}</title>
    {style}
    </head>
    <body><main><h1>{title}</h1>{content}</main></body>
    </html>
    """)
}
