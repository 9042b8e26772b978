// What all of the pages share, and the pages that say why a request failed.
import error
import markup
import server/http { Request, Response }
import server/page

const style: Html = embed "style.html"

pub fn respond(status: u16, title: Str, content: Html) -> Response {
  page.html(status, """
    <!doctype html>
    <html lang="en">
    <meta charset="utf-8">
    <meta name="viewport" content="width=device-width, initial-scale=1">
    <title>{title}</title>
    {style}
    <header><a href="/">Bus Topology Delay Checker</a></header>
    <main>
    <h1>{title}</h1>
    {content}
    </main>
    </html>
    """)
}

pub fn error_page(_: Request, failure: error.Error) -> Response {
  respond(failure.status, "Error {failure.status}", "<p>{failure.public_message()}</p>")
}

pub fn refusal_page(reason: Str) -> Response {
  respond(
    422,
    "This plan wasn't stored",
    "<p>{reason}</p><p>Correct the file, and upload it again.</p>",
  )
}
