// These tests run the real server on a simulated network, disk and clock.
import multipart
import tasks
import server/scenarios { Reply, TestClient, anonymous, kill, start, stored_rows }
import ./samples { example }

with scenarios

fn with_server(scenario: fn()) { scenarios.run(main, scenario) }

fn send_form(client: TestClient, path: Str, form: multipart.EncodedForm) -> Reply {
  client.with_header("content-type", form.content_type).call_with_bytes("POST", path, form.body)
}

fn form_with(file: [u8]) -> multipart.EncodedForm {
  multipart.encode([:file("plan", "plan.json", "application/json", file)])
}

fn upload(path: Str, file: [u8]) -> Reply { send_form(anonymous(), path, form_with(file)) }

test "an upload leads to its report, which outlasts a crash" {
  with_server(() => {
    reply = upload("/plans", example)
    expect reply.status() == 303
    kill()
    start([])
    page = anonymous().get(reply.header("location"))
    expect page.status() == 200 and page.contains("<h1>Test bench, revision 1</h1>")
    expect page.contains("Paths over the budget: 2") and page.contains("too deep: 2")
  })
}

test "an unknown plan or revision gets a page that says so" {
  with_server(() => {
    first = upload("/plans", example).header("location")
    reply = anonymous().get(each("/plans/none/revisions/1", "{first}0", "{first}x"))
    expect reply.status() == 404 and reply.contains("<h1>Error 404</h1>")
  })
}

test "an upload has to hold a text file" {
  with_server(() => {
    expect send_form(anonymous(), "/plans", multipart.encode([:field("note", "no file")])).status()
      == 400
    expect upload("/plans", [0xff, 0xfe]).status() == 422
    expect stored_rows("files").is_empty()
  })
}

test "a file that isn't a plan is refused with the reason, and isn't stored" {
  with_server(() => {
    reply = upload("/plans", example.replace("9001", "-1"))
    expect reply.status() == 422 and reply.contains(`Line 11: "parts[2].cable_mm"`)
    expect stored_rows("files").is_empty()
  })
}

test "a plan that isn't a tree is refused with the reason, and isn't stored" {
  with_server(() => {
    reply = upload("/plans", example.replace(`"port": 3`, `"port": 2`))
    expect reply.status() == 422 and reply.contains("both plugged into port 2 of “desk”")
    expect stored_rows("files").is_empty()
  })
}

test "the report links to its violations, and to the file as it was uploaded" {
  with_server(() => {
    file = example.replace("Test bench", `Bänk \"2\" / ../x`)
    address = upload("/plans", file).header("location")
    page = anonymous().get(address)
    expect page.contains("{address}/violations.csv") and page.contains("{address}/plan.json")

    sheet = anonymous().get("{address}/violations.csv")
    expect sheet.header("content-type") == "text/csv; charset=utf-8"
    expect sheet.header("content-disposition").starts_with("attachment")
    expect sheet.body.count("over_budget") == 2 and sheet.body.count("too_deep") == 2
    expect anonymous().get("{address}/plan.json").body == file
  })
}

// Uploads the example as a new plan, and returns the plan's address.
fn start_plan() -> Text {
  upload("/plans", example).header("location").trim_suffix("/revisions/1")
}

test "a revision is kept beside the earlier one, which doesn't change" {
  with_server(() => {
    address = start_plan()
    first = anonymous().get("{address}/revisions/1").body
    mended = example.replace("70000", "80000").replace(`limit": 2`, `limit": 3`)
    expect upload("{address}/revisions", mended).header("location") == "{address}/revisions/2"
    expect anonymous().get("{address}/revisions/2").contains("Accepted")
    expect anonymous().get("{address}/revisions/1").body == first

    (newer, older) = anonymous().get(address).body.cut_text("revision 1")
    expect newer.contains("revision 2")
      and newer.contains("Accepted")
      and newer.contains("80,000 ps")
    expect older is some(row) and row.contains("Rejected") and row.contains("2027-03-01 09:00")
  })
}

test "a revision of an unknown plan is refused" {
  with_server(() => {
    expect upload("/plans/none/revisions", example).status() == 404
    expect anonymous().get("/plans/none").status() == 404
    expect stored_rows("files").is_empty()
  })
}

// Returns the query that the page's link to older entries adds.
fn older_link(page: Reply) -> Text? { "?from={(try page.body.cut_text("?from=").1).cut('\'').0}" }

test "a long history goes on to a second page" {
  with_server(() => {
    address = start_plan()
    for _ in 0..50 { _ = upload("{address}/revisions", example) }
    newest = anonymous().get(address)
    expect newest.body.count(", revision ") == 50 and newest.contains("revision 51<")
    oldest = anonymous().get("{address}{older_link(newest) else panic("there's a link")}")
    expect oldest.body.count(", revision ") == 1 and oldest.contains("revision 1<")
    expect older_link(oldest) is none
  })
}

test "revisions that arrive together are all kept, each under its own number" {
  with_server(() => {
    address = start_plan()
    files = List.filled_by(3, i => example.replace("Test bench", "Bench {i}"))
    replies =
      simulate(only: [], () => tasks.map_index(3, i => upload("{address}/revisions", files[i])))
    for i, reply in replies {
      expect anonymous().get("{reply.header("location")}/plan.json").body == files[i]
    }
  })
}

test "whatever fails, no revision is lost, and a retry doesn't store one twice" {
  set_time_limit(120s)
  with_server(() => {
    address = start_plan()
    revised = example.replace("9001", "900")
    client = anonymous().with_header("idempotency-key", "key")
    form = form_with(revised)
    first_try = simulate(() => send_form(client, "{address}/revisions", form))
    was_stored = anonymous().get("{address}/revisions/2").status() == 200
    if first_try.end is :status(303) { expect was_stored }

    // The library doesn't keep a redirect for a repeat, and says that it's already done instead.
    expect send_form(client, "{address}/revisions", form).status()
      == if was_stored { 409 } else { 303 }
    expect anonymous().get("{address}/revisions/1/plan.json").body == example
    expect anonymous().get("{address}/revisions/2/plan.json").body == revised
    expect anonymous().get("{address}/revisions/3").status() == 404
  })
}

test "the home page has the upload form, and each plan's latest revision" {
  with_server(() => {
    empty = anonymous().get("/")
    expect empty.contains(`action="/plans"`) and empty.contains("Nothing has been uploaded")

    first = start_plan()
    second = start_plan()
    _ = upload("{first}/revisions", example.replace("Test bench", "<i>Renamed"))
    home = anonymous().get("/").body
    expect home.contains("{first}/revisions/2") and not home.contains("{first}/revisions/1")
    expect home.cut_text(first).0.contains("{second}/revisions/1")
    expect home.contains("&lt;i&gt;Renamed, revision 2")
  })
}

test "another site's form can't upload a plan" {
  with_server(() => {
    forged = anonymous().with_header("sec-fetch-site", "cross-site")
    expect send_form(forged, "/plans", form_with(example)).status() == 403
  })
}

test "an upload of over a megabyte is refused" {
  with_server(() => {
    expect upload("/plans", example.pad_end(1_000_000)).status() == 413
  })
}
