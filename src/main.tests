// These tests run the real server on a simulated network, disk and clock.
import multipart
import server/scenarios { Reply, TestClient, anonymous, kill, start, stored_rows }
import ./samples { example }

with scenarios

fn with_server(scenario: fn()) { scenarios.run(main, scenario) }

fn post_form(client: TestClient, path: Str, parts: [multipart.Part]) -> Reply {
  form = multipart.encode(parts)
  client.with_header("content-type", form.content_type).call_with_bytes("POST", path, form.body)
}

fn upload(path: Str, file: [u8], client: TestClient = anonymous()) -> Reply {
  post_form(client, path, [:file("plan", "plan.json", "application/json", file)])
}

test "an upload leads to its report, which outlasts a crash" {
  with_server(() => {
    reply = upload("/plans", example)
    expect reply.status() == 303
    kill()
    start([])
    page = anonymous().get(reply.header("location"))
    expect page.status() == 200 and page.contains("<h1>Test bench, revision 1</h1>")
    expect page.contains("Paths over the budget: 2") and page.contains("too deep: 2")
  })
}

test "an unknown plan or revision gets a page that says so" {
  with_server(() => {
    first = upload("/plans", example).header("location")
    reply = anonymous().get(each("/plans/none/revisions/1", "{first}0", "{first}x"))
    expect reply.status() == 404 and reply.contains("<h1>Error 404</h1>")
  })
}

test "an upload has to hold a text file" {
  with_server(() => {
    expect post_form(anonymous(), "/plans", [:field("note", "no file")]).status() == 400
    expect upload("/plans", [0xff, 0xfe]).status() == 422
    expect stored_rows("files").is_empty()
  })
}

test "a file that isn't a plan is refused with the reason, and isn't stored" {
  with_server(() => {
    reply = upload("/plans", example.replace("9001", "-1"))
    expect reply.status() == 422 and reply.contains(`Line 11: "parts[2].cable_mm"`)
    expect stored_rows("files").is_empty()
  })
}

test "a plan that isn't a tree is refused with the reason, and isn't stored" {
  with_server(() => {
    reply = upload("/plans", example.replace(`"port": 3`, `"port": 2`))
    expect reply.status() == 422 and reply.contains("both plugged into port 2 of “desk”")
    expect stored_rows("files").is_empty()
  })
}

test "the report links to its violations, and to the file as it was uploaded" {
  with_server(() => {
    file = example.replace("Test bench", `Bänk \"2\" / ../x`)
    address = upload("/plans", file).header("location")
    page = anonymous().get(address)
    expect page.contains("{address}/violations.csv") and page.contains("{address}/plan.json")

    sheet = anonymous().get("{address}/violations.csv")
    expect sheet.header("content-type") == "text/csv; charset=utf-8"
    expect sheet.header("content-disposition").starts_with("attachment")
    expect sheet.body.count("over_budget") == 2 and sheet.body.count("too_deep") == 2
    expect anonymous().get("{address}/plan.json").body == file
  })
}
