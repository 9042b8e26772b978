// What the scenes share. A scene runs the real server on a simulated network, disk and clock.
import multipart
import server/scenarios { Reply, TestClient, anonymous }
import ../main
import ../samples { example }
import ../scraping { attribute, raw_rows }

pub fn with_server(scene: fn()) { scenarios.run(main.main, scene) }

pub fn form_with(file: [u8], file_name: Str = "plan.json") -> multipart.EncodedForm {
  multipart.encode([:file("plan", file_name, "application/json", file)])
}

pub fn send_form(client: TestClient, path: Str, form: multipart.EncodedForm) -> Reply {
  client.with_header("content-type", form.content_type).call_with_bytes("POST", path, form.body)
}

pub fn upload(path: Str, file: [u8], file_name: Str = "plan.json") -> Reply {
  send_form(anonymous(), path, form_with(file, file_name))
}

// Uploads a file as a new plan, and returns the plan's address.
pub fn start_plan(file: Str = example, file_name: Str = "plan.json") -> Text {
  reply = upload("/plans", file, file_name)
  expect reply.status() == 303
  reply.header("location").strip_suffix("/revisions/1") else panic("a plan starts at revision 1")
}

// Returns each row of a list of plans or revisions, after the address that it links to.
pub fn listed(page: Reply) -> List<Text> {
  raw_rows(page.body, "<table>").map(row => "{attribute(row, "href")} {scraping.cells(row)}")
}

// Adds up the number of each plan's latest revision. No file is stored without one.
pub fn stored_revisions() -> Int {
  home = anonymous().get("/")
  expect home.status() == 200
  raw_rows(home.body, "<table>").sum(row => {
    attribute(row, "href").cut_text("/revisions/").1?.to_int() else panic("a row has a revision")
  })
}
