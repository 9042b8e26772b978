// A revision's report and its downloads.
import csv
import server/scenarios { anonymous, kill, start }
import ../samples { desk, example, rig, with_step }
import ../scraping { rows_of }
import ./helpers { listed, start_plan, upload, with_server }

with scenarios

test "an upload leads to its report, which outlasts a crash" {
  with_server(() => {
    reply = upload("/plans", example)
    expect reply.status() == 303
    kill()
    start([])
    page = anonymous().get(reply.header("location"))
    expect page.status() == 200 and page.contains("<h1>Test bench, revision 1</h1>")
    expect page.contains("Paths over the budget: 2") and page.contains("too deep: 2")
  })
}

test "the report links to its violations, and to the file as it was uploaded" {
  with_server(() => {
    file = example.replace("Test bench", `Bänk \"2\" / ../x`)
    address = upload("/plans", file).header("location")
    page = anonymous().get(address)
    expect page.contains("{address}/violations.csv") and page.contains("{address}/plan.json")

    sheet = anonymous().get("{address}/violations.csv")
    expect sheet.header("content-type") == "text/csv; charset=utf-8"
    expect sheet.header("content-disposition").starts_with("attachment")
    expect sheet.body.count("over_budget") == 2 and sheet.body.count("too_deep") == 2
    expect anonymous().get("{address}/plan.json").body == file
  })
}

test "parts whose names differ only in case are told apart" {
  with_server(() => {
    other = `}, {"name": "Camera", "parent": "desk", "port": 3, "cable_mm": 100}]}`
    page = anonymous().get(upload("/plans", desk.replace("}]}", other)).header("location")).body
    expect rows_of(page, "parts")[2] == "· Camera|device|desk, port 3|100 mm|8,615 mm|25,720 ps|1|"
    expect rows_of(page, "over-budget")
      == ["root → desk → camera|72,006 ps|2,006 ps|cable from desk to camera|46,805.2 ps"]
    expect rows_of(page, "too-deep").is_empty()
  })
}

test "the CSV's mark inside a name isn't on the report page" {
  with_server(() => {
    (name, leaf) = each(("PSU,-12V", "PSU,'-12V"), ("PSU, -12V", "PSU, -12V"))
    address = upload("/plans", desk.replace("camera", name)).header("location")
    expect csv.rows(anonymous().get("{address}/violations.csv").body, ',')[1][1] == leaf
    expect rows_of(anonymous().get(address).body, "over-budget")[0]
      .starts_with("root → desk → {name}|")
  })
}

test "a file from Windows is stored byte for byte, and has the same report" {
  with_server(() => {
    file = "\u{feff}{example.replace("\n", "\r\n")}"
    address = upload("/plans", file).header("location")
    expect anonymous().get("{address}/plan.json").bytes() == file.bytes
    expect anonymous().get("{address}/violations.csv").body
      == anonymous().get("{start_plan()}/revisions/1/violations.csv").body
  })
}

test "a step changes nothing in the report, the CSV or the lists" {
  with_server(() => {
    file = rig([("bus", "250")], tier_limit: 0)
    plain = start_plan(file)
    stepped = start_plan(with_step(file, each("150", "1000000000")))
    for path in ["", "/revisions/1", "/revisions/1/violations.csv"] {
      expect anonymous().get("{stepped}{path}").body.replace(stepped, plain)
        == anonymous().get("{plain}{path}").body
    }

    rows = listed(anonymous().get("/"))
    expect rows[0].replace(stepped, plain) == rows[1]
  })
}
