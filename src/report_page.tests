import ./plan
import ./samples { example }

fn page_for(file: Str) -> Text { content(Report.of(Tree.of(plan.parse(file)))).into_text() }

// Returns the rows of a table, after its headings, with a | between the cells and no tags.
fn rows_of(page: Str, table_id: Str) -> List<Text> {
  after_start = page.cut_text("<table id=\"{table_id}\">").1 else return []
  rows = after_start.cut_text("</table>").0.replace("<td", "|<td").split_text("<tr").list()
  rows[2..].map(row => {
    text = row.split('<').map(piece => piece.cut('>').1 else "").join("")
    text.split('|').map(cell => cell.trim())[1..].join("|")
  })
}

test "the page lists each violation, and what's to blame" {
  page = page_for(example)
  expect page.contains("Rejected") and not page.contains("Accepted")
  expect rows_of(page, "over-budget") == [
    "root → desk → camera|72,006 ps|2,006 ps|cable from desk to camera|46,805.2 ps",
    "root → desk → rack → shelf → logger|73,360 ps|3,360 ps|hub desk|20,000 ps",
  ]

  expect rows_of(page, "too-deep") == [
    "root → desk → rack → shelf → probe|3|1|hub shelf",
    "root → desk → rack → shelf → logger|3|1|hub shelf",
  ]
}

test "the tree marks the leaf of each violating path" {
  expect rows_of(page_for(example), "parts") == [
    "desk|H4 hub, 20,000 ps|root, port 1|1,000 mm|25,200 ps|1|",
    "· keypad|device|desk, port 1|500 mm|27,800 ps|1|",
    "· camera|device|desk, port 2|9,001 mm|72,006 ps|1|over budget",
    "· rack|Mini hub, 9,000 ps|desk, port 3|2,000 mm|44,600 ps|2|",
    "· · scope|device|rack, port 1|1,500 mm|52,400 ps|2|",
    "· · shelf|Mini hub, 9,000 ps|rack, port 2|300 mm|55,160 ps|3|",
    "· · · probe|device|shelf, port 1|250 mm|56,460 ps|3|too deep",
    "· · · logger|device|shelf, port 2|3,500 mm|73,360 ps|3|over budget too deep",
  ]
}

test "a plan is accepted only if it's within both limits" {
  budget = each(73_359, 73_360)
  tiers = each(2, 3)
  page = page_for(example.replace("70000", "{budget}").replace(`limit": 2`, "limit\": {tiers}"))
  expect page.contains("Accepted") == (budget == 73_360 and tiers == 3)
  expect rows_of(page, "over-budget").size == if budget == 73_360 { 0 } else { 1 }
  expect rows_of(page, "too-deep").size == if tiers == 3 { 0 } else { 2 }
}

test "a name can't add markup to the page" {
  page = page_for(example.replace(each("desk", "shelf", "logger", "H4"), "<img src=x>"))
  expect page.contains("&lt;img") and not page.contains("<img")
}
