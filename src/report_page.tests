import ./model { Drawn, Line, PartCount }
import ./samples { example, report_of }
import ./scraping { attribute, raw_rows, rows_of }

fn page_for(file: Str) -> Text { content(report_of(file)).into_text() }

test "the page lists each violation, and what's to blame" {
  page = page_for(example)
  expect page.contains("Rejected") and not page.contains("Accepted")
  expect rows_of(page, "over-budget") == [
    "root → desk → camera|72,006 ps|2,006 ps|cable from desk to camera|46,805.2 ps",
    "root → desk → rack → shelf → logger|73,360 ps|3,360 ps|hub desk|20,000 ps",
  ]

  expect rows_of(page, "too-deep") == [
    "root → desk → rack → shelf → probe|3|1|hub shelf",
    "root → desk → rack → shelf → logger|3|1|hub shelf",
  ]
}

test "the tree marks the leaf of each violating path" {
  expect rows_of(page_for(example), "parts") == [
    "desk|H4 hub, 20,000 ps|root, port 1|1,000 mm|353 mm|25,200 ps|1|",
    "· keypad|device|desk, port 1|500 mm|8,615 mm|27,800 ps|1|",
    "· camera|device|desk, port 2|9,001 mm|8,615 mm|72,006 ps|1|over budget",
    "· rack|Mini hub, 9,000 ps|desk, port 3|2,000 mm|1,353 mm|44,600 ps|2|",
    "· · scope|device|rack, port 1|1,500 mm|4,884 mm|52,400 ps|2|",
    "· · shelf|Mini hub, 9,000 ps|rack, port 2|300 mm|none|55,160 ps|3|",
    "· · · probe|device|shelf, port 1|250 mm|2,853 mm|56,460 ps|3|too deep",
    "· · · logger|device|shelf, port 2|3,500 mm|2,853 mm|73,360 ps|3|over budget too deep",
  ]
}

test "a plan is accepted only if it's within both limits" {
  budget = each(73_359, 73_360)
  tiers = each(2, 3)
  page = page_for(example.replace("70000", "{budget}").replace(`limit": 2`, "limit\": {tiers}"))
  expect page.contains("Accepted") == (budget == 73_360 and tiers == 3)
  expect rows_of(page, "over-budget").size == if budget == 73_360 { 0 } else { 1 }
  expect rows_of(page, "too-deep").size == if tiers == 3 { 0 } else { 2 }
}

test "a name can't add markup to the page" {
  page = page_for(example.replace(each("desk", "shelf", "logger", "H4"), "<img src=x>"))
  expect page.contains("&lt;img") and not page.contains("<img")
}

test "a drawn plan's verdict and violations agree with the model" (seed: Int, size: PartCount) {
  drawn = model.draw(seed, size)
  page = page_for(drawn.file())
  slow = drawn.over_budget()
  deep = drawn.too_deep()
  expect page.replace("\n", " ").contains(
    ">{drawn.verdict()}</b> The budget is {drawn.budget_ps.with_commas()} ps, the tier limit is {drawn.tier_limit}, "
      + "and a meter of cable takes {drawn.ps_per_m.with_commas()} ps."
  )
  expect page.contains("The margin is <b>{drawn.margin_ps().with_commas()} ps</b>")
  expect page.contains("over the budget: {slow.size}<") and page.contains("too deep: {deep.size}<")
  expect page.contains("Every path is within the budget") == slow.is_empty()
  expect page.contains("Every path is within the tier limit") == deep.is_empty()

  expect rows_of(page, "over-budget") == slow.map(line => {
    excess = line.delay_ps - drawn.budget_ps
    its_delay = "{(line.slowest.delay_fs / 1_000).with_commas()}{line.slowest.fraction()}"
    "{line.route}|{line.delay_ps.with_commas()} ps|{excess.with_commas()} ps|{line.slowest.label}|{its_delay} ps"
  })

  expect rows_of(page, "too-deep") == deep.map(line => {
    "{line.route}|{line.tiers}|{line.tiers - drawn.tier_limit}|{line.first_too_deep}"
  })
}

fn model_part_row(drawn: Drawn, line: Line) -> Text {
  piece = line.piece
  indent = "· ".repeat(min(line.tiers - if piece.hub is none { 0 } else { 1 }, 12))
  kind = piece.hub.map(hub => "{hub.name} hub, {hub.delay_ps.with_commas()} ps") else "device"
  longest = drawn.longest_mm(piece.name).map(mm => "{mm.with_commas()} mm") else "none"
  marks = match (line.is_over_budget, line.is_too_deep) {
    (true, true) => "over budget too deep"
    (true, false) => "over budget"
    (false, true) => "too deep"
    (false, false) => ""
  }

  "{indent}{piece.name}|{kind}|{piece.parent}, port {piece.port}|{piece.cable_mm.with_commas()} mm|"
    + "{longest}|{line.delay_ps.with_commas()} ps|{line.tiers}|{marks}"
}

test "a drawn plan's parts agree with the model, and each blame links to its part" (
  seed: Int,
  size: PartCount,
) {
  drawn = model.draw(seed, size)
  page = page_for(drawn.file())
  lines = drawn.lines()
  expect rows_of(page, "parts") == lines.map(line => model_part_row(drawn, line))

  anchors = raw_rows(page, `<table id="parts">`).map(row => "#{attribute(row, "id")}")
  linked = raw_rows(page, `<table id="over-budget">`).map(row => {
    lines[anchors.find(attribute(row, "href")) else panic("the link leads nowhere")].piece.name
  })

  expect linked == drawn.over_budget().map(line => line.slowest.part)
}

test "the headings are in the order of the cells" {
  headings = page_for(example).split_text("<tr><th>").list()[1..].map(rest => {
    scraping.cells("<tr><td>{rest.cut_text("<tr").0.replace("<th", "<td")}")
  })

  expect headings == [
    "Path|Delay|Over by|Largest contributor|Its delay",
    "Path|Tiers|Over by|First hub past the limit",
    "Part|Kind|Plugged into|Cable|Longest cable|Delay from the root|Tiers|Its path",
  ]
}
