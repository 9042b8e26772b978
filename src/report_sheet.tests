import json
import ./model { Drawn, Line, PartCount }
import ./plan_file
import ./samples { example, report_of }

fn rows_for(file: Str) -> List<Text> {
  var sheet = violations(report_of(file))
  csv.rows(sheet.take_text(), ',').map(cells => cells.join("|"))
}

test "the sheet has a row for each violation" {
  expect rows_for(example) == [
    "violation|leaf|path|delay_ps|budget_ps|tiers|tier_limit|contributor|contributor_delay_ps",
    "over_budget|camera|root → desk → camera|72006|70000|1|2|cable from desk to camera|46805.2",
    "over_budget|logger|root → desk → rack → shelf → logger|73360|70000|3|2|hub desk|20000",
    "too_deep|probe|root → desk → rack → shelf → probe|56460|70000|3|2|hub shelf|",
    "too_deep|logger|root → desk → rack → shelf → logger|73360|70000|3|2|hub shelf|",
  ]
}

test "an accepted plan's sheet has only the headings" {
  expect rows_for(example.replace("70000", "80000").replace(`limit": 2`, `limit": 3`)).size == 1
}

test "a name stays in its cell, and can't run as a formula" {
  rows = rows_for(example.replace("camera", `=SUM(1,\"2\")`))
  expect rows[1].starts_with(`over_budget|'=SUM(1,"2")|root → desk → =SUM(1,"2")|72006|`)
}

test "a name is marked where README.md says" {
  (name, leaf, elsewhere) = each(
    ("PSU,-12V", "PSU,'-12V", "PSU,'-12V"),
    ("a;=b", "a;'=b", "a;'=b"),
    ("a,+b,@c", "a,'+b,'@c", "a,'+b,'@c"),
    ("a,＝b", "a,'＝b", "a,'＝b"),
    (`a,"=b`, `a,"'=b`, `a,"'=b`),
    ("a,'=b", "a,''=b", "a,''=b"),
    ("PSU, -12V", "PSU, -12V", "PSU, -12V"),
    ("PSU,-12", "PSU,-12", "PSU,-12"),
    ("=x", "'=x", "=x"),
    ("007", "'007", "007"),
  )

  cells = rows_for(example.replace(`"camera"`, json.quote(name)))[1].split('|').list()
  expect cells[1] == leaf and cells[2] == "root → desk → {elsewhere}"
  expect cells[7] == "cable from desk to {elsewhere}"
}

fn model_row(drawn: Drawn, violation: Str, line: Line, blame: Str, its_delay: Str) -> List<Text> {
  numbers = [line.delay_ps, drawn.budget_ps, line.tiers, drawn.tier_limit].map(n => "{n}")
  start: List<Text> = [violation, line.piece.name, line.route]
  end: List<Text> = [blame, its_delay]
  start + numbers + end
}

test "every cell of a drawn plan's sheet agrees with the model" (seed: Int, size: PartCount) {
  drawn = model.draw(seed, size)
  slow = drawn.over_budget().map(line => {
    its_delay = "{line.slowest.delay_fs / 1_000}{line.slowest.fraction()}"
    model_row(drawn, "over_budget", line, line.slowest.label, its_delay)
  })

  deep = drawn.too_deep().map(line => model_row(drawn, "too_deep", line, line.first_too_deep, ""))

  var sheet = violations(plan_file.check(drawn.file()).report)
  rows = csv.rows(sheet.take_text(), ',')[1..]
  expect rows.map(cells => cells.map(cell => Text(csv.unescape_formula(cell)))) == slow + deep
  expect not rows.any(cells => cells.any(cell => cell.starts_with("=")))
}
