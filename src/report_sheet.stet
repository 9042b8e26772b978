// A report's violations as a spreadsheet, with a row for each.
import csv
import ./report { Path, Report }
import ./tree { Tree }
import ./wording

const headings: List<Text> = [
  "violation", "leaf", "path", "delay_ps", "budget_ps", "tiers", "tier_limit", "contributor",
  "contributor_delay_ps",
]

pub fn violations(report: Report) -> csv.Writer {
  tree = report.tree
  var sheet = csv.Writer.for_people(',', [:general, :words])
  sheet.write_row(headings)
  for path in report.over_budget {
    blame: List<Text> = [wording.slowest_element(tree, path), wording.picoseconds(path.slowest)]
    sheet.write_row(path_cells("over_budget", tree, path) + blame)
  }

  for path in report.too_deep {
    blame: List<Text> = [wording.first_too_deep(tree, path), ""]
    sheet.write_row(path_cells("too_deep", tree, path) + blame)
  }

  sheet
}

fn path_cells(violation: Str, tree: Tree, path: Path) -> List<Text> {
  [
    violation,
    wording.name_at(tree, path.end),
    wording.route(tree, path),
    "{path.delay_ps()}",
    "{tree.bus.budget_ps}",
    "{path.tiers}",
    "{tree.bus.tier_limit}",
  ]
}
