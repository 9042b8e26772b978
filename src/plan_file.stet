// The one way from a file to its report. An upload and a report's page both go through it.
import ./plan { Unreadable }
import ./report { Report }
import ./tree { Tree, is_tree_of, is_well_wired }

pub data Checked { name: Text, report: Report }

// Fails with `Unreadable` if the file doesn't fit the format, or isn't a tree.
pub fn check(file: Str) -> Checked {
  claim succeeds == (plan.parse(file) returns parsed and is_well_wired(parsed))
  claim never panics
  claim if succeeds {
    plan.parse(file) returns parsed
      and result.name == parsed.name
      and is_tree_of(result.report.tree, parsed)
  }

  parsed = plan.parse(file)
  wired = Tree.of(parsed) catch e { fail Unreadable { message: e.message() } }
  Checked { name: parsed.name, report: Report.of(wired) }
}
