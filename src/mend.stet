// Finds the fewest cables to shorten, so that no path is over the budget.
import ./keeping { Cable }
import ./plan { Millimeters }
import ./report { Path, Report }
import ./timing
import ./tree { Tree }

// A path that's over the budget even with every cable at its minimum.
pub data Stuck { path: Path, least_ps: Int }

pub type Mend =
  | lengths(List<Millimeters>)  // There's one for each of the tree's nodes, changed or not.
  | impossible(List<Stuck>)

pub fn Mend.of(report: Report) -> Mend {
  tree = report.tree
  if report.over_budget.is_empty() { return :lengths(timing.present_lengths(tree)) }

  stuck = stuck_paths(report)
  if not stuck.is_empty() { return :impossible(stuck) }
  :lengths(given_back(tree, fewest_cuts(tree)))
}

fn shortest_lengths(tree: Tree) -> List<Millimeters> {
  tree.nodes.map(node => node.part.shortest_mm(tree.bus))
}

fn stuck_paths(report: Report) -> List<Stuck> {
  least_fs = timing.delays_fs(report.tree, shortest_lengths(report.tree))
  report.over_budget
    .map(path => Stuck { path, least_ps: least_fs[path.end].ceil_div(1_000) })
    .filter(each => each.least_ps > report.tree.bus.budget_ps)
}

// Takes as few cables as possible all the way down to their minimums.
fn fewest_cuts(tree: Tree) -> List<Millimeters> {
  shortest = shortest_lengths(tree)
  slowest = timing.slowest_through(tree, shortest)
  kept = keeping.choose(List.filled_by(tree.nodes.size, at => Cable {
    upstream: tree.nodes[at].upstream,
    extra_fs: (tree.nodes[at].part.cable_mm - shortest[at]) * tree.bus.cable_ps_per_m,
    spare_fs: tree.bus.budget_ps * 1_000 - slowest[at],
  }))

  List.filled_by(tree.nodes.size, at => if kept[at] {
    tree.nodes[at].part.cable_mm
  } else {
    shortest[at]
  })
}

// Lets each cable that was cut, in turn, be as long as it may.
fn given_back(tree: Tree, cuts: [Millimeters]) -> List<Millimeters> {
  var lengths = copy cuts
  for at, node in tree.nodes {
    if lengths[at] == node.part.cable_mm { continue }

    slowest_fs = timing.slowest_through(tree, lengths)[at]
    longest_mm = timing.longest_mm(tree.bus, lengths[at], slowest_fs)
      else panic("the cuts leave no path over the budget")
    lengths[at] = min(longest_mm, node.part.cable_mm)
  }

  lengths
}
