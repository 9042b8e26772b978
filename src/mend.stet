// Finds the fewest cables to shorten, so that no path is over the budget.
part mend_proofs

import ./keeping { Cable }
import ./plan { Bus, Millimeters, Part, StepMillimeters, max_path_fs }
import ./report { Path, Report }
import ./timing { allows, is_in_time, is_slowest_through, passes, path_fs }
import ./tree { Tree, above_of, is_leaf }

// A path that's over the budget even with every cable at its shortest.
pub data Stuck { path: Path, least_ps: Int }

pub type Mend =
  | lengths(List<Millimeters>)  // There's one for each of the tree's nodes, changed or not.
  | impossible(List<Stuck>)

// The lengths that a mend may give a part's cable. This doesn't share `Part.shortest_mm`.
pub spec fn may_be(part: Part, bus: Bus, step_mm: StepMillimeters, mm: Int) -> Bool {
  if mm == part.cable_mm { return true }
  if mm % step_mm != 0 { return false }
  if part.min_cable_mm is some(some(own)) { return own <= mm < part.cable_mm }
  bus.min_cable_mm <= mm < part.cable_mm
}

// Each cable is as it was, or is a shorter multiple of the step that isn't below its minimum. No
// part is over the budget.
spec fn is_mend_in_steps(tree: Tree, step_mm: StepMillimeters, lengths: [Millimeters]) -> Bool {
  lengths.size == tree.nodes.size and every at, node in tree.nodes {
    may_be(node.part, tree.bus, step_mm, lengths[at]) and is_in_time(tree, lengths, at)
  }
}

pub spec fn is_mend(tree: Tree, lengths: [Millimeters]) -> Bool {
  is_mend_in_steps(tree, tree.bus.cable_step_mm, lengths)
}

spec fn is_changed(tree: Tree, lengths: [Millimeters], at: Int) -> Bool {
  tree.nodes.get(at) is some(node) and lengths.get(at) != node.part.cable_mm
}

spec fn changes(tree: Tree, lengths: [Millimeters]) -> Int {
  range_list(0, tree.nodes.size).count(at => is_changed(tree, lengths, at))
}

spec fn is_fewest(tree: Tree, lengths: [Millimeters]) -> Bool {
  every other: List<Millimeters> {
    if is_mend(tree, other) { changes(tree, lengths) <= changes(tree, other) }
  }
}

// If this cable was changed, then another step of it, or more, would put some path over the budget.
spec fn is_tight(tree: Tree, lengths: [Millimeters], at: Int) -> Bool {
  every mm: Millimeters {
    if is_changed(tree, lengths, at)
        and lengths.get(at) is some(given)
        and mm >= given + tree.bus.cable_step_mm {
      not allows(tree, lengths, at, mm)
    }
  }
}

// They're just the leaves' paths that are over with every cable at its shortest, each with the
// delay that it has then.
spec fn are_stuck(report: Report, step_mm: StepMillimeters, stuck: [Stuck]) -> Bool {
  shortest = shortest_lengths(report.tree, step_mm)
  stuck.map(each => each.path) == report.paths.filter(path => {
    is_leaf(report.tree, path.end) and not is_in_time(report.tree, shortest, path.end)
  })
    and every each in stuck {
      (each.least_ps - 1) * 1_000
        < path_fs(report.tree, shortest, each.path.end)
        <= each.least_ps * 1_000
    }
}

pub fn Mend.of(report: Report) -> Mend {
  claim if result is :lengths(lengths) {
    is_mend(report.tree, lengths)
      and is_fewest(report.tree, lengths)
      and every at in 0..lengths.size { is_tight(report.tree, lengths, at) }
  }

  claim if result is :impossible(stuck) {
    stuck.size > 0
      and are_stuck(report, report.tree.bus.cable_step_mm, stuck)
      and every other: List<Millimeters> { not is_mend(report.tree, other) }
  }

  claim never panics

  tree = report.tree
  if report.over_budget.is_empty() {
    proof needs_no_change(report)
    return :lengths(timing.present_lengths(tree))
  }

  stuck = stuck_paths(report, tree.bus.cable_step_mm)
  if not stuck.is_empty() { return :impossible(stuck) }

  prove tree.bus.budget_ps * 1_000 <= max_path_fs by {
    prove timing.delays_fs(tree, timing.present_lengths(tree))[report.over_budget[0].end]
      <= max_path_fs
  }

  :lengths(given_back(tree, fewest_cuts(tree)))
}

// Whether cables that are cut to any length would mend the plan.
pub fn exists_without_step(report: Report) -> Bool {
  claim result == any lengths: List<Millimeters> { is_mend_in_steps(report.tree, 1, lengths) }
  claim never panics

  stuck_paths(report, step_mm: 1).is_empty()
}

// Each cable at its shortest, which is as short as its minimum and the step allow.
fn shortest_lengths(tree: Tree, step_mm: StepMillimeters) -> List<Millimeters> {
  claim result.size == tree.nodes.size
  claim every at, node in tree.nodes {
    may_be(node.part, tree.bus, step_mm, result[at]) and every mm: Millimeters {
      if may_be(node.part, tree.bus, step_mm, mm) { result[at] <= mm }
    }
  }

  claim never panics

  bus = Bus { ..tree.bus, cable_step_mm: step_mm }
  tree.nodes.map(node => node.part.shortest_mm(bus))
}

fn stuck_paths(report: Report, step_mm: StepMillimeters) -> List<Stuck> {
  claim are_stuck(report, step_mm, result)

  // There's a mend in these steps just when no path is stuck.
  claim if result.is_empty() {
    is_mend_in_steps(report.tree, step_mm, shortest_lengths(report.tree, step_mm))
  } else {
    every other: List<Millimeters> { not is_mend_in_steps(report.tree, step_mm, other) }
  }

  claim never panics

  tree = report.tree
  shortest = shortest_lengths(tree, step_mm)
  least_ps = timing.delays_fs(tree, shortest).map(delay_fs => delay_fs.ceil_div(1_000))
  over = report.over_budget.filter(path => least_ps[path.end] > tree.bus.budget_ps)
  prove over == report.over_budget.filter(path => not is_in_time(tree, shortest, path.end))
  proof was_over_already(report, shortest)
  stuck = over.map(path => Stuck { path, least_ps: least_ps[path.end] })
  prove stuck.map(each => each.path) == over
  proof if stuck.is_empty() {
    none_is_stuck(report, step_mm)
  } else {
    shortest_is_fastest(tree, step_mm, stuck[0].path.end)
  }

  stuck
}

// Takes as few cables as possible all the way down to their shortest.
fn fewest_cuts(tree: Tree) -> List<Millimeters> {
  proved require is_mend(tree, shortest_lengths(tree, tree.bus.cable_step_mm))
    and tree.bus.budget_ps * 1_000 <= max_path_fs
  claim is_mend(tree, result) and is_fewest(tree, result)
  claim never panics

  shortest = shortest_lengths(tree, tree.bus.cable_step_mm)
  slowest = timing.slowest_through(tree, shortest)
  cables = List.filled_by(tree.nodes.size, at => Cable {
    upstream: tree.nodes[at].upstream,
    extra_fs: (tree.nodes[at].part.cable_mm - shortest[at]) * tree.bus.cable_ps_per_m,
    spare_fs: tree.bus.budget_ps * 1_000 - slowest[at],
  })

  kept = keeping.choose(cables)
  cuts = List.filled_by(tree.nodes.size, at => {
    if kept[at] { tree.nodes[at].part.cable_mm } else { shortest[at] }
  })

  proof most_kept_is_fewest_cut(tree, shortest, cables, kept, cuts)
  cuts
}

// Lets each cable that was cut, in turn, be as long as it may in whole steps.
fn given_back(tree: Tree, cuts: [Millimeters]) -> List<Millimeters> {
  proved require is_mend(tree, cuts)
  claim is_mend(tree, result) and changes(tree, result) <= changes(tree, cuts)
  claim every at in 0..result.size { is_tight(tree, result, at) }
  claim never panics

  var lengths = copy cuts
  for at, node in tree.nodes {
    // Only cables that were cut are touched, so there are never more changes than before.
    invariant is_mend(tree, lengths) and changes(tree, lengths) <= changes(tree, cuts)

    // Giving back to a later cable only slows paths, so one pass is enough.
    invariant every done in 0..at { is_tight(tree, lengths, done) }

    if lengths[at] == node.part.cable_mm { continue }

    slowest_fs = timing.slowest_through(tree, lengths)[at]
    proof timing.slowest_path_decides(tree, lengths, at, slowest_fs)
    prove slowest_fs <= tree.bus.budget_ps * 1_000
    longest_mm = timing.longest_mm(tree.bus, lengths[at], slowest_fs)
      else panic("the cuts leave no path over the budget")
    new_mm = min(longest_mm - longest_mm % tree.bus.cable_step_mm, node.part.cable_mm)
    proof lengthening(tree, lengths, at, longest_mm, new_mm)
    lengths[at] = new_mm
  }

  lengths
}
