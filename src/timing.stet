// How near the budget a tree's paths are, with its own cables or with others.
//
// `lengths` has a cable for each of the tree's nodes, in the same order.
import ./plan { Bus, Millimeters, max_cable_mm }
import ./tree { Tree }

pub fn present_lengths(tree: Tree) -> List<Millimeters> {
  tree.nodes.map(node => node.part.cable_mm)
}

// The delay from the root port to each part, including that part.
pub fn delays_fs(tree: Tree, lengths: [Millimeters]) -> List<Int> {
  require lengths.size == tree.nodes.size

  var delays = List<Int>()
  for at, node in tree.nodes {
    above_fs = if node.upstream is some(above) { delays[above] } else { 0 }
    hub_ps = if node.model is some(model) { model.delay_ps } else { 0 }
    delays.push(above_fs + lengths[at] * tree.bus.cable_ps_per_m + hub_ps * 1_000)
  }

  delays
}

// The delay of the slowest path through each cable.
pub fn slowest_through(tree: Tree, lengths: [Millimeters]) -> List<Int> {
  require lengths.size == tree.nodes.size

  var slowest = delays_fs(tree, lengths)
  for at, node in reverse tree.nodes {
    if node.upstream is some(above) { slowest[above] = max(slowest[above], slowest[at]) }
  }

  slowest
}

// The budget less the slowest path's delay, which is rounded up as in a report.
pub fn margin_ps(tree: Tree, lengths: [Millimeters]) -> Int {
  require lengths.size == tree.nodes.size

  slowest_fs = delays_fs(tree, lengths).max() else panic("a plan has a part")
  tree.bus.budget_ps - slowest_fs.ceil_div(1_000)
}

// The longest that each cable may be if the others stay as they are, or none if 0 mm is too long.
pub fn longest_cables(tree: Tree) -> List<Millimeters?> {
  lengths = present_lengths(tree)
  slowest = slowest_through(tree, lengths)
  List.filled_by(lengths.size, at => longest_mm(tree.bus, lengths[at], slowest[at]))
}

// The longest that a cable may be, on a path that takes `path_fs` when it's `cable_mm` long.
pub fn longest_mm(bus: Bus, cable_mm: Millimeters, path_fs: Int) -> Millimeters? {
  // The largest budgets don't fit in an Int as femtoseconds.
  room_fs = i128(bus.budget_ps) * 1_000 - path_fs + cable_mm * bus.cable_ps_per_m
  if room_fs < 0 { return none }
  Int(min(room_fs / bus.cable_ps_per_m, max_cable_mm))
}
