// The delays of a tree's paths, and how near the budget they are, with its own cables or with
// others. A report and a mend both build on `path_fs`, which `delays_fs` works out.
//
// Delays are added up in femtoseconds, and only a path's total is rounded.
//
// `lengths` has a cable for each of the tree's nodes, in the same order.
part timing_proofs

import ./plan { Bus, Millimeters, max_cable_mm, max_part_fs, max_path_fs }
import ./tree { Tree, above_of, is_leaf, leaves_are_worst, route_to }

pub spec fn cable_fs(tree: Tree, lengths: [Millimeters], at: Int) -> Int {
  (lengths.get(at) else 0) * tree.bus.cable_ps_per_m
}

pub spec fn hub_fs(tree: Tree, at: Int) -> Int {
  node = tree.nodes.get(at) else return 0
  if node.model is some(model) { model.delay_ps * 1_000 } else { 0 }
}

// The exact delay from the root port to the part at `end`.
pub spec fn path_fs(tree: Tree, lengths: [Millimeters], end: Int) -> Int {
  route_to(tree.nodes, end).sum(at => cable_fs(tree, lengths, at) + hub_fs(tree, at))
}

pub spec fn is_in_time(tree: Tree, lengths: [Millimeters], end: Int) -> Bool {
  path_fs(tree, lengths, end) <= tree.bus.budget_ps * 1_000
}

// Whether the path to `end` goes through the cable at `at`.
pub spec fn passes(tree: Tree, end: Int, at: Int) -> Bool { route_to(tree.nodes, end).has(at) }

// Whether every path through the cable at `at` is within the budget, if just that one is made `mm`.
pub spec fn allows(tree: Tree, lengths: [Millimeters], at: Int, mm: Millimeters) -> Bool {
  0 <= at < lengths.size and every end in 0..tree.nodes.size {
    if passes(tree, end, at) { is_in_time(tree, lengths.with_item_at(at, mm), end) }
  }
}

pub spec fn is_longest(tree: Tree, lengths: [Millimeters], at: Int, longest: Millimeters?) -> Bool {
  every mm: Millimeters {
    allows(tree, lengths, at, mm) == (longest is some(most) and mm <= most)
  }
}

pub spec fn is_reached_through(tree: Tree, lengths: [Millimeters], at: Int, delay_fs: Int) -> Bool {
  any end in 0..tree.nodes.size {
    passes(tree, end, at) and path_fs(tree, lengths, end) == delay_fs
  }
}

pub spec fn is_slowest_through(tree: Tree, lengths: [Millimeters], at: Int, delay_fs: Int) -> Bool {
  is_reached_through(tree, lengths, at, delay_fs) and every end in 0..tree.nodes.size {
    if passes(tree, end, at) { path_fs(tree, lengths, end) <= delay_fs }
  }
}

pub fn present_lengths(tree: Tree) -> List<Millimeters> {
  // Claims call this as well as code, so it has a claim of its own.
  claim result.size == tree.nodes.size
  claim every at, node in tree.nodes { result[at] == node.part.cable_mm }
  claim never panics

  tree.nodes.map(node => node.part.cable_mm)
}

// The delay from the root port to each part, including that part.
pub fn delays_fs(tree: Tree, lengths: [Millimeters]) -> List<Int> {
  require lengths.size == tree.nodes.size
  claim result.size == tree.nodes.size
  claim every end, delay in result {
    delay == path_fs(tree, lengths, end) and 0 <= delay <= max_path_fs
  }

  claim never panics

  var delays = List<Int>()
  for at, node in tree.nodes {
    invariant delays.size == at
    invariant every end, delay in delays {
      delay == path_fs(tree, lengths, end) and 0 <= delay <= at * max_part_fs
    }

    above_fs = if node.upstream is some(above) { delays[above] } else { 0 }
    hub_ps = if node.model is some(model) { model.delay_ps } else { 0 }
    delays.push(above_fs + lengths[at] * tree.bus.cable_ps_per_m + hub_ps * 1_000)
  }

  delays
}

// The delay of the slowest path through each cable.
pub fn slowest_through(tree: Tree, lengths: [Millimeters]) -> List<Int> {
  require lengths.size == tree.nodes.size
  claim result.size == tree.nodes.size
  claim every at, delay in result {
    is_slowest_through(tree, lengths, at, delay) and 0 <= delay <= max_path_fs
  }

  claim never panics

  var slowest = delays_fs(tree, lengths)
  for at, node in reverse tree.nodes {
    invariant every i, delay in slowest {
      path_fs(tree, lengths, i) <= delay <= max_path_fs
        and 0 <= delay
        and is_reached_through(tree, lengths, i, delay)
    }

    // Children come after their parents, so each part's delay is final when it's passed up.
    invariant every i in at..tree.nodes.size {
      if tree.nodes[i].upstream is some(above) { slowest[i] <= slowest[above] }
    }

    if node.upstream is some(above) {
      proof reached_from_above(tree, lengths, at, slowest[at])
      slowest[above] = max(slowest[above], slowest[at])
    }
  }

  prove every at in 0..tree.nodes.size {
    every end in 0..tree.nodes.size {
      if passes(tree, end, at) { slowest[end] <= slowest[at] }
    }
  } by {
    falls_along_routes(tree, slowest, at, end)
  }

  slowest
}

// The budget less the slowest path's delay, which is rounded up as in a report.
pub fn margin_ps(tree: Tree, lengths: [Millimeters]) -> Int {
  require lengths.size == tree.nodes.size
  claim every end in 0..tree.nodes.size {
    path_fs(tree, lengths, end) <= (tree.bus.budget_ps - result) * 1_000
  }

  claim any end in 0..tree.nodes.size {
    path_fs(tree, lengths, end) > (tree.bus.budget_ps - result - 1) * 1_000
  }

  slowest_fs = delays_fs(tree, lengths).max() else panic("a plan has a part")
  tree.bus.budget_ps - slowest_fs.ceil_div(1_000)
}

// The longest that each cable may be if the others stay as they are, or none if 0 mm is too long.
pub fn longest_cables(tree: Tree) -> List<Millimeters?> {
  claim result.size == tree.nodes.size
  claim every at, longest in result { is_longest(tree, present_lengths(tree), at, longest) }
  claim never panics

  lengths = present_lengths(tree)
  slowest = slowest_through(tree, lengths)
  prove every at in 0..lengths.size {
    is_longest(tree, lengths, at, longest_mm(tree.bus, lengths[at], slowest[at]))
  } by {
    slowest_path_decides(tree, lengths, at, slowest[at])
  }

  List.filled_by(lengths.size, at => longest_mm(tree.bus, lengths[at], slowest[at]))
}

// The longest that a cable may be, on a path that takes `slowest_fs` when it's `cable_mm` long.
pub fn longest_mm(bus: Bus, cable_mm: Millimeters, slowest_fs: Int) -> Millimeters? {
  claim every mm: Millimeters {
    (result is some(most) and mm <= most)
      == (slowest_fs + (mm - cable_mm) * bus.cable_ps_per_m <= bus.budget_ps * 1_000)
  }

  claim never panics

  // The largest budgets don't fit in an Int as femtoseconds.
  room_fs = i128(bus.budget_ps) * 1_000 - slowest_fs + cable_mm * bus.cable_ps_per_m
  if room_fs < 0 { return none }
  Int(min(room_fs / bus.cable_ps_per_m, max_cable_mm))
}
