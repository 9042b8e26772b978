// How a path's delay depends on its cables.
part of timing

// A path is its parent's path, with one more cable and perhaps a hub.
pub proof fn one_more_cable(tree: Tree, lengths: [Millimeters], at: Int) {
  require 0 <= at < tree.nodes.size == lengths.size
  claim path_fs(tree, lengths, at)
    == path_fs(tree, lengths, above_of(tree, at)) + cable_fs(tree, lengths, at) + hub_fs(tree, at)
  claim route_to(tree.nodes, at) == route_to(tree.nodes, above_of(tree, at)) + [at]
}

pub proof fn changing_one(tree: Tree, lengths: [Millimeters], at: Int, mm: Millimeters, end: Int) {
  require 0 <= at < tree.nodes.size == lengths.size and -1 <= end < tree.nodes.size
  claim path_fs(tree, lengths.with_item_at(at, mm), end)
    == path_fs(tree, lengths, end)
      + if passes(tree, end, at) { (mm - lengths[at]) * tree.bus.cable_ps_per_m } else { 0 }
  decreases end + 1

  if end >= 0 {
    one_more_cable(tree, lengths, end)
    one_more_cable(tree, lengths.with_item_at(at, mm), end)
    changing_one(tree, lengths, at, mm, above_of(tree, end))
  }
}

pub proof fn slowest_path_decides(tree: Tree, lengths: [Millimeters], at: Int, slowest_fs: Int) {
  require 0 <= at < tree.nodes.size == lengths.size
  require is_slowest_through(tree, lengths, at, slowest_fs)
  claim every mm: Millimeters {
    allows(tree, lengths, at, mm)
      == (slowest_fs + (mm - lengths[at]) * tree.bus.cable_ps_per_m <= tree.bus.budget_ps * 1_000)
  } by {
    prove every end in 0..tree.nodes.size {
      if passes(tree, end, at) {
        path_fs(tree, lengths.with_item_at(at, mm), end)
          == path_fs(tree, lengths, end) + (mm - lengths[at]) * tree.bus.cable_ps_per_m
      }
    } by {
      changing_one(tree, lengths, at, mm, end)
    }
  }
}

pub proof fn passes_above(tree: Tree, end: Int, at: Int) {
  require passes(tree, end, at) and above_of(tree, at) >= 0
  claim passes(tree, end, above_of(tree, at))
  decreases end

  if end != at { passes_above(tree, above_of(tree, end), at) }
}

proof fn reached_from_above(tree: Tree, lengths: [Millimeters], at: Int, delay_fs: Int) {
  require is_reached_through(tree, lengths, at, delay_fs) and above_of(tree, at) >= 0
  claim is_reached_through(tree, lengths, above_of(tree, at), delay_fs)

  prove every end in 0..tree.nodes.size {
    if passes(tree, end, at) { passes(tree, end, above_of(tree, at)) }
  } by {
    passes_above(tree, end, at)
  }
}

proof fn falls_along_routes(tree: Tree, values: [Int], at: Int, end: Int) {
  require values.size == tree.nodes.size and passes(tree, end, at)
  require every i, node in tree.nodes {
    if node.upstream is some(above) { values[i] <= values[above] }
  }

  claim values[end] <= values[at]
  decreases end

  if end != at { falls_along_routes(tree, values, at, above_of(tree, end)) }
}

pub proof fn shorter_is_faster(
  tree: Tree,
  shorter: [Millimeters],
  longer: [Millimeters],
  end: Int,
) {
  require shorter.size == longer.size == tree.nodes.size and -1 <= end < tree.nodes.size
  require every at, mm in shorter { mm <= longer[at] }
  claim path_fs(tree, shorter, end) <= path_fs(tree, longer, end)
  decreases end + 1

  if end >= 0 {
    shorter_is_faster(tree, shorter, longer, above_of(tree, end))
  }
}

// If no path to a leaf is over the budget, then no part on the way is.
pub proof fn leaves_are_slowest(tree: Tree, lengths: [Millimeters]) {
  require tree.nodes.size == lengths.size
  require every end in 0..tree.nodes.size {
    if is_leaf(tree, end) { is_in_time(tree, lengths, end) }
  }

  claim every at in 0..tree.nodes.size { is_in_time(tree, lengths, at) } by {
    leaves_are_worst(tree, end => path_fs(tree, lengths, end), tree.bus.budget_ps * 1_000, at)
  }
}
