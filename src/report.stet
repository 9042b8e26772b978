// Measures a tree's paths, and finds those that break the bus's limits.
import ./timing { cable_fs, hub_fs, is_in_time, path_fs, present_lengths }
import ./tree { Tree, is_leaf, leaves_are_worst, route_to }

pub type Kind = cable | hub

// The hub at position `at` in the tree, or the cable that leads to the node there.
pub data Element { kind: Kind, at: Size, delay_fs: Int }

// The way from the root port to the node at position `end`, including that node.
pub data Path {
  end: Size,
  delay_fs: Int,
  tiers: Int,             // The number of hubs.
  slowest: Element,       // In a tie, it's the one nearest the root.
  first_too_deep: Size?,  // The position of the first hub that's past the tier limit.
}

// Rounds up, so that the result is over a whole budget just when the exact delay is.
pub fn Path.delay_ps(self) -> Int {
  claim (result - 1) * 1_000 < @delay_fs <= result * 1_000

  @delay_fs.ceil_div(1_000)
}

// The terms that the claims use. Their arithmetic has no limits.

spec fn is_hub(tree: Tree, at: Int) -> Bool {
  tree.nodes.get(at) is some(node) and node.model is not none
}

spec fn depth(tree: Tree, end: Int) -> Int {
  route_to(tree.nodes, end).count(at => is_hub(tree, at))
}

spec fn is_measured(tree: Tree, path: Path) -> Bool {
  path.delay_fs == path_fs(tree, present_lengths(tree), path.end)
    and path.tiers == depth(tree, path.end)
}

// The blamed element is on the path, has the delay that's given, and none on the path is slower.
spec fn blames_slowest(tree: Tree, path: Path) -> Bool {
  blamed = path.slowest
  lengths = present_lengths(tree)
  stops = route_to(tree.nodes, path.end)
  is_real = match blamed.kind {
    :cable => blamed.delay_fs == cable_fs(tree, lengths, blamed.at)
    :hub => is_hub(tree, blamed.at) and blamed.delay_fs == hub_fs(tree, blamed.at)
  }

  is_real and stops.has(blamed.at) and every at in stops {
    cable_fs(tree, lengths, at) <= blamed.delay_fs and hub_fs(tree, at) <= blamed.delay_fs
  }
}

// Everything between the root port and the blamed element is faster, including a hub's own cable.
spec fn blames_nearest(tree: Tree, path: Path) -> Bool {
  blamed = path.slowest
  lengths = present_lengths(tree)
  (blamed.kind is :cable or cable_fs(tree, lengths, blamed.at) < blamed.delay_fs)
    and every at in route_to(tree.nodes, blamed.at) {
      at == blamed.at or max(cable_fs(tree, lengths, at), hub_fs(tree, at)) < blamed.delay_fs
    }
}

spec fn blames_first_too_deep(tree: Tree, path: Path) -> Bool {
  at = path.first_too_deep else return path.tiers <= tree.bus.tier_limit
  path.tiers > tree.bus.tier_limit
    and route_to(tree.nodes, path.end).has(at)
    and is_hub(tree, at)
    and depth(tree, at) == tree.bus.tier_limit + 1
}

spec fn describes(tree: Tree, paths: [Path]) -> Bool {
  every at, path in paths {
    path.end == at
      and is_measured(tree, path)
      and blames_slowest(tree, path)
      and blames_nearest(tree, path)
      and blames_first_too_deep(tree, path)
  }
}

pub type Report {
  pub readonly tree: Tree,
  pub readonly paths: List<Path>,        // One for each node.
  pub readonly over_budget: List<Path>,  // These two have only paths that end at a leaf.
  pub readonly too_deep: List<Path>,
}
  claim @paths.size == @tree.nodes.size and describes(@tree, @paths)
  claim @over_budget == @paths.filter(path => {
    is_leaf(@tree, path.end) and not is_in_time(@tree, present_lengths(@tree), path.end)
  })
  claim @too_deep == @paths.filter(path => {
    is_leaf(@tree, path.end) and depth(@tree, path.end) > @tree.bus.tier_limit
  })

pub fn Report.of(take tree: Tree) -> Report {
  claim result.tree == old tree
  claim never panics  // So no sum overflows.

  paths = measure(tree)
  has_child = find_parents(tree)
  over_budget =
    paths.filter(path => not has_child[path.end] and path.delay_ps() > tree.bus.budget_ps)
  too_deep = paths.filter(path => not has_child[path.end] and path.tiers > tree.bus.tier_limit)
  Report { tree, paths, over_budget, too_deep }
}

pub fn Report.is_accepted(self) -> Bool {
  // No part at all, leaf or not, is too deep or too far from the root in an accepted plan.
  claim result == every at in 0..@tree.nodes.size { is_within_limits(@tree, at) }

  proof if @over_budget.is_empty() and @too_deep.is_empty() {
    timing.leaves_are_slowest(@tree, present_lengths(@tree))
    prove every at in 0..@tree.nodes.size { depth(@tree, at) <= @tree.bus.tier_limit } by {
      leaves_are_worst(@tree, end => depth(@tree, end), @tree.bus.tier_limit, at)
    }
  }

  @over_budget.is_empty() and @too_deep.is_empty()
}

spec fn is_within_limits(tree: Tree, at: Int) -> Bool {
  depth(tree, at) <= tree.bus.tier_limit and is_in_time(tree, present_lengths(tree), at)
}

fn find_parents(tree: Tree) -> List<Bool> {
  claim result.size == tree.nodes.size
  claim every at, is_parent in result { is_parent == not is_leaf(tree, at) }

  var has_child = List.filled(tree.nodes.size, false)
  for done, node in tree.nodes {
    invariant every at, is_parent in has_child {
      is_parent == any i in 0..done { tree.nodes[i].part.parent == tree.nodes[at].part.name }
    }

    if node.upstream is some(above) { has_child[above] = true }
  }

  has_child
}

fn measure(tree: Tree) -> List<Path> {
  claim result.size == tree.nodes.size and describes(tree, result)

  lengths = present_lengths(tree)
  delays = timing.delays_fs(tree, lengths)
  var paths = List<Path>()
  for at, node in tree.nodes {
    invariant paths.size == at and describes(tree, paths)
    invariant every path in paths { 0 <= path.tiers <= at }

    proof timing.one_more_cable(tree, lengths, at)
    cable = Element { kind: :cable, at, delay_fs: lengths[at] * tree.bus.cable_ps_per_m }
    var path = if node.upstream is some(above) {
      Path { ..paths[above], end: at, delay_fs: delays[at] }
    } else {
      Path { end: at, delay_fs: delays[at], tiers: 0, slowest: cable, first_too_deep: none }
    }

    path.blame_if_slower(cable)
    if node.model is some(model) {
      path.blame_if_slower(Element { kind: :hub, at, delay_fs: model.delay_ps * 1_000 })
      if path.tiers == tree.bus.tier_limit { path.first_too_deep = at }
      path.tiers += 1
    }

    paths.push(path)
  }

  paths
}

fn Path.blame_if_slower(edit self, element: Element) {
  if element.delay_fs > @slowest.delay_fs { @slowest = element }
}
