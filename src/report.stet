// Measures a tree's paths, and finds those that break the bus's limits.
//
// Delays are added up in femtoseconds, since a millimeter at a picosecond per meter takes exactly
// one. Only a path's total is rounded.
import ./plan { max_part_fs }
import ./tree { Tree, route_to }

pub type Kind = cable | hub

// The hub at position `at` in the tree, or the cable that leads to the node there.
pub data Element { kind: Kind, at: Size, delay_fs: Int }

// The way from the root port to the node at position `end`, including that node.
pub data Path {
  end: Size,
  delay_fs: Int,
  tiers: Int,             // The number of hubs.
  slowest: Element,       // In a tie, it's the one nearest the root.
  first_too_deep: Size?,  // The position of the first hub that's past the tier limit.
}

// Rounds up, so that the result is over a whole budget just when the exact delay is.
pub fn Path.delay_ps(self) -> Int {
  claim (result - 1) * 1_000 < @delay_fs <= result * 1_000

  @delay_fs.ceil_div(1_000)
}

// The terms that the claims use. Their arithmetic has no limits.

spec fn is_hub(tree: Tree, at: Int) -> Bool {
  tree.nodes.get(at) is some(node) and node.model is not none
}

pub spec fn is_leaf(tree: Tree, at: Int) -> Bool {
  tree.nodes.get(at) is some(end) and every node in tree.nodes { node.part.parent != end.part.name }
}

spec fn cable_fs(tree: Tree, at: Int) -> Int {
  node = tree.nodes.get(at) else return 0
  node.part.cable_mm * tree.bus.cable_ps_per_m
}

pub spec fn hub_fs(tree: Tree, at: Int) -> Int {
  node = tree.nodes.get(at) else return 0
  if node.model is some(model) { model.delay_ps * 1_000 } else { 0 }
}

pub spec fn total_fs(tree: Tree, end: Int) -> Int {
  route_to(tree.nodes, end).sum(at => cable_fs(tree, at) + hub_fs(tree, at))
}

spec fn depth(tree: Tree, end: Int) -> Int {
  route_to(tree.nodes, end).count(at => is_hub(tree, at))
}

spec fn is_measured(tree: Tree, path: Path) -> Bool {
  path.delay_fs == total_fs(tree, path.end) and path.tiers == depth(tree, path.end)
}

// The blamed element is on the path, has the delay that's given, and none on the path is slower.
spec fn blames_slowest(tree: Tree, path: Path) -> Bool {
  blamed = path.slowest
  stops = route_to(tree.nodes, path.end)
  is_real = match blamed.kind {
    :cable => blamed.delay_fs == cable_fs(tree, blamed.at)
    :hub => is_hub(tree, blamed.at) and blamed.delay_fs == hub_fs(tree, blamed.at)
  }

  is_real and stops.has(blamed.at) and every at in stops {
    cable_fs(tree, at) <= blamed.delay_fs and hub_fs(tree, at) <= blamed.delay_fs
  }
}

// Everything between the root port and the blamed element is faster, including a hub's own cable.
spec fn blames_nearest(tree: Tree, path: Path) -> Bool {
  blamed = path.slowest
  (blamed.kind is :cable or cable_fs(tree, blamed.at) < blamed.delay_fs)
    and every at in route_to(tree.nodes, blamed.at) {
      at == blamed.at or max(cable_fs(tree, at), hub_fs(tree, at)) < blamed.delay_fs
    }
}

spec fn blames_first_too_deep(tree: Tree, path: Path) -> Bool {
  at = path.first_too_deep else return path.tiers <= tree.bus.tier_limit
  path.tiers > tree.bus.tier_limit
    and route_to(tree.nodes, path.end).has(at)
    and is_hub(tree, at)
    and depth(tree, at) == tree.bus.tier_limit + 1
}

spec fn describes(tree: Tree, paths: [Path]) -> Bool {
  every at, path in paths {
    path.end == at
      and is_measured(tree, path)
      and blames_slowest(tree, path)
      and blames_nearest(tree, path)
      and blames_first_too_deep(tree, path)
  }
}

pub type Report {
  pub readonly tree: Tree,
  pub readonly paths: List<Path>,        // One for each node.
  pub readonly over_budget: List<Path>,  // These two have only paths that end at a leaf.
  pub readonly too_deep: List<Path>,
}
  claim @paths.size == @tree.nodes.size and describes(@tree, @paths)
  claim @over_budget == @paths.filter(path => {
    is_leaf(@tree, path.end) and total_fs(@tree, path.end) > @tree.bus.budget_ps * 1_000
  })
  claim @too_deep == @paths.filter(path => {
    is_leaf(@tree, path.end) and depth(@tree, path.end) > @tree.bus.tier_limit
  })

pub fn Report.of(take tree: Tree) -> Report {
  claim result.tree == old tree
  claim never panics  // So no sum overflows.

  paths = measure(tree)
  has_child = find_parents(tree)
  over_budget =
    paths.filter(path => not has_child[path.end] and path.delay_ps() > tree.bus.budget_ps)
  too_deep = paths.filter(path => not has_child[path.end] and path.tiers > tree.bus.tier_limit)
  Report { tree, paths, over_budget, too_deep }
}

pub fn Report.is_accepted(self) -> Bool {
  // No part at all, leaf or not, is too deep or too far from the root in an accepted plan.
  claim result == every at in 0..@tree.nodes.size { is_within_limits(@tree, at) }

  proof if @over_budget.is_empty() and @too_deep.is_empty() {
    prove every at in 0..@tree.nodes.size { is_within_limits(@tree, at) } by {
      leaves_are_worst(@tree, at)
    }
  }

  @over_budget.is_empty() and @too_deep.is_empty()
}

spec fn is_within_limits(tree: Tree, at: Int) -> Bool {
  depth(tree, at) <= tree.bus.tier_limit and total_fs(tree, at) <= tree.bus.budget_ps * 1_000
}

// A path only gets slower and deeper on its way to a leaf.
proof fn leaves_are_worst(tree: Tree, at: Int) {
  require 0 <= at < tree.nodes.size
  require every end in 0..tree.nodes.size {
    if is_leaf(tree, end) { is_within_limits(tree, end) }
  }

  claim is_within_limits(tree, at)
  decreases tree.nodes.size - at

  if tree.nodes.find_where(node => node.part.parent == tree.nodes[at].part.name) is some(child) {
    prove tree.nodes[child].upstream is some(above) and above == at
    leaves_are_worst(tree, child)
  }
}

// A path is its parent's path, with one more cable and perhaps a hub. The root's position is -1.
proof fn one_more_stop(tree: Tree, above: Int, at: Int) {
  require 0 <= at < tree.nodes.size
  require if tree.nodes[at].upstream is some(parent) { above == parent } else { above == -1 }
  claim route_to(tree.nodes, at) == route_to(tree.nodes, above) + [at]
  claim total_fs(tree, at) == total_fs(tree, above) + cable_fs(tree, at) + hub_fs(tree, at)
  claim depth(tree, at) == depth(tree, above) + if is_hub(tree, at) { 1 } else { 0 }
}

fn find_parents(tree: Tree) -> List<Bool> {
  claim result.size == tree.nodes.size
  claim every at, is_parent in result { is_parent == not is_leaf(tree, at) }

  var has_child = List.filled(tree.nodes.size, false)
  for done, node in tree.nodes {
    invariant every at, is_parent in has_child {
      is_parent == any i in 0..done { tree.nodes[i].part.parent == tree.nodes[at].part.name }
    }

    if node.upstream is some(above) { has_child[above] = true }
  }

  has_child
}

fn measure(tree: Tree) -> List<Path> {
  claim result.size == tree.nodes.size and describes(tree, result)

  var paths = List<Path>()
  for at, node in tree.nodes {
    invariant paths.size == at and describes(tree, paths)
    invariant every path in paths {
      0 <= path.delay_fs <= at * max_part_fs and 0 <= path.tiers <= at
    }

    proof one_more_stop(tree, if node.upstream is some(above) { Int(above) } else { -1 }, at)
    cable = Element { kind: :cable, at, delay_fs: node.part.cable_mm * tree.bus.cable_ps_per_m }
    var path = if node.upstream is some(above) {
      Path { ..paths[above], end: at }
    } else {
      Path { end: at, delay_fs: 0, tiers: 0, slowest: cable, first_too_deep: none }
    }

    path.add(cable)
    if node.model is some(model) {
      path.add(Element { kind: :hub, at, delay_fs: model.delay_ps * 1_000 })
      if path.tiers == tree.bus.tier_limit { path.first_too_deep = at }
      path.tiers += 1
    }

    paths.push(path)
  }

  paths
}

fn Path.add(edit self, element: Element) {
  @delay_fs += element.delay_fs
  if element.delay_fs > @slowest.delay_fs { @slowest = element }
}
