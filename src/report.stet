// Measures a tree's paths, and finds those that break the bus's limits.
//
// Delays are added up in femtoseconds, since a millimeter at a picosecond per meter takes exactly
// one. Only a path's total is rounded.
import ./plan { Bus }
import ./tree { Node, Tree }

pub type Kind = cable | hub

// The hub at position `at` in the tree, or the cable that leads to the node there.
pub data Element { kind: Kind, at: Size, delay_fs: Int }

// The way from the root port to the node at position `end`, including that node.
pub data Path {
  end: Size,
  delay_fs: Int,
  tiers: Int,             // The number of hubs.
  slowest: Element,       // In a tie, it's the one nearest the root.
  first_too_deep: Size?,  // The position of the first hub that's past the tier limit.
}

// Rounds up, so that the result is over a whole budget just when the exact delay is.
pub fn Path.delay_ps(self) -> Int { @delay_fs.ceil_div(1_000) }

pub type Report {
  pub readonly tree: Tree,
  pub readonly paths: List<Path>,        // One for each node.
  pub readonly over_budget: List<Path>,  // These two have only paths that end at a leaf.
  pub readonly too_deep: List<Path>,
}

pub fn Report.of(take tree: Tree) -> Report {
  paths = measure(tree)
  has_child = find_parents(tree.nodes)
  to_leaves = paths.filter(path => not has_child[path.end])
  over_budget = to_leaves.filter(path => path.delay_ps() > tree.bus.budget_ps)
  too_deep = to_leaves.filter(path => path.tiers > tree.bus.tier_limit)
  Report { tree, paths, over_budget, too_deep }
}

pub fn Report.is_accepted(self) -> Bool { @over_budget.is_empty() and @too_deep.is_empty() }

fn find_parents(nodes: [Node]) -> List<Bool> {
  var has_child = List.filled(nodes.size, false)
  for node in nodes {
    if node.upstream is some(above) { has_child[above] = true }
  }

  has_child
}

fn measure(tree: Tree) -> List<Path> {
  var paths = List<Path>()
  for at, node in tree.nodes {
    cable = Element { kind: :cable, at, delay_fs: node.part.cable_mm * tree.bus.cable_ps_per_m }
    var path = if node.upstream is some(above) {
      Path { ..paths[above], end: at }
    } else {
      Path { end: at, delay_fs: 0, tiers: 0, slowest: cable, first_too_deep: none }
    }

    path.add(cable)
    if node.model is some(model) {
      path.add(Element { kind: :hub, at, delay_fs: model.delay_ps * 1_000 })
      if path.tiers == tree.bus.tier_limit { path.first_too_deep = at }
      path.tiers += 1
    }

    paths.push(path)
  }

  paths
}

fn Path.add(edit self, element: Element) {
  @delay_fs += element.delay_fs
  if element.delay_fs > @slowest.delay_fs { @slowest = element }
}
