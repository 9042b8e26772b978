// Joins a plan's parts into a tree, or says why they don't make one.
part tree_proofs

import ./plan { Bus, HubModel, Name, Part, Plan, max_parts, root_name }

pub data Node {
  part: Part,
  model: HubModel?,  // A device has none.
  upstream: Size?,   // The position of the parent's node, or none on the root port.
}

// The nodes are in depth-first order, with each hub's children in the order of its ports.
pub type Tree { pub readonly bus: Bus, pub readonly nodes: List<Node> = [] }
  claim @nodes.size <= max_parts
  // Each part is plugged into a port that exists, on the root or on an earlier hub.
  claim every at, node in @nodes { is_plugged_in(@nodes, at, node) }
  // No port connects two children, and no name stands for two parts.
  claim every at in 0..@nodes.size {
    every earlier in 0..at { are_distinct(@nodes[earlier].part, @nodes[at].part) }
  }

spec fn is_plugged_in(nodes: [Node], at: Int, node: Node) -> Bool {
  if node.part.name == root_name { return false }
  above = node.upstream else return node.part.parent == root_name and node.part.port == 1
  above < at <= nodes.size
    and nodes[above].part.name == node.part.parent
    and nodes[above].model is some(model)
    and node.part.port <= model.ports
}

spec fn are_distinct(a: Part, b: Part) -> Bool {
  a.name != b.name and (a.parent != b.parent or a.port != b.port)
}

// The position that an `upstream` stands for. The root port's is -1, since it's before every part.
pub spec fn position(upstream: Size?) -> Int {
  if upstream is some(above) { Int(above) } else { -1 }
}

// The position of what the part at `at` is plugged into.
pub spec fn above_of(tree: Tree, at: Int) -> Int { position(tree.nodes.get(at)?.upstream) }

pub spec fn is_leaf(tree: Tree, at: Int) -> Bool {
  tree.nodes.get(at) is some(end) and every node in tree.nodes { node.part.parent != end.part.name }
}

// Whether `stops` are the positions of parts that lead from the root port to the one at `end`. This
// goes by the names in the plan, and not by `upstream`.
pub spec fn is_route(nodes: [Node], stops: [Int], end: Int) -> Bool {
  stops.size > 0
    and stops[stops.size - 1] == end
    and every stop in stops { 0 <= stop < nodes.size }
    and nodes[stops[0]].part.parent == root_name
    and every i in 1..stops.size { nodes[stops[i]].part.parent == nodes[stops[i - 1]].part.name }
}

// The positions from the root port to `end`, found by following `upstream`.
pub spec fn route_to(nodes: [Node], end: Int) -> [Int] {
  claim every stop in result { 0 <= stop <= end and stop < nodes.size }
  decreases max(end, 0)

  if not 0 <= end < nodes.size { return [] }
  if nodes[end].upstream is some(above) and above < end {
    route_to(nodes, above) + [end]
  } else {
    [end]
  }
}

// Every part is reached by exactly one path, which is `route_to`.
pub proof fn has_one_route(tree: Tree, end: Int, stops: [Int]) {
  require 0 <= end < tree.nodes.size
  claim is_route(tree.nodes, stops, end) == (stops == route_to(tree.nodes, end))

  has_a_route(tree, end)
  if is_route(tree.nodes, stops, end) { has_no_other_route(tree, end, stops) }
}

proof fn has_a_route(tree: Tree, end: Int) {
  require 0 <= end < tree.nodes.size
  claim is_route(tree.nodes, route_to(tree.nodes, end), end)
  decreases end

  if tree.nodes[end].upstream is some(above) { has_a_route(tree, above) }
}

proof fn has_no_other_route(tree: Tree, end: Int, stops: [Int]) {
  require is_route(tree.nodes, stops, end)
  claim stops == route_to(tree.nodes, end)
  decreases stops.size

  if stops.size > 1 {
    above = stops[stops.size - 2]
    prove tree.nodes[end].part.parent == tree.nodes[above].part.name
    prove tree.nodes[end].upstream is some(upstream) and upstream == above
    has_no_other_route(tree, above, stops[..stops.size - 1])
  }
}

// What never falls on the way from a part to its child, such as a delay or a depth, is within a
// limit everywhere if it is at the leaves.
pub proof fn leaves_are_worst(tree: Tree, amount: fn(Int) -> Int, limit: Int, at: Int) {
  require 0 <= at < tree.nodes.size
  require every end in 0..tree.nodes.size {
    amount(above_of(tree, end)) <= amount(end) and if is_leaf(tree, end) { amount(end) <= limit }
  }

  claim amount(at) <= limit
  decreases tree.nodes.size - at

  if tree.nodes.find_where(node => node.part.parent == tree.nodes[at].part.name) is some(child) {
    prove above_of(tree, child) == at
    leaves_are_worst(tree, amount, limit, child)
  }
}

pub type Miswired =
  | repeated_model(Text)
  | unknown_model(Part)
  | reserved_name
  | repeated_name(Text)
  | cut_off(Part)
  | parent_is_device(Part)
  | no_such_port(Part)
  | shared_port(Part, Part)

pub fn Miswired.message(self) -> Text {
  match self {
    :repeated_model(name) => "There are two hub models called “{name}”."
    :unknown_model(part) => "The model of “{part.name}” isn't in hub_models."
    :reserved_name => "No part can be called “{root_name}”, since that stands for the root port."
    :repeated_name(name) => "“{name}” is listed twice, but a part can only be reached by one path."
    :cut_off(part) => "No path leads from the root port to “{part.name}”. Its parent “{part.parent}” is missing, or is cut off too, as in a loop."
    :parent_is_device(part) =>
      "“{part.name}” is plugged into “{part.parent}”, which has no hub_model, so it's a device."
    :no_such_port(part) =>
      "“{part.name}” is plugged into port {part.port} of “{part.parent}”, which has no such port."
    :shared_port(first, second) => "“{first.name}” and “{second.name}” are both plugged into port {first.port} of “{first.parent}”."
  }
}

spec fn has_its_model(node: Node, models: [HubModel]) -> Bool {
  name = node.part.hub_model else return node.model is none
  node.model is some(model) and model.name == name and models.has(model)
}

// The plans that have to be taken. This goes by the plan alone, in whatever order it's written.
pub spec fn is_well_wired(plan: Plan) -> Bool {
  plan.hub_models.all_distinct(model => model.name)
    and plan.parts.all_distinct(part => part.name)
    and plan.parts.all_distinct(part => (part.parent, part.port))
    and every part in plan.parts {
      part.name != root_name
        and is_listed(part, plan.hub_models)
        and has_a_port(part, plan)
        and is_reached(plan.parts, part, plan.parts.size)
    }
}

spec fn is_listed(part: Part, models: [HubModel]) -> Bool {
  part.hub_model is none or any model in models { part.hub_model == model.name }
}

spec fn has_a_port(part: Part, plan: Plan) -> Bool {
  if part.parent == root_name { return part.port == 1 }
  any hub in plan.parts {
    hub.name == part.parent
      and any model in plan.hub_models { hub.hub_model == model.name and part.port <= model.ports }
  }
}

// Whether going from parent to parent leads to the root port, past at most `hubs` others.
spec fn is_reached(parts: [Part], part: Part, hubs: Int) -> Bool {
  decreases max(hubs, 0)

  part.parent == root_name
    or (hubs > 0
      and any hub in parts { hub.name == part.parent and is_reached(parts, hub, hubs - 1) })
}

// The tree is the plan, with no part left out, added or altered.
pub spec fn is_tree_of(tree: Tree, plan: Plan) -> Bool {
  tree.bus == plan.bus
    and is_permutation(tree.nodes.map(node => node.part), plan.parts)
    and every node in tree.nodes { has_its_model(node, plan.hub_models) }
}

pub fn Tree.of(plan: Plan) -> Tree {
  claim if succeeds { is_tree_of(result, plan) }
  claim succeeds == is_well_wired(plan)
  claim never panics
  claim terminates

  models = by_name(plan.hub_models)
  var tree = Tree { bus: plan.bus }
  parts = depth_first(plan.parts)
  for at, part in parts {
    invariant tree.bus == plan.bus and tree.nodes.map(node => node.part) == parts[..at]

    proof if is_well_wired(plan) { next_part_fits(plan, parts, tree.nodes, at) }
    tree.plug_in(part, model_of(part, models))
  }

  proof tree_is_well_wired(tree, plan)
  tree
}

fn by_name(models: [HubModel]) -> Map<Text, HubModel> {
  claim succeeds == models.all_distinct(model => model.name)
  claim if succeeds {
    every model in models { result.get(model.name) == model }
  }

  claim if succeeds {
    every name, model in result { model.name == name and models.has(model) }
  }

  var named = Map<Text, HubModel>()
  for at, model in models {
    invariant every name, _ in named {
      any earlier in 0..at { models[earlier].name == name }
    }

    if named.has(model.name) { fail Miswired.repeated_model(model.name) }
    named[model.name] = model
  }

  named
}

fn model_of(part: Part, models: Map<Text, HubModel>) -> HubModel? {
  name = part.hub_model else return none
  model = models.get(name) else fail Miswired.unknown_model(part)
  copy model
}

fn Tree.plug_in(edit self, part: Part, model: HubModel?) {
  require @nodes.size < max_parts
  claim @bus == old @bus
  claim if fits(part, old @nodes) { succeeds }
  claim if succeeds {
    @nodes.last() is some(added)
      and @nodes == old @nodes + [added]
      and added.part == part
      and added.model == model
  }

  if part.name == root_name { fail Miswired.reserved_name }
  for node in @nodes {
    if node.part.name == part.name { fail Miswired.repeated_name(part.name) }
    if node.part.port == part.port and node.part.parent == part.parent {
      fail Miswired.shared_port(node.part, part)
    }
  }

  @nodes.push(Node { part, model, upstream: @upstream_of(part) })
}

fn Tree.upstream_of(self, part: Part) -> Size? {
  if part.parent == root_name {
    if part.port != 1 { fail Miswired.no_such_port(part) }
    return none
  }

  at = @nodes.find_where(node => node.part.name == part.parent) else fail Miswired.cut_off(part)
  hub = @nodes[at].model else fail Miswired.parent_is_device(part)
  if part.port > hub.ports { fail Miswired.no_such_port(part) }
  at
}

// Sorts the parts so that each comes after its parent. Those that the root doesn't reach come last.
fn depth_first(parts: [Part]) -> List<Part> {
  claim is_permutation(result, parts)
  claim if every part in parts { is_reached(parts, part, parts.size) } {
    every at in 0..result.size { follows_its_parent(result, at) }
  }

  ranks = visiting_order(parts)
  prove every part in parts {
    if is_reached(parts, part, parts.size) { ranks.has(part) }
  } by {
    reached_is_visited(parts, ranks, part, parts.size)
  }

  sorted = parts.sorted_by(part => ranks.get(part) else parts.size)
  proof if every part in parts { ranks.has(part) } {
    prove every at in 0..sorted.size { follows_its_parent(sorted, at) } by {
      ranked_follows_its_parent(parts, ranks, sorted, at)
    }
  }

  sorted
}

// Each group has its highest port first.
fn by_parent(parts: [Part]) -> Map<Name, List<Part>> {
  claim every name, group in result {
    every child in group { parts.has(child) and child.parent == name }
  }

  claim every part in parts { result.get(part.parent) is some(group) and group.has(part) }

  sorted = parts.sorted_by(part => -part.port)
  proof permutation_has_same_items(sorted, parts)
  sorted.group_by(part => part.parent)
}

fn visiting_order(parts: [Part]) -> Map<Part, Int> {
  claim ranks_parents_first(result, parts)
  claim every part in parts {
    if is_due(result, part.parent) { result.has(part) }
  }

  var children = by_parent(parts)
  var ranks = Map<Part, Int>(), pending = children.swap_remove(Name(root_name)) else []
  while pending.pop() is some(part) {
    invariant ranks_parents_first(ranks, parts)
    invariant every next in pending { parts.has(next) and is_due(ranks, next.parent) }
    invariant every name, group in children {
      not is_due(ranks, name) and every child in group { parts.has(child) and child.parent == name }
    }

    invariant every each in parts {
      ranks.has(each)
        or pending.has(each)
        or (children.get(each.parent) is some(group) and group.has(each))
    }

    // Removing the children ends the walk even if a repeated name makes a loop.
    if children.swap_remove(part.name) is some(below) { pending.append(below) }
    if not ranks.has(part) { ranks[part] = ranks.size }
  }

  ranks
}
