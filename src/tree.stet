// Joins a plan's parts into a tree, or says why they don't make one.
import ./plan { Bus, HubModel, Part, Plan, max_parts, root_name }

pub data Node {
  part: Part,
  model: HubModel?,  // A device has none.
  upstream: Size?,   // The position of the parent's node, or none on the root port.
}

// The nodes are in depth-first order, with each hub's children in the order of its ports.
pub type Tree { pub readonly bus: Bus, pub readonly nodes: List<Node> = [] }
  claim @nodes.size <= max_parts
  // Each part is plugged into a port that exists, on the root or on an earlier hub.
  claim every at, node in @nodes { is_plugged_in(@nodes, at, node) }
  // No port connects two children, and no name stands for two parts.
  claim every at in 0..@nodes.size {
    every earlier in 0..at { are_distinct(@nodes[earlier].part, @nodes[at].part) }
  }

spec fn is_plugged_in(nodes: [Node], at: Int, node: Node) -> Bool {
  if node.part.name == root_name { return false }
  above = node.upstream else return node.part.parent == root_name and node.part.port == 1
  above < at <= nodes.size
    and nodes[above].part.name == node.part.parent
    and nodes[above].model is some(model)
    and node.part.port <= model.ports
}

spec fn are_distinct(a: Part, b: Part) -> Bool {
  a.name != b.name and (a.parent != b.parent or a.port != b.port)
}

pub type Miswired =
  | repeated_model(Text)
  | unknown_model(Part)
  | reserved_name
  | repeated_name(Text)
  | cut_off(Part)
  | parent_is_device(Part)
  | no_such_port(Part)
  | shared_port(Part, Part)

pub fn Miswired.message(self) -> Text {
  match self {
    :repeated_model(name) => "There are two hub models called “{name}”."
    :unknown_model(part) => "The model of “{part.name}” isn't in hub_models."
    :reserved_name => "No part can be called “{root_name}”, since that stands for the root port."
    :repeated_name(name) => "“{name}” is listed twice, but a part can only be reached by one path."
    :cut_off(part) => "No path leads from the root port to “{part.name}”. Its parent “{part.parent}” is missing, or is cut off too, as in a loop."
    :parent_is_device(part) =>
      "“{part.name}” is plugged into “{part.parent}”, which has no hub_model, so it's a device."
    :no_such_port(part) =>
      "“{part.name}” is plugged into port {part.port} of “{part.parent}”, which has no such port."
    :shared_port(first, second) => "“{first.name}” and “{second.name}” are both plugged into port {first.port} of “{first.parent}”."
  }
}

pub fn Tree.of(plan: Plan) -> Tree {
  models = by_name(plan.hub_models)
  var tree = Tree { bus: plan.bus }
  for part in depth_first(plan.parts) { tree.plug_in(part, model_of(part, models)) }

  tree
}

fn by_name(models: [HubModel]) -> Map<Text, HubModel> {
  var named = Map<Text, HubModel>()
  for model in models {
    if named.has(model.name) { fail Miswired.repeated_model(model.name) }
    named[model.name] = model
  }

  named
}

fn model_of(part: Part, models: Map<Text, HubModel>) -> HubModel? {
  name = part.hub_model else return none
  model = models.get(name) else fail Miswired.unknown_model(part)
  copy model
}

fn Tree.plug_in(edit self, part: Part, model: HubModel?) {
  require @nodes.size < max_parts

  if part.name == root_name { fail Miswired.reserved_name }
  for node in @nodes {
    if node.part.name == part.name { fail Miswired.repeated_name(part.name) }
    if node.part.port == part.port and node.part.parent == part.parent {
      fail Miswired.shared_port(node.part, part)
    }
  }

  @nodes.push(Node { part, model, upstream: @upstream_of(part) })
}

fn Tree.upstream_of(self, part: Part) -> Size? {
  if part.parent == root_name {
    if part.port != 1 { fail Miswired.no_such_port(part) }
    return none
  }

  at = @nodes.find_where(node => node.part.name == part.parent) else fail Miswired.cut_off(part)
  hub = @nodes[at].model else fail Miswired.parent_is_device(part)
  if part.port > hub.ports { fail Miswired.no_such_port(part) }
  at
}

// Sorts the parts so that each comes after its parent. Those that the root doesn't reach come last.
fn depth_first(parts: [Part]) -> List<Part> {
  ranks = visiting_order(parts)
  parts.sorted_by(part => ranks.get(part) else parts.size)
}

fn visiting_order(parts: [Part]) -> Map<Part, Int> {
  var children = parts.sorted_by(part => -part.port).group_by(part => part.parent)
  var ranks = Map<Part, Int>(), pending = children.swap_remove(root_name) else []
  while pending.pop() is some(part) {
    // Removing the children ends the walk even if a repeated name makes a loop.
    if children.swap_remove(part.name) is some(below) { pending.append(below) }
    if not ranks.has(part) { ranks[part] = ranks.size }
  }

  ranks
}
