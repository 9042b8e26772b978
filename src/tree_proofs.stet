// Why `Tree.of` takes exactly the well-wired plans. The walk visits every part that the root
// reaches, after its parent, so each part finds its port when its turn comes.
part of tree

// Whether `parent` is the root port, or a part that has been visited.
spec fn is_due(ranks: Map<Part, Int>, parent: Str) -> Bool {
  parent == root_name or any hub, _ in ranks { hub.name == parent }
}

spec fn ranks_parents_first(ranks: Map<Part, Int>, parts: [Part]) -> Bool {
  every part, rank in ranks {
    parts.has(part)
      and rank < ranks.size
      and (part.parent == root_name
        or any hub, earlier in ranks { hub.name == part.parent and earlier < rank })
  }
}

proof fn reached_is_visited(parts: [Part], ranks: Map<Part, Int>, part: Part, hubs: Int) {
  require every each in parts {
    if is_due(ranks, each.parent) { ranks.has(each) }
  }

  require parts.has(part) and is_reached(parts, part, hubs)
  claim ranks.has(part)
  decreases max(hubs, 0)

  if part.parent != root_name {
    if parts.first_where(hub => hub.name == part.parent and is_reached(parts, hub, hubs - 1))
        is some(hub) {
      reached_is_visited(parts, ranks, hub, hubs - 1)
    }
  }
}

spec fn follows_its_parent(parts: [Part], at: Int) -> Bool {
  part = parts.get(at) else return false
  part.parent == root_name or any earlier in 0..at { parts[earlier].name == part.parent }
}

proof fn ranked_follows_its_parent(parts: [Part], ranks: Map<Part, Int>, sorted: [Part], at: Int) {
  require ranks_parents_first(ranks, parts) and 0 <= at < sorted.size
  require every part in parts { sorted.has(part) }
  require every part in sorted { ranks.has(part) }
  require every j in 0..sorted.size {
    every i in 0..j { ranks[sorted[i]] <= ranks[sorted[j]] }
  }

  claim follows_its_parent(sorted, at)
}

// The part has a name of its own, and its port is there and is free.
spec fn fits(part: Part, nodes: [Node]) -> Bool {
  is_on_a_hub = any node in nodes {
    node.part.name == part.parent and node.model is some(model) and part.port <= model.ports
  }

  part.name != root_name
    and every node in nodes { are_distinct(node.part, part) }
    and if part.parent == root_name { part.port == 1 } else { is_on_a_hub }
}

proof fn next_part_fits(plan: Plan, parts: [Part], nodes: [Node], at: Int) {
  require is_well_wired(plan) and is_permutation(parts, plan.parts)
  require 0 <= at < parts.size and follows_its_parent(parts, at)
  require nodes.map(node => node.part) == parts[..at]
  require every node in nodes { has_its_model(node, plan.hub_models) }
  claim fits(parts[at], nodes) and is_listed(parts[at], plan.hub_models)

  permutation_distinct(parts, plan.parts, part => part.name)
  permutation_distinct(parts, plan.parts, part => (part.parent, part.port))
  prove has_a_port(parts[at], plan)
}

// The other direction, which shows that `is_well_wired` asks for no more than a tree has.
proof fn tree_is_well_wired(tree: Tree, plan: Plan) {
  require is_tree_of(tree, plan) and plan.hub_models.all_distinct(model => model.name)
  claim is_well_wired(plan)

  parts = tree.nodes.map(node => node.part)
  permutation_has_same_items(parts, plan.parts)
  permutation_distinct(parts, plan.parts, part => part.name)
  permutation_distinct(parts, plan.parts, part => (part.parent, part.port))
  prove every at in 0..parts.size {
    has_a_port(parts[at], plan) and is_reached(plan.parts, parts[at], parts.size)
  } by {
    node_is_wired(tree, plan, at, parts.size)
  }
}

proof fn node_is_wired(tree: Tree, plan: Plan, at: Int, hubs: Int) {
  require 0 <= at < tree.nodes.size and at <= hubs
  require every node in tree.nodes {
    plan.parts.has(node.part) and has_its_model(node, plan.hub_models)
  }

  claim has_a_port(tree.nodes[at].part, plan) and is_reached(plan.parts, tree.nodes[at].part, hubs)
  decreases at

  if tree.nodes[at].upstream is some(above) { node_is_wired(tree, plan, above, hubs - 1) }
}
