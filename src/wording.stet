// How verdicts, amounts, paths and their elements are written for people.
import markup
import ./plan { root_name }
import ./report { Element, Path }
import ./tree { Tree, route_to }

// A longer route loses its middle. Otherwise a report could grow with the square of its plan's
// size.
const max_route_parts = 16

pub fn verdict(is_accepted: Bool) -> Html {
  if is_accepted { "<b class='good'>Accepted</b>" } else { "<b class='bad'>Rejected</b>" }
}

pub fn ps(delay: Int) -> Text { "{delay.with_commas()} ps" }

pub fn mm(length: Int) -> Text { "{length.with_commas()} mm" }

pub fn name_at(tree: Tree, at: Size) -> Str { tree.nodes[at].part.name }

// The positions of the parts from the root port to `end`.
fn stops_to(tree: Tree, end: Size) -> List<Int> {
  require end < tree.nodes.size

  // The route that's shown is the one that was measured.
  claim result == route_to(tree.nodes, end)
  claim terminates

  var stops = List<Int>(), next: Size? = end
  while next is some(at) {
    invariant route_to(tree.nodes, next else -1) + stops.reversed() == route_to(tree.nodes, end)
    decreases (next else -1) + 1

    stops.push(at)
    next = tree.nodes[at].upstream
  }

  stops.reversed()
}

pub fn route(tree: Tree, path: Path) -> Text {
  names = stops_to(tree, path.end).map(at => name_at(tree, at))
  if names.size <= max_route_parts { return "{root_name} → {names.join(" → ")}" }

  kept = max_route_parts / 2
  start = names.first_items(kept).join(" → ")
  finish = names.last_items(kept).join(" → ")
  "{root_name} → {start} → ({names.size - max_route_parts} more) → {finish}"
}

pub fn slowest_element(tree: Tree, path: Path) -> Text {
  part = tree.nodes[path.slowest.at].part
  match path.slowest.kind {
    :cable => "cable from {part.parent} to {part.name}"
    :hub => "hub {part.name}"
  }
}

// Every hub adds one tier, so the blame for a path's depth goes to the first that doesn't fit.
pub fn first_too_deep(tree: Tree, path: Path) -> Text {
  at = path.first_too_deep else panic("a path that's too deep has a hub past the limit")
  "hub {name_at(tree, at)}"
}

type Picoseconds = Decimal(3)

// The exact delay, which for a cable may have a fraction.
pub fn picoseconds(element: Element) -> Text {
  Picoseconds.units(element.delay_fs).text().without_trailing_zeros()
}
