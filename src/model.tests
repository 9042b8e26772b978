// A slow, plain model of SPEC.md and NOTES.md, and plans drawn at random to try it on. It imports
// none of the program, and writes its own files, so that the two can't share a mistake.
import json
import random

pub data HubKind { name: Text, ports: Int, delay_ps: Int }

pub data Piece {
  name: Text,
  hub: HubKind?,
  parent: Text,
  port: Int,
  cable_mm: Int,
  min_mm: Int? = none,
}

pub data Drawn {
  name: Text,
  budget_ps: Int,
  tier_limit: Int,
  ps_per_m: Int,
  min_mm: Int? = none,
  step_mm: Int? = none,
  kinds: List<HubKind>,
  pieces: List<Piece>,
}

pub type PartCount = Int where 1 <= it <= 40

// `fewest_changes` tries every set of cables, so it's only given plans this small.
pub const max_few_parts = 10
pub type FewParts = Int where 1 <= it <= max_few_parts

// A name has to get through JSON, HTML and CSV as it is.
const name_starts: List<Text> = [
  "p",
  "P",
  "Süd ",
  "<td>",
  "&amp;",
  `"a,b"`,
  "it's ",
  "=",
  "-",
  "0",
  `\`,
]

fn pick<T: Copy>(edit rng: random.Rng, choices: [T]) -> T { copy choices[rng.below(choices.size)] }

// The delays come from short lists, so that ties are common, and the limits are set on or just
// beside what some part reaches.
pub fn draw(seed: Int, size: PartCount) -> Drawn {
  var rng = random.new(u64.wrap(seed))
  kinds = List.filled_by(1 + rng.below(4), i => HubKind {
    name: "{pick(edit rng, name_starts)}{i}",
    ports: pick(edit rng, [1, 2, 4, 12]),
    delay_ps: pick(edit rng, [0, 1, 1_000, 5_200, 20_000, 1_000_000_000_000]),
  })

  is_spindly = rng.below(3) == 0  // Then some routes are long enough to be shortened.
  var pieces = List<Piece>(), free: List<(Text, Int)> = [("root", 1)]
  for i in 0..size {
    (parent, port) = free.remove(if is_spindly { free.size - 1 } else { rng.below(free.size) })
    name = "{pick(edit rng, name_starts)}{i}"
    is_hub = rng.below(if is_spindly { 8 } else { 2 }) > 0 or (free.is_empty() and i + 1 < size)
    hub: HubKind? = if is_hub { pick(edit rng, kinds) } else { none }
    for number in 1..=(hub?.ports else 0) { free.push((name, number)) }
    cable_mm = pick(edit rng, [0, 1, 333, 1_000, 1_000, 9_001, 20_000, 1_000_000_000])
    pieces.push(Piece { name, hub, parent, port, cable_mm })
  }

  rng.shuffle(edit pieces)
  name = "{pick(edit rng, name_starts)}plan"
  ps_per_m = pick(edit rng, [1, 750, 1_000, 5_200, 1_000_000])
  loose = Drawn { name, budget_ps: 0, tier_limit: 0, ps_per_m, kinds, pieces }
  lines = loose.lines()
  Drawn {
    ..loose,
    budget_ps: max(pick(edit rng, lines).delay_ps + rng.below(3) - 1, 0),
    tier_limit: max(pick(edit rng, lines).tiers + rng.below(3) - 1, 0),
  }
}

pub fn draw_with_minimums(seed: Int, size: PartCount) -> Drawn {
  var drawn = draw(seed, size), rng = random.new(u64.wrap(seed) +% 1)
  scale = pick(edit rng, [4, 1_000, 1_000_000_000])  // Small lengths make ties.
  drawn.min_mm = if rng.below(2) == 0 { rng.below(scale / 2) } else { none }
  for edit piece in drawn.pieces {
    piece.cable_mm = rng.below(scale + 1)
    if rng.below(2) == 0 { piece.min_mm = rng.below(piece.cable_mm + 1) }
  }

  drawn.budget_ps = drawn.tight_budget_ps(edit rng)
  drawn
}

// A plan with minimums and a step, which may be tiny beside its cables or longer than any of them.
pub fn draw_with_step(seed: Int, size: PartCount) -> Drawn {
  var drawn = draw_with_minimums(seed, size), rng = random.new(u64.wrap(seed) +% 2)
  longest_mm = drawn.pieces.map(piece => piece.cable_mm).max() else panic("a plan has a part")
  step_mm = min(2 + rng.below(longest_mm / pick(edit rng, [1, 4, 10, 100]) + 1), 1_000_000_000)
  drawn.step_mm = step_mm
  drawn.budget_ps = drawn.tight_budget_ps(edit rng)
  drawn
}

// It's mostly between what the slowest path takes and the least that it could, so that there's a
// mend to find.
fn Drawn.tight_budget_ps(self, edit rng: random.Rng) -> Int {
  most_ps = @budget_ps - @margin_ps()
  least_ps = @budget_ps - @at_shortest().margin_ps()
  between = least_ps + rng.below(most_ps - least_ps + 1) / pick(edit rng, [1, 4])
  pick(edit rng, [max(least_ps - 1, 0), least_ps, between, between, between, most_ps])
}

pub fn Drawn.file(self) -> Text {
  kinds = @kinds.map(kind => {
    json.object()
      .put("name", kind.name)
      .put("ports", kind.ports)
      .put("delay_ps", kind.delay_ps)
      .finish()
  })

  pieces = @pieces.map(piece => {
    var part = json.object().put("name", piece.name).put("parent", piece.parent)
    if piece.hub is some(kind) { part = part.put("hub_model", kind.name) }
    if piece.min_mm is some(mm) { part = part.put("min_cable_mm", mm) }
    part.put("port", piece.port).put("cable_mm", piece.cable_mm).finish()
  })

  minimum = @min_mm.map(mm => ", \"min_cable_mm\": {mm}") else ""
  step = @step_mm.map(mm => ", \"cable_step_mm\": {mm}") else ""
  """
    \{"name": {json.quote(@name)},
    "bus": \{"budget_ps": {@budget_ps}, "tier_limit": {@tier_limit}, "cable_ps_per_m": {@ps_per_m}{minimum}{step}},
    "hub_models": [{kinds.join(",")}],
    "parts": [{pieces.join(",")}]}
    """
}

// A cable or a hub, with the name of the part that it belongs to.
pub data Cause { label: Text, part: Text, delay_fs: Int }

// All that a report says about one part.
pub data Line {
  piece: Piece,
  route: Text,
  delay_ps: Int,
  tiers: Int,
  is_over_budget: Bool,
  is_too_deep: Bool,
  slowest: Cause,
  first_too_deep: Text,
}

// Depth first, in the order of the ports.
pub fn Drawn.lines(self) -> List<Line> { @lines_below([]) }

pub fn Drawn.over_budget(self) -> List<Line> { @lines().filter(line => line.is_over_budget) }
pub fn Drawn.too_deep(self) -> List<Line> { @lines().filter(line => line.is_too_deep) }

pub fn Drawn.verdict(self) -> Text {
  if @over_budget().is_empty() and @too_deep().is_empty() { "Accepted" } else { "Rejected" }
}

fn Drawn.lines_below(self, above: [Piece]) -> List<Line> {
  parent: Text = above.last()?.name else "root"
  var lines = List<Line>()
  for child in @pieces.filter(piece => piece.parent == parent).sorted_by(piece => piece.port) {
    route = above + [child]
    below = @lines_below(route)
    lines.push(@line(route, is_leaf: below.is_empty()))
    lines.append(below)
  }

  lines
}

fn Drawn.line(self, route: [Piece], is_leaf: Bool) -> Line {
  var causes = List<Cause>()
  for piece in route {
    label = "cable from {piece.parent} to {piece.name}"
    causes.push(Cause { label, part: piece.name, delay_fs: piece.cable_mm * @ps_per_m })
    if piece.hub is some(kind) {
      causes.push(Cause {
        label: "hub {piece.name}",
        part: piece.name,
        delay_fs: kind.delay_ps * 1_000,
      })
    }
  }

  total_fs = causes.sum(cause => cause.delay_fs)
  hubs = route.filter(piece => piece.hub is not none)
  Line {
    piece: route[route.size - 1],
    route: written(route),
    delay_ps: (total_fs + 999) / 1_000,
    tiers: hubs.size,
    is_over_budget: is_leaf and total_fs > @budget_ps * 1_000,
    is_too_deep: is_leaf and hubs.size > @tier_limit,
    slowest: causes.sorted_by(cause => -cause.delay_fs)[0],  // The sort keeps ties in order.
    first_too_deep: hubs.get(@tier_limit).map(hub => "hub {hub.name}") else "",
  }
}

fn written(route: [Piece]) -> Text {
  var text = "root"
  for i, piece in route {
    if i < 8 or i >= route.size - 8 {
      text.add(" → {piece.name}")
    } else if i == 8 {
      text.add(" → ({route.size - 16} more)")
    }
  }

  text
}

pub fn Drawn.margin_ps(self) -> Int {
  @budget_ps - (@lines().map(line => line.delay_ps).max() else panic("a plan has a part"))
}

// The pieces from the root port to each leaf.
fn Drawn.routes(self) -> List<List<Piece>> {
  leaves = @pieces.filter(leaf => @pieces.all(piece => piece.parent != leaf.name))
  leaves.map(leaf => @route_to(leaf.name))
}

fn Drawn.route_to(self, name: Str) -> List<Piece> {
  piece = @pieces.first_where(piece => piece.name == name) else return []
  @route_to(piece.parent) + [copy piece]
}

// Finds the longest that a part's cable may be by trying lengths, and halving the range each time.
pub fn Drawn.longest_mm(self, name: Str) -> Int? {
  routes = @routes().filter(route => route.any(piece => piece.name == name))
  var good = -1, bad = 1_000_000_001
  while bad - good > 1 {
    tried = (good + bad) / 2
    is_within = routes.all(route => {
      cable_mm = route.sum(piece => if piece.name == name { tried } else { piece.cable_mm })
      hub_ps = route.sum(piece => piece.hub?.delay_ps else 0)
      cable_mm * @ps_per_m + hub_ps * 1_000 <= @budget_ps * 1_000
    })

    if is_within { good = tried } else { bad = tried }
  }

  if good < 0 { none } else { good }
}

// Whether a mend may change a piece's cable to this length.
fn Drawn.can_order(self, piece: Piece, length: Int) -> Bool {
  (piece.min_mm else @min_mm else 0) <= length < piece.cable_mm and length % (@step_mm else 1) == 0
}

// Tries the multiples of the step on each side of the minimum.
fn Drawn.shortest_mm(self, piece: Piece) -> Int {
  step = @step_mm else 1
  steps = (piece.min_mm else @min_mm else 0) / step
  for length in [steps * step, (steps + 1) * step] {
    if @can_order(piece, length) { return length }
  }

  piece.cable_mm
}

// The same plan, with every cable as short as its minimum and the step allow.
pub fn Drawn.at_shortest(self) -> Drawn {
  Drawn { ..self, pieces: @pieces.map(piece => Piece { ..piece, cable_mm: @shortest_mm(piece) }) }
}

// The same plan, with new lengths for the parts that are named.
pub fn Drawn.with_lengths(self, lengths: Map<Text, Int>) -> Drawn {
  pieces =
    @pieces.map(piece => Piece { ..piece, cable_mm: lengths.get(piece.name) else piece.cable_mm })
  Drawn { ..self, pieces }
}

// Tries every set of cables at their shortest, so it only suits a small plan.
pub fn Drawn.fewest_changes(self) -> Int? {
  routes = @routes().map(route => route.map(piece => @pieces.find(piece) else panic("it's listed")))
  var counts = List<Int>()
  for set in 0..(1 << @pieces.size) {
    is_cut = List.filled_by(@pieces.size, i => ((set >> i) & 1) == 1)
    delays_fs = List.filled_by(@pieces.size, i => {
      piece = @pieces[i]
      cable_mm = if is_cut[i] { @shortest_mm(piece) } else { piece.cable_mm }
      cable_mm * @ps_per_m + (piece.hub?.delay_ps else 0) * 1_000
    })

    if routes.all(route => route.sum(i => delays_fs[i]) <= @budget_ps * 1_000) {
      counts.push(is_cut.count(cut => cut))
    }
  }

  counts.min()
}

// Checks all that's asked of a mend's changes, apart from their number.
pub fn Drawn.expect_mended_by(self, changes: Map<Text, Int>) {
  mended = @with_lengths(changes)
  expect mended.over_budget().is_empty()
  for name, length in changes {
    piece = @pieces.first_where(piece => piece.name == name) else panic("there's no {name}")
    expect @can_order(piece, length)
    longer = length + (@step_mm else 1)
    expect not mended.with_lengths(Map.of_pairs([(name, longer)])).over_budget().is_empty()
  }
}

// The part of a delay that's under a picosecond, as in ".25", or "" if there's none.
pub fn Cause.fraction(self) -> Text {
  var digits = ".{(@delay_fs % 1_000).zero_pad(3)}"
  while digits.ends_with("0") { _ = digits.pop() }
  if digits == "." { "" } else { digits }
}

test "the drawn plans have every kind of case that a report can show" {
  plans = List.filled_by(40, seed => draw(seed, if seed % 2 == 0 { 3 } else { 40 }))
  slow = plans.flat_map(plan => plan.over_budget())
  deep = plans.flat_map(plan => plan.too_deep())
  expect plans.any(plan => plan.verdict() == "Accepted")
  expect slow.any(line => not line.is_too_deep) and deep.any(line => not line.is_over_budget)
  expect slow.any(line => line.is_too_deep) and slow.any(line => line.piece.hub is not none)
  expect slow.any(line => line.route.contains("more)")) and slow.any(line => line.piece.port > 9)
  expect slow.any(line => line.slowest.label.starts_with("hub"))
  expect slow.any(line => line.slowest.fraction() != "")
}

test "the plans with minimums need no mend, small and large ones, or have none" {
  counts = List.filled_by(100, seed => draw_with_minimums(seed, 10).fewest_changes() else -1)
  expect [-1, 0, 1, 2, 3, 4, 5].all(count => counts.has(count))
}

test "the drawn steps make some mends larger, and rule out others" {
  counts = List.filled_by(100, seed => {
    drawn = draw_with_step(seed, 8)
    (drawn.fewest_changes() else -1, Drawn { ..drawn, step_mm: none }.fewest_changes() else -1)
  })

  expect counts.any(((stepped, plain)) => stepped > plain > 0)
  expect counts.any(((stepped, plain)) => stepped == -1 and plain > 0)
}
