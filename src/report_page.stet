// A report's page.
import markup
import server/http { Response }
import ./addresses
import ./layout
import ./plan { Millimeters }
import ./plan_file { Checked }
import ./report { Path, Report }
import ./timing
import ./tree { Tree }
import ./wording { mm, ps, verdict }

pub fn respond(plan_id: Str, number: Int, checked: Checked) -> Response {
  revision = addresses.revision(plan_id, number)
  layout.respond(
    200,
    "{checked.name}, revision {number}",
    """
      <nav>
      <a href="{addresses.plan(plan_id)}">See all revisions, or add one</a>
      <a href="{revision}/mend">See which cables to shorten</a>
      <a href="{revision}/violations.csv">Download the violations</a>
      <a href="{revision}/plan.json">Download the plan file</a>
      </nav>
      {content(checked.report)}
      """,
  )
}

fn content(report: Report) -> Html {
  bus = report.tree.bus
  margin_ps = timing.margin_ps(report.tree, timing.present_lengths(report.tree))
  """
    <p>{verdict(report.is_accepted())} The budget is {ps(bus.budget_ps)}, the tier limit is
    {bus.tier_limit}, and a meter of cable takes {ps(bus.cable_ps_per_m)}.</p>
    <p>The margin is <b>{ps(margin_ps)}</b>, which is the budget less the slowest path's delay.</p>
    <h2>Paths over the budget: {report.over_budget.size}</h2>
    {over_budget_table(report)}
    <h2>Paths that are too deep: {report.too_deep.size}</h2>
    {too_deep_table(report)}
    <h2>All parts</h2>
    <p>A part's longest cable keeps every path through it within the budget, if all of the other
    cables stay as they are.</p>
    {parts_table(report)}
    """
}

fn over_budget_table(report: Report) -> Html {
  if report.over_budget.is_empty() { return "<p>Every path is within the budget.</p>" }
  """
    <table id="over-budget">
    <tr><th>Path<th class="number">Delay<th class="number">Over by<th>Largest contributor<th class="number">Its delay
    {report.over_budget.map(path => over_budget_row(report.tree, path))}</table>
    """
}

fn over_budget_row(tree: Tree, path: Path) -> Html {
  """
    <tr><td>{wording.route(tree, path)}<td class="number">{ps(path.delay_ps())}
    <td class="number">{ps(path.delay_ps() - tree.bus.budget_ps)}
    <td><a href="#part-{path.slowest.at}">{wording.slowest_element(tree, path)}</a>
    <td class="number">{wording.picoseconds(path.slowest).with_commas()} ps
    """
}

fn too_deep_table(report: Report) -> Html {
  if report.too_deep.is_empty() { return "<p>Every path is within the tier limit.</p>" }
  """
    <table id="too-deep">
    <tr><th>Path<th class="number">Tiers<th class="number">Over by<th>First hub past the limit
    {report.too_deep.map(path => too_deep_row(report.tree, path))}</table>
    """
}

fn too_deep_row(tree: Tree, path: Path) -> Html {
  """
    <tr><td>{wording.route(tree, path)}<td class="number">{path.tiers}
    <td class="number">{path.tiers - tree.bus.tier_limit}<td>{wording.first_too_deep(tree, path)}
    """
}

fn parts_table(report: Report) -> Html {
  slow_leaves = Set.of(report.over_budget.map(path => path.end))
  deep_leaves = Set.of(report.too_deep.map(path => path.end))
  longest = timing.longest_cables(report.tree)
  rows = report.paths.map(path => {
    at = path.end
    part_row(report.tree, path, longest[at], slow_leaves.has(at), deep_leaves.has(at))
  })

  """
    <table id="parts">
    <tr><th>Part<th>Kind<th>Plugged into<th class="number">Cable<th class="number">Longest cable
    <th class="number">Delay from the root<th class="number">Tiers<th>Its path
    {rows}</table>
    """
}

// Past this, indenting a part would push the other columns off the page.
const max_indent = 12

fn part_row(
  tree: Tree,
  path: Path,
  longest_mm: Millimeters?,
  is_over_budget: Bool,
  is_too_deep: Bool,
) -> Html {
  node = tree.nodes[path.end]
  hubs_above = if node.model is none { path.tiers } else { path.tiers - 1 }
  kind = node.model.map(model => "{model.name} hub, {ps(model.delay_ps)}") else "device"
  var marks = List<Html>()
  if is_over_budget { marks.push("<b class='bad'>over budget</b> ") }
  if is_too_deep { marks.push("<b class='bad'>too deep</b>") }
  """
    <tr id="part-{path.end}">
    <td><span class="indent">{"· ".repeat(min(hubs_above, max_indent))}</span>{node.part.name}
    <td>{kind}<td>{node.part.parent}, port {node.part.port}
    <td class="number">{mm(node.part.cable_mm)}<td class="number">{longest_mm.map(length => mm(length)) else "none"}
    <td class="number">{ps(path.delay_ps())}<td class="number">{path.tiers}<td>{marks}
    """
}
