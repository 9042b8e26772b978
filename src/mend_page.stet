// A mend's page.
import error
import markup
import server/http { Response }
import ./addresses
import ./layout
import ./mend { Mend, Stuck }
import ./plan { Bus, Millimeters }
import ./plan_file { Checked }
import ./report { Report }
import ./timing
import ./tree { Node, Tree }
import ./wording { mm, ps }

pub fn respond(plan_id: Str, number: Int, checked: Checked) -> Response {
  revision = addresses.revision(plan_id, number)
  mend = Mend.of(checked.report)
  download: Html = match mend {
    :lengths(_) => """
      <a href="{revision}/mended.json">Download the mended plan</a>
      """
    :impossible(_) => ""
  }

  layout.respond(
    200,
    "Mend for {checked.name}, revision {number}",
    """
      <nav>
      <a href="{revision}">See the report</a>
      <a href="{addresses.plan(plan_id)}">See all revisions, or add one</a>
      {download}
      </nav>
      {content(checked.report, mend)}
      """,
  )
}

fn content(report: Report, mend: Mend) -> Html {
  advice = match mend {
    :lengths(lengths) => changes(report.tree, lengths)
    :impossible(stuck) => stuck_table(report, stuck)
  }

  """
    {depth_warning(report)}
    {step_note(report.tree.bus)}{advice}
    """
}

pub fn no_mend(bus: Bus) -> error.Sentence {
  if bus.cable_step_mm == 1 {
    "There's no mend, since some path is over the budget even with every cable at its minimum."
  } else {
    "There's no mend, since some path is over the budget even with every cable as short as its minimum and the step allow."
  }
}

fn step_note(bus: Bus) -> Html {
  if bus.cable_step_mm == 1 { return "" }
  """
    <p>Cables are made in steps of <b>{mm(bus.cable_step_mm)}</b>, so any new length is a multiple of that.</p>
    """
}

fn depth_warning(report: Report) -> Html {
  if report.too_deep.is_empty() { return "" }
  """
    <p><b class="bad">Too deep</b> Shorter cables can't cure depth, so this plan will still be rejected.</p>
    """
}

fn changes(tree: Tree, lengths: [Millimeters]) -> Html {
  margin = ps(timing.margin_ps(tree, lengths))
  var rows = List<Html>()
  for at, node in tree.nodes {
    if lengths[at] != node.part.cable_mm { rows.push(change_row(node, lengths[at])) }
  }

  if rows.is_empty() {
    return "<p>No path is over the budget, so there's nothing to shorten. The margin is <b>{margin}</b>.</p>"
  }

  """
    <h2>Cables to shorten: {rows.size}</h2>
    <table id="changes">
    <tr><th>Part<th>Parent<th class="number">Present length<th class="number">New length
    {rows}</table>
    <p>The margin after the mend is <b>{margin}</b>.</p>
    """
}

fn change_row(node: Node, new_mm: Millimeters) -> Html {
  """
    <tr><td>{node.part.name}<td>{node.part.parent}
    <td class="number">{mm(node.part.cable_mm)}<td class="number">{mm(new_mm)}
    """
}

fn stuck_table(report: Report, stuck: [Stuck]) -> Html {
  tree = report.tree
  """
    <p>{no_mend(tree.bus)} The budget is {ps(tree.bus.budget_ps)}.</p>
    {cut_to_length_note(report)}<h2>Paths that can't be mended: {stuck.size}</h2>
    <table id="stuck">
    <tr><th>Path<th class="number">Least delay
    {stuck.map(each => stuck_row(tree, each))}</table>
    """
}

// This is for a plan that has no mend.
fn cut_to_length_note(report: Report) -> Html {
  if not mend.exists_without_step(report) { return "" }
  """
    <p><b>Cables cut to any length would mend this plan.</b> Leaving out cable_step_mm shows how.</p>
    """
}

fn stuck_row(tree: Tree, stuck: Stuck) -> Html {
  """
    <tr><td>{wording.route(tree, stuck.path)}<td class="number">{ps(stuck.least_ps)}
    """
}
