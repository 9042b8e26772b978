// The pages that list plans and revisions, and take new ones.
import markup
import time
import server/store { Page }
import ./addresses
import ./state { Revision }
import ./wording { ps, verdict }

pub data Entry { plan_id: Text, number: Int, revision: Revision }

const example: Str = embed "../examples/test-bench.json"

pub fn home(latest: Page<Entry>) -> Html {
  """
    <form method="post" action="/plans" enctype="multipart/form-data">
    {upload_fields("Check a new plan")}
    </form>
    <details>
    <summary>What a plan file looks like</summary>
    <p>Each part names its parent, the parent's port and the length of the cable between them.
    A part with a hub_model is a hub, and any other is a device. Delays are in picoseconds, and the
    tier limit is the most hubs that a path may have.</p>
    <p>A part may give min_cable_mm, the shortest cable that would reach it, from 0 to its cable_mm.
    The bus may give one too, which is the minimum of each part that gives none, and is 0 if it's
    left out. A cable that's already shorter than the bus's minimum just can't be shortened.
    Minimums never change a verdict. They only limit how far a mend may shorten each cable.</p>
    <p>The bus may give cable_step_mm, the step that cables are made in, from 1 to 1,000,000,000. It's
    1 if it's left out. Every new length in a mend is a multiple of the step, which may be 0, and is
    never below the cable's minimum. A cable that the mend doesn't change keeps its length. The step
    never changes a verdict or a report.</p>
    <pre>{example}</pre>
    </details>
    <h2>The latest revision of each plan</h2>
    {entry_table(latest)}
    """
}

pub fn history(plan_id: Str, revisions: Page<Entry>) -> Html {
  """
    <form method="post" action="{addresses.plan(plan_id)}/revisions" enctype="multipart/form-data">
    {upload_fields("Upload a revision")}
    </form>
    <h2>Revisions</h2>
    {entry_table(revisions)}
    """
}

fn upload_fields(action: Str) -> Html {
  """
    <label>Plan file <input type="file" name="plan" required></label>
    <button>{action}</button>
    """
}

fn entry_table(entries: Page<Entry>) -> Html {
  if entries.items.is_empty() { return "<p>Nothing has been uploaded yet.</p>" }
  older: Html = if entries.next is some(cursor) {
    "<p><a href='?from={cursor}'>Older</a></p>"
  } else {
    ""
  }

  """
    <table>
    <tr><th>Report<th>Uploaded (UTC)<th>Verdict<th class="number">Budget<th class="number">Paths over it
    <th class="number">Tier limit<th class="number">Paths past it
    {entries.items.map(entry_row)}</table>
    {older}
    """
}

fn entry_row(entry: Entry) -> Html {
  summary = entry.revision.summary
  """
    <tr><td><a href="{addresses.revision(entry.plan_id, entry.number)}">{summary.name}, revision {entry.number}</a>
    <td>{to_the_minute(entry.revision.uploaded)}<td>{verdict(summary.is_accepted)}
    <td class="number">{ps(summary.bus.budget_ps)}<td class="number">{summary.paths_over_budget}
    <td class="number">{summary.bus.tier_limit}<td class="number">{summary.paths_too_deep}
    """
}

fn to_the_minute(moment: Moment) -> Text {
  time.format(moment).first_bytes("2027-01-07T10:30".size).replace("T", " ")
}
