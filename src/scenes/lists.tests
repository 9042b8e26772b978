// The lists of plans and revisions, and that each address shows its own revision.
import csv
import server/scenarios { Reply, anonymous, power_loss, start }
import ../model { Drawn }
import ../samples { example }
import ../scraping { rows_of }
import ./helpers { listed, start_plan, upload, with_server }

with scenarios

// Returns the query that the page's link to older entries adds.
fn older_link(page: Reply) -> Text? { "?from={(try page.body.cut_text("?from=").1).cut('\'').0}" }

// A plan as the model keeps it, with its revisions from first to last.
data Kept { address: Text, revisions: List<Drawn> }

fn Kept.row(self, number: Int) -> Text {
  drawn = @revisions[number - 1]
  "{@address}/revisions/{number} {drawn.name}, revision {number}|2027-03-01 09:00|{drawn.verdict()}|"
    + "{drawn.budget_ps.with_commas()} ps|{drawn.over_budget().size}|{drawn.tier_limit}|{drawn.too_deep().size}"
}

fn expect_served(kept: Kept, number: Int) {
  drawn = kept.revisions[number - 1]
  address = "{kept.address}/revisions/{number}"
  slow = drawn.over_budget().map(line => line.route)
  deep = drawn.too_deep().map(line => line.route)
  page = anonymous().get(address)
  expect page.contains("<h1>{drawn.name}, revision {number}</h1>")
    and page.contains(drawn.verdict())
  expect rows_of(page.body, "over-budget").map(row => Text(row.cut('|').0)) == slow
  expect rows_of(page.body, "too-deep").map(row => Text(row.cut('|').0)) == deep
  sheet = csv.rows(anonymous().get("{address}/violations.csv").body, ',')
  expect sheet[1..].map(cells => Text(csv.unescape_formula(cells[2]))) == slow + deep
  expect anonymous().get("{address}/plan.json").body == drawn.file()
}

type Action = new_plan | revise(u8) | send_a_bad_file(u8) | cut_the_power
type Actions = List<Action> where it.size <= 6

test "the home page has the upload form, and each plan's latest revision" {
  with_server(() => {
    empty = anonymous().get("/")
    expect empty.contains(`action="/plans"`) and empty.contains("Nothing has been uploaded")
    expect empty.contains("min_cable_mm, the shortest cable that would reach it")
    expect empty.contains("cable_step_mm, the step that cables are made in")

    first = start_plan()
    second = start_plan()
    _ = upload("{first}/revisions", example.replace("Test bench", "<i>Renamed"))
    home = anonymous().get("/").body
    expect home.contains("{first}/revisions/2") and not home.contains("{first}/revisions/1")
    expect home.cut_text(first).0.contains("{second}/revisions/1")
    expect home.contains("&lt;i&gt;Renamed, revision 2")
  })
}

test "a long home page goes on to a second, with each plan on just one" {
  with_server(() => {
    oldest_first = List.filled_by(52, _ => "{start_plan()}/revisions/1")
    first = anonymous().get("/")
    _ = start_plan()  // A plan that arrives meanwhile doesn't shift the second page.
    second = anonymous().get("/{older_link(first) else panic("there's a link")}")
    expect listed(first).size == 50 and older_link(second) is none
    expect (listed(first) + listed(second)).map(row => Text(row.cut(' ').0))
      == oldest_first.reversed()
  })
}

test "a revision is kept beside the earlier one, which doesn't change" {
  with_server(() => {
    address = start_plan()
    first = anonymous().get("{address}/revisions/1").body
    mended = example.replace("70000", "80000").replace(`limit": 2`, `limit": 3`)
    expect upload("{address}/revisions", mended).header("location") == "{address}/revisions/2"
    expect anonymous().get("{address}/revisions/2").contains("Accepted")
    expect anonymous().get("{address}/revisions/1").body == first

    (newer, older) = anonymous().get(address).body.cut_text("revision 1")
    expect newer.contains("revision 2")
      and newer.contains("Accepted")
      and newer.contains("80,000 ps")
    expect older is some(row) and row.contains("Rejected") and row.contains("2027-03-01 09:00")
  })
}

test "a long history goes on to a second page" {
  with_server(() => {
    address = start_plan()
    for _ in 0..50 { _ = upload("{address}/revisions", example) }
    newest = anonymous().get(address)
    expect newest.body.count(", revision ") == 50 and newest.contains("revision 51<")
    oldest = anonymous().get("{address}{older_link(newest) else panic("there's a link")}")
    expect oldest.body.count(", revision ") == 1 and oldest.contains("revision 1<")
    expect older_link(oldest) is none
  })
}

test "every list, report and download shows its own revision" (actions: Actions, seed: Int) {
  set_time_limit(120s)
  with_server(() => {
    var plans = List<Kept>()
    for step, action in [Action.new_plan, :new_plan, :revise(0)] + actions {
      drawn = model.draw(seed +% step, 8)
      match action {
        :new_plan => plans.push(Kept { address: start_plan(drawn.file()), revisions: [drawn] })
        :revise(which) => {
          edit kept = plans[Int(which) % plans.size]
          kept.revisions.push(drawn)
          expect upload("{kept.address}/revisions", drawn.file()).header("location")
            == "{kept.address}/revisions/{kept.revisions.size}"
        }
        :send_a_bad_file(which) => {
          address = "{plans[Int(which) % plans.size].address}/revisions"
          expect upload(address, drawn.file().replace(`"root"`, `"nowhere"`)).status() == 422
        }
        :cut_the_power => {
          power_loss()
          start([])
        }
      }
    }

    expect listed(anonymous().get("/"))
      == plans.reversed().map(kept => kept.row(kept.revisions.size))
    for kept in plans {
      count = kept.revisions.size
      expect listed(anonymous().get(kept.address))
        == List.filled_by(count, i => kept.row(count - i))
      for number in 1..=count { expect_served(kept, number) }
      expect anonymous().get("{kept.address}/revisions/{count + 1}").status() == 404
    }
  })
}
