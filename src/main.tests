// These tests run the real server on a simulated network, disk and clock.
import csv
import json
import multipart
import tasks
import server/scenarios { Reply, anonymous, power_loss, set_disk_fault, start, wait }
import ./model { Drawn }
import ./samples { desk, example }
import ./scraping { rows_of }
import ./scenes/helpers {
  form_with, listed, send_form, start_plan, stored_revisions, upload, with_server,
}

with scenarios

test "a revision is kept beside the earlier one, which doesn't change" {
  with_server(() => {
    address = start_plan()
    first = anonymous().get("{address}/revisions/1").body
    mended = example.replace("70000", "80000").replace(`limit": 2`, `limit": 3`)
    expect upload("{address}/revisions", mended).header("location") == "{address}/revisions/2"
    expect anonymous().get("{address}/revisions/2").contains("Accepted")
    expect anonymous().get("{address}/revisions/1").body == first

    (newer, older) = anonymous().get(address).body.cut_text("revision 1")
    expect newer.contains("revision 2")
      and newer.contains("Accepted")
      and newer.contains("80,000 ps")
    expect older is some(row) and row.contains("Rejected") and row.contains("2027-03-01 09:00")
  })
}

// Returns the query that the page's link to older entries adds.
fn older_link(page: Reply) -> Text? { "?from={(try page.body.cut_text("?from=").1).cut('\'').0}" }

test "a long history goes on to a second page" {
  with_server(() => {
    address = start_plan()
    for _ in 0..50 { _ = upload("{address}/revisions", example) }
    newest = anonymous().get(address)
    expect newest.body.count(", revision ") == 50 and newest.contains("revision 51<")
    oldest = anonymous().get("{address}{older_link(newest) else panic("there's a link")}")
    expect oldest.body.count(", revision ") == 1 and oldest.contains("revision 1<")
    expect older_link(oldest) is none
  })
}

test "revisions that arrive together are all kept, each under its own number" {
  with_server(() => {
    address = start_plan()
    files = List.filled_by(3, i => example.replace("Test bench", "Bench {i}"))
    replies =
      simulate(only: [], () => tasks.map_index(3, i => upload("{address}/revisions", files[i])))
    for i, reply in replies {
      expect anonymous().get("{reply.header("location")}/plan.json").body == files[i]
    }
  })
}

test "whatever fails, no revision is lost, and a retry doesn't store one twice" {
  set_time_limit(120s)
  with_server(() => {
    address = start_plan()
    revised = example.replace("9001", "900")
    client = anonymous().with_header("idempotency-key", "key")
    form = form_with(revised)
    first_try = simulate(() => send_form(client, "{address}/revisions", form))
    is_shown_at_once = anonymous().get("{address}/revisions/2").status() == 200
    if first_try.end is :status(303) { expect is_shown_at_once }

    wait(1m)  // An upload that got a 500 may still be on its way to the disk.
    was_stored = anonymous().get("{address}/revisions/2").status() == 200
    if is_shown_at_once { expect was_stored }

    // The library doesn't keep a redirect for a repeat, and says that it's already done instead.
    expect send_form(client, "{address}/revisions", form).status()
      == if was_stored { 409 } else { 303 }
    expect anonymous().get("{address}/revisions/1/plan.json").body == example
    expect anonymous().get("{address}/revisions/2/plan.json").body == revised
    expect anonymous().get("{address}/revisions/3").status() == 404
  })
}

test "a retry that comes while the first try is still being saved doesn't store it twice" {
  with_server(() => {
    address = start_plan()
    revised = example.replace("9001", "900")
    client = anonymous().with_header("idempotency-key", "key")
    form = form_with(revised)
    first_try = simulate(
      replay: "task_panic(Disk.sync_yielding, 1), cancel(Disk.sync_yielding, 2)",
      () => send_form(client, "{address}/revisions", form),
    )

    expect first_try.status() == 500 and anonymous().get("{address}/revisions/2").status() == 404
    expect send_form(client, "{address}/revisions", form).status() == 409
    power_loss()
    start([])
    expect anonymous().get("{address}/revisions/2/plan.json").body == revised
    expect anonymous().get("{address}/revisions/3").status() == 404
  })
}

test "an idempotency key refuses any other upload for a day, and is then free" {
  with_server(() => {
    client = anonymous().with_header("idempotency-key", "key")
    expect send_form(client, "/plans", form_with(example)).status() == 303

    form = form_with(each(example, example.replace("9001", "900")))
    wait(23h, jumps: 2)
    expect send_form(client, "/plans", form).status() == 409
    wait(2h, jumps: 2)
    expect send_form(client, "/plans", form).status() == 303
    expect stored_revisions() == 2
  })
}

test "the home page has the upload form, and each plan's latest revision" {
  with_server(() => {
    empty = anonymous().get("/")
    expect empty.contains(`action="/plans"`) and empty.contains("Nothing has been uploaded")
    expect empty.contains("min_cable_mm, the shortest cable that would reach it")
    expect empty.contains("cable_step_mm, the step that cables are made in")

    first = start_plan()
    second = start_plan()
    _ = upload("{first}/revisions", example.replace("Test bench", "<i>Renamed"))
    home = anonymous().get("/").body
    expect home.contains("{first}/revisions/2") and not home.contains("{first}/revisions/1")
    expect home.cut_text(first).0.contains("{second}/revisions/1")
    expect home.contains("&lt;i&gt;Renamed, revision 2")
  })
}

// Desk with no blanks, filled with unused hub models and a longer name until it has `size` bytes.
fn desk_of_size(size: Int) -> Text {
  compact = desk.replace(" ", "")
  unused = `{"name":"m00000","ports":1,"delay_ps":0},`
  room = size - compact.size
  models = List.filled_by(room / unused.size, i => unused.replace("00000", i.zero_pad(5)))
  compact
    .replace(`"hub_models":[`, `"hub_models":[` + models.join(""))
    .replace("Desk", "Desk" + "k".repeat(room % unused.size))
}

test "a file of 1,000,000 bytes is stored, and so is its mended file, but not one more byte" {
  with_server(() => {
    file = desk_of_size(1_000_000)
    expect file.size == 1_000_000
    address = "{start_plan(file, file_name: "n".repeat(255))}/revisions"
    first = "{address}/1"
    expect rows_of(anonymous().get("{first}/mend").body, "changes")
      == ["camera|desk|9,001 mm|8,615 mm"]

    mended = anonymous().get("{first}/mended.json").body
    expect upload(address, mended, file_name: "plan revision 1 mended.json").header("location")
      == "{address}/2"
    expect anonymous().get("{address}/2").contains("Accepted")

    for path in ["/plans", address] {
      expect upload(path, "{file} ", file_name: "p").status() == 413
    }

    expect stored_revisions() == 2
  })
}

test "a mended file is only indented if it then has at most 990,000 bytes" {
  with_server(() => {
    // Indenting takes each unused model from 41 bytes to 75.
    for (size, is_indented) in [(541_000, true), (542_000, false)] {
      address = upload("/plans", desk_of_size(size)).header("location")
      mended = anonymous().get("{address}/mended.json").body
      expect 985_000 < json.pretty(json.parse(mended).tree().json()).size < 1_000_000
      expect mended.has('\n') == is_indented
    }
  })
}

type FileName = Text where 1 <= it.size <= 255 and not it.chars.any(c => c.is_unsafe_to_print())
type Gap = Int where 0 <= it <= 1_000
type NoteBytes = Int where 0 <= it <= 100_000

test "only the file's own size decides whether it's too large" (
  file_name: FileName,
  gap: Gap,
  note_bytes: NoteBytes,
) {
  set_time_limit(120s)
  with_server(() => {
    for path in ["/plans", "{start_plan()}/revisions"] {
      for (size, status) in [(1_000_000 - gap, 303), (1_000_001 + gap, 413)] {
        form = multipart.encode([
          :field("note", "n".repeat(note_bytes)),
          :file("plan", file_name, "application/json", desk.pad_end(size)),
        ])

        expect send_form(anonymous(), path, form).status() == status
      }
    }

    expect stored_revisions() == 3
  })
}

// A plan as the model keeps it, with its revisions from first to last.
data Kept { address: Text, revisions: List<Drawn> }

type Action = new_plan | revise(u8) | send_a_bad_file(u8) | cut_the_power
type Actions = List<Action> where it.size <= 6

fn Kept.row(self, number: Int) -> Text {
  drawn = @revisions[number - 1]
  "{@address}/revisions/{number} {drawn.name}, revision {number}|2027-03-01 09:00|{drawn.verdict()}|"
    + "{drawn.budget_ps.with_commas()} ps|{drawn.over_budget().size}|{drawn.tier_limit}|{drawn.too_deep().size}"
}

fn expect_served(kept: Kept, number: Int) {
  drawn = kept.revisions[number - 1]
  address = "{kept.address}/revisions/{number}"
  slow = drawn.over_budget().map(line => line.route)
  deep = drawn.too_deep().map(line => line.route)
  page = anonymous().get(address)
  expect page.contains("<h1>{drawn.name}, revision {number}</h1>")
    and page.contains(drawn.verdict())
  expect rows_of(page.body, "over-budget").map(row => Text(row.cut('|').0)) == slow
  expect rows_of(page.body, "too-deep").map(row => Text(row.cut('|').0)) == deep
  sheet = csv.rows(anonymous().get("{address}/violations.csv").body, ',')
  expect sheet[1..].map(cells => Text(csv.unescape_formula(cells[2]))) == slow + deep
  expect anonymous().get("{address}/plan.json").body == drawn.file()
}

test "every list, report and download shows its own revision" (actions: Actions, seed: Int) {
  set_time_limit(120s)
  with_server(() => {
    var plans = List<Kept>()
    for step, action in [Action.new_plan, :new_plan, :revise(0)] + actions {
      drawn = model.draw(seed +% step, 8)
      match action {
        :new_plan => plans.push(Kept { address: start_plan(drawn.file()), revisions: [drawn] })
        :revise(which) => {
          edit kept = plans[Int(which) % plans.size]
          kept.revisions.push(drawn)
          expect upload("{kept.address}/revisions", drawn.file()).header("location")
            == "{kept.address}/revisions/{kept.revisions.size}"
        }
        :send_a_bad_file(which) => {
          address = "{plans[Int(which) % plans.size].address}/revisions"
          expect upload(address, drawn.file().replace(`"root"`, `"nowhere"`)).status() == 422
        }
        :cut_the_power => {
          power_loss()
          start([])
        }
      }
    }

    expect listed(anonymous().get("/"))
      == plans.reversed().map(kept => kept.row(kept.revisions.size))
    for kept in plans {
      count = kept.revisions.size
      expect listed(anonymous().get(kept.address))
        == List.filled_by(count, i => kept.row(count - i))
      for number in 1..=count { expect_served(kept, number) }
      expect anonymous().get("{kept.address}/revisions/{count + 1}").status() == 404
    }
  })
}

test "a long home page goes on to a second, with each plan on just one" {
  with_server(() => {
    oldest_first = List.filled_by(52, _ => "{start_plan()}/revisions/1")
    first = anonymous().get("/")
    _ = start_plan()  // A plan that arrives meanwhile doesn't shift the second page.
    second = anonymous().get("/{older_link(first) else panic("there's a link")}")
    expect listed(first).size == 50 and older_link(second) is none
    expect (listed(first) + listed(second)).map(row => Text(row.cut(' ').0))
      == oldest_first.reversed()
  })
}

test "an address may upload 1,000 files an hour, counting revisions and refused files" {
  set_time_limit(120s)
  with_server(() => {
    address = start_plan()
    for _ in 0..998 { expect upload("/plans", "no plan").status() == 422 }
    expect upload("{address}/revisions", example).status() == 303

    wait(59m, jumps: 2)
    for path in ["/plans", "{address}/revisions"] {
      reply = upload(path, example)
      expect reply.status() == 429 and reply.contains("<h1>Error 429</h1>")
    }

    expect stored_revisions() == 2
    expect anonymous().get("{address}/revisions/2").status() == 200

    wait(2m, jumps: 2)
    expect upload("{address}/revisions", example).header("location") == "{address}/revisions/3"
  })
}

test "a full disk refuses an upload with 507, and loses nothing" {
  with_server(() => {
    address = start_plan()
    set_disk_fault(:full)
    reply = upload(each("/plans", "{address}/revisions"), example.replace("9001", "1"))
    expect reply.status() == 507 and reply.contains("<h1>Error 507</h1>")
    expect anonymous().get("{address}/revisions/1").status() == 200

    set_disk_fault(:ok)
    if each(false, true) {
      power_loss()
      start([])
    }

    expect listed(anonymous().get("/")).size == 1 and listed(anonymous().get(address)).size == 1
    expect upload("{address}/revisions", example).header("location") == "{address}/revisions/2"
    expect anonymous().get("{address}/revisions/2/plan.json").body == example
  })
}
