// These tests run the real server on a simulated network, disk and clock.
import csv
import json
import multipart
import tasks
import server/scenarios { Reply, anonymous, kill, power_loss, set_disk_fault, start, wait }
import ./model { Drawn, PartCount }
import ./samples { desk, example, rig, with_step }
import ./scenes/helpers {
  form_with, listed, send_form, start_plan, stored_revisions, upload, with_server,
}
import ./scraping { rows_of }

with scenarios

test "an upload leads to its report, which outlasts a crash" {
  with_server(() => {
    reply = upload("/plans", example)
    expect reply.status() == 303
    kill()
    start([])
    page = anonymous().get(reply.header("location"))
    expect page.status() == 200 and page.contains("<h1>Test bench, revision 1</h1>")
    expect page.contains("Paths over the budget: 2") and page.contains("too deep: 2")
  })
}

test "an unknown plan or revision gets a page that says so" {
  with_server(() => {
    first = upload("/plans", example).header("location")
    unknown = each("/plans/none/revisions/1", "{first}0", "{first}x")
    reply = anonymous().get(unknown + each("", "/mend", "/mended.json"))
    expect reply.status() == 404 and reply.contains("<h1>Error 404</h1>")
  })
}

test "an upload has to hold a text file" {
  with_server(() => {
    expect send_form(anonymous(), "/plans", multipart.encode([:field("note", "no file")])).status()
      == 400
    expect upload("/plans", [0xff, 0xfe]).status() == 422
    expect stored_revisions() == 0
  })
}

test "a file that isn't a plan is refused with the reason, and isn't stored" {
  with_server(() => {
    reply = upload("/plans", example.replace("9001", "-1"))
    expect reply.status() == 422 and reply.contains(`Line 11: "parts[2].cable_mm"`)
    expect stored_revisions() == 0
  })
}

test "a plan that isn't a tree is refused with the reason, and isn't stored" {
  with_server(() => {
    reply = upload("/plans", example.replace(`"port": 3`, `"port": 2`))
    expect reply.status() == 422 and reply.contains("both plugged into port 2 of “desk”")
    expect stored_revisions() == 0
  })
}

test "a minimum that doesn't fit its cable is refused with the part's name, and isn't stored" {
  with_server(() => {
    for minimum in ["501", "-1", "2.5"] {
      reply = upload("/plans", rig([("hub", minimum)]))
      expect reply.status() == 422 and reply.contains("the part “hub”")
    }

    expect stored_revisions() == 0
    expect upload("/plans", rig([("hub", "500")])).status() == 303
  })
}

test "a step that's out of range or isn't a whole number is refused, and isn't stored" {
  with_server(() => {
    for step in ["0", "-1", "2.5", "null", "1000000001"] {
      reply = upload("/plans", with_step(rig(), step))
      expect reply.status() == 422 and reply.contains("cable_step_mm")
    }

    expect stored_revisions() == 0
    expect upload("/plans", with_step(rig(), "1000000000")).status() == 303
  })
}

test "a step changes nothing in the report, the CSV or the lists" {
  with_server(() => {
    file = rig([("bus", "250")], tier_limit: 0)
    plain = start_plan(file)
    stepped = start_plan(with_step(file, each("150", "1000000000")))
    for path in ["", "/revisions/1", "/revisions/1/violations.csv"] {
      expect anonymous().get("{stepped}{path}").body.replace(stepped, plain)
        == anonymous().get("{plain}{path}").body
    }

    rows = listed(anonymous().get("/"))
    expect rows[0].replace(stepped, plain) == rows[1]
  })
}

test "the report links to its violations, and to the file as it was uploaded" {
  with_server(() => {
    file = example.replace("Test bench", `Bänk \"2\" / ../x`)
    address = upload("/plans", file).header("location")
    page = anonymous().get(address)
    expect page.contains("{address}/violations.csv") and page.contains("{address}/plan.json")

    sheet = anonymous().get("{address}/violations.csv")
    expect sheet.header("content-type") == "text/csv; charset=utf-8"
    expect sheet.header("content-disposition").starts_with("attachment")
    expect sheet.body.count("over_budget") == 2 and sheet.body.count("too_deep") == 2
    expect anonymous().get("{address}/plan.json").body == file
  })
}

test "the CSV's mark inside a name isn't on the report page" {
  with_server(() => {
    (name, leaf) = each(("PSU,-12V", "PSU,'-12V"), ("PSU, -12V", "PSU, -12V"))
    address = upload("/plans", desk.replace("camera", name)).header("location")
    expect csv.rows(anonymous().get("{address}/violations.csv").body, ',')[1][1] == leaf
    expect rows_of(anonymous().get(address).body, "over-budget")[0]
      .starts_with("root → desk → {name}|")
  })
}

test "a file from Windows is stored byte for byte, and has the same report" {
  with_server(() => {
    file = "\u{feff}{example.replace("\n", "\r\n")}"
    address = upload("/plans", file).header("location")
    expect anonymous().get("{address}/plan.json").bytes() == file.bytes
    expect anonymous().get("{address}/violations.csv").body
      == anonymous().get("{start_plan()}/revisions/1/violations.csv").body
  })
}

test "a revision is kept beside the earlier one, which doesn't change" {
  with_server(() => {
    address = start_plan()
    first = anonymous().get("{address}/revisions/1").body
    mended = example.replace("70000", "80000").replace(`limit": 2`, `limit": 3`)
    expect upload("{address}/revisions", mended).header("location") == "{address}/revisions/2"
    expect anonymous().get("{address}/revisions/2").contains("Accepted")
    expect anonymous().get("{address}/revisions/1").body == first

    (newer, older) = anonymous().get(address).body.cut_text("revision 1")
    expect newer.contains("revision 2")
      and newer.contains("Accepted")
      and newer.contains("80,000 ps")
    expect older is some(row) and row.contains("Rejected") and row.contains("2027-03-01 09:00")
  })
}

test "the report has the margin and the longest cables, and links to a mend that never changes" {
  with_server(() => {
    address = upload("/plans", rig()).header("location")
    report = anonymous().get(address)
    expect report.contains("over the budget: 4<") and report.contains("margin is <b>-300 ps</b>")
    expect rows_of(report.body, "parts").map(row => row.split('|').list()[4]).join(", ")
      == "200 mm, 400 mm, 400 mm, 400 mm, 400 mm"
    expect report.contains("href=\"{address}/mend\"")

    page = anonymous().get("{address}/mend")
    expect page.status() == 200 and page.contains("<h1>Mend for Rig, revision 1</h1>")
    expect rows_of(page.body, "changes") == ["hub|root|500 mm|200 mm"]
    expect page.contains("margin after the mend is <b>0 ps</b>")

    kill()
    start([])
    expect anonymous().get("{address}/mend").body == page.body
    expect stored_revisions() == 1
  })
}

test "minimums can rule out a mend, but don't change the violations" {
  with_server(() => {
    plain = upload("/plans", rig()).header("location")
    address = upload("/plans", rig([("hub", "300"), ("d", "601")])).header("location")
    page = anonymous().get("{address}/mend")
    expect page.status() == 200 and page.contains("There's no mend")
    expect rows_of(page.body, "stuck") == ["root → hub → d|1,001 ps"]
    expect not page.contains("mended.json")

    download = anonymous().get("{address}/mended.json")
    expect download.status() == 409 and download.contains("even with every cable at its minimum")
    expect anonymous().get("{address}/violations.csv").body
      == anonymous().get("{plain}/violations.csv").body
  })
}

test "the mended file is accepted as the next revision, unless it's too deep" {
  with_server(() => {
    tier_limit = each(1, 0)
    address = "{start_plan(rig(tier_limit: tier_limit))}/revisions"
    first = "{address}/1"
    report = anonymous().get(first).body
    page = anonymous().get("{first}/mend")
    expect page.contains("href=\"{first}/mended.json\"")
    expect page.contains("will still be rejected") == (tier_limit == 0)

    download = anonymous().get("{first}/mended.json")
    expect download.header("content-disposition").starts_with("attachment")
    expect stored_revisions() == 1

    expect upload(address, download.body).header("location") == "{address}/2"
    second = anonymous().get("{address}/2")
    expect second.contains(if tier_limit == 1 { "Accepted" } else { "Rejected" })
    expect rows_of(second.body, "over-budget").is_empty()
    expect rows_of(second.body, "too-deep").size == if tier_limit == 1 { 0 } else { 4 }
    expect anonymous().get(first).body == report
    expect anonymous().get("{first}/plan.json").body == rig(tier_limit: tier_limit)
    expect anonymous().get("{address}/2/mend").contains("nothing to shorten")
  })
}

test "with nothing to shorten, the mended file is the same plan" {
  with_server(() => {
    plain = rig(budget_ps: each(1_300, Int.max_value()))
    file = each(plain, with_step(plain, "1000"))
    address = upload("/plans", file).header("location")
    expect anonymous().get(address).contains("Accepted")
    expect anonymous().get("{address}/mend").contains("nothing to shorten")
    expect json.equals(anonymous().get("{address}/mended.json").body, file)
  })
}

test "a mend in steps has its step on the page and in its file, which is then accepted" {
  with_server(() => {
    file = with_step(desk, "100")
    address = "{start_plan(file)}/revisions"
    first = "{address}/1"
    report = anonymous().get(first)
    expect report.contains("margin is <b>-2,006 ps</b>")
    expect rows_of(report.body, "parts")[1].contains("|9,001 mm|8,615 mm|")

    page = anonymous().get("{first}/mend")
    expect rows_of(page.body, "changes") == ["camera|desk|9,001 mm|8,600 mm"]
    expect page.contains("after the mend is <b>80 ps</b>")
    expect page.contains("in steps of <b>100 mm</b>")

    mended = anonymous().get("{first}/mended.json").body
    expect json.equals(mended, file.replace("9001", "8600"))
    expect upload(address, mended).header("location") == "{address}/2"
    expect anonymous().get("{address}/2").contains("Accepted")
  })
}

test "the mended file leaves the other cables as they are, even between steps" {
  with_server(() => {
    file = with_step(rig(), "150")
    address = upload("/plans", file).header("location")
    expect json.equals(
      anonymous().get("{address}/mended.json").body,
      file.replace(`"root", "cable_mm": 500`, `"root", "cable_mm": 150`),
    )
  })
}

test "with a step and no mend, the page and the 409 don't blame the minimums alone" {
  with_server(() => {
    (file, stuck) = each(
      (with_step(rig(budget_ps: 99), "100"), "a|100 ps, b|100 ps, c|100 ps, d|100 ps"),
      (with_step(rig([("hub", "300"), ("d", "590")]), "40"), "d|1,020 ps"),
    )

    address = upload("/plans", file).header("location")
    page = anonymous().get("{address}/mend")
    expect rows_of(page.body, "stuck").map(row => row.trim_prefix("root → hub → ")).join(", ")
      == stuck

    download = anonymous().get("{address}/mended.json")
    reason = "as short as its minimum and the step allow"
    expect download.status() == 409 and download.contains(reason) and page.contains(reason)
  })
}

// Desk in steps of 1,000 mm, with a minimum for its camera.
fn stepped_desk(minimum_mm: Int) -> Text {
  with_step(desk, "1000").replace("9001", "9001, \"min_cable_mm\": {minimum_mm}")
}

test "with no mend, the page says if leaving out the step would give one" {
  with_server(() => {
    camera = "root → desk → camera|72,000 ps"
    lamp =
      `}, {"name": "lamp", "parent": "desk", "port": 3, "cable_mm": 9500, "min_cable_mm": 9500}]}`
    (file, stuck, is_told) = each(
      (stepped_desk(8_500), camera, true),
      (stepped_desk(8_615), camera, true),
      (stepped_desk(8_616), camera, false),
      (stepped_desk(8_500).replace("}]}", lamp), "{camera}, root → desk → lamp|74,600 ps", false),
    )

    address = upload("/plans", file).header("location")
    page = anonymous().get("{address}/mend")
    expect page.contains("There's no mend") and rows_of(page.body, "stuck").join(", ") == stuck
    expect page.contains("cut to any length would mend") == is_told
    expect page.contains("cable_step_mm") == is_told

    download = anonymous().get("{address}/mended.json")
    expect download.status() == 409 and not download.contains("cable_step_mm")

    stepless = upload("/plans", file.replace(`"cable_step_mm": 1000,`, "")).header("location")
    expect anonymous().get("{stepless}/mended.json").status() == if is_told { 200 } else { 409 }
  })
}

test "with a mend in steps, the page doesn't suggest leaving out the step" {
  with_server(() => {
    page = anonymous().get("{upload("/plans", stepped_desk(8_000)).header("location")}/mend")
    expect rows_of(page.body, "changes") == ["camera|desk|9,001 mm|8,000 mm"]
    expect not page.contains("any length") and not page.contains("cable_step_mm")
  })
}

test "a revision of an unknown plan is refused" {
  with_server(() => {
    expect upload("/plans/none/revisions", example).status() == 404
    expect anonymous().get("/plans/none").status() == 404
    expect stored_revisions() == 0
  })
}

// Returns the query that the page's link to older entries adds.
fn older_link(page: Reply) -> Text? { "?from={(try page.body.cut_text("?from=").1).cut('\'').0}" }

test "a long history goes on to a second page" {
  with_server(() => {
    address = start_plan()
    for _ in 0..50 { _ = upload("{address}/revisions", example) }
    newest = anonymous().get(address)
    expect newest.body.count(", revision ") == 50 and newest.contains("revision 51<")
    oldest = anonymous().get("{address}{older_link(newest) else panic("there's a link")}")
    expect oldest.body.count(", revision ") == 1 and oldest.contains("revision 1<")
    expect older_link(oldest) is none
  })
}

test "revisions that arrive together are all kept, each under its own number" {
  with_server(() => {
    address = start_plan()
    files = List.filled_by(3, i => example.replace("Test bench", "Bench {i}"))
    replies =
      simulate(only: [], () => tasks.map_index(3, i => upload("{address}/revisions", files[i])))
    for i, reply in replies {
      expect anonymous().get("{reply.header("location")}/plan.json").body == files[i]
    }
  })
}

test "whatever fails, no revision is lost, and a retry doesn't store one twice" {
  set_time_limit(120s)
  with_server(() => {
    address = start_plan()
    revised = example.replace("9001", "900")
    client = anonymous().with_header("idempotency-key", "key")
    form = form_with(revised)
    first_try = simulate(() => send_form(client, "{address}/revisions", form))
    is_shown_at_once = anonymous().get("{address}/revisions/2").status() == 200
    if first_try.end is :status(303) { expect is_shown_at_once }

    wait(1m)  // An upload that got a 500 may still be on its way to the disk.
    was_stored = anonymous().get("{address}/revisions/2").status() == 200
    if is_shown_at_once { expect was_stored }

    // The library doesn't keep a redirect for a repeat, and says that it's already done instead.
    expect send_form(client, "{address}/revisions", form).status()
      == if was_stored { 409 } else { 303 }
    expect anonymous().get("{address}/revisions/1/plan.json").body == example
    expect anonymous().get("{address}/revisions/2/plan.json").body == revised
    expect anonymous().get("{address}/revisions/3").status() == 404
  })
}

test "a retry that comes while the first try is still being saved doesn't store it twice" {
  with_server(() => {
    address = start_plan()
    revised = example.replace("9001", "900")
    client = anonymous().with_header("idempotency-key", "key")
    form = form_with(revised)
    first_try = simulate(
      replay: "task_panic(Disk.sync_yielding, 1), cancel(Disk.sync_yielding, 2)",
      () => send_form(client, "{address}/revisions", form),
    )

    expect first_try.status() == 500 and anonymous().get("{address}/revisions/2").status() == 404
    expect send_form(client, "{address}/revisions", form).status() == 409
    power_loss()
    start([])
    expect anonymous().get("{address}/revisions/2/plan.json").body == revised
    expect anonymous().get("{address}/revisions/3").status() == 404
  })
}

test "an idempotency key refuses any other upload for a day, and is then free" {
  with_server(() => {
    client = anonymous().with_header("idempotency-key", "key")
    expect send_form(client, "/plans", form_with(example)).status() == 303

    form = form_with(each(example, example.replace("9001", "900")))
    wait(23h, jumps: 2)
    expect send_form(client, "/plans", form).status() == 409
    wait(2h, jumps: 2)
    expect send_form(client, "/plans", form).status() == 303
    expect stored_revisions() == 2
  })
}

test "the home page has the upload form, and each plan's latest revision" {
  with_server(() => {
    empty = anonymous().get("/")
    expect empty.contains(`action="/plans"`) and empty.contains("Nothing has been uploaded")
    expect empty.contains("min_cable_mm, the shortest cable that would reach it")
    expect empty.contains("cable_step_mm, the step that cables are made in")

    first = start_plan()
    second = start_plan()
    _ = upload("{first}/revisions", example.replace("Test bench", "<i>Renamed"))
    home = anonymous().get("/").body
    expect home.contains("{first}/revisions/2") and not home.contains("{first}/revisions/1")
    expect home.cut_text(first).0.contains("{second}/revisions/1")
    expect home.contains("&lt;i&gt;Renamed, revision 2")
  })
}

test "another site's form can't upload a plan" {
  with_server(() => {
    forged = anonymous().with_header("sec-fetch-site", "cross-site")
    expect send_form(forged, "/plans", form_with(example)).status() == 403
  })
}

test "HOSTS keeps a page on another local machine from uploading" {
  (hosts, origin, status) = each(
    ("192.168.1.5", "http://192.168.1.5:8080", 303),
    ("192.168.1.5", "http://wiki", 403),
    ("192.168.1.5", "http://192.168.1.9:3000", 403),
    // README.md warns of these.
    ("192.168.1.5", "http://192.168.1.5:3000", 303),
    ("", "http://wiki", 303),
    ("", "http://192.168.1.9:3000", 303),
  )

  scenarios.run(main, settings: if hosts == "" { [] } else { ["HOSTS={hosts}"] }, () => {
    browser = anonymous().with_header("host", "192.168.1.5:8080").with_header("origin", origin)
    expect send_form(browser, "/plans", form_with(desk)).status() == status
    expect stored_revisions() == if status == 303 { 1 } else { 0 }
  })
}

// Desk with no blanks, filled with unused hub models and a longer name until it has `size` bytes.
fn desk_of_size(size: Int) -> Text {
  compact = desk.replace(" ", "")
  unused = `{"name":"m00000","ports":1,"delay_ps":0},`
  room = size - compact.size
  models = List.filled_by(room / unused.size, i => unused.replace("00000", i.zero_pad(5)))
  compact
    .replace(`"hub_models":[`, `"hub_models":[` + models.join(""))
    .replace("Desk", "Desk" + "k".repeat(room % unused.size))
}

test "a file of 1,000,000 bytes is stored, and so is its mended file, but not one more byte" {
  with_server(() => {
    file = desk_of_size(1_000_000)
    expect file.size == 1_000_000
    address = "{start_plan(file, file_name: "n".repeat(255))}/revisions"
    first = "{address}/1"
    expect rows_of(anonymous().get("{first}/mend").body, "changes")
      == ["camera|desk|9,001 mm|8,615 mm"]

    mended = anonymous().get("{first}/mended.json").body
    expect upload(address, mended, file_name: "plan revision 1 mended.json").header("location")
      == "{address}/2"
    expect anonymous().get("{address}/2").contains("Accepted")

    for path in ["/plans", address] {
      expect upload(path, "{file} ", file_name: "p").status() == 413
    }

    expect stored_revisions() == 2
  })
}

test "a mended file is only indented if it then has at most 990,000 bytes" {
  with_server(() => {
    // Indenting takes each unused model from 41 bytes to 75.
    for (size, is_indented) in [(541_000, true), (542_000, false)] {
      address = upload("/plans", desk_of_size(size)).header("location")
      mended = anonymous().get("{address}/mended.json").body
      expect 985_000 < json.pretty(json.parse(mended).tree().json()).size < 1_000_000
      expect mended.has('\n') == is_indented
    }
  })
}

type FileName = Text where 1 <= it.size <= 255 and not it.chars.any(c => c.is_unsafe_to_print())
type Gap = Int where 0 <= it <= 1_000
type NoteBytes = Int where 0 <= it <= 100_000

test "only the file's own size decides whether it's too large" (
  file_name: FileName,
  gap: Gap,
  note_bytes: NoteBytes,
) {
  set_time_limit(120s)
  with_server(() => {
    for path in ["/plans", "{start_plan()}/revisions"] {
      for (size, status) in [(1_000_000 - gap, 303), (1_000_001 + gap, 413)] {
        form = multipart.encode([
          :field("note", "n".repeat(note_bytes)),
          :file("plan", file_name, "application/json", desk.pad_end(size)),
        ])

        expect send_form(anonymous(), path, form).status() == status
      }
    }

    expect stored_revisions() == 3
  })
}

// A plan as the model keeps it, with its revisions from first to last.
data Kept { address: Text, revisions: List<Drawn> }

type Action = new_plan | revise(u8) | send_a_bad_file(u8) | cut_the_power
type Actions = List<Action> where it.size <= 6

fn Kept.row(self, number: Int) -> Text {
  drawn = @revisions[number - 1]
  "{@address}/revisions/{number} {drawn.name}, revision {number}|2027-03-01 09:00|{drawn.verdict()}|"
    + "{drawn.budget_ps.with_commas()} ps|{drawn.over_budget().size}|{drawn.tier_limit}|{drawn.too_deep().size}"
}

fn expect_served(kept: Kept, number: Int) {
  drawn = kept.revisions[number - 1]
  address = "{kept.address}/revisions/{number}"
  slow = drawn.over_budget().map(line => line.route)
  deep = drawn.too_deep().map(line => line.route)
  page = anonymous().get(address)
  expect page.contains("<h1>{drawn.name}, revision {number}</h1>")
    and page.contains(drawn.verdict())
  expect rows_of(page.body, "over-budget").map(row => Text(row.cut('|').0)) == slow
  expect rows_of(page.body, "too-deep").map(row => Text(row.cut('|').0)) == deep
  sheet = csv.rows(anonymous().get("{address}/violations.csv").body, ',')
  expect sheet[1..].map(cells => Text(csv.unescape_formula(cells[2]))) == slow + deep
  expect anonymous().get("{address}/plan.json").body == drawn.file()
}

test "every list, report and download shows its own revision" (actions: Actions, seed: Int) {
  set_time_limit(120s)
  with_server(() => {
    var plans = List<Kept>()
    for step, action in [Action.new_plan, :new_plan, :revise(0)] + actions {
      drawn = model.draw(seed +% step, 8)
      match action {
        :new_plan => plans.push(Kept { address: start_plan(drawn.file()), revisions: [drawn] })
        :revise(which) => {
          edit kept = plans[Int(which) % plans.size]
          kept.revisions.push(drawn)
          expect upload("{kept.address}/revisions", drawn.file()).header("location")
            == "{kept.address}/revisions/{kept.revisions.size}"
        }
        :send_a_bad_file(which) => {
          address = "{plans[Int(which) % plans.size].address}/revisions"
          expect upload(address, drawn.file().replace(`"root"`, `"nowhere"`)).status() == 422
        }
        :cut_the_power => {
          power_loss()
          start([])
        }
      }
    }

    expect listed(anonymous().get("/"))
      == plans.reversed().map(kept => kept.row(kept.revisions.size))
    for kept in plans {
      count = kept.revisions.size
      expect listed(anonymous().get(kept.address))
        == List.filled_by(count, i => kept.row(count - i))
      for number in 1..=count { expect_served(kept, number) }
      expect anonymous().get("{kept.address}/revisions/{count + 1}").status() == 404
    }
  })
}

test "a long home page goes on to a second, with each plan on just one" {
  with_server(() => {
    oldest_first = List.filled_by(52, _ => "{start_plan()}/revisions/1")
    first = anonymous().get("/")
    _ = start_plan()  // A plan that arrives meanwhile doesn't shift the second page.
    second = anonymous().get("/{older_link(first) else panic("there's a link")}")
    expect listed(first).size == 50 and older_link(second) is none
    expect (listed(first) + listed(second)).map(row => Text(row.cut(' ').0))
      == oldest_first.reversed()
  })
}

test "an address may upload 1,000 files an hour, counting revisions and refused files" {
  set_time_limit(120s)
  with_server(() => {
    address = start_plan()
    for _ in 0..998 { expect upload("/plans", "no plan").status() == 422 }
    expect upload("{address}/revisions", example).status() == 303

    wait(59m, jumps: 2)
    for path in ["/plans", "{address}/revisions"] {
      reply = upload(path, example)
      expect reply.status() == 429 and reply.contains("<h1>Error 429</h1>")
    }

    expect stored_revisions() == 2
    expect anonymous().get("{address}/revisions/2").status() == 200

    wait(2m, jumps: 2)
    expect upload("{address}/revisions", example).header("location") == "{address}/revisions/3"
  })
}

test "a full disk refuses an upload with 507, and loses nothing" {
  with_server(() => {
    address = start_plan()
    set_disk_fault(:full)
    reply = upload(each("/plans", "{address}/revisions"), example.replace("9001", "1"))
    expect reply.status() == 507 and reply.contains("<h1>Error 507</h1>")
    expect anonymous().get("{address}/revisions/1").status() == 200

    set_disk_fault(:ok)
    if each(false, true) {
      power_loss()
      start([])
    }

    expect listed(anonymous().get("/")).size == 1 and listed(anonymous().get(address)).size == 1
    expect upload("{address}/revisions", example).header("location") == "{address}/revisions/2"
    expect anonymous().get("{address}/revisions/2/plan.json").body == example
  })
}
