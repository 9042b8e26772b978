// A revision's mend, on its page and in its file.
import json
import server/scenarios { anonymous, kill, start }
import ../samples { desk, rig, with_step }
import ../scraping { rows_of }
import ./helpers { start_plan, stored_revisions, upload, with_server }

with scenarios

// Desk in steps of 1,000 mm, with a minimum for its camera.
fn stepped_desk(minimum_mm: Int) -> Text {
  with_step(desk, "1000").replace("9001", "9001, \"min_cable_mm\": {minimum_mm}")
}

// The name that a browser gives the download at this address.
fn saved_as(address: Str) -> Text {
  scraping.attribute(anonymous().get(address).header("content-disposition"), "filename")
}

test "the report has the margin and the longest cables, and links to a mend that never changes" {
  with_server(() => {
    address = upload("/plans", rig()).header("location")
    report = anonymous().get(address)
    expect report.contains("over the budget: 4<") and report.contains("margin is <b>-300 ps</b>")
    expect rows_of(report.body, "parts").map(row => row.split('|').list()[4]).join(", ")
      == "200 mm, 400 mm, 400 mm, 400 mm, 400 mm"
    expect report.contains("href=\"{address}/mend\"")

    page = anonymous().get("{address}/mend")
    expect page.status() == 200 and page.contains("<h1>Mend for Rig, revision 1</h1>")
    expect rows_of(page.body, "changes") == ["hub|root|500 mm|200 mm"]
    expect page.contains("margin after the mend is <b>0 ps</b>")

    kill()
    start([])
    expect anonymous().get("{address}/mend").body == page.body
    expect stored_revisions() == 1
  })
}

test "the mended file is accepted as the next revision, unless it's too deep" {
  with_server(() => {
    tier_limit = each(1, 0)
    address = "{start_plan(rig(tier_limit: tier_limit))}/revisions"
    first = "{address}/1"
    report = anonymous().get(first).body
    page = anonymous().get("{first}/mend")
    expect page.contains("href=\"{first}/mended.json\"")
    expect page.contains("will still be rejected") == (tier_limit == 0)

    download = anonymous().get("{first}/mended.json")
    expect download.header("content-disposition").starts_with("attachment")
    expect stored_revisions() == 1

    expect upload(address, download.body).header("location") == "{address}/2"
    second = anonymous().get("{address}/2")
    expect second.contains(if tier_limit == 1 { "Accepted" } else { "Rejected" })
    expect rows_of(second.body, "over-budget").is_empty()
    expect rows_of(second.body, "too-deep").size == if tier_limit == 1 { 0 } else { 4 }
    expect anonymous().get(first).body == report
    expect anonymous().get("{first}/plan.json").body == rig(tier_limit: tier_limit)
    expect anonymous().get("{address}/2/mend").contains("nothing to shorten")
  })
}

test "each revision has its own mend, and its own names for its downloads" {
  with_server(() => {
    revisions = "{start_plan(desk)}/revisions"
    bench = desk.replace("Desk", "Bench").replace("70000", "60000")
    expect upload(revisions, bench).header("location") == "{revisions}/2"
    for (number, name, file, new_mm, margin_ps) in [
      (1, "Desk", desk, 8_615, 2),
      (2, "Bench", bench, 6_692, 1),
    ] {
      address = "{revisions}/{number}"
      page = anonymous().get("{address}/mend")
      expect rows_of(page.body, "changes") == ["camera|desk|9,001 mm|{new_mm.with_commas()} mm"]
      expect page.contains("margin after the mend is <b>{margin_ps} ps</b>")
      mended = anonymous().get("{address}/mended.json").body
      expect json.equals(mended, file.replace("9001", "{new_mm}"))

      expect saved_as("{address}/violations.csv") == "{name} revision {number} violations.csv"
      expect saved_as("{address}/plan.json") == "plan revision {number}.json"
      expect saved_as("{address}/mended.json") == "plan revision {number} mended.json"
    }
  })
}

test "with nothing to shorten, the mended file is the same plan" {
  with_server(() => {
    plain = rig(budget_ps: each(1_300, Int.max_value()))
    file = each(plain, with_step(plain, "1000"))
    address = upload("/plans", file).header("location")
    expect anonymous().get(address).contains("Accepted")
    expect anonymous().get("{address}/mend").contains("nothing to shorten")
    expect json.equals(anonymous().get("{address}/mended.json").body, file)
  })
}

test "minimums can rule out a mend, but don't change the violations" {
  with_server(() => {
    plain = upload("/plans", rig()).header("location")
    address = upload("/plans", rig([("hub", "300"), ("d", "601")])).header("location")
    page = anonymous().get("{address}/mend")
    expect page.status() == 200 and page.contains("There's no mend")
    expect rows_of(page.body, "stuck") == ["root → hub → d|1,001 ps"]
    expect not page.contains("mended.json")

    download = anonymous().get("{address}/mended.json")
    expect download.status() == 409 and download.contains("even with every cable at its minimum")
    expect anonymous().get("{address}/violations.csv").body
      == anonymous().get("{plain}/violations.csv").body
  })
}

test "a mend in steps has its step on the page and in its file, which is then accepted" {
  with_server(() => {
    file = with_step(desk, "100")
    address = "{start_plan(file)}/revisions"
    first = "{address}/1"
    report = anonymous().get(first)
    expect report.contains("margin is <b>-2,006 ps</b>")
    expect rows_of(report.body, "parts")[1].contains("|9,001 mm|8,615 mm|")

    page = anonymous().get("{first}/mend")
    expect rows_of(page.body, "changes") == ["camera|desk|9,001 mm|8,600 mm"]
    expect page.contains("after the mend is <b>80 ps</b>")
    expect page.contains("in steps of <b>100 mm</b>")

    mended = anonymous().get("{first}/mended.json").body
    expect json.equals(mended, file.replace("9001", "8600"))
    expect upload(address, mended).header("location") == "{address}/2"
    expect anonymous().get("{address}/2").contains("Accepted")
  })
}

test "the mended file leaves the other cables as they are, even between steps" {
  with_server(() => {
    file = with_step(rig(), "150")
    address = upload("/plans", file).header("location")
    expect json.equals(
      anonymous().get("{address}/mended.json").body,
      file.replace(`"root", "cable_mm": 500`, `"root", "cable_mm": 150`),
    )
  })
}

test "with a step and no mend, the page and the 409 don't blame the minimums alone" {
  with_server(() => {
    (file, stuck) = each(
      (with_step(rig(budget_ps: 99), "100"), "a|100 ps, b|100 ps, c|100 ps, d|100 ps"),
      (with_step(rig([("hub", "300"), ("d", "590")]), "40"), "d|1,020 ps"),
    )

    address = upload("/plans", file).header("location")
    page = anonymous().get("{address}/mend")
    expect rows_of(page.body, "stuck").map(row => row.trim_prefix("root → hub → ")).join(", ")
      == stuck

    download = anonymous().get("{address}/mended.json")
    reason = "as short as its minimum and the step allow"
    expect download.status() == 409 and download.contains(reason) and page.contains(reason)
  })
}

test "with no mend, the page says if leaving out the step would give one" {
  with_server(() => {
    camera = "root → desk → camera|72,000 ps"
    lamp =
      `}, {"name": "lamp", "parent": "desk", "port": 3, "cable_mm": 9500, "min_cable_mm": 9500}]}`
    (file, stuck, is_told) = each(
      (stepped_desk(8_500), camera, true),
      (stepped_desk(8_615), camera, true),
      (stepped_desk(8_616), camera, false),
      (stepped_desk(8_500).replace("}]}", lamp), "{camera}, root → desk → lamp|74,600 ps", false),
    )

    address = upload("/plans", file).header("location")
    page = anonymous().get("{address}/mend")
    expect page.contains("There's no mend") and rows_of(page.body, "stuck").join(", ") == stuck
    expect page.contains("cut to any length would mend") == is_told
    expect page.contains("cable_step_mm") == is_told

    download = anonymous().get("{address}/mended.json")
    expect download.status() == 409 and not download.contains("cable_step_mm")

    stepless = upload("/plans", file.replace(`"cable_step_mm": 1000,`, "")).header("location")
    expect anonymous().get("{stepless}/mended.json").status() == if is_told { 200 } else { 409 }
  })
}

test "with a mend in steps, the page doesn't suggest leaving out the step" {
  with_server(() => {
    page = anonymous().get("{upload("/plans", stepped_desk(8_000)).header("location")}/mend")
    expect rows_of(page.body, "changes") == ["camera|desk|9,001 mm|8,000 mm"]
    expect not page.contains("any length") and not page.contains("cable_step_mm")
  })
}
