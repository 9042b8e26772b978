// Files that the server has taken, and so may have in its store. A report is worked out from its
// file whenever it's shown, so each of these has to stay readable, with the same report.
//
// Add to these when the format grows, but don't edit one to make a test pass. They use none of the
// code's constants or samples, so that they can't change along with those.

// The whole report as text: the plan's name, verdict and limits, and then a line for each part.
fn outline(file: Str) -> List<Text> {
  Checked { name, report } = check(file)
  bus = report.tree.bus
  verdict = if report.is_accepted() { "accepted" } else { "rejected" }
  var lines: List<Text> = ["{name}: {verdict}, {bus.budget_ps} ps, {bus.tier_limit} tiers"]
  for path in report.paths {
    part = report.tree.nodes[path.end].part
    var line = "{part.name} on {part.parent}:{part.port}, {path.delay_fs} fs, {path.tiers} tiers"
    if report.over_budget.has(path) {
      line.add(", slow from {path.slowest.kind} {path.slowest.at}")
    }

    if report.too_deep.has(path) { line.add(", deep from hub {path.first_too_deep else -1}") }
    lines.push(line)
  }

  lines
}

const desk: Text = [
  `{"name": "Desk",`,
  ` "bus": {"budget_ps": 70000, "tier_limit": 0, "cable_ps_per_m": 5200},`,
  ` "hub_models": [{"name": "H4", "ports": 4, "delay_ps": 20000}],`,
  ` "parts": [`,
  `  {"name": "pad", "parent": "desk", "port": 4, "cable_mm": 0},`,
  `  {"name": "camera", "parent": "desk", "cable_mm": 9001},`,
  `  {"name": "desk", "hub_model": "H4", "parent": "root", "cable_mm": 1000}]}`,
].join("\n")

// Replaces text that has to be there, or else a case would quietly test the plain file again.
fn desk_with(before: Str, after: Str) -> Text {
  expect desk.contains(before)
  desk.replace(before, after)
}

test "every spelling of a plan that has been taken gives the same report" {
  file = each(
    desk,
    "\u{feff}{desk}",
    "\r\n\t {desk}\r\n\r\n",
    desk_with("\n", "\r\n"),
    desk_with(" ", ""),
    desk_with(" ", "\t"),
    desk_with(`"camera",`, `"camera", "hub_model": null,`),
    desk_with(`"camera",`, `"camera", "port": 1,`),
    desk_with(`"root",`, `"root", "port": 1,`),
    desk_with(`"cable_mm": 0`, `"cable_mm": -0`),
    desk_with(`"name"`, `"n\u0061me"`),
    desk_with(`"parent": "desk"`, `"parent": "d\u0065s\u006B"`),
    desk_with(`"name": "Desk",`, "").replace("}]}", `}], "name": "Desk"}`),
    desk_with(`20000}`, `20000}, {"delay_ps": 0, "ports": 1, "name": "unused"}`),
    desk_with(`5200`, `5200, "min_cable_mm": ` + each("0", "1000000000")),
    desk_with(`5200`, `5200, "cable_step_mm": ` + each("1", "100", "1000000000")),
    desk_with(`9001`, `9001, "min_cable_mm": ` + each("0", "-0", "9001")),
    desk_with("H4", each("desk", "root")),
  )

  expect outline(file) == [
    "Desk: rejected, 70000 ps, 0 tiers",
    "desk on root:1, 25200000 fs, 1 tiers",
    "camera on desk:1, 72005200 fs, 1 tiers, slow from cable 1, deep from hub 0",
    "pad on desk:4, 25200000 fs, 1 tiers, deep from hub 0",
  ]
}

test "every kind of name that has been taken is read as it was" {
  (written, read) = each(
    ("x", "x"),
    ("Root", "Root"),
    ("Desk", "Desk"),
    ("null", "null"),
    ("12", "12"),
    ("..", ".."),
    ("a  b → c", "a  b → c"),
    (`=<a&'\"\\\/>,;`, `=<a&'"\/>,;`),
    ("k".repeat(64), "k".repeat(64)),
    ("é".repeat(32), "é".repeat(32)),
    ("e\u{301}", "e\u{301}"),
    (`\ud83d\ude00`, "\u{1f600}"),
    ("\u{5d0}\u{4e2d}", "\u{5d0}\u{4e2d}"),
    // Spaces outside ASCII, and characters that are invisible, private or unassigned.
    ("\u{a0}\u{3000}", "\u{a0}\u{3000}"),
    ("\u{200b}\u{200d}\u{ad}\u{feff}", "\u{200b}\u{200d}\u{ad}\u{feff}"),
    ("\u{e000}\u{fffd}\u{ffff}\u{e0001}", "\u{e000}\u{fffd}\u{ffff}\u{e0001}"),
  )

  file = desk
    .replace("Desk", "PLAN")
    .replace("H4", written)
    .replace("pad", written)
    .replace("PLAN", written)
  expect outline(file)[0] == "{read}: rejected, 70000 ps, 0 tiers"
  expect outline(file)[3] == "{read} on desk:4, 25200000 fs, 1 tiers, deep from hub 0"
}

test "the smallest plan that has been taken gives the same report" {
  file = `{"name":"p","bus":{"budget_ps":0,"tier_limit":0,"cable_ps_per_m":1},`
    + each("", `"hub_models":[],`)
    + `"parts":[{"name":"x","parent":"root","cable_mm":0}]}`
  expect outline(file) == ["p: accepted, 0 ps, 0 tiers", "x on root:1, 0 fs, 0 tiers"]
}

test "the largest numbers that have been taken give the same report" {
  file = [
    `{"name":"p","bus":{"budget_ps":MAX,"tier_limit":MAX,"cable_ps_per_m":1000000},`,
    `"hub_models":[{"name":"H","ports":MAX,"delay_ps":1000000000000}],`,
    `"parts":[{"name":"a","hub_model":"H","parent":"root","cable_mm":1000000000},`,
    `{"name":"x","parent":"a","port":MAX,"cable_mm":1000000000}]}`,
  ].join("")

  expect outline(file.replace("MAX", "9223372036854775807")) == [
    "p: accepted, 9223372036854775807 ps, 9223372036854775807 tiers",
    "a on root:1, 2000000000000000 fs, 1 tiers",
    "x on a:9223372036854775807, 3000000000000000 fs, 1 tiers",
  ]
}

test "the longest chain that has been taken gives the same report" {
  parts = List.filled_by(2_000, i => {
    parent = if i == 0 { "root" } else { "h{i - 1}" }
    `{"name":"NAME","hub_model":"H","parent":"PARENT","cable_mm":1}`
      .replace("NAME", "h{i}")
      .replace("PARENT", parent)
  })

  lines = outline(
    `{"name":"p","bus":{"budget_ps":1,"tier_limit":1999,"cable_ps_per_m":1},`
      + `"hub_models":[{"name":"H","ports":1,"delay_ps":0}],"parts":[`
      + parts.join(",")
      + "]}"
  )
  expect lines.size == 2_001
  expect lines[2_000]
    == "h1999 on h1998:1, 2000 fs, 2000 tiers, slow from cable 0, deep from hub 1999"
}
