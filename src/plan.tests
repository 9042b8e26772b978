import ./samples { example, rig, with_step }

fn complaint(file: Str) -> Text {
  _ = parse(file) catch e { return e.message }
  "none"
}

test "the example is read" {
  plan = parse(example)
  expect plan.name == "Test bench"
  expect plan.bus == Bus { budget_ps: 70_000, tier_limit: 2, cable_ps_per_m: 5_200 }
  expect plan.hub_models[1] == HubModel { name: "Mini", ports: 2, delay_ps: 9_000 }
  expect plan.parts.size == 8
  expect plan.parts[0] == Part { name: "desk", hub_model: "H4", parent: "root", cable_mm: 1_000 }
  expect plan.parts[2] == Part { name: "camera", parent: "desk", port: 2, cable_mm: 9_001 }
}

test "a number that's out of range or has a fraction is refused, with its line and field" {
  length = each("-1", "1000000001", "99999999999999999999", "0.5", "null")
  expect complaint(example.replace("9001", length)).starts_with(`Line 11: "parts[2].cable_mm"`)
}

test "a misspelled, repeated or missing field is refused" {
  expect complaint(example.replace(`"hub_model":`, `"hubmodel":`)).contains("hubmodel")
  expect complaint(example.replace(`"port": 3`, `"port": 3, "port": 4`)).starts_with("Line 12: ")
  expect complaint(example.replace(`"tier_limit": 2,`, "")).contains("tier_limit")
}

test "a name has to be short and printable" {
  name = each("", " keypad", `key\npad`, `key\u202epad`, "k".repeat(65))
  expect complaint(example.replace("keypad", name)).contains("printable text")
  expect parse(example.replace("keypad", "Tastenfeld Süd")).parts[1].name == "Tastenfeld Süd"
}

fn with_parts(count: Int) -> Text {
  parts = List.filled(count, `{"name":"a","parent":"root","cable_mm":1}`).join(",")
  `{"name":"p","bus":{"budget_ps":1,"tier_limit":1,"cable_ps_per_m":1},"parts":[` + parts + "]}"
}

test "a plan has 1 to 2,000 parts" {
  expect parse(with_parts(2_000)).parts.size == 2_000
  expect complaint(with_parts(each(0, 2_001))).contains("1 to 2,000")
}

fn shortest_cables(file: Str) -> List<Int> {
  plan = parse(file)
  plan.parts.map(part => Int(part.shortest_mm(plan.bus)))
}

test "a cable's minimum is its part's, or else the bus's, and is never more than the cable" {
  expect shortest_cables(rig()) == [0, 0, 0, 0, 0]
  expect shortest_cables(rig([("hub", "500"), ("d", "1")])) == [500, 0, 0, 0, 1]
  expect shortest_cables(rig([("bus", "600"), ("hub", "300")])) == [300, 500, 550, 600, 600]
  expect shortest_cables(rig([("bus", "1000000000"), ("b", "0")])) == [500, 500, 0, 600, 700]
}

test "a part's minimum has to be a whole number up to its cable, or the refusal names the part" {
  minimum = each("551", "-1", "2.5", "3.0", "1e2", "null", `"3"`, "[]", "99999999999999999999")
  message = complaint(rig([("b", minimum)]))
  expect message.starts_with(`Line 7: "parts[2]`) and message.contains("min_cable_mm")
  expect message.ends_with(" (the part “b”)")
}

test "a bad minimum is refused by its position, if the part's name can't be read" {
  file = rig([("b", "-1")])
  expect complaint(file.replace(`"b"`, each(`""`, "7")))
    == `Line 7: "parts[2].min_cable_mm": must be 0 to 1000000000`
  expect complaint(file.replace(`"b"`, `"b`)).starts_with("Line 7: must be JSON")
}

test "the bus's minimum has to be in a cable's range" {
  minimum = each("-1", "1000000001", "2.5", "null")
  expect complaint(rig([("bus", minimum)])).starts_with(`Line 2: "bus.min_cable_mm"`)
}

test "the bus's step is 1 unless it's given, and has to be a whole number up to 1,000 km" {
  expect parse(rig()).bus.cable_step_mm == 1
  good = each(1, 100, 1_000_000_000)
  expect parse(with_step(rig(), "{good}")).bus.cable_step_mm == good

  bad = each("0", "-0", "-1", "2.5", "1e2", "null", `"100"`, "1000000001")
  expect complaint(with_step(rig(), bad)).starts_with(`Line 2: "bus.cable_step_mm"`)
}
