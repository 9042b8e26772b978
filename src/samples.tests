// Plans and their pieces, for the other modules' tests.
import json
import ./plan { Bus, HubModel, Millimeters, Name, Part, Plan, Positive }
import ./report { Report }
import ./tree { Tree }

pub const example: Str = embed "../examples/test-bench.json"

// A camera on a hub, whose own cable can't be shortened. The path takes 72,005.2 ps.
pub const desk: Text = [
  `{"name": "Desk", "bus": {"budget_ps": 70000, "tier_limit": 2, "cable_ps_per_m": 5200},`,
  `"hub_models": [{"name": "H4", "ports": 4, "delay_ps": 20000}], "parts": [`,
  `{"name": "desk", "hub_model": "H4", "parent": "root", "cable_mm": 1000, "min_cable_mm": 1000},`,
  `{"name": "camera", "parent": "desk", "port": 2, "cable_mm": 9001}]}`,
].join("")

const desk_in_readme: Str = embed "../examples/desk.json"

test "the Desk that the tests mend is the one in README.md's example" {
  expect json.equals(desk_in_readme, desk)
}

// A hub with four devices, where a millimeter of cable takes a picosecond. Its paths take 1,100,
// 1,150, 1,200 and 1,300 ps. `minimums` gives the bus or a part a min_cable_mm, as it's to be
// written.
pub fn rig(minimums: [(Str, Str)] = [], budget_ps: Int = 1_000, tier_limit: Int = 1) -> Text {
  var file = """
    \{"name": "Rig",
    "bus": \{"budget_ps": {budget_ps}, "tier_limit": {tier_limit}, "cable_ps_per_m": 1000},
    "hub_models": [\{"name": "H", "ports": 4, "delay_ps": 100}],
    "parts": [
    \{"name": "hub", "hub_model": "H", "parent": "root", "cable_mm": 500},
    \{"name": "a", "parent": "hub", "port": 1, "cable_mm": 500},
    \{"name": "b", "parent": "hub", "port": 2, "cable_mm": 550},
    \{"name": "c", "parent": "hub", "port": 3, "cable_mm": 600},
    \{"name": "d", "parent": "hub", "port": 4, "cable_mm": 700}]}
    """

  for (owner, minimum) in minimums {
    first_field = if owner == "bus" { `"budget_ps"` } else { "\"name\": \"{owner}\"" }
    expect file.contains(first_field)
    file = file.replace(first_field, "\"min_cable_mm\": {minimum}, {first_field}")
  }

  file
}

// The same plan with a cable_step_mm, as it's to be written.
pub fn with_step(file: Str, step: Str) -> Text {
  expect file.contains(`"budget_ps"`)
  file.replace(`"budget_ps"`, "\"cable_step_mm\": {step}, \"budget_ps\"")
}

// A hub of the model "H", which has two ports and takes 10 ps.
pub fn hub(name: Name, parent: Name, port: Positive = 1, cable_mm: Millimeters = 1) -> Part {
  Part { name, hub_model: "H", parent, port, cable_mm }
}

pub fn device(name: Name, parent: Name, port: Positive = 1, cable_mm: Millimeters = 1) -> Part {
  Part { name, parent, port, cable_mm }
}

// By default, a millimeter of cable takes a picosecond.
pub fn plan_of(
  parts: [Part],
  bus: Bus = Bus { budget_ps: 100, tier_limit: 2, cable_ps_per_m: 1_000 },
) -> Plan {
  Plan { name: "p", bus, hub_models: [HubModel { name: "H", ports: 2, delay_ps: 10 }], parts }
}

pub fn tree_of(file: Str) -> Tree { Tree.of(plan.parse(file)) }

pub fn report_of(file: Str) -> Report { Report.of(tree_of(file)) }
