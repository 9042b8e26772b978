// Plans and their pieces, for the other modules' tests.
import ./plan { Bus, HubModel, Millimeters, Name, Part, Plan, Positive }

pub const example: Str = embed "../examples/test-bench.json"

// A hub of the model "H", which has two ports and takes 10 ps.
pub fn hub(name: Name, parent: Name, port: Positive = 1, cable_mm: Millimeters = 1) -> Part {
  Part { name, hub_model: "H", parent, port, cable_mm }
}

pub fn device(name: Name, parent: Name, port: Positive = 1, cable_mm: Millimeters = 1) -> Part {
  Part { name, parent, port, cable_mm }
}

// By default, a millimeter of cable takes a picosecond.
pub fn plan_of(
  parts: [Part],
  bus: Bus = Bus { budget_ps: 100, tier_limit: 2, cable_ps_per_m: 1_000 },
) -> Plan {
  Plan { name: "p", bus, hub_models: [HubModel { name: "H", ports: 2, delay_ps: 10 }], parts }
}
