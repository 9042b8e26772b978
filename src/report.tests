import ./plan { Bus, HubModel, Millimeters, Part, Plan, max_parts }
import ./samples { device, example, hub, plan_of, report_of }

fn report_on(wanted: Plan) -> Report { Report.of(Tree.of(wanted)) }

fn Report.name_at(self, at: Size) -> Text { @tree.nodes[at].part.name }

fn Report.ends(self, paths: [Path]) -> Text { paths.map(path => @name_at(path.end)).join(" ") }

test "the example's violations are found" {
  report = report_of(example)
  expect report.ends(report.over_budget) == "camera logger"
  expect report.over_budget.map(path => path.delay_ps()) == [72_006, 73_360]
  expect report.ends(report.too_deep) == "probe logger"
  expect not report.is_accepted()
}

test "a delay that equals the budget is within it, and a femtosecond more isn't" {
  bus = Bus { budget_ps: 5, tier_limit: 0, cable_ps_per_m: 1 }
  expect report_on(plan_of([device("x", "root", cable_mm: 5_000)], bus)).is_accepted()
  over = report_on(plan_of([device("x", "root", cable_mm: 5_001)], bus)).over_budget
  expect over.map(path => path.delay_ps()) == [6]
}

test "fractions are added before they're rounded" {
  bus = Bus { budget_ps: 11, tier_limit: 1, cable_ps_per_m: 500 }
  expect report_on(plan_of([hub("a", "root"), device("x", "a")], bus)).is_accepted()
}

test "a hub with nothing in it is a leaf, and counts toward its own path" {
  expect report_on(plan_of([hub("a", "root"), hub("b", "a")])).is_accepted()
  report = report_on(plan_of([hub("a", "root"), hub("b", "a"), hub("c", "b", cable_mm: 69)]))
  expect report.ends(report.over_budget) == "c" and report.ends(report.too_deep) == "c"
}

test "of equally slow elements, the one nearest the root is blamed" {
  report = report_on(plan_of([hub("a", "root"), hub("b", "a", cable_mm: 10)]))
  expect report.paths[1].slowest == Element { kind: :hub, at: 0, delay_fs: 10_000 }
}

test "a cable is blamed before a hub or a later cable that's just as slow" {
  report = report_on(plan_of([hub("a", "root", cable_mm: 10), device("x", "a", cable_mm: 10)]))
  expect report.paths[1].slowest == Element { kind: :cable, at: 0, delay_fs: 10_000 }
}

test "the slowest path that the format allows is summed exactly" {
  parts = List.filled_by(max_parts, i => {
    hub("h{i}", if i == 0 { "root" } else { "h{i - 1}" }, cable_mm: 1_000_000_000)
  })

  hub_models: List<HubModel> = [HubModel { name: "H", ports: 1, delay_ps: 1_000_000_000_000 }]
  bus = Bus { budget_ps: 3_999_999_999_999_999, tier_limit: max_parts, cable_ps_per_m: 1_000_000 }
  report = report_on(Plan { name: "p", bus, hub_models, parts })
  expect report.over_budget.map(path => path.delay_ps()) == [4_000_000_000_000_000]
  expect report.too_deep.is_empty()
}

// A model of the spec, which follows names through the plan and uses nothing of the code's.
// It returns the parts from the root to `name`.
fn parts_to(name: Str, parts: [Part]) -> List<Part> {
  part = parts.first_where(part => part.name == name) else return []
  parts_to(part.parent, parts) + [copy part]
}

type Small = Int where 0 <= it <= 40
data Step { parent: Small, is_hub: Bool, cable_mm: Small }

// Plugs each step's part into a free port, and lists the parts with the children first.
fn grow(steps: [Step]) -> List<Part> {
  var parts = List<Part>(), free: List<(Text, Int)> = [("root", 1)]
  for i, step in steps.first_items(max_parts - 1)
      + [Step { parent: 0, is_hub: false, cable_mm: 1 }] {
    (parent, port) = free.remove(step.parent % free.size)
    if step.is_hub or free.is_empty() and i < steps.size {
      parts.push(hub("p{i}", parent, port, step.cable_mm))
      free.extend([("p{i}", 1), ("p{i}", 2)])
    } else {
      parts.push(device("p{i}", parent, port, step.cable_mm))
    }
  }

  parts.reversed()
}

test "a report agrees with the model" (steps: List<Step>, budget_ps: u8, tier_limit: Small) {
  parts = grow(steps)
  bus = Bus { budget_ps: Int(budget_ps), tier_limit: tier_limit % 5, cable_ps_per_m: 750 }
  report = report_on(plan_of(parts, bus))
  for part in parts {
    is_leaf = not parts.any(other => other.parent == part.name)
    route = parts_to(part.name, parts)
    hubs = route.filter(step => step.hub_model is not none)
    quarters = route.sum(step => step.cable_mm * 3) + hubs.size * 40  // of a picosecond

    slow = report.over_budget.filter(path => report.name_at(path.end) == part.name)
    expect slow.size == if is_leaf and quarters > bus.budget_ps * 4 { 1 } else { 0 }
    for path in slow {
      expect path.delay_ps() == (quarters + 3) / 4
      culprit = route.first_where(step => step.name == report.name_at(path.slowest.at))
        else panic("it's on the path")
      blamed = if path.slowest.kind is :hub { 40 } else { culprit.cable_mm * 3 }
      expect route.all(step => step.cable_mm * 3 <= blamed) and (hubs.is_empty() or 40 <= blamed)
    }

    deep = report.too_deep.filter(path => report.name_at(path.end) == part.name)
    expect deep.size == if is_leaf and hubs.size > bus.tier_limit { 1 } else { 0 }
    for path in deep {
      expect path.tiers == hubs.size
      expect path.first_too_deep.map(at => report.name_at(at)) == hubs[bus.tier_limit].name
    }
  }
}
