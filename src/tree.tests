import ./samples { device, hub, plan_of }

fn wired(parts: [Part]) -> Tree { Tree.of(plan_of(parts)) }

test "parts may be listed in any order" {
  tree = wired([device("z", "a", 2), device("y", "b"), hub("b", "a"), hub("a", "root")])
  expect tree.nodes.map(node => node.part.name).join(" ") == "a b y z"
  expect tree.nodes.map(node => node.upstream else -1) == [-1, 0, 1, 0]
}

test "a port takes one child, and so does the root port" {
  expect wired([hub("a", "root"), device("x", "a"), device("y", "a")]) fails :shared_port(_, _)
  expect wired([device("x", "root"), device("y", "root")]) fails :shared_port(_, _)
}

test "a port has to exist" {
  expect wired([hub("a", "root"), device("x", "a", 3)]) fails :no_such_port(_)
  expect wired([device("x", "root", 2)]) fails :no_such_port(_)
  expect wired([device("x", "root"), device("y", "x")]) fails :parent_is_device(_)
}

test "a part can't be reached by two paths" {
  expect wired([device("x", "a"), device("x", "a", 2), hub("a", "root")]) fails :repeated_name("x")
  expect wired([hub("a", "root"), hub("b", "a"), hub("a", "b")]) fails :repeated_name("a")
  expect wired([hub("root", "root")]) fails :reserved_name
}

test "a part has to be reached" {
  expect wired([hub("a", "root"), device("x", "nowhere")]) fails :cut_off(_)
  expect wired([hub("a", "root"), hub("b", "c"), hub("c", "b")]) fails :cut_off(_)
  expect wired([hub("a", "a")]) fails :cut_off(_)
}

test "a hub's model has to be listed exactly once" {
  good = plan_of([hub("a", "root")])
  expect Tree.of(Plan { ..good, hub_models: [] }) fails :unknown_model(_)
  twice = good.hub_models + good.hub_models
  expect Tree.of(Plan { ..good, hub_models: twice }) fails :repeated_model("H")
}

fn complaint(wanted: Plan) -> Text {
  _ = Tree.of(wanted) catch e { return e.message() }
  "none"
}

test "a refusal names the parts that are at fault" {
  top = hub("a", "root")
  good = plan_of([top])
  expect complaint(Plan { ..good, hub_models: good.hub_models + good.hub_models })
    == "There are two hub models called “H”."
  expect complaint(Plan { ..good, hub_models: [] }) == "The model of “a” isn't in hub_models."
  expect complaint(plan_of([top, device("root", "a")])).starts_with("No part can be called “root”")
  expect complaint(plan_of([top, device("a", "a")])).starts_with("“a” is listed twice")
  expect complaint(plan_of([top, device("x", "b")])).contains("to “x”. Its parent “b” is missing")
  expect complaint(plan_of([device("x", "root"), device("y", "x")]))
    .starts_with("“y” is plugged into “x”, which has no hub_model")
  expect complaint(plan_of([top, device("x", "a", 3)]))
    .starts_with("“x” is plugged into port 3 of “a”")
}

// Counts the ways from the root port to `name`, through at most `hops` cables.
fn count_paths(parts: [Part], name: Str, hops: Int) -> Int {
  if name == "root" { return 1 }
  if hops == 0 { return 0 }
  parts.filter(part => part.name == name).sum(part => count_paths(parts, part.parent, hops - 1))
}

// The spec's rules, written without the code's help.
fn is_a_tree(parts: [Part]) -> Bool {
  parts.all(part => {
    is_on_hub = parts.any(other => other.name == part.parent and other.hub_model is not none)
    ports = if part.parent == "root" { 1 } else if is_on_hub { 2 } else { 0 }
    part.port <= ports
      and parts.count(other => other.parent == part.parent and other.port == part.port) == 1
      and parts.count(other => other.name == part.name) == 1
      and count_paths(parts, part.name, parts.size) == 1
  })
}

test "of all small plans, exactly the trees are taken" {
  set_time_limit(120s)
  var choices = List<Part>()
  for name in ["a", "b", "c"] {
    for parent in ["root", "a", "b", "c"] {
      for port in 1..=3 {
        choices.extend([hub(name, parent, port), device(name, parent, port)])
      }
    }
  }

  var trees = 0
  for first in choices.filter(part => part.name == "a") {
    for second in choices {
      for third in choices {
        parts = [first, second, third]
        is_taken = (wired(parts).nodes.size == 3) catch _ { false }
        expect is_taken == is_a_tree(parts)
        if is_taken { trees += 1 }
      }
    }
  }

  // The names go in 2 orders. There are 6 chains with 8 variations each, and 3 forks with 8.
  expect trees == 144
}
