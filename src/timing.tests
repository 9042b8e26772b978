import ./samples { desk, device, example, hub, plan_of, rig, tree_of }

// The margin, and then each part's longest cable.
fn headroom(tree: Tree) -> Text {
  longest = longest_cables(tree).map(length => length.map(mm => "{mm}") else "none")
  "{margin_ps(tree, present_lengths(tree))} ps: {longest.join(" ")}"
}

test "a hub's cable is limited by the slowest path through it, and a device's by its own" {
  expect headroom(tree_of(rig())) == "-300 ps: 200 400 400 400 400"
  expect headroom(tree_of(rig(budget_ps: 1_300))) == "0 ps: 500 700 700 700 700"
}

test "a cable has no longest length only if 0 mm is too long" {
  expect headroom(tree_of(rig(budget_ps: 650))) == "-650 ps: none 50 50 50 50"
  expect headroom(tree_of(rig(budget_ps: 799))) == "-501 ps: none 199 199 199 199"
  expect headroom(tree_of(rig(budget_ps: 800))) == "-500 ps: 0 200 200 200 200"
}

test "the longest lengths ignore minimums" {
  expect headroom(tree_of(rig([("bus", "500"), ("d", "700")]))) == headroom(tree_of(rig()))
}

test "the largest budget has an exact margin, and allows the longest cable that a file may give" {
  expect headroom(tree_of(rig(budget_ps: 9_223_372_036_854_775_807)))
    == "9223372036854774507 ps:" + " 1000000000".repeat(5)
}

test "a fraction of a picosecond or a millimeter is never counted as room" {
  expect headroom(tree_of(desk)) == "-2006 ps: 614 8615"
  expect headroom(tree_of(example)) == "-3360 ps: 353 8615 8615 1353 4884 none 2853 2853"
  bus = Bus { budget_ps: 15, tier_limit: 1, cable_ps_per_m: 1 }
  tree = Tree.of(plan_of([hub("a", "root", cable_mm: 0), device("x", "a", cable_mm: 5_001)], bus))
  expect headroom(tree) == "-1 ps: none 5000"
}
