import codec
import sha256
import ./model { Drawn, FewParts, PartCount }
import ./samples { desk, report_of, rig, with_step }

// The new lengths and the margin after them, or else the paths that can't be mended.
fn outline(file: Str) -> Text {
  report = report_of(file)
  tree = report.tree
  match Mend.of(report) {
    :lengths(lengths) =>
      "{lengths.map(mm => "{mm}").join(" ")}: {timing.margin_ps(tree, lengths)} ps"
    :impossible(stuck) =>
      stuck.map(each => "{tree.nodes[each.path.end].part.name} takes {each.least_ps} ps").join(", ")
  }
}

test "one cut to a hub's cable clears every path, whatever the tier limit" {
  expect outline(rig(tier_limit: each(0, 1))) == "200 500 550 600 700: 0 ps"
}

test "no cable goes below its minimum" {
  expect outline(rig([("bus", "300")])) == "300 500 550 600 600: 0 ps"
  expect outline(rig([("bus", "600"), ("hub", "300")])) == "300 500 550 600 600: 0 ps"
}

test "a hub's cable is left alone if cutting it would spare no other" {
  expect outline(rig([("hub", "450")])) == "500 400 400 400 400: 0 ps"
}

test "a cable may be cut to nothing" {
  expect outline(rig(budget_ps: 650)) == "0 500 550 550 550: 0 ps"
}

test "there's no mend only if a path is over at its minimums" {
  expect outline(rig([("hub", "300"), ("d", "601")])) == "d takes 1001 ps"
  expect outline(rig([("hub", "300"), ("d", "600")])) == "300 500 550 600 600: 0 ps"
  expect outline(rig([("bus", "1000")], budget_ps: 1_150)) == "c takes 1200 ps, d takes 1300 ps"
}

test "a plan that's within its budget keeps its lengths" {
  expect outline(rig(budget_ps: 1_300)) == "500 500 550 600 700: 0 ps"
  expect outline(rig(budget_ps: Int.max_value())) == "500 500 550 600 700: 9223372036854774507 ps"
}

test "of two cuts on one path, the one nearer the root is as small as it can be" {
  file = rig([("hub", "300"), ("a", "500"), ("b", "550"), ("d", "500")], budget_ps: 1_025)
  expect outline(file) == "325 500 550 600 600: 0 ps"
}

test "a new length is the longest multiple of the step that clears its paths" {
  expect outline(each(desk, with_step(desk, "1"))) == "1000 8615: 2 ps"
  expect outline(with_step(desk, "100")) == "1000 8600: 80 ps"
  expect outline(with_step(desk, "1000")) == "1000 8000: 3200 ps"
}

test "a cable that isn't changed needn't be a multiple of the step" {
  expect outline(with_step(rig(), "150")) == "150 500 550 600 700: 50 ps"
  expect outline(with_step(rig(), "200")) == "200 500 550 600 700: 0 ps"
  expect outline(with_step(rig(budget_ps: 650), "100")) == "0 500 550 500 500: 0 ps"
  expect outline(with_step(rig(budget_ps: 1_300), "1000")) == "500 500 550 600 700: 0 ps"
}

test "zero is a multiple of any step" {
  expect outline(with_step(rig(budget_ps: 780), "90")) == "0 500 550 600 630: 50 ps"
  expect outline(with_step(rig(), "1000000000")) == "0 500 550 600 700: 200 ps"
}

test "a step takes no cable below its minimum, even if more cables then have to change" {
  file = rig([("hub", "160")])
  expect outline(file) == "200 500 550 600 700: 0 ps"
  expect outline(with_step(file, "150")) == "300 500 550 600 600: 0 ps"
}

test "a cable with no multiple between its minimum and its length can't be shortened" {
  expect outline(with_step(rig([("hub", "1")]), each("500", "501"))) == "500 0 0 0 0: 400 ps"
  expect outline(with_step(rig([("bus", "1")], budget_ps: 1_200), "700")) == "d takes 1300 ps"
}

test "there's no mend if a path is over at the shortest multiples" {
  file = rig([("hub", "300"), ("d", "590")])
  expect outline(with_step(file, "100")) == "300 500 550 600 600: 0 ps"
  expect outline(with_step(file, "40")) == "d takes 1020 ps"
  expect outline(with_step(rig(budget_ps: 99), "100"))
    == "a takes 100 ps, b takes 100 ps, c takes 100 ps, d takes 100 ps"
}

test "what's left over from one cable's steps can go to a cable below it" {
  file = rig([("hub", "300"), ("a", "500"), ("b", "550"), ("d", "500")], budget_ps: 1_090)
  expect outline(file) == "390 500 550 600 600: 0 ps"
  expect outline(with_step(file, "60")) == "360 500 550 600 600: 30 ps"
  expect outline(with_step(file, "70")) == "350 500 550 600 630: 10 ps"
}

// The changed cables by their parts' names, or none if there's no mend.
fn changes_for(drawn: Drawn) -> Map<Text, Int>? {
  report = report_of(drawn.file())
  :lengths(lengths) = Mend.of(report) else return none
  var changes = Map<Text, Int>()
  for at, node in report.tree.nodes {
    if lengths[at] != node.part.cable_mm { changes[node.part.name] = lengths[at] }
  }

  changes
}

test "a mend changes as few cables as the best of all choices" (seed: Int, size: FewParts) {
  for drawn in [model.draw_with_minimums(seed, size), model.draw_with_step(seed, size)] {
    expect changes_for(drawn).map(changes => Int(changes.size)) == drawn.fewest_changes()
  }
}

test "a mend clears every path, keeps to the minimums, and cuts no more than it must" (
  seed: Int,
  size: PartCount,
) {
  for drawn in [
    model.draw(seed, size),
    model.draw_with_minimums(seed, size),
    model.draw_with_step(seed, size),
  ] {
    changes = changes_for(drawn)
    expect (changes is none) == not drawn.at_shortest().over_budget().is_empty()
    if changes is some(found) { drawn.expect_mended_by(found) }
  }
}

// Many plans have several mends that are equally good, and no claim says which of them is given.
// This digest was taken before there were steps, so don't edit it to make the test pass.
test "a plan with no step gets the mend that it always has" {
  outlines = List.filled_by(400, seed => {
    outline(model.draw_with_minimums(seed, 1 + seed % 40).file())
  })

  expect codec.hex(sha256.sha256(outlines.join("\n")))
    == "d49d40ced2a5b6061121e991dd1346254377cfc778bf6a80d43a35354cb2446d"
}
