import ./model { Drawn, FewParts, PartCount }
import ./samples { desk, report_of, rig, with_step }
import ./scraping { rows_of }

fn page_for(file: Str) -> Text {
  report = report_of(file)
  content(report, Mend.of(report)).into_text()
}

test "the page lists the changed cables under their headings" {
  page = page_for(rig(budget_ps: 650))
  expect page.contains(
    `Part<th>Parent<th class="number">Present length<th class="number">New length`
  )
  expect rows_of(page, "changes")
    == ["hub|root|500 mm|0 mm", "c|hub|600 mm|550 mm", "d|hub|700 mm|550 mm"]
}

test "the margin after a mend is what's left by whole millimeters" {
  page = page_for(desk)
  expect rows_of(page, "changes") == ["camera|desk|9,001 mm|8,615 mm"]
  expect page.contains("The margin after the mend is <b>2 ps</b>")
}

test "the page gives a step that's over 1, whatever its advice" {
  file = rig(budget_ps: each(99, 1_000, 1_300))
  expect page_for(with_step(file, "2")).contains("in steps of <b>2 mm</b>")
  expect page_for(with_step(file, "1000")).contains("in steps of <b>1,000 mm</b>")
  expect page_for(with_step(file, "1")) == page_for(file) and not page_for(file).contains("step")
}

test "a plan that's too deep has the same advice, and a warning" {
  (minimums, budget_ps) = each(("0", 1_000), ("0", 1_300), ("700", 1_000))
  plain = page_for(rig([("bus", minimums)], budget_ps))
  deep = page_for(rig([("bus", minimums)], budget_ps, tier_limit: 0))
  expect deep.ends_with(plain) and deep.contains("will still be rejected")
  expect not plain.contains("rejected")
}

test "a drawn plan's page agrees with the model" (seed: Int, size: PartCount) {
  drawn = each(model.draw_with_minimums(seed, size), model.draw_with_step(seed, size))
  page = page_for(drawn.file())
  stuck = drawn.at_shortest().over_budget()
  expect page.contains("will still be rejected") == not drawn.too_deep().is_empty()
  expect page.contains("nothing to shorten") == drawn.over_budget().is_empty()
  expect page.contains("no mend") == not stuck.is_empty()
  expect rows_of(page, "stuck")
    == stuck.map(line => "{line.route}|{line.delay_ps.with_commas()} ps")

  rows = rows_of(page, "changes")
  if not stuck.is_empty() {
    expect rows.is_empty() and page.contains("be mended: {stuck.size}<")
    return
  }

  changes = scraping.new_lengths(page)
  drawn.expect_mended_by(changes)
  expect page.contains(" is <b>{drawn.with_lengths(changes).margin_ps().with_commas()} ps</b>")
  expect page.contains("to shorten: {rows.size}<") == not rows.is_empty()
  expect rows == drawn.lines().filter_map(line => {
    piece = line.piece
    new_mm = try changes.get(piece.name)
    some("{piece.name}|{piece.parent}|{piece.cable_mm.with_commas()} mm|{new_mm.with_commas()} mm")
  })
}

test "the page suggests leaving out the step just when that would give a plan its first mend" (
  seed: Int,
  size: FewParts,
) {
  stepped = model.draw_with_step(seed, size)
  stepless = Drawn { ..stepped, step_mm: none }

  // The answer changes at the least delays that cables can reach, with the step and without it.
  edges = [stepped, stepless].map(drawn => drawn.budget_ps - drawn.at_shortest().margin_ps())
  for budget_ps in edges.flat_map(least_ps => [max(least_ps - 1, 0), least_ps]) {
    with_steps = Drawn { ..stepped, budget_ps }
    without = Drawn { ..stepless, budget_ps }
    expect page_for(with_steps.file()).contains("cable_step_mm")
      == (with_steps.fewest_changes() is none and without.fewest_changes() is not none)
    expect not page_for(without.file()).contains("cable_step_mm")
  }
}
