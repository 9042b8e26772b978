// Why a mend is right. The sets of cables that `keeping` may keep are just those that some mend
// leaves alone, so keeping the most is changing the fewest.
part of mend

proof fn needs_no_change(report: Report) {
  require report.over_budget.is_empty()
  claim is_mend(report.tree, timing.present_lengths(report.tree))
  claim changes(report.tree, timing.present_lengths(report.tree)) == 0

  timing.leaves_are_slowest(report.tree, timing.present_lengths(report.tree))
}

proof fn filter_twice(
  paths: [Path],
  first: fn(Path) -> Bool,
  second: fn(Path) -> Bool,
  both: fn(Path) -> Bool,
) {
  require every path in paths { both(path) == (first(path) and second(path)) }
  claim paths.filter(first).filter(second) == paths.filter(both)
}

// A path that's over the budget with shorter cables is one that the report lists.
proof fn was_over_already(report: Report, shorter: [Millimeters]) {
  require shorter.size == report.tree.nodes.size
  require every at, mm in shorter { mm <= report.tree.nodes[at].part.cable_mm }
  claim report.over_budget.filter(path => not is_in_time(report.tree, shorter, path.end))
    == report.paths.filter(
      path => is_leaf(report.tree, path.end) and not is_in_time(report.tree, shorter, path.end)
    )

  tree = report.tree
  present = timing.present_lengths(tree)
  prove every end in 0..tree.nodes.size {
    path_fs(tree, shorter, end) <= path_fs(tree, present, end)
  } by {
    timing.shorter_is_faster(tree, shorter, present, end)
  }

  filter_twice(
    report.paths,
    path => is_leaf(tree, path.end) and not is_in_time(tree, present, path.end),
    path => not is_in_time(tree, shorter, path.end),
    path => is_leaf(tree, path.end) and not is_in_time(tree, shorter, path.end),
  )
}

proof fn none_is_stuck(report: Report, step_mm: StepMillimeters) {
  require are_stuck(report, step_mm, [])
  claim is_mend_in_steps(report.tree, step_mm, shortest_lengths(report.tree, step_mm))

  timing.leaves_are_slowest(report.tree, shortest_lengths(report.tree, step_mm))
}

proof fn shortest_is_fastest(tree: Tree, step_mm: StepMillimeters, end: Int) {
  require 0 <= end < tree.nodes.size and not is_in_time(tree, shortest_lengths(tree, step_mm), end)
  claim every other: List<Millimeters> {
    if is_mend_in_steps(tree, step_mm, other) { false }
  } by {
    timing.shorter_is_faster(tree, shortest_lengths(tree, step_mm), other, end)
  }
}

// How `fewest_cuts` describes the tree to `keeping`.
spec fn stand_for(cables: [Cable], tree: Tree, shortest: [Millimeters]) -> Bool {
  cables.size == tree.nodes.size == shortest.size and every at, cable in cables {
    cable.upstream == tree.nodes[at].upstream
      and shortest[at] <= tree.nodes[at].part.cable_mm
      and cable.extra_fs == (tree.nodes[at].part.cable_mm - shortest[at]) * tree.bus.cable_ps_per_m
      and is_slowest_through(tree, shortest, at, tree.bus.budget_ps * 1_000 - cable.spare_fs)
  }
}

// Each cable is as it was if it's kept, and otherwise at its shortest.
spec fn carry_out(cuts: [Millimeters], kept: [Bool], tree: Tree, shortest: [Millimeters]) -> Bool {
  cuts.size == kept.size == shortest.size == tree.nodes.size and every at, mm in cuts {
    mm == if kept[at] { tree.nodes[at].part.cable_mm } else { shortest[at] }
  }
}

// A path to `end` takes what it would with the shortest cables, plus what its kept cables add.
proof fn kept_cables_add_up(
  tree: Tree,
  shortest: [Millimeters],
  cables: [Cable],
  kept: [Bool],
  cuts: [Millimeters],
  end: Int,
) {
  require stand_for(cables, tree, shortest) and carry_out(cuts, kept, tree, shortest)
  require -1 <= end < tree.nodes.size
  claim path_fs(tree, cuts, end)
    == path_fs(tree, shortest, end) + keeping.added_fs(cables, kept, end)
  decreases end + 1

  if end >= 0 {
    kept_cables_add_up(tree, shortest, cables, kept, cuts, above_of(tree, end))
  }
}

// The last kept cable on the way to `end` was checked against a path that's at least as slow.
proof fn added_is_spare(
  tree: Tree,
  shortest: [Millimeters],
  cables: [Cable],
  kept: [Bool],
  end: Int,
  at: Int,
) {
  require stand_for(cables, tree, shortest) and keeping.can_keep(cables, kept)
  require 0 <= end < tree.nodes.size and is_in_time(tree, shortest, end)
  require at == -1 or passes(tree, end, at)
  claim path_fs(tree, shortest, end) + keeping.added_fs(cables, kept, at)
    <= tree.bus.budget_ps * 1_000
  decreases at + 1

  if at >= 0 and not kept[at] {
    if above_of(tree, at) >= 0 { timing.passes_above(tree, end, at) }
    added_is_spare(tree, shortest, cables, kept, end, above_of(tree, at))
  }
}

proof fn added_only_grows(
  tree: Tree,
  shortest: [Millimeters],
  cables: [Cable],
  kept: [Bool],
  end: Int,
  at: Int,
) {
  require stand_for(cables, tree, shortest) and passes(tree, end, at)
  claim keeping.added_fs(cables, kept, at) <= keeping.added_fs(cables, kept, end)
  decreases end

  if end != at {
    added_only_grows(tree, shortest, cables, kept, above_of(tree, end), at)
  }
}

spec fn left_alone(tree: Tree, lengths: [Millimeters]) -> [Bool] {
  range_list(0, tree.nodes.size).map(at => not is_changed(tree, lengths, at))
}

spec fn cuts_of(tree: Tree, shortest: [Millimeters], kept: [Bool]) -> [Millimeters] {
  range_list(0, tree.nodes.size).map(at => {
    (if kept.get(at) == true { tree.nodes.get(at)?.part.cable_mm } else { shortest.get(at) }) else 0
  })
}

// The cables that any mend leaves alone could have been kept.
proof fn mend_can_be_kept(
  tree: Tree,
  shortest: [Millimeters],
  cables: [Cable],
  other: [Millimeters],
) {
  require shortest == shortest_lengths(tree, tree.bus.cable_step_mm)
    and stand_for(cables, tree, shortest)
    and is_mend(tree, other)
  claim keeping.can_keep(cables, left_alone(tree, other))

  kept = left_alone(tree, other)
  cuts = cuts_of(tree, shortest, kept)
  prove every at in 0..cables.size {
    every end in 0..cables.size {
      if passes(tree, end, at) {
        path_fs(tree, shortest, end) + keeping.added_fs(cables, kept, at)
          <= tree.bus.budget_ps * 1_000
      }
    }
  } by {
    added_only_grows(tree, shortest, cables, kept, end, at)
    kept_cables_add_up(tree, shortest, cables, kept, cuts, end)
    timing.shorter_is_faster(tree, cuts, other, end)
  }
}

// Of the first `done` cables, no more are changed than aren't kept.
proof fn counting(tree: Tree, lengths: [Millimeters], kept: [Bool], done: Int) {
  require 0 <= done <= kept.size
  claim if every at, is_kept in kept { not (is_kept and is_changed(tree, lengths, at)) } {
    range_list(0, done).count(at => is_changed(tree, lengths, at)) + kept[..done].count_of(true)
      <= done
  }

  claim if every at, is_kept in kept { is_kept or is_changed(tree, lengths, at) } {
    range_list(0, done).count(at => is_changed(tree, lengths, at)) + kept[..done].count_of(true)
      >= done
  }

  decreases done

  if done > 0 { counting(tree, lengths, kept, done - 1) }
}

proof fn most_kept_is_fewest_cut(
  tree: Tree,
  shortest: [Millimeters],
  cables: [Cable],
  kept: [Bool],
  cuts: [Millimeters],
) {
  require shortest == shortest_lengths(tree, tree.bus.cable_step_mm) and is_mend(tree, shortest)
  require stand_for(cables, tree, shortest) and carry_out(cuts, kept, tree, shortest)
  require keeping.can_keep(cables, kept)
  require every other: List<Bool> {
    if keeping.can_keep(cables, other) { other.count_of(true) <= kept.count_of(true) }
  }

  claim is_mend(tree, cuts) and is_fewest(tree, cuts)

  prove every end in 0..tree.nodes.size { is_in_time(tree, cuts, end) } by {
    kept_cables_add_up(tree, shortest, cables, kept, cuts, end)
    added_is_spare(tree, shortest, cables, kept, end, end)
  }

  counting(tree, cuts, kept, kept.size)
  prove every other: List<Millimeters> {
    if is_mend(tree, other) { changes(tree, cuts) <= changes(tree, other) }
  } by {
    mend_can_be_kept(tree, shortest, cables, other)
    counting(tree, other, left_alone(tree, other), kept.size)
  }
}

// One turn of `given_back`. A longer cable only makes paths slower, so tight cables stay tight.
proof fn lengthening(
  tree: Tree,
  lengths: [Millimeters],
  at: Int,
  longest: Millimeters,
  mm: Millimeters,
) {
  require is_mend(tree, lengths) and 0 <= at < lengths.size and is_changed(tree, lengths, at)
  require timing.is_longest(tree, lengths, at, longest)
  require lengths[at]
    <= mm
    == min(longest - longest % tree.bus.cable_step_mm, tree.nodes[at].part.cable_mm)
  claim is_mend(tree, lengths.with_item_at(at, mm))
  claim changes(tree, lengths.with_item_at(at, mm)) <= changes(tree, lengths)
  claim every other in 0..lengths.size {
    if other == at or is_tight(tree, lengths, other) {
      is_tight(tree, lengths.with_item_at(at, mm), other)
    }
  }

  prove allows(tree, lengths, at, mm)
}
