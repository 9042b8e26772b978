// Why no choice keeps more cables than `choose`. `most` tries both ways for every cable, so no
// choice beats it. The tolerances give the same counts as `most`, and `choose` follows them.
part of keeping

// The most cables that can be kept on those of `hub`'s branches that start at `from` or later.
spec fn most(cables: [Cable], hub: Int, from: Int, above_fs: Int) -> Int {
  decreases max(cables.size - from, 0)

  if not 0 <= from < cables.size { return 0 }
  later = most(cables, hub, from + 1, above_fs)
  if parent(cables, from) != hub { return later }

  if_cut = most(cables, from, from + 1, above_fs)
  kept_fs = above_fs + cables[from].extra_fs
  if kept_fs > cables[from].spare_fs { return later + if_cut }
  later + max(if_cut, 1 + most(cables, from, from + 1, kept_fs))
}

// The most that can be kept of the cable at `at` and those below it.
spec fn most_on_branch(cables: [Cable], at: Int, above_fs: Int) -> Int {
  most(cables, parent(cables, at), at, above_fs)
    - most(cables, parent(cables, at), at + 1, above_fs)
}

// A proof's delays have no limit, so `every` needs a type of its own to cover them.
spec data Delay { fs: Int }

spec fn reaching(tolerances: [Int], above_fs: Int) -> Int {
  tolerances.count(tolerance => tolerance >= above_fs)
}

spec fn sums_up(tolerances: [Int], cables: [Cable], hub: Int, from: Int) -> Bool {
  every above: Delay {
    reaching(tolerances, above.fs) == most(cables, hub, from, above.fs)
  }
}

proof fn order_is_ignored(a: [Int], b: [Int], cables: [Cable], hub: Int, from: Int) {
  require is_permutation(a, b) and sums_up(a, cables, hub, from)
  claim sums_up(b, cables, hub, from)
}

spec fn extends(branch: [Int], below: [Int], cable: Cable) -> Bool {
  branch.size == below.size + 1 and every i, tolerance in branch {
    if_kept_fs = min(below.get(i) else cable.spare_fs, cable.spare_fs) - cable.extra_fs
    tolerance == max(if_kept_fs, below.get(i - 1) else if_kept_fs)
  }
}

// In a rising list, the items that reach a delay are the last ones.
proof fn last_ones_reach(tolerances: [Int], above_fs: Int) {
  require every j in 0..tolerances.size {
    every i in 0..j { tolerances[i] <= tolerances[j] }
  }

  claim every i, tolerance in tolerances {
    (tolerance >= above_fs) == (i >= tolerances.size - reaching(tolerances, above_fs))
  }
}

proof fn count_from(tolerances: [Int], above_fs: Int, first: Int) {
  require 0 <= first <= tolerances.size
  require every i, tolerance in tolerances { (tolerance >= above_fs) == (i >= first) }
  claim reaching(tolerances, above_fs) == tolerances.size - first
}

proof fn takes_the_better_way(branch: [Int], below: [Int], cable: Cable, above_fs: Int) {
  require below.is_sorted() and extends(branch, below, cable)
  claim reaching(branch, above_fs)
    == if above_fs + cable.extra_fs > cable.spare_fs {
      reaching(below, above_fs)
    } else {
      max(reaching(below, above_fs), 1 + reaching(below, above_fs + cable.extra_fs))
    }

  kept_fs = above_fs + cable.extra_fs
  last_ones_reach(below, above_fs)
  last_ones_reach(below, kept_fs)
  if_cut = reaching(below, above_fs)
  better = if kept_fs > cable.spare_fs { if_cut } else { max(if_cut, 1 + reaching(below, kept_fs)) }
  count_from(branch, above_fs, branch.size - better)
}

proof fn joining(others: [Int], below: [Int], branch: [Int], cables: [Cable], at: Int) {
  require 0 <= at < cables.size and below.is_sorted() and extends(branch, below, cables[at])
  require sums_up(below, cables, at, at + 1) and sums_up(others, cables, parent(cables, at), at + 1)
  claim sums_up(others + branch, cables, parent(cables, at), at)

  prove every above: Delay {
    reaching(others + branch, above.fs) == most(cables, parent(cables, at), at, above.fs)
  } by {
    takes_the_better_way(branch, below, cables[at], above.fs)
  }
}

// The most that can still be kept from `from` on, under the root and the first `hubs` parts.
spec fn still_possible(cables: [Cable], kept: [Bool], hubs: Int, from: Int) -> Int {
  decreases max(hubs + 1, 0)

  if hubs < 0 { return 0 }
  still_possible(cables, kept, hubs - 1, from)
    + most(cables, hubs - 1, from, added_fs(cables, kept, hubs - 1))
}

// A branch counts under just one hub.
proof fn one_branch_less(cables: [Cable], kept: [Bool], hubs: Int, at: Int) {
  require 0 <= at < cables.size and hubs >= -1
  claim still_possible(cables, kept, hubs, at)
    == still_possible(cables, kept, hubs, at + 1)
      + if parent(cables, at) < hubs {
        most_on_branch(cables, at, added_fs(cables, kept, parent(cables, at)))
      } else {
        0
      }

  decreases hubs + 1

  if hubs >= 0 { one_branch_less(cables, kept, hubs - 1, at) }
}

proof fn nothing_is_left(cables: [Cable], kept: [Bool], hubs: Int) {
  claim still_possible(cables, kept, hubs, cables.size) == 0
}

// Deciding the cable at `at` this way gives nothing up.
spec fn loses_nothing(cables: [Cable], kept: [Bool], at: Int) -> Bool {
  most_on_branch(cables, at, added_fs(cables, kept, parent(cables, at)))
    == most(cables, at, at + 1, added_fs(cables, kept, at))
      + if kept.get(at) == true { 1 } else { 0 }
}

// As the cables are decided, what's kept plus what's still possible never rises.
proof fn never_gains(cables: [Cable], kept: [Bool], done: Int) {
  require are_sound(cables) and can_keep(cables, kept) and 0 <= done <= cables.size
  claim kept[..done].count_of(true) + still_possible(cables, kept, done, done)
    <= most(cables, -1, 0, 0)
  claim if every at in 0..cables.size { loses_nothing(cables, kept, at) } {
    kept[..done].count_of(true) + still_possible(cables, kept, done, done) == most(cables, -1, 0, 0)
  }

  decreases done

  if done > 0 {
    at = done - 1
    never_gains(cables, kept, at)
    one_branch_less(cables, kept, at, at)
  }
}

// What `choose` does for the cable at `at`.
spec fn is_step(cables: [Cable], kept: [Bool], added: [Int], at: Int) -> Bool {
  cable = cables.get(at) else return false
  if_cut_fs = added.get(parent(cables, at)) else 0
  if_kept_fs = if_cut_fs + cable.extra_fs
  is_kept = if_kept_fs <= cable.spare_fs
    and 1 + most(cables, at, at + 1, if_kept_fs) >= most(cables, at, at + 1, if_cut_fs)

  kept.get(at) == is_kept
    and added.get(at) is some(total)
    and total == if is_kept { if_kept_fs } else { if_cut_fs }
}

proof fn steps_add_up(cables: [Cable], kept: [Bool], added: [Int], at: Int) {
  require are_sound(cables) and -1 <= at < cables.size
  require every i in 0..cables.size { is_step(cables, kept, added, i) }
  claim (added.get(at) else 0) == added_fs(cables, kept, at)
  decreases at + 1

  if at >= 0 { steps_add_up(cables, kept, added, parent(cables, at)) }
}

proof fn steps_are_best(cables: [Cable], kept: [Bool], added: [Int]) {
  require are_sound(cables) and kept.size == cables.size
  require every i in 0..cables.size { is_step(cables, kept, added, i) }
  claim can_keep(cables, kept)
  claim every other: List<Bool> {
    if can_keep(cables, other) { other.count_of(true) <= kept.count_of(true) }
  } by {
    never_gains(cables, other, cables.size)
    nothing_is_left(cables, other, cables.size)
  }

  prove every at, cable in cables {
    loses_nothing(cables, kept, at)
      and (not kept[at] or added_fs(cables, kept, at) <= cable.spare_fs)
  } by {
    steps_add_up(cables, kept, added, at)
  }

  never_gains(cables, kept, cables.size)
  nothing_is_left(cables, kept, cables.size)
}
