// Chooses the most cables that can keep their lengths, when the others are as short as a mend
// may make them.
//
// No greedy rule finds that, since one short cut near the root may spare many long ones below it.
// So this works out, from the leaves up, how many cables can be kept below each part for any delay
// that's added above them. It then decides from the root down. With n cables, it handles about
// n × n / 2 numbers at worst.
part keeping_proofs

import ./plan { max_cable_fs, max_parts }
import ./tree { position }

// A tree's cables are listed with each after the one that leads to its parent.
pub data Cable {
  upstream: Size?,  // The position of that one, or none on the root port.
  extra_fs: Int,    // The delay that keeping this cable adds, over its shortest length.
  spare_fs: Int,    // The most that can be added to the slowest path through it.
}

pub spec fn are_sound(cables: [Cable]) -> Bool {
  cables.size <= max_parts and every at, cable in cables {
    parent(cables, at) < at and 0 <= cable.extra_fs <= max_cable_fs and cable.spare_fs >= 0
  }
}

pub spec fn parent(cables: [Cable], at: Int) -> Int { position(cables.get(at)?.upstream) }

// What the kept cables add on the way from the root port, up to and including the one at `at`.
pub spec fn added_fs(cables: [Cable], kept: [Bool], at: Int) -> Int {
  decreases max(at + 1, 0)

  if not (0 <= at < cables.size and parent(cables, at) < at) { return 0 }
  added_fs(cables, kept, parent(cables, at))
    + if kept.get(at) == true { cables[at].extra_fs } else { 0 }
}

pub spec fn can_keep(cables: [Cable], kept: [Bool]) -> Bool {
  kept.size == cables.size and every at, cable in cables {
    if kept[at] { added_fs(cables, kept, at) <= cable.spare_fs }
  }
}

// Says of each cable whether to keep it.
pub fn choose(cables: [Cable]) -> List<Bool> {
  proved require are_sound(cables)
  claim can_keep(cables, result)
  claim every other: List<Bool> {
    if can_keep(cables, other) { other.count_of(true) <= result.count_of(true) }
  }

  claim never panics

  below = tolerances_below(cables)
  var kept = List<Bool>(), added = List<Int>()
  for at, cable in cables {
    invariant kept.size == at and added.size == at
    invariant every i in 0..at {
      0 <= added[i] <= at * max_cable_fs and is_step(cables, kept, added, i)
    }

    if_cut_fs = if cable.upstream is some(above) { added[above] } else { 0 }
    if_kept_fs = if_cut_fs + cable.extra_fs
    is_kept = if_kept_fs <= cable.spare_fs
      and 1 + keepable(below[at], if_kept_fs) >= keepable(below[at], if_cut_fs)

    kept.push(is_kept)
    added.push(if is_kept { if_kept_fs } else { if_cut_fs })
  }

  proof steps_are_best(cables, kept, added)
  kept
}

// A group of cables is summed up by its tolerances. The kth largest is the most delay that can be
// added above the group, if k of its cables are to be kept.
fn keepable(tolerances: [Int], above_fs: Int) -> Int {
  claim result == reaching(tolerances, above_fs)

  tolerances.count(tolerance => tolerance >= above_fs)
}

// For each cable, the tolerances of all the cables below it, in rising order.
fn tolerances_below(cables: [Cable]) -> List<List<Int>> {
  proved require are_sound(cables)
  claim result.size == cables.size
  claim every hub, tolerances in result { sums_up(tolerances, cables, hub, hub + 1) }
  claim never panics

  var below = List.filled(cables.size, List<Int>())
  for at, cable in reverse cables {
    invariant below.size == cables.size
    invariant every hub, tolerances in below { sums_up(tolerances, cables, hub, max(at, hub + 1)) }
    invariant every tolerances in below {
      every tolerance in tolerances { tolerance >= (at - cables.size) * max_cable_fs }
    }

    spec unsorted = below[at]
    below[at].sort()
    proof order_is_ignored(unsorted, below[at], cables, at, at + 1)

    // A hub's branches share no cable, so their counts add up, and their lists are just joined.
    if cable.upstream is some(above) {
      branch = with_cable(below[at], cable)
      proof joining(below[above], below[at], branch, cables, at)
      below[above].append(branch)
    }
  }

  below
}

// The tolerances of a cable and those below it. To keep k of them, either cut this one and keep k
// below, or keep this one and k - 1 below.
fn with_cable(below: [Int], cable: Cable) -> List<Int> {
  claim extends(result, below, cable)

  List.filled_by(below.size + 1, i => {
    room_fs = if i < below.size { min(below[i], cable.spare_fs) } else { cable.spare_fs }
    if_kept_fs = room_fs - cable.extra_fs
    if i == 0 { if_kept_fs } else { max(if_kept_fs, below[i - 1]) }
  })
}
