// Chooses the most cables that can keep their lengths, when all of the others are at their
// minimums.
//
// No greedy rule finds that, since one short cut near the root may spare many long ones below it.
// So this works out, from the leaves up, how many cables can be kept below each part for any delay
// that's added above them. It then decides from the root down. With n cables, it handles about
// n × n / 2 numbers at worst.

// A tree's cables are listed with each after the one that leads to its parent.
pub data Cable {
  upstream: Size?,  // The position of that one, or none on the root port.
  extra_fs: Int,    // The delay that keeping this cable adds, over its minimum.
  spare_fs: Int,    // The most that can be added to the slowest path through it.
}

// Says of each cable whether to keep it.
pub fn choose(cables: [Cable]) -> List<Bool> {
  below = tolerances_below(cables)
  var kept = List<Bool>(), added = List<Int>()
  for at, cable in cables {
    if_cut_fs = if cable.upstream is some(above) { added[above] } else { 0 }
    if_kept_fs = if_cut_fs + cable.extra_fs
    is_kept = if_kept_fs <= cable.spare_fs
      and 1 + keepable(below[at], if_kept_fs) >= keepable(below[at], if_cut_fs)

    kept.push(is_kept)
    added.push(if is_kept { if_kept_fs } else { if_cut_fs })
  }

  kept
}

// A group of cables is summed up by its tolerances. The kth largest is the most delay that can be
// added above the group, if k of its cables are to be kept.
fn keepable(tolerances: [Int], added_fs: Int) -> Int {
  tolerances.count(tolerance => tolerance >= added_fs)
}

// For each cable, the tolerances of all the cables below it, in rising order.
fn tolerances_below(cables: [Cable]) -> List<List<Int>> {
  var below = List.filled(cables.size, List<Int>())
  for at, cable in reverse cables {
    below[at].sort()

    // A hub's branches share no cable, so their counts add up, and their lists are just joined.
    if cable.upstream is some(above) { below[above].append(with_cable(below[at], cable)) }
  }

  below
}

// The tolerances of a cable and those below it. To keep k of them, either cut this one and keep k
// below, or keep this one and k - 1 below.
fn with_cable(below: [Int], cable: Cable) -> List<Int> {
  List.filled_by(below.size + 1, i => {
    room_fs = if i < below.size { min(below[i], cable.spare_fs) } else { cable.spare_fs }
    if_kept_fs = room_fs - cable.extra_fs
    if i == 0 { if_kept_fs } else { max(if_kept_fs, below[i - 1]) }
  })
}
