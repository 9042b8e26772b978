// Each cable is its parent's position, or -1 on the root port, then its extra and its spare delay.
fn kept_of(cables: [(Int, Int, Int)]) -> List<Bool> {
  choose(cables.map(((above, extra_fs, spare_fs)) => Cable {
    upstream: Size.of(above),
    extra_fs,
    spare_fs,
  }))
}

test "a cable is kept if it just fits" {
  expect kept_of([(-1, 5, 5)]) == [true]
  expect kept_of([(-1, 6, 5)]) == [false]
  expect kept_of([(-1, 0, 0)]) == [true]
}

test "a small cut that two paths share beats a large cut on each" {
  expect kept_of([(-1, 1, 100), (0, 100, 100), (0, 100, 100)]) == [false, true, true]
}

test "a shared cable is kept if cutting it would spare none below" {
  expect kept_of([(-1, 1, 99), (0, 100, 99), (0, 100, 99)]) == [true, false, false]
}

test "on a single path, the largest cuts are made" {
  expect kept_of([(-1, 3, 6), (0, 5, 6), (1, 1, 6), (2, 4, 6), (3, 2, 6)])
    == [true, false, true, false, true]
}
