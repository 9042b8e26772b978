import lz4
import ./samples { example }

type Pattern = Text where it.size <= 400
type Repeats = Int where 0 <= it <= 2_000

test "any text comes back as it was" (
  start: Pattern,
  pattern: Pattern,
  repeats: Repeats,
  seed: u64,
) {
  file = start + pattern.repeat(repeats)
  expect unpack(pack(file, seed)) == file
}

test "the rows of repetitive files hardly compress, even if the files are equal" (
  pattern: Pattern,
  repeats: Repeats,
) {
  rows = List.filled_by(5, _ => pack(pattern.repeat(repeats), new_seed())).join("")
  expect lz4.compress(rows).size >= rows.size * 9 / 10
}

// A store may hold such rows, so don't edit these to make the test pass.
test "every kind of row that has been saved stays readable" {
  plain = each("", "\u{feff}", "\r\n\t ") + example
  expect unpack(plain) == plain and not is_packed(plain)
  expect unpack("#BwAAAAAAAAByw9azkxJa1tIsYD/6XDJnl3nMvunWCyDb/w==") == "plan".pad_end(1_000)
}
