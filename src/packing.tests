import ./samples { example }

type Pattern = Text where it.size <= 400
type Count = Int where 0 <= it <= 2_000

test "any text comes back as it was" (start: Pattern, pattern: Pattern, count: Count, seed: u64) {
  file = start + pattern.repeat(count)
  expect unpack(pack(file, seed)) == file
}

test "the rows of repetitive files hardly compress, even if the files are equal" (
  pattern: Pattern,
  count: Count,
) {
  rows = List.filled_by(5, _ => pack(pattern.repeat(count), new_seed())).join("")
  expect repeats.compress(rows).size >= rows.size * 9 / 10
}

// A store may hold such rows, so don't edit these to make the test pass.
test "every kind of row that has been saved stays readable" {
  plain = each("", "\u{feff}", "\r\n\t ") + example
  expect unpack(plain) == plain and not is_packed(plain)
  expect unpack("#BwAAAAAAAABfBpUvmdq7tNMs") == "plan".pad_end(1_000)
}
