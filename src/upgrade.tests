import ./state { revision_named }

test "every plain file gets packed, in several changes, and keeps its text" {
  (count, size) = each((450, 0), (6, 1_000_000))
  keys = List.filled_by(count, i => ("plan {i % 3}", 1 + i / 3))
  var state = State {}, changes = 0
  for i, key in keys {
    file = "file {i}".pad_end(size)
    state.revisions.put(key, revision_named("old"))
    state.files.put(key, if i == 4 { packing.pack(file, seed: 1) } else { file })
  }

  while pack_next_batch(edit state) { changes += 1 }
  expect changes == 3
  for i, key in keys {
    row = state.files.get(key) else panic("it was stored")
    expect packing.is_packed(row) and packing.unpack(row) == "file {i}".pad_end(size)
  }
}
