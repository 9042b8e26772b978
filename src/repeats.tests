type Piece = List<u8> where it.size <= 40
type Pieces = List<Piece> where 1 <= it.size <= 8

test "bytes that are put together from a few pieces come back as they were" (
  pieces: Pieces,
  order: List<u8>,
) {
  bytes = order.map(pick => pieces[Int(pick) % pieces.size]).flatten()
  expect expand(compress(bytes), bytes.size) == bytes
  if not bytes.is_empty() { expect expand(compress(bytes), bytes.size - 1) is none }
}

test "a run takes a few bytes, however long it is" {
  expect compress("ab".pad_end(1_000_000)) == [3, 'a', 'b', ' ', 0xbd, 0x84, 0x3d, 1, 0]
}

test "what's cut short, or refers to bytes that aren't there, is refused" {
  damaged: List<u8> =
    each([], [2, 'a'], [1, 'a', 8], [1, 'a', 8, 1], [1, 'a', 8, 0, 0], [1, 'a', 8, 2, 0])
  expect expand(damaged, 100) is none
}
