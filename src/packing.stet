// How a plan's file is kept in a row.
//
// The store compresses its rows. To merge them, it unpacks a set number of compressed bytes at a
// time, so the memory that it takes grows with how well they compress, and has no limit. A file is
// therefore packed into a row that the store can't compress: it's compressed here, and then
// scrambled, since what a compressor writes can be repetitive too.
//
// Earlier releases saved the plain file, and a row is still a Text. If its type changed, the store
// would read through those rows in batches, which can take more than the memory limit.
import codec
import random
import ./plan { max_file_bytes }
import ./repeats

// A packed row is this mark, and then the seed and the scrambled bytes in base64. No JSON starts
// with it.
const mark = "#"
const seed_bytes = 8

pub fn is_packed(row: Str) -> Bool { row.starts_with(mark) }

// A seed is random, so that equal files make different rows, and no file can be written to undo its
// scrambling.
pub fn new_seed() -> u64 { Random.bytes(seed_bytes).load_le64(0) }

pub fn pack(file: Str, seed: u64) -> Text {
  require file.size <= max_file_bytes

  // This holds because the row is read back on every call.
  claim is_packed(result) and unpack(result) == file

  row = mark + codec.base64(concat([seed.le_bytes(), scrambled(repeats.compress(file), seed)]))
  if not is_packed(row) or unpack(row) != file { panic("a packed row holds its file") }
  row
}

// The file as it was uploaded, or none if the row is damaged.
pub fn unpack(row: Str) -> Text? {
  claim if not is_packed(row) { result == row }
  claim never panics

  bytes = try codec.from_base64(row.strip_prefix(mark) else return row)
  seed = try bytes.le64(0)
  compressed = scrambled(bytes[seed_bytes..], seed)
  (try repeats.expand(compressed, max_file_bytes)).into_text()
}

// Scrambling again with the same seed undoes it.
fn scrambled(bytes: [u8], seed: u64) -> List<u8> {
  var rng = random.new(seed)
  var mixed = rng.bytes(bytes.size)
  for at, byte in bytes { mixed[at] ^= byte }
  mixed
}
