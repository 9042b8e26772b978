// A small compressor, which writes each run of bytes that has come before as a reference to it.
//
// What it writes is saved, so its format can't change. It's a count of new bytes and those bytes,
// then a repeat's length and how far back it starts, and so on, ending with new bytes. The numbers
// are in LEB128.
import leb128

// A repeat is found by the hash of its first eight bytes.
const shortest_repeat = 8
const hash_bits = 14

pub fn compress(bytes: [u8]) -> List<u8> {
  var out = List<u8>(), last_seen = List.filled(1 << hash_bits, 0), written = 0, at = 0
  while bytes.le64(at) is some(word) {
    hash = Int((word *% 0x9e37_79b9_7f4a_7c15) >> (64 - hash_bits))
    earlier = replace(edit last_seen[hash], at)
    length = if earlier < at { bytes[earlier..].common_prefix(bytes[at..]).size } else { 0 }
    if length < shortest_repeat {
      at += 1
      continue
    }

    put_new_bytes(edit out, bytes[written..at])
    leb128.put(edit out, u64(length))
    leb128.put(edit out, u64(at - earlier))
    at += length
    written = at
  }

  put_new_bytes(edit out, bytes[written..])
  out
}

fn put_new_bytes(edit out: List<u8>, bytes: [u8]) {
  leb128.put(edit out, u64(bytes.size))
  out.extend(bytes)
}

// Returns none if `compressed` isn't in the format, or stands for more than `max_bytes`.
pub fn expand(compressed: [u8], max_bytes: Size) -> List<u8>? {
  var out = List<u8>(), at = 0
  loop {
    count = try read_number(compressed, edit at, most: max_bytes - out.size)
    out.extend(try compressed.slice(at, at + count))
    at += count
    if at == compressed.size { return out }

    length = try read_number(compressed, edit at, most: max_bytes - out.size)
    distance = try read_number(compressed, edit at, most: out.size)
    if distance == 0 { return none }

    // A repeat may overlap itself, as in a run of blanks. Then each turn doubles what's there.
    start = out.size - distance
    end = out.size + length
    while out.size < end { out.append(copy out[start..].first_items(end - out.size)) }
  }
}

fn read_number(compressed: [u8], edit at: Int, most: Int) -> Size? {
  number = try Size.of(try leb128.read(compressed, edit at))
  if number <= most { number } else { none }
}
