// Forges tries and copies from their rows, and damages real bytes. It's written from FORMAT.md, and
// calls none of the real code.

import bytes
import ./helpers { words }
import /test/support/forged_envelope { forge }

pub fn body_of(saved: [u8]) -> [u8] { saved[25..saved.size - 4] }

// Each row has a line of words, and how many times it's held.
pub fn forge_trie(max_context: u64, rows: [(Str, Int)]) -> List<u8> {
  forge(
    'T',
    max_context,
    bytes.encode(rows.map(((line, times)) => (bytes.encode(words(line)), times))),
  )
}

// Each row has an entry's context and symbol as a line of words, its count, and the evidence of
// that whole line.
pub fn forge_copy(max_context: u64, total: Int, rows: [(Str, Int, Int)]) -> List<u8> {
  entries = rows.map(((line, count, evidence)) => {
    path = words(line)
    (path.size - 1, bytes.encode(Text(path.last() else "")), count, evidence)
  })

  forge('P', max_context, bytes.encode((total, entries)))
}

// Calls `check` on every shorter beginning, with every extra byte, and with every one byte changed.
pub fn for_each_damaged(saved: [u8], check: fn([u8])) {
  for size in 0..saved.size { check(saved[..size]) }
  for byte in 0..256 {
    check(concat([saved, [u8(byte)]]))
    for at in 0..saved.size {
      if saved[at] != byte { check(concat([saved[..at], [u8(byte)], saved[at + 1..]])) }
    }
  }
}
