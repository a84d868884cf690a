// Checks that loading doesn't count a sequence once for each repeat, or count one that it refuses.
// Either would take hours, and each of these has a second.

import bytes
import context_counts { Counts }
import ./support/checks { check }
import ./support/forged_envelope { forge }

const million = 1_000_000

fn check_within_a_second(what: Str, holds: fn() -> Bool) {
  start = Clock.monotonic()
  check(holds(), what)
  taken = Clock.monotonic() - start
  Console.print("{what}: {taken}")
  check(taken <= 1s, "it takes at most a second")
}

// One sequence of a million symbols, at that context length. No real trie could count it.
fn forged_trie(max_context: u64) -> List<u8> {
  rows: List<(List<u8>, Int)> = [(bytes.encode(List.filled_by(million, at => Text("w{at}"))), 1)]
  forge('T', max_context, bytes.encode(rows))
}

fn main() {
  check(Counts<Text>.from_bytes(forged_trie(0)).symbol_count() == million, "the forgery is sound")
  forged = forged_trie(million)
  check_within_a_second("a context of a million is refused", () => {
    _ = Counts<Text>.from_bytes(forged, max_context: 8) catch e { return e == :context_too_long }
    false
  })

  var counts = Counts<Text>.new(1)
  counts.add(["a"])

  // allow(repeated-copy): each merge is meant to be with a copy of the trie.
  for _ in 0..62 { counts.merge(counts) }
  check_within_a_second("2^62 repeats are saved and loaded", () => {
    loaded = Counts<Text>.from_bytes(counts.to_bytes()) catch e { panic("{e}") }
    loaded.times_held(["a"]) == 1 << 62
  })
}
