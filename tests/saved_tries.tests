import bytes
import codec
import context_counts { Counts, NotAdded, Overflow }
import /test/support/forged_envelope { forge }
import ./forging_helpers { body_of, for_each_damaged, forge_trie }
import ./helpers { expect_same_counts, of_lines, of_model, sessions, words }
import ./model { MaxContext, Model, Screen, Sequences }

fn load(saved: [u8]) -> Counts<Text> { Counts<Text>.from_bytes(saved) }

fn listing(rows: [(Str, Int)]) -> Map<List<Text>, Int> {
  Map.of(rows, ((line, times)) => (words(line), times))
}

test "a loaded trie is equal, gives the same answers, and can unlearn" {
  var counts = load(sessions().to_bytes())
  expect counts == sessions()
  expect (counts.sequence_count, counts.symbol_count(), counts.entry_count()) == (3, 9, 12)
  expect counts.held_sequences()
    == listing([("edit test commit", 1), ("pull test commit", 1), ("pull test deploy", 1)])
  next = counts.lookup(words("pull test"), 3) else panic("no answer")
  expect next.context_size == 1 and next.evidence() == 3
  expect next.followers() == Map.of_pairs([("commit", 2), ("deploy", 1)])

  expect counts.remove(words("edit test deploy")) fails NotAdded {}
  counts.remove(words("pull test deploy"))
  expect counts.entry_count() == 9
  expect counts.remove(words("pull test deploy")) fails NotAdded {}
}

test "any trie loads with the model's counts" (max_context: MaxContext, sequences: Sequences) {
  model = Model { max_context, sequences }
  loaded = Counts<Screen>.from_bytes(of_model(model).to_bytes())
  expect loaded == of_model(model)
  expect_same_counts(loaded, model)
}

test "removed sequences leave no trace in the bytes" {
  var counts = of_lines(2, ["z y x", "secret", "x y z", "y"])
  counts.remove(words("z y x"))
  counts.remove(words("secret"))
  expect counts.to_bytes() == of_lines(2, ["y", "x y z"]).to_bytes()
}

test "the bytes don't depend on what was added, merged or removed on the way" (
  max_context: MaxContext,
  removed: Sequences,
  added: Sequences,
  merged: Sequences,
) {
  var counts = of_model(Model { max_context, sequences: removed + added.reversed() })
  counts.merge(of_model(Model { max_context: 0, sequences: merged }))
  for sequence in removed { counts.remove(sequence) }
  expect counts.to_bytes() == of_model(Model { max_context, sequences: merged + added }).to_bytes()
}

test "a loaded trie can be merged into one with another context length" {
  var counts = sessions()
  counts.merge(load(of_lines(0, ["", "", "pull test deploy"]).to_bytes()))
  expect (counts.sequence_count, counts.symbol_count(), counts.entry_count()) == (6, 12, 12)
  expect counts.count(words("pull test"), "deploy") == 2
  expect counts.held_sequences()
    == listing([("", 2), ("edit test commit", 1), ("pull test commit", 1), ("pull test deploy", 2)])
}

test "a trie that holds nothing loads, with any context length" {
  empty = Counts<Text>.new(each(0, 2, 1 << 56))
  loaded = load(empty.to_bytes())
  expect loaded == empty and loaded.lookup([]) is none
}

test "bytes that are cut, added to or changed are damaged" {
  for_each_damaged(sessions().to_bytes(), damaged => {
    expect Counts<Text>.from_bytes(damaged, max_context: 2) fails :damaged
  })
}

test "the next version is newer, whatever it holds" {
  expect load(forge('T', 2, body_of(sessions().to_bytes()), version: 2)) fails :newer_format
  expect load(forge('?', u64.max_value(), "anything", version: 2)) fails :newer_format
}

test "a context length is accepted up to the limit, and is kept" {
  saved = sessions().to_bytes()
  expect Counts<Text>.from_bytes(saved, max_context: each(2, 3)) == sessions()
  expect Counts<Text>.from_bytes(saved, max_context: 1) fails :context_too_long
}

test "a newer format is refused first, then a context that's too long, and then unsound contents" {
  unsound = forge_trie(2, [("a", 0)])
  newer = forge('T', 2, body_of(unsound), version: 2)
  expect Counts<Text>.from_bytes(newer, max_context: 1) fails :newer_format
  expect Counts<Text>.from_bytes(unsound, max_context: 1) fails :context_too_long
  expect Counts<Text>.from_bytes(unsound, max_context: 2) fails :damaged
}

test "rows that are out of order load, and are saved in order" {
  forged = forge_trie(1, [("b a", 1), ("a b", 2)])
  real = of_lines(1, ["b a", "a b", "a b"])
  expect load(forged) == real
  expect load(forged).to_bytes() == real.to_bytes() and real.to_bytes() != forged
}

test "a sequence that's held 2^62 times is only counted once" {
  var counts = of_lines(1, ["a"])
  for _ in 0..62 { counts.merge(counts) }
  loaded = load(counts.to_bytes())
  expect loaded.times_held(words("a")) == 4_611_686_018_427_387_904
  expect counts.merge(loaded) fails Overflow {}
}

test "totals load if they just fit, and are damaged if they don't" {
  fullest = load(forge_trie(1, [("a", 1 << 62), ("b", (1 << 62) - 1)]))
  expect fullest.sequence_count == Int.max_value() and fullest.symbol_count() == Int.max_value()
  expect load(forge_trie(1, [("a", 1 << 62), (each("b", ""), 1 << 62)])) fails :damaged
  expect load(forge_trie(1, [("a", 1 << 62), ("b b", 1 << 61)])) fails :damaged
  expect load(forge_trie(1, [("a a a a", 1 << 62)])) fails :damaged
}

test "repeats below 1 are damaged" {
  expect load(forge_trie(1, [("a", 2), ("b", each(0, -1, Int.min_value()))])) fails :damaged
}

test "a sequence that's there twice in identical bytes is damaged" {
  expect load(forge_trie(1, [("a", 1), ("b", 1), ("a", 2)])) fails :damaged
}

// Each of these spells [7], packed in that many bytes.
type Spelling = one_byte | two_bytes | four_bytes

fn Spelling.encoded(self) -> List<u8> {
  match self {
    :one_byte => [65, 7]
    :two_bytes => [233, 1, 7, 0]
    :four_bytes => [234, 1, 7, 0, 0, 0]
  }
}

fn load_sevens(rows: [(Spelling, Int)]) -> Counts<Int> {
  body = bytes.encode(rows.map(((spelling, times)) => (spelling.encoded(), times)))
  Counts<Int>.from_bytes(forge('T', 1, body))
}

test "two spellings of a sequence are added up, if each is sound and their sum fits" {
  expect load_sevens([(:one_byte, 1), (:two_bytes, 2)]).times_held([7]) == 3
  expect load_sevens([(:one_byte, 3), (:two_bytes, -1)]) fails :damaged
  expect load_sevens([(:one_byte, -1), (:two_bytes, 3)]) fails :damaged
  expect load_sevens([(:one_byte, 1 << 62), (:two_bytes, 1 << 62)]) fails :damaged
  expect load_sevens([(:one_byte, 1), (:two_bytes, 1), (:one_byte, 1)]) fails :damaged
}

test "any three spellings load as their sum, unless one repeats, is below 1 or overflows" {
  rows = List.filled_by(3, _ => (each(Spelling.all), each(0, 1, (1 << 62) - 1, Int.max_value())))
  total = rows.sum(row => i128(row.1))
  if Set.of(rows.map(row => row.0)).size == 3
      and rows.all(row => row.1 >= 1)
      and total <= Int.max_value() {
    expect load_sevens(rows).times_held([7]) == total
  } else {
    expect load_sevens(rows) fails :damaged
  }
}

test "intact bytes with a bad kind, context length or body are damaged" {
  body = copy body_of(sessions().to_bytes())
  expect load(forge('T', 2, body)) == sessions()
  expect load(forge('?', 2, body)) fails :damaged
  expect load(forge('T', (1 << 56) + 1, body)) fails :damaged
  expect load(forge('T', 2, body + [0])) fails :damaged
  for size in 0..body.size { expect load(forge('T', 2, body[..size])) fails :damaged }
}

// These bytes must load in every later release.
test "the trie in FORMAT.md" {
  saved = codec.from_hex(
    "437478430100000012000000000000005401000000000000006162456241614162027aecb893"
  ) else panic("not hex")
  expect load(saved) == of_lines(1, ["a b", "a b"])
  expect of_lines(1, ["a b", "a b"]).to_bytes() == saved
}
