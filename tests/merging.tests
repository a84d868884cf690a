import context_counts { Counts, Overflow }
import ./helpers { expect_same_counts, of_lines, of_model, words }
import ./model { MaxContext, Model, Sequences }

test "a merge adds the other trie's sequences, and they can be removed again" (
  max_context: MaxContext,
  ours: Sequences,
  other_max_context: MaxContext,
  theirs: Sequences,
) {
  var counts = of_model(Model { max_context, sequences: ours })
  counts.merge(of_model(Model { max_context: other_max_context, sequences: theirs }))
  both = Model { max_context, sequences: ours + theirs }
  expect_same_counts(counts, both)
  expect counts == of_model(both)

  for sequence in theirs { counts.remove(sequence) }
  expect counts == of_model(Model { max_context, sequences: ours })
}

test "a trie can be merged into itself" {
  var counts = of_lines(1, ["a b", "b c"])
  counts.merge(counts)
  expect counts == of_lines(1, ["a b", "b c", "a b", "b c"])
}

// Returns a trie that holds a line 2^bits - 1 times.
fn repeated(line: Str, bits: Int) -> Counts<Text> {
  var counts = Counts<Text>.new(1)
  for _ in 0..bits {
    counts.merge(counts)
    counts.add(words(line))
  }

  counts
}

test "too many sequences are refused, and change nothing" {
  var counts = repeated("", 63)
  expect counts.sequence_count == Int.max_value()
  expect counts.add([]) fails Overflow {}
  expect counts.merge(of_lines(1, ["a"])) fails Overflow {}
  expect counts == repeated("", 63)
}

test "too many symbols are refused, and change nothing" {
  var counts = repeated("a a", 62)
  expect counts.add(words("b c")) fails Overflow {}
  expect counts.merge(of_lines(1, ["b", "c"])) fails Overflow {}
  expect counts == repeated("a a", 62)

  counts.add(words("a"))
  expect counts.count([], "a") == Int.max_value()
}

test "the largest counts can still be looked up, ranked, pruned and removed" {
  var counts = repeated("a", 62)
  counts.merge(repeated("b", 62))
  counts.add(words("b"))
  next = counts.lookup([], Int.max_value()) else panic("no answer")
  expect next.best(2).map(follower => follower.count) == [1 << 62, (1 << 62) - 1]
  expect counts.pruned(1).count([], "b") == 1 << 62 and counts.pruned(1).count([], "a") == 0

  counts.remove(words("b"))
  expect counts.symbol_count() == Int.max_value() - 1
  expect counts.pruned(1).count([], "a") == (1 << 62) - 1
}

expect "{Overflow {}}" == "the counts would be too large for an Int"
