import ./helpers { expect_same_counts, of_lines, of_model, words }
import ./model { MaxContext, Model, Screen, Sequences, all_contexts }

test "a symbol is counted after each context up to the chosen length" {
  counts = of_lines(2, ["a b c d", "x b c"])
  expect counts.count([], "c") == 2
  expect counts.count(words("b"), "c") == 2
  expect counts.count(words("a b"), "c") == 1
  expect counts.count(words("b c"), "d") == 1
  expect counts.count(words("a b c"), "d") == 0
}

test "overlapping repeats all count" {
  expect of_lines(2, ["a a a a a"]).count(words("a a"), "a") == 3
}

test "a context never runs across two sequences" {
  counts = of_lines(2, ["a b", "c d"])
  expect counts.count(words("b"), "c") == 0
  expect counts.count(words("a b"), "c") == 0
  expect counts.count(words("b c"), "d") == 0
}

test "an empty sequence is held and saved, but adds no counts and leaves no trace in a copy" {
  (counts, fresh) = (of_lines(2, ["", ""]), of_lines(2, []))
  expect (counts.sequence_count, counts.symbol_count(), counts.entry_count()) == (2, 0, 0)
  expect counts.lookup(words(each("", "a", "a b")), each(0, 1)) is none
  expect counts != fresh and counts.to_bytes() != fresh.to_bytes()
  expect counts.pruned(9) == fresh.pruned(9)
  expect counts.pruned(9).to_bytes() == fresh.pruned(9).to_bytes()
}

test "the chosen length can be 0, or as large as a size can be" {
  expect of_lines(0, ["a b a"]).count([], "a") == 2
  expect of_lines(0, ["a b a"]).count(words("a"), "b") == 0
  expect of_lines(1 << 56, ["a b a"]).count(words("a b"), "a") == 1
}

test "the counts are those of a plain search" (max_context: MaxContext, sequences: Sequences) {
  model = Model { max_context, sequences }
  expect_same_counts(of_model(model), model)
}

test "a longer context never has a higher count" (max_context: MaxContext, sequences: Sequences) {
  counts = of_model(Model { max_context, sequences })
  for context in all_contexts(max_context + 1)[1..] {
    for screen in Screen.all {
      expect counts.count(context, screen) <= counts.count(context[1..], screen)
    }
  }
}
