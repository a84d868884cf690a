import codec
import context_counts { Counts, Pruned }
import /test/support/forged_envelope { forge }
import ./forging_helpers { body_of, for_each_damaged, forge_copy, forge_trie }
import ./helpers { answer_of, of_lines, of_model, sessions, words }
import ./model { MaxContext, Model, Screen, Sequences, all_contexts }

fn load(saved: [u8]) -> Pruned<Text> { Pruned<Text>.from_bytes(saved) }

test "a loaded copy is equal, and its evidence still includes dropped followers" {
  small = load(sessions().pruned(5).to_bytes())
  expect small == sessions().pruned(5) and small.entry_count() == 5
  next = small.lookup(words("pull test")) else panic("no answer")
  expect next.context_size == 1 and next.evidence() == 3
  expect next.followers() == Map.of_pairs([("commit", 2)])
}

test "dropped symbols leave no trace in the bytes" {
  other = of_lines(2, ["fix test commit", "pull test commit", "pull test ship"])
  expect other.pruned(5).to_bytes() == sessions().pruned(5).to_bytes()
}

test "the evidence of a context with no followers left is compared and saved, but not shown" {
  (one, other) = (of_lines(1, ["a b", "a c"]).pruned(1), of_lines(1, ["a b", "c a"]).pruned(1))
  for found in [one.lookup(words("a")), other.lookup(words("a"))] {
    next = found else panic("no answer")
    expect next.context_size == 0 and next.evidence() == 4
    expect next.followers() == Map.of_pairs([("a", 2)])
  }

  expect one != other and one.to_bytes() != other.to_bytes()
}

test "a copy with no entries loads" {
  small = each(sessions(), Counts<Text>.new(1 << 56)).pruned(0)
  loaded = load(small.to_bytes())
  expect loaded == small and loaded.lookup([]) is none
}

test "a copy loads as equal for every budget, with the same answers" (
  max_context: MaxContext,
  sequences: Sequences,
) {
  counts = of_model(Model { max_context, sequences })
  histories = all_contexts(max_context)
  for budget in 0..=counts.entry_count() {
    small = counts.pruned_by(budget, screen => screen.name)
    loaded = Pruned<Screen>.from_bytes(small.to_bytes())
    expect loaded == small
    for history in histories {
      expect answer_of(loaded.lookup(history)) == answer_of(small.lookup(history))
    }
  }
}

test "equal copies give identical bytes, even if different keys made them" (
  max_context: MaxContext,
  sequences: Sequences,
) {
  counts = of_model(Model { max_context, sequences })
  for budget in 0..=counts.entry_count() {
    rising = counts.pruned_by(budget, screen => Int(screen))
    falling = counts.pruned_by(budget, screen => -Int(screen))
    expect (rising.to_bytes() == falling.to_bytes()) == (rising == falling)
  }
}

test "a copy's bytes that are cut, added to or changed are damaged" {
  for_each_damaged(sessions().pruned(5).to_bytes(), damaged => {
    expect Pruned<Text>.from_bytes(damaged, max_context: 2) fails :damaged
  })
}

test "only a sound trie or copy is the wrong kind" {
  expect load(sessions().to_bytes()) fails :wrong_kind
  expect Counts<Text>.from_bytes(sessions().pruned(5).to_bytes()) fails :wrong_kind
  expect load(forge_trie(2, [("a", 0)])) fails :damaged
  expect Counts<Text>.from_bytes(forge_copy(2, 1, [("a", 0, 0)])) fails :damaged
}

test "a context that's too long is refused before the wrong kind is" {
  (saved_trie, saved_copy) = (sessions().to_bytes(), sessions().pruned(5).to_bytes())
  expect Pruned<Text>.from_bytes(saved_trie, max_context: 1) fails :context_too_long
  expect Pruned<Text>.from_bytes(saved_trie, max_context: 2) fails :wrong_kind
  expect Counts<Text>.from_bytes(saved_copy, max_context: 1) fails :context_too_long
  expect Counts<Text>.from_bytes(saved_copy, max_context: 2) fails :wrong_kind
}

test "a copy in the next version is newer" {
  expect load(
    forge('P', 2, body_of(sessions().pruned(5).to_bytes()), version: 2)
  ) fails :newer_format
}

test "a copy's context length is accepted up to the limit, and is kept" {
  saved = sessions().pruned(5).to_bytes()
  expect Pruned<Text>.from_bytes(saved, max_context: each(2, 3)) == sessions().pruned(5)
  expect Pruned<Text>.from_bytes(saved, max_context: 1) fails :context_too_long
}

test "a real copy is damaged if a count is raised, an ending is missing or evidence is lowered" {
  var rows: List<(Str, Int, Int)> = [
    ("pull", 2, 2),
    ("pull test", 2, 2),
    ("test", 3, 3),
    ("test commit", 2, 0),
    ("commit", 2, 0),
  ]
  expect forge_copy(2, 9, rows) == sessions().pruned(5).to_bytes()
  match each(0..3) {
    0 => rows[3] = ("test commit", 3, 0)
    1 => rows.truncate(4)
    else => rows[2] = ("test", 3, 1)
  }

  expect load(forge_copy(2, 9, rows)) fails :damaged
}

// Each test below loads a sound copy, and then breaks just one rule in it.

test "a count below 1 is damaged" {
  expect load(forge_copy(0, 1, [("a", 1, 0)])).entry_count() == 1
  expect load(forge_copy(0, 1, [("a", each(0, -1, Int.min_value()), 0)])) fails :damaged
}

test "an entry that's there twice is damaged" {
  expect load(forge_copy(0, 3, [("a", 1, 0), ("b", 1, 0), ("c", 1, 0)])).entry_count() == 3
  expect load(forge_copy(0, 3, [("a", 1, 0), ("b", 1, 0), ("a", 1, 0)])) fails :damaged
}

test "counts that add up to more than their evidence are damaged, even if the sum overflows" {
  half = 1 << 62
  expect load(forge_copy(0, Int.max_value(), [("a", half, 0), ("b", half - 1, 0)])).entry_count()
    == 2
  expect load(forge_copy(0, Int.max_value(), [("a", half, 0), ("b", half, 0)])) fails :damaged

  expect load(forge_copy(1, 3, [("a", 3, 2), ("a a", 2, 0)])).entry_count() == 2
  expect load(forge_copy(1, 2, [("a", 3, 2), ("a a", 2, 0)])) fails :damaged
  expect load(forge_copy(1, 3, [("a", 3, 1), ("a a", 2, 0)])) fails :damaged
}

test "an entry or evidence beyond the context length is damaged" {
  expect load(forge_copy(1, 2, [("a", 2, 1), ("a a", 1, 0)])).entry_count() == 2
  expect load(forge_copy(0, 2, [("a", 2, each(0, 1)), ("a a", 1, 0)])) fails :damaged
  expect load(forge_copy(0, 2, [("a", 2, 1)])) fails :damaged
}

test "more evidence than the ending has is damaged, with or without a follower" {
  var rows: List<(Str, Int, Int)> = [("b", 3, 2), ("b b", 1, 0), ("a", 2, 2), ("a b", 2, 2)]
  if each(false, true) { rows.push(("a b b", 1, 0)) }
  expect load(forge_copy(2, 9, rows)).entry_count() == rows.size
  rows[0] = ("b", 3, 1)
  expect load(forge_copy(2, 9, rows)) fails :damaged
}

test "a higher count than the ending has is damaged, deep in the trie" {
  var rows: List<(Str, Int, Int)> = [
    ("b", 9, 9),
    ("b b", 2, 0),
    ("a", 9, 9),
    ("a b", 9, 9),
    ("a b b", 2, 0),
  ]
  expect load(forge_copy(2, 99, rows)).entry_count() == 5
  rows[4] = ("a b b", 3, 0)
  expect load(forge_copy(2, 99, rows)) fails :damaged
}

test "evidence that's negative, or more than the context's own count, is damaged" {
  expect load(forge_copy(1, 9, [("a", 2, 2)])).entry_count() == 1
  expect load(forge_copy(1, 9, [("a", 2, each(3, -1, Int.min_value()))])) fails :damaged
  expect load(forge_copy(1, -1, [])) fails :damaged
}

test "an entry whose context has no row is damaged" {
  expect load(forge_copy(2, 9, [("a", 3, 2), ("a a", 2, 1), ("a a a", 1, 0)])).entry_count() == 3
  expect load(forge_copy(2, 9, [("a", 3, 2), ("a a a", 1, 0)])) fails :damaged
  expect load(forge_copy(2, 9, [(each("", "a a"), 2, 1)])) fails :damaged
}

// These bytes must load in every later release.
test "the pruned copy in FORMAT.md" {
  saved = codec.from_hex(
    "43747843010000002100000000000000500100000000000000"
      + "62066364004241610303640142416202006400424162020024527cb7"
  ) else panic("not hex")
  expect load(saved) == of_lines(1, ["a b", "a b", "a c"]).pruned(3)
  expect of_lines(1, ["a b", "a b", "a c"]).pruned(3).to_bytes() == saved
}
