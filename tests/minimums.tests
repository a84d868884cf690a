import context_counts { Counts, Pruned }
import ./helpers { answer_of, of_lines, of_model, sessions, words }
import ./model { Answer, MaxContext, Model, Screen, Sequences, all_contexts }

fn expect_answer(
  small: Pruned<Text>,
  history: Str,
  context_size: Int,
  followers: [(Str, Int)],
  evidence: Int,
) {
  next = small.lookup(words(history)) else panic("no answer")
  expect next.context_size == context_size and next.evidence() == evidence
  expect next.followers() == Map.of(followers, ((word, count)) => (Text(word), count))
}

test "a word that was seen once can stay while a phrase that was seen once goes" {
  small = sessions().pruned_to_minimums([1, 2])
  expect small.entry_count() == 7 and small.max_context == 2
  expect_answer(small, "pull test", 1, [("commit", 2)], 3)
  expect_answer(
    small,
    "edit",
    0,
    [("test", 3), ("commit", 2), ("pull", 2), ("deploy", 1), ("edit", 1)],
    9,
  )
}

test "each context length has its own minimum" {
  small = sessions().pruned_to_minimums([1, 1, 2])
  expect small.entry_count() == 9
  expect_answer(small, "pull test", 1, [("commit", 2), ("deploy", 1)], 3)
}

test "a rare entry may stay while a commoner one of another length goes" {
  small = sessions().pruned_to_minimums([1, 3])
  expect small.entry_count() == 5 and small != sessions().pruned(5)
  expect small.count([], "deploy") == 1 and small.count(words("test"), "commit") == 0
  older = each("", "edit", "pull", "test", "commit", "deploy")
  newer = each("", "edit", "pull", "test", "commit", "deploy")
  expect small.lookup(words("{older} {newer}"))?.context_size == 0
}

test "the last minimum serves for longer contexts, and those past the context length are ignored" {
  minimums: List<Int> = if each(false, true) { [2] } else { [2, 2, 2, 9] }
  small = sessions().pruned_to_minimums(minimums)
  expect small == sessions().pruned(5) and small.to_bytes() == sessions().pruned(5).to_bytes()
}

test "a minimum above every count leaves no entries" {
  small = sessions().pruned_to_minimums([each(4, Int.max_value())])
  expect small.entry_count() == 0
  expect small.lookup(words(each("", "test", "pull test")), each(0, 1)) is none
}

test "an empty list, or minimums of 1 or less, keep everything" {
  lists: List<List<Int>> = [[], [1], [-3, 0], [1, Int.min_value()]]
  for minimums in lists {
    small = sessions().pruned_to_minimums(minimums)
    expect small.entry_count() == 12 and small == sessions().pruned(12)
    expect Counts<Text>.new(each(0, 2, 1 << 56)).pruned_to_minimums(minimums).entry_count() == 0
  }
}

test "a copy has what's held when it's made, and later changes don't reach it" {
  var counts = sessions()
  counts.add(words("pull test deploy"))
  small = counts.pruned_to_minimums([1, 2])
  expect small.entry_count() == 9
  expect_answer(small, "pull test", 2, [("deploy", 2)], 3)
  expect Pruned<Text>.from_bytes(small.to_bytes()) == small

  counts.remove(words("pull test deploy"))
  expect small.entry_count() == 9 and counts == sessions()
  expect counts.pruned_to_minimums([1, 2]).to_bytes()
    == sessions().pruned_to_minimums([1, 2]).to_bytes()
}

test "symbols need no order or key" {
  var counts = Counts<Screen>.new(1)
  counts.add([:home, :search, :cart])
  counts.add([:home, :search, :home])
  small = counts.pruned_to_minimums([1, 2])
  expect small.entry_count() == 4
  expect answer_of(small.lookup([:home]))
    == Answer { context_size: 1, evidence: 2, followers: Map.of_pairs([(Screen.search, 2)]) }
  expect answer_of(small.lookup([:search])) == Answer {
    context_size: 0,
    evidence: 6,
    followers: Map.of_pairs([(Screen.home, 3), (:search, 2), (:cart, 1)]),
  }
}

test "where the minimums fall, an entry goes with its ending or its context, and others stay" {
  var counts = sessions()
  counts.add(words("test test"))
  small = counts.pruned_to_minimums([3, 1])
  expect small.count([], "commit") == 0 and small.count(words("test"), "commit") == 0
  expect small.count([], "pull") == 0 and small.count(words("pull"), "test") == 0
  expect small.count(words("test"), "test") == 1 and small.entry_count() == 2
  expect Pruned<Text>.from_bytes(small.to_bytes()) == small
}

test "an entry goes with a rare symbol, wherever that is in it" {
  line = each("x a a a", "a x a a", "a a x a", "a a a x")
  small = of_lines(3, [line, "a a a a"]).pruned_to_minimums([2, 1])
  expect small.entry_count() == 4 and small.count(words("a a a"), "a") == 1
}

type Minimum = Int where -1 <= it <= 6
type Minimums = List<Minimum> where it.size <= 5

fn ints(minimums: Minimums) -> List<Int> { minimums.map(minimum => Int(minimum)) }

test "minimums that never fall keep just the entries that reach them" (
  max_context: MaxContext,
  sequences: Sequences,
  drawn: Minimums,
) {
  model = Model { max_context, sequences }
  minimums = ints(drawn).sorted()
  small = of_model(model).pruned_to_minimums(minimums)
  entries = model.entries_reaching(minimums)
  expect small.entry_count() == entries.size
  expect entries.all(entry => small.count(entry.context, entry.symbol) == entry.count)
}

test "any minimums give the model's entries and answers, in a copy that loads as equal" (
  max_context: MaxContext,
  sequences: Sequences,
  drawn: Minimums,
) {
  model = Model { max_context, sequences }
  small = of_model(model).pruned_to_minimums(ints(drawn))
  entries = model.entries_kept(ints(drawn))
  expect small.entry_count() == entries.size and small.max_context == max_context
  expect entries.all(entry => small.count(entry.context, entry.symbol) == entry.count)
  expect Pruned<Screen>.from_bytes(small.to_bytes()) == small

  min_evidence = each(1, 3)
  for history in all_contexts(max_context + 1) {
    expect answer_of(small.lookup(history, min_evidence))
      == model.lookup_in_copy(entries, history, min_evidence)
  }
}

test "removed sequences leave no trace in a copy that's pruned to minimums" (
  max_context: MaxContext,
  removed: Sequences,
  kept: Sequences,
  drawn: Minimums,
) {
  var counts = of_model(Model { max_context, sequences: removed + kept.reversed() })
  for sequence in removed { counts.remove(sequence) }
  small = counts.pruned_to_minimums(ints(drawn))
  fresh = of_model(Model { max_context, sequences: kept }).pruned_to_minimums(ints(drawn))
  expect small == fresh and small.to_bytes() == fresh.to_bytes()
}
