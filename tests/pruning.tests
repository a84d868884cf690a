import context_counts { Counts, Pruned }
import ./helpers { answer_of, numbers, of_lines, of_model, of_model_as_numbers, sessions, words }
import ./model { Budget, MaxContext, MinEvidence, Model, Screen, Sequences, all_contexts }

test "a pruned copy keeps the commonest entries, and the evidence of those it drops" {
  small = of_lines(1, ["a b", "a b", "a c"]).pruned(3)
  expect small.count([], "a") == 3 and small.count([], "b") == 2 and small.count([], "c") == 0
  next = small.lookup(words("a"), 3) else panic("no answer")
  expect next.context_size == 1 and next.evidence() == 3
  expect next.followers() == Map.of_pairs([("b", 2)])
}

test "a lookup falls back from a context whose followers were all dropped" {
  expect of_lines(1, ["a b", "a b", "a c"]).pruned(2).lookup(words("a"))?.context_size == 0
}

test "a budget can be 0, or more than there is" {
  counts = of_lines(1, ["a b", "a b", "a c"])
  expect counts.pruned(0).lookup([]) is none
  expect counts.entry_count() == 5 and counts.pruned(each(5, 6, 1 << 56)).entry_count() == 5
}

test "a budget below 0 acts as 0" {
  budget = each(-1, Int.min_value())
  small = each(sessions().pruned(budget), sessions().pruned_by(budget, word => word))
  expect small == sessions().pruned(0) and small.lookup(words("pull test")) is none
}

test "the largest budget keeps every entry" {
  budget = each((1 << 56) + 1, Int.max_value())
  small = each(sessions().pruned(budget), sessions().pruned_by(budget, word => word))
  expect small.entry_count() == 12
}

test "of equal counts, the shorter context is kept, and then the smaller symbols from the oldest" {
  counts = of_lines(1, ["c a", "b d"])
  ranked = [("", "a"), ("", "b"), ("", "c"), ("", "d"), ("b", "d"), ("c", "a")]
  budget = each(0..=6)
  small = counts.pruned(budget)
  for rank, (context, symbol) in ranked {
    expect small.count(words(context), symbol) == Int(rank < budget)
  }
}

test "a removed sequence leaves no trace in which ties are kept" {
  var counts = of_lines(2, ["z y x", "w x y z"])
  counts.remove(words("z y x"))
  budget = each(0..10)
  expect counts.pruned(budget) == of_lines(2, ["w x y z"]).pruned(budget)
}

test "later changes don't reach a pruned copy" {
  var counts = of_lines(1, ["a b"])
  small = counts.pruned(3)
  counts.remove(words("a b"))
  expect small.count(words("a"), "b") == 1 and counts.count(words("a"), "b") == 0
}

test "every budget is filled with the model's first entries, by a key or by the symbols' order" (
  max_context: MaxContext,
  sequences: Sequences,
) {
  model = Model { max_context, sequences }
  (of_screens, of_numbers) = (of_model(model), of_model_as_numbers(model))
  entries = model.ranked_entries()
  expect of_screens.entry_count() == entries.size
  for budget in 0..=entries.size + 1 {
    by_key = of_screens.pruned_by(budget, screen => Int(screen))
    by_order = of_numbers.pruned(budget)
    expect by_key.entry_count() == min(budget, entries.size)
    expect by_order.entry_count() == min(budget, entries.size)
    for rank, entry in entries {
      count = if rank < budget { entry.count } else { 0 }
      expect by_key.count(entry.context, entry.symbol) == count
      expect by_order.count(numbers(entry.context), Int(entry.symbol)) == count
      expect entry.context.is_empty() or count <= by_key.count(entry.context[1..], entry.symbol)
    }
  }
}

test "ties go by the key, even where the symbols have an order of their own" {
  small = of_lines(0, ["aa b ccc"]).pruned_by(1, word => -word.size)
  expect small.count([], "ccc") == 1 and small.entry_count() == 1
}

test "a key settles ties between longer entries too, from their oldest symbols" {
  var counts = Counts<Int>.new(1)
  for sequence in [[1, 2], [1, 3], [2, 1]] { counts.add(sequence) }
  expect_pairs(counts.pruned(4), [(1, 2)])
  expect_pairs(counts.pruned_by(4, symbol => -symbol), [(2, 1)])
  expect_pairs(counts.pruned_by(5, symbol => -symbol), [(2, 1), (1, 3)])
}

// Expects the symbols 1, 2 and 3, and just these pairs of a context and its follower.
fn expect_pairs(small: Pruned<Int>, pairs: [(Int, Int)]) {
  expect [1, 2, 3].map(symbol => small.count([], symbol)) == [3, 2, 1]
  expect pairs.all(((context, symbol)) => small.count([context], symbol) == 1)
  expect small.entry_count() == 3 + pairs.size
}

test "a key that's the same for every symbol still fills the budget with the commonest" (
  max_context: MaxContext,
  sequences: Sequences,
) {
  model = Model { max_context, sequences }
  counts = of_model(model)
  entries = model.ranked_entries()
  for budget in 0..=entries.size {
    small = counts.pruned_by(budget, _ => 0)
    kept = entries.filter(entry => small.count(entry.context, entry.symbol) == entry.count)
    expect small.entry_count() == budget
    expect kept.map(entry => (entry.count, entry.context.size))
      == entries[..budget].map(entry => (entry.count, entry.context.size))
  }
}

test "a pruned lookup uses the longest ending that has evidence and a follower left" (
  max_context: MaxContext,
  sequences: Sequences,
  budget: Budget,
  min_evidence: MinEvidence,
) {
  model = Model { max_context, sequences }
  kept = copy model.ranked_entries().first_items(budget)
  small = of_model(model).pruned_by(budget, screen => Int(screen))
  for history in all_contexts(max_context + 1) {
    expect answer_of(small.lookup(history, min_evidence))
      == model.lookup_in_copy(kept, history, min_evidence)
  }
}
