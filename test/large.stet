// Runs every call on a million words, whose frequencies fall off as they do in real text.

import context_counts { Counts, Pruned }
import random
import ./support/checks { check }

const sentence_count = 50_000
const sentence_size = 20
const vocabulary = 100_000.0
const max_context = 3
const budget = 100_000

fn sentences() -> List<List<Text>> {
  var rng = random.new(1)
  List.filled_by(sentence_count, _ => {
    List.filled_by(sentence_size, _ => "w{vocabulary.pow(rng.float()).floor()}")
  })
}

fn trained(corpus: [List<Text>]) -> Counts<Text> {
  var counts = Counts<Text>.new(max_context)
  for sentence in corpus { counts.add(sentence) }
  counts
}

fn lap(edit start: MonotonicTime, what: Str) {
  now = Clock.monotonic()
  Console.print("{what}: {(now - start).ms()} ms")
  start = now
}

fn save_and_load(counts: Counts<Text>, small: Pruned<Text>) {
  var start = Clock.monotonic()
  saved = counts.to_bytes()
  lap(edit start, "save the trie in {saved.size} bytes")
  loaded = Counts<Text>.from_bytes(saved)
  lap(edit start, "load the trie")

  saved_copy = small.to_bytes()
  lap(edit start, "save the copy in {saved_copy.size} bytes")
  loaded_copy = Pruned<Text>.from_bytes(saved_copy)
  lap(edit start, "load the copy")

  check(loaded == counts and loaded_copy == small, "both load as they were")
}

fn prune_to_minimums(counts: Counts<Text>, minimums: [Int]) {
  var start = Clock.monotonic()
  size = counts.pruned_to_minimums(minimums).entry_count()
  lap(edit start, "prune to minimums {minimums}, keeping {size} entries")
  check(counts.pruned(size).entry_count() == size, "the budget is filled")
  lap(edit start, "prune to a budget of as many")
}

fn main() {
  corpus = sentences()
  var start = Clock.monotonic()
  var counts = trained(corpus)
  lap(edit start, "add {counts.symbol_count()} words, making {counts.entry_count()} entries")

  for sentence in corpus {
    for at, word in sentence {
      next = counts.lookup(sentence[..at]) else panic("no answer")
      check(next.context_size == min(at, max_context), "the longest context is used")
      check(next.count(word) > 0, "a word follows its own history")
    }
  }

  lap(edit start, "look up every word's history")

  everything = counts.lookup([]) else panic("no answer")
  for _ in 0..100 {
    check(everything.best(5)[0].symbol == "w1", "the commonest word is first")
  }

  lap(edit start, "rank all {everything.followers().size} different words 100 times")

  small = counts.pruned(budget)
  check(small.entry_count() == budget, "the budget is filled")
  lap(edit start, "prune to {budget} entries")

  every_word = counts.pruned_to_minimums([1, 5]).lookup([])?.followers()
  check(every_word == everything.followers(), "a first minimum of 1 keeps every word")
  prune_to_minimums(counts, [1, 5])
  prune_to_minimums(counts, [2, 1])
  prune_to_minimums(counts, [])

  save_and_load(counts, small)
  start = Clock.monotonic()

  half = sentence_count / 2
  for sentence in corpus[..half] { counts.remove(sentence) }
  lap(edit start, "remove the first half")

  var rebuilt = trained(corpus[half..])
  check(counts == rebuilt, "removal leaves the second half")
  lap(edit start, "rebuild the second half and compare")

  rebuilt.merge(counts)
  lap(edit start, "merge the two")
  check(rebuilt.count([], "w1") == 2 * counts.count([], "w1"), "a merge adds the counts")

  for sentence in corpus[half..] { counts.remove(sentence) }
  check(counts == Counts<Text>.new(max_context), "nothing is left")
}
