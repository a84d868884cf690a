// Lemmas about the totals over the sequences that a trie holds.

part of context_counts

spec fn is_held_more<Symbol: Key + Owned + Copy>(
  before: Map<List<Symbol>, Int>,
  after: Map<List<Symbol>, Int>,
  sequence: List<Symbol>,
  times: Int,
) -> Bool {
  after.get(sequence) is some(held)
    and held == (before.get(sequence) else 0) + times
    and identical(after.entry_list(), map_with_entry(before.entry_list(), sequence, held))
}

// Holding a sequence more times adds that many of its shares to a total.
proof fn total_grows<Symbol: Key + Owned + Copy>(
  before: Map<List<Symbol>, Int>,
  after: Map<List<Symbol>, Int>,
  sequence: List<Symbol>,
  times: Int,
  share: fn([Symbol]) -> Int,
) {
  require is_held_more(before, after, sequence, times)
  claim after.entry_list().sum(entry => entry.value * share(entry.key))
    == before.entry_list().sum(entry => entry.value * share(entry.key)) + times * share(sequence)

  held = after.get(sequence) else 0
  map_sum_with(before.entry_list(), sequence, held, entry => entry.value * share(entry.key))
  prove held * share(sequence)
    == (before.get(sequence) else 0) * share(sequence) + times * share(sequence)
}

// The same for each of a trie's totals.
// Workaround (no long search): the prover can find these by itself, but only slowly.
proof fn totals_grow<Symbol: Key + Owned + Copy>(
  before: Map<List<Symbol>, Int>,
  after: Map<List<Symbol>, Int>,
  max_context: Int,
  sequence: List<Symbol>,
  times: Int,
) {
  require is_held_more(before, after, sequence, times)
  claim total_symbols(after) == total_symbols(before) + times * sequence.size

  claim every path: List<Symbol> {
    windowing.total_copies(after, max_context, path)
      == windowing.total_copies(before, max_context, path)
        + times * windowing.copies(sequence, max_context, path, sequence.size)
  } by {
    total_grows(
      before,
      after,
      sequence,
      times,
      held => windowing.copies(held, max_context, path, held.size),
    )
  }

  claim every context: List<Symbol> {
    total_evidence(after, context)
      == total_evidence(before, context)
        + times * meaning.times_continued(sequence, context, sequence.size)
  } by {
    total_grows(
      before,
      after,
      sequence,
      times,
      held => meaning.times_continued(held, context, held.size),
    )
  }

  claim every context: List<Symbol> {
    every symbol: Symbol {
      total_count(after, context, symbol)
        == total_count(before, context, symbol)
          + times * meaning.times_followed(sequence, context, symbol, sequence.size)
    }
  } by {
    total_grows(
      before,
      after,
      sequence,
      times,
      held => meaning.times_followed(held, context, symbol, held.size),
    )
  }
}
