// Lemmas about the totals over the sequences that a trie holds.

part of context_counts

spec fn is_held_more<Symbol: Key + Owned + Copy>(
  before: Map<List<Symbol>, Int>,
  after: Map<List<Symbol>, Int>,
  sequence: List<Symbol>,
  times: Int,
) -> Bool {
  after.get(sequence) is some(held)
    and held == (before.get(sequence) else 0) + times
    and identical(after.entry_list(), map_with_entry(before.entry_list(), sequence, held))
}

// Holding a sequence more times adds that many of its shares to a total.
proof fn total_grows<Symbol: Key + Owned + Copy>(
  before: Map<List<Symbol>, Int>,
  after: Map<List<Symbol>, Int>,
  sequence: List<Symbol>,
  times: Int,
  share: fn([Symbol]) -> Int,
) {
  require is_held_more(before, after, sequence, times)
  claim after.entry_list().sum(entry => entry.value * share(entry.key))
    == before.entry_list().sum(entry => entry.value * share(entry.key)) + times * share(sequence)

  held = after.get(sequence) else 0
  map_sum_with(before.entry_list(), sequence, held, entry => entry.value * share(entry.key))
  prove held * share(sequence)
    == (before.get(sequence) else 0) * share(sequence) + times * share(sequence)
}

// The same for each of a trie's totals.
// Workaround (no long search): the prover can find these by itself, but only slowly.
proof fn totals_grow<Symbol: Key + Owned + Copy>(
  before: Map<List<Symbol>, Int>,
  after: Map<List<Symbol>, Int>,
  max_context: Int,
  sequence: List<Symbol>,
  times: Int,
) {
  require is_held_more(before, after, sequence, times)
  claim total_symbols(after) == total_symbols(before) + times * sequence.size

  claim every path: List<Symbol> {
    windowing.total_copies(after, max_context, path)
      == windowing.total_copies(before, max_context, path)
        + times * windowing.copies(sequence, max_context, path, sequence.size)
  } by {
    total_grows(
      before,
      after,
      sequence,
      times,
      held => windowing.copies(held, max_context, path, held.size),
    )
  }

  claim every context: List<Symbol> {
    total_evidence(after, context)
      == total_evidence(before, context)
        + times * meaning.times_continued(sequence, context, sequence.size)
  } by {
    total_grows(
      before,
      after,
      sequence,
      times,
      held => meaning.times_continued(held, context, held.size),
    )
  }

  claim every context: List<Symbol> {
    every symbol: Symbol {
      total_count(after, context, symbol)
        == total_count(before, context, symbol)
          + times * meaning.times_followed(sequence, context, symbol, sequence.size)
    }
  } by {
    total_grows(
      before,
      after,
      sequence,
      times,
      held => meaning.times_followed(held, context, symbol, held.size),
    )
  }
}

// No prefix in a trie is longer than the sequence that it came from.
proof fn windows_are_shallow<Symbol: Key + Owned + Copy>(counts: Counts<Symbol>) {
  claim counts.windows.is_shallow(0)

  prove every context: List<Symbol> {
    if context.size == max_list_size { total_evidence(counts.sequences, context) == 0 }
  } by {
    prove every entry in counts.sequences.entry_list() {
      meaning.times_continued(entry.key, context, entry.key.size) == 0
    }
  }

  trie.ends_in_time(counts.windows, 0)
}

// What a lookup's binary search relies on.
proof fn endings_have_more_in_a_trie<Symbol: Key + Owned + Copy>(counts: Counts<Symbol>) {
  claim prediction.endings_have_more(counts.windows)

  prove every context: List<Symbol> {
    every dropped in 0..context.size + 1 {
      every symbol: Symbol {
        counts.windows.going_on(context, symbol)
            <= counts.windows.going_on(context[dropped..], symbol)
          and counts.windows.going_past(context) <= counts.windows.going_past(context[dropped..])
      }
    }
  } by {
    meaning.ending_totals_more(counts.sequences, context, dropped, symbol)
    meaning.ending_has_more_evidence(counts.sequences, context, dropped)
  }
}

// Why pruning need only rank the symbols that are common enough by themselves.
proof fn symbols_have_more_alone<Symbol: Key + Owned + Copy>(counts: Counts<Symbol>) {
  claim counts.windows.has_more_alone()

  prove every context: List<Symbol> {
    every symbol: Symbol {
      counts.windows.going_on(context, symbol) <= counts.windows.going_on([], symbol)
    }
  } by {
    meaning.ending_totals_more(counts.sequences, context, context.size, symbol)
  }
}

// Pruning keeps that true, since an ending's entry outranks the longer one's.
proof fn endings_have_more_in_a_copy<Symbol: Key + Owned + Copy>(
  whole: Node<Symbol>,
  kept: Node<Symbol>,
) {
  require prediction.endings_have_more(whole)
  require trie.keeps_true_counts(whole, kept), trie.keeps_the_commonest(whole, kept)
  claim prediction.endings_have_more(kept)
}

// If the minimums never fall, an entry that reaches its own has all the others that it needs.
proof fn rising_minimums_suffice<Symbol: Key + Owned + Copy>(
  counts: Counts<Symbol>,
  minimums: [Int],
  context: List<Symbol>,
  symbol: Symbol,
) {
  require context.size <= max_list_size
  decreases context.size
  claim if trie.never_falls(minimums)
      and counts.windows.going_on(context, symbol) >= trie.minimum_for(minimums, context.size) {
    counts.windows.stays(minimums, context, symbol)
  }

  if context.last() is some(last) {
    trie.parent_has_more(counts.windows, context, symbol)
    meaning.ending_totals_more(counts.sequences, context, 1, symbol)
    rising_minimums_suffice(counts, minimums, context[1..], symbol)
    rising_minimums_suffice(counts, minimums, context[..context.size - 1], last)
  }
}

proof fn only_falls_need_endings_in_a_trie<Symbol: Key + Owned + Copy>(
  counts: Counts<Symbol>,
  minimums: [Int],
) {
  claim counts.windows.only_falls_need_endings(minimums)

  prove every context: List<Symbol> {
    every symbol: Symbol {
      if trie.never_falls(minimums)
          and counts.windows.going_on(context, symbol) >= trie.minimum_for(minimums, context.size) {
        counts.windows.stays(minimums, context, symbol)
      }
    }
  } by {
    rising_minimums_suffice(counts, minimums, context, symbol)
  }
}

// Pruning to minimums keeps an entry's endings, and their numbers are the trie's.
proof fn endings_have_more_at_minimums<Symbol: Key + Owned + Copy>(
  counts: Counts<Symbol>,
  kept: Node<Symbol>,
  minimums: [Int],
) {
  require trie.keeps_true_counts(counts.windows, kept)
  require trie.keeps_what_stays(counts.windows, kept, minimums)
  claim prediction.endings_have_more(kept)

  prove every context: List<Symbol> {
    every dropped in 0..context.size + 1 {
      every symbol: Symbol {
        if kept.going_on(context, symbol) > 0 {
          kept.going_on(context, symbol) <= kept.going_on(context[dropped..], symbol)
            and kept.going_past(context) <= kept.going_past(context[dropped..])
        }
      }
    }
  } by {
    trie.endings_stay(counts.windows, minimums, context, dropped, symbol)
    meaning.ending_totals_more(counts.sequences, context, dropped, symbol)
    meaning.ending_has_more_evidence(counts.sequences, context, dropped)
  }
}

// Loading only compares each context with the ending that's one shorter, which is enough.
proof fn endings_have_more_once_checked<Symbol: Key + Owned + Copy>(root: Node<Symbol>) {
  require every _, child in root.children { trie.has_no_more(child, root) }
  claim prediction.endings_have_more(root)

  prove every context: List<Symbol> {
    every dropped in 0..context.size + 1 {
      every symbol: Symbol {
        root.going_on(context, symbol) <= root.going_on(context[dropped..], symbol)
          and root.going_past(context) <= root.going_past(context[dropped..])
      }
    }
  } by {
    each_ending_has_more(root, context, dropped, symbol)
  }
}

proof fn each_ending_has_more<Symbol: Key + Owned + Copy>(
  root: Node<Symbol>,
  context: List<Symbol>,
  dropped: Int,
  symbol: Symbol,
) {
  require every _, child in root.children { trie.has_no_more(child, root) }
  require 0 <= dropped <= context.size <= max_list_size
  decreases dropped
  claim root.going_on(context, symbol) <= root.going_on(context[dropped..], symbol)
  claim root.going_past(context) <= root.going_past(context[dropped..])

  if dropped > 0 {
    each_ending_has_more(root, context[1..], dropped - 1, symbol)
  }
}
