// What the counts mean, in the spec's own terms. Only claims use this, and it's never compiled.

// The last `size` symbols of a history.
pub spec fn ending<Symbol: Key + Owned + Copy>(history: [Symbol], size: Int) -> [Symbol] {
  history[(history.size - size).clamp(0, history.size)..]
}

// Whether the context is at this position of the sequence, and a symbol comes after it.
pub spec fn is_continued_at<Symbol: Key + Owned + Copy>(
  sequence: [Symbol],
  context: [Symbol],
  at: Int,
) -> Bool {
  0 <= at and at + context.size < sequence.size and sequence[at..at + context.size] == context
}

// How often anything follows the context, where it starts before `end`.
pub spec fn times_continued<Symbol: Key + Owned + Copy>(
  sequence: [Symbol],
  context: [Symbol],
  end: Int,
) -> Int {
  claim result >= 0

  if end <= 0 { return 0 }
  times_continued(sequence, context, end - 1) + Int(is_continued_at(sequence, context, end - 1))
}

// How often the symbol follows the context, where it starts before `end`.
pub spec fn times_followed<Symbol: Key + Owned + Copy>(
  sequence: [Symbol],
  context: [Symbol],
  symbol: Symbol,
  end: Int,
) -> Int {
  claim result >= 0

  if end <= 0 { return 0 }
  times_followed(sequence, context, symbol, end - 1) + Int(
    is_continued_at(sequence, context, end - 1) and sequence[end - 1 + context.size] == symbol
  )
}

// The same totals over many sequences, where `held` says how many times each is there.
pub spec fn total_evidence<Symbol: Key + Owned + Copy>(
  held: Map<List<Symbol>, Int>,
  context: [Symbol],
) -> Int {
  held.entry_list().sum(entry => entry.value * times_continued(entry.key, context, entry.key.size))
}

pub spec fn total_count<Symbol: Key + Owned + Copy>(
  held: Map<List<Symbol>, Int>,
  context: [Symbol],
  symbol: Symbol,
) -> Int {
  held.entry_list()
    .sum(entry => entry.value * times_followed(entry.key, context, symbol, entry.key.size))
}

// Workaround (no code in a requirement): this can't be `held.values().sum()`.
pub spec fn total_sequences<Symbol: Key + Owned + Copy>(held: Map<List<Symbol>, Int>) -> Int {
  held.entry_list().sum(entry => entry.value)
}

pub spec fn total_symbols<Symbol: Key + Owned + Copy>(held: Map<List<Symbol>, Int>) -> Int {
  held.entry_list().sum(entry => entry.value * entry.key.size)
}

// Wherever a symbol follows a context, it also follows that context's ending.
proof fn ending_is_followed_too<Symbol: Key + Owned + Copy>(
  sequence: [Symbol],
  context: [Symbol],
  dropped: Int,
  symbol: Symbol,
  end: Int,
) {
  require 0 <= dropped <= context.size
  decreases end
  claim times_followed(sequence, context, symbol, end)
    <= times_followed(sequence, context[dropped..], symbol, min(end + dropped, sequence.size))

  if end > 0 {
    ending_is_followed_too(sequence, context, dropped, symbol, end - 1)
  }
}

pub proof fn ending_totals_more<Symbol: Key + Owned + Copy>(
  held: Map<List<Symbol>, Int>,
  context: [Symbol],
  dropped: Int,
  symbol: Symbol,
) {
  require 0 <= dropped <= context.size, every _, times in held { times > 0 }
  claim 0 <= total_count(held, context, symbol) <= total_count(held, context[dropped..], symbol)

  prove every entry in held.entry_list() {
    0
      <= entry.value * times_followed(entry.key, context, symbol, entry.key.size)
      <= entry.value * times_followed(entry.key, context[dropped..], symbol, entry.key.size)
  } by {
    ending_is_followed_too(entry.key, context, dropped, symbol, entry.key.size)
  }
}

// The same goes for a context's evidence.
proof fn ending_is_continued_too<Symbol: Key + Owned + Copy>(
  sequence: [Symbol],
  context: [Symbol],
  dropped: Int,
  end: Int,
) {
  require 0 <= dropped <= context.size
  decreases end
  claim times_continued(sequence, context, end)
    <= times_continued(sequence, context[dropped..], min(end + dropped, sequence.size))

  if end > 0 { ending_is_continued_too(sequence, context, dropped, end - 1) }
}

pub proof fn ending_has_more_evidence<Symbol: Key + Owned + Copy>(
  held: Map<List<Symbol>, Int>,
  context: [Symbol],
  dropped: Int,
) {
  require 0 <= dropped <= context.size, every _, times in held { times > 0 }
  claim total_evidence(held, context) <= total_evidence(held, context[dropped..])

  prove every entry in held.entry_list() {
    entry.value * times_continued(entry.key, context, entry.key.size)
      <= entry.value * times_continued(entry.key, context[dropped..], entry.key.size)
  } by {
    ending_is_continued_too(entry.key, context, dropped, entry.key.size)
  }
}

proof fn continued_is_followed<Symbol: Key + Owned + Copy>(
  sequence: [Symbol],
  context: [Symbol],
  end: Int,
) {
  require times_continued(sequence, context, end) > 0
  decreases end
  claim any symbol: Symbol { times_followed(sequence, context, symbol, end) > 0 }

  if is_continued_at(sequence, context, end - 1) {
    prove times_followed(sequence, context, sequence[end - 1 + context.size], end) > 0
  } else {
    continued_is_followed(sequence, context, end - 1)
  }
}

// A context that has any evidence has a follower.
pub proof fn evidence_has_a_follower<Symbol: Key + Owned + Copy>(
  held: Map<List<Symbol>, Int>,
  context: [Symbol],
) {
  require every _, times in held { times > 0 }
  require total_evidence(held, context) > 0
  claim any symbol: Symbol { total_count(held, context, symbol) > 0 }

  if held.entry_list().first_where(entry => times_continued(entry.key, context, entry.key.size) > 0)
      is some(found) {
    continued_is_followed(found.key, context, found.key.size)
  }
}
