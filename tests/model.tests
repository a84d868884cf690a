// A slow and obvious version of the package, written from the spec. It calls none of the real code.

import bytes { Bytes }

// With only three symbols, generated sequences often overlap. A variant has no order, so this also
// shows that a symbol doesn't need one.
pub type Screen = home | search | cart
pub type Sequence = List<Screen> where it.size <= 8
pub type Sequences = List<Sequence> where it.size <= 8
pub type MaxContext = Int where 0 <= it <= 3
pub type MinEvidence = Int where 0 <= it <= 6
pub type Budget = Int where 0 <= it <= 30

pub Screen is Bytes

pub data Model { max_context: Int, sequences: List<Sequence> = [] }

pub fn Model.count(self, context: [Screen], symbol: Screen) -> Int {
  if context.size > @max_context { return 0 }
  var count = 0
  for sequence in @sequences {
    for at in context.size..sequence.size {
      if sequence[at] == symbol and sequence[at - context.size..at] == context { count += 1 }
    }
  }

  count
}

pub fn Model.held_sequences(self) -> Map<List<Screen>, Int> {
  var held = Map<List<Screen>, Int>()
  for sequence in @sequences {
    held[sequence] = @sequences.count(other => other == sequence)
  }

  held
}

pub data Answer { context_size: Int, evidence: Int, followers: Map<Screen, Int> }

pub fn Model.lookup(self, history: [Screen], min_evidence: Int) -> Answer? {
  for start in 0..=history.size {
    context = history[start..]
    followers = Map
      .of(Screen.all, screen => (screen, @count(context, screen)))
      .filter((_, count) => count > 0)
    evidence = followers.values().sum()
    if evidence >= min_evidence and not followers.is_empty() {
      return Answer { context_size: context.size, evidence, followers }
    }
  }

  none
}

pub data Entry { context: List<Screen>, symbol: Screen, count: Int }

// Every count that isn't 0, in the order that pruning should keep them.
pub fn Model.ranked_entries(self) -> List<Entry> {
  all_contexts(@max_context)
    .flat_map(context => Screen.all.map(symbol => Entry {
      context,
      symbol,
      count: @count(context, symbol),
    }))
    .filter(entry => entry.count > 0)
    .sorted_by(
      entry => (
        -entry.count,
        entry.context.size,
        (entry.context + [entry.symbol]).map(screen => Int(screen)),
      )
    )
}

// The entries that reach the minimum for their context's length.
pub fn Model.entries_reaching(self, minimums: [Int]) -> List<Entry> {
  @ranked_entries().filter(
    entry => minimums.is_empty()
      or entry.count >= minimums[min(entry.context.size, minimums.size - 1)]
  )
}

// Those of them that a copy can have. It needs each entry's ending, and the entry that spells its
// context.
pub fn Model.entries_kept(self, minimums: [Int]) -> List<Entry> {
  var kept = List<Entry>(), spelled: List<List<Screen>> = [[]]
  for entry in @entries_reaching(minimums).sorted_by(entry => entry.context.size) {
    symbols = entry.context + [entry.symbol]
    if spelled.has(entry.context) and spelled.has(copy symbols[1..]) {
      kept.push(entry)
      spelled.push(symbols)
    }
  }

  kept
}

// What a copy that kept just these entries answers. Its evidence includes the dropped ones.
pub fn Model.lookup_in_copy(self, kept: [Entry], history: [Screen], min_evidence: Int) -> Answer? {
  for start in 0..=history.size {
    context = history[start..]
    followers =
      Map.of(kept.filter(entry => entry.context == context), entry => (entry.symbol, entry.count))
    evidence = Screen.all.sum(screen => @count(context, screen))
    if evidence >= min_evidence and not followers.is_empty() {
      return Answer { context_size: context.size, evidence, followers }
    }
  }

  none
}

// Every list of up to max_size screens, shortest first.
pub fn all_contexts(max_size: Int) -> List<List<Screen>> {
  var contexts: List<List<Screen>> = [[]], at = 0
  while contexts[at].size < max_size {
    for screen in Screen.all { contexts.push(contexts[at] + [screen]) }
    at += 1
  }

  contexts
}
