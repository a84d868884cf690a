// Counts which symbol follows each recent context, for suggesting the next word, command or screen.
//
// This file has the public calls on a trie. Those on a pruned copy are in pruned_copy.stet, and
// those on a lookup's answer are in prediction.stet. promises.stet has the lemmas that an importer
// can cite.

pub module

part pruned_copy, promises, internals, proofs/totals, proofs/depth

import bytes { Anywhere, Bytes }
import ./endings { endings_have_more }
import ./envelope
import ./limits { fits_an_int, max_list_size }
import ./meaning { ending, total_count, total_evidence, total_sequences, total_symbols }
import ./prediction
import ./ranking
import ./saving
import ./trie { Node }
import ./windowing

pub type Prediction<Symbol: Key + Owned + Copy> = prediction.Prediction<Symbol>
pub type Follower<Symbol: Owned> = prediction.Follower<Symbol>
pub type LoadError = envelope.LoadError
pub type UnwritableSymbol = saving.UnwritableSymbol

// Counts what followed every context of up to max_context symbols, in the sequences that it holds.
pub type Counts<Symbol: Key + Owned + Copy> {
  pub readonly max_context: Size,
  // The number of sequences that are held, counting repeats.
  pub readonly sequence_count: Int,
  // How many times each sequence is held. The counts alone can't say whether a sequence was added,
  // since all its pieces may have come from others.
  sequences: Map<List<Symbol>, Int>,
  windows: Node<Symbol>,
}
  claim every _, times in @sequences { times > 0 }
  claim @sequence_count == total_sequences(@sequences)
  // Every number in the trie is determined by the sequences that are held.
  claim @windows.ended + @windows.continued == total_symbols(@sequences)
  claim every path: List<Symbol> {
    @windows.copies_of(path) == windowing.total_copies(@sequences, @max_context, path)
  }
  claim every context: List<Symbol> {
    @windows.going_past(context)
      == if context.size <= @max_context { total_evidence(@sequences, context) } else { 0 }
  }
  claim every context: List<Symbol> {
    every symbol: Symbol {
      @windows.going_on(context, symbol)
        == if context.size <= @max_context { total_count(@sequences, context, symbol) } else { 0 }
    }
  }

// Two are equal if they have the same max_context and hold the same sequences, in any order.
Counts is Equal

// The sequence to remove was never added, or has already been removed as often as it was added.
pub data NotAdded {}

NotAdded is Shown {
  fn text(self) -> Text {
    "can't remove a sequence that wasn't added, or was already removed"
  }
}

// The number of sequences or of symbols wouldn't fit in an Int. Only merges can get near that, as
// when two tries are merged into each other again and again.
pub data Overflow {}

Overflow is Shown {
  fn text(self) -> Text { "the counts would be too large for an Int" }
}

// Making a trie, and changing what it holds.

pub fn Counts.new(max_context: Size) -> Counts<Symbol> {
  claim never panics
  claim result.max_context == max_context
  claim every sequence: List<Symbol> { result.times_held(sequence) == 0 }

  Counts { max_context, sequence_count: 0, sequences: Map(), windows: Node.new() }
}

// Counts each symbol of a sequence as a follower of the contexts that end just before it.
pub fn Counts.add(edit self, sequence: [Symbol]) fails Overflow {
  claim never panics except ["deep recursion"]
  claim terminates
  claim fails == (old self).would_overflow(1, sequence.size)
  claim if succeeds { holds_more(old self, self, sequence, 1) } else { identical(self, old self) }

  if not @has_room(1, sequence.size) { fail Overflow {} }
  @add_times(sequence, 1)
}

// Undoes one add of this sequence. If it isn't held, this fails and changes nothing.
pub fn Counts.remove(edit self, sequence: [Symbol]) fails NotAdded {
  claim never panics except ["deep recursion"]
  claim terminates
  claim fails == ((old self).times_held(sequence) == 0)
  claim if succeeds { holds_more(old self, self, sequence, -1) } else { identical(self, old self) }

  edit held = @sequences.get(sequence) else fail NotAdded {}
  held -= 1
  if held == 0 { @sequences.swap_remove(sequence) }
  @sequence_count -= 1
  windowing.remove(edit @windows, sequence, @max_context)
}

// Adds every sequence that the other trie holds, so each can be removed from this one later.
// They're counted up to this trie's max_context, whatever the other's is. A failure changes
// nothing.
pub fn Counts.merge(edit self, other: Counts<Symbol>) fails Overflow {
  claim never panics except ["deep recursion"]
  claim terminates
  claim fails == (old self).would_overflow(other.sequence_count, total_symbols(other.sequences))
  claim if fails { identical(self, old self) }
  claim @max_context == old @max_context
  claim if succeeds {
    every sequence: List<Symbol> {
      @times_held(sequence) == (old self).times_held(sequence) + other.times_held(sequence)
    }
  }

  if not @has_room(other.sequence_count, other.symbol_count()) { fail Overflow {} }
  @add_all(other.sequences)
}

// Asking what it holds, and what comes next.

// How many times this whole sequence has been added and not removed.
pub fn Counts.times_held(self, sequence: [Symbol]) -> Int {
  claim never panics

  @sequences.get(sequence) else 0
}

// Each different sequence that's held, with how many times. Their order means nothing. It's a copy,
// so they can be removed while looping over it.
pub fn Counts.held_sequences(self) -> Map<List<Symbol>, Int> {
  claim never panics
  claim every sequence: List<Symbol> {
    result.get(sequence)
      == if @times_held(sequence) > 0 { some(@times_held(sequence)) } else { none }
  }

  @sequences
}

// The number of symbols in all the sequences that are held, counting repeats.
pub fn Counts.symbol_count(self) -> Int {
  claim never panics
  claim result == total_symbols(@sequences)

  @windows.count()
}

// The number of entries, where an entry is one symbol's count after one context. It visits them
// all.
pub fn Counts.entry_count(self) -> Int {
  claim never panics except ["deep recursion", Node.descendant_count]
  claim terminates
  claim result == @windows.nodes_below()

  @windows.descendant_count()
}

// How often the symbol came right after exactly this context, with no falling back. It's 0 for a
// context that's longer than max_context.
pub fn Counts.count(self, context: [Symbol], symbol: Symbol) -> Int {
  claim never panics except ["deep recursion"]
  claim terminates
  claim result
    == if context.size <= @max_context { total_count(@sequences, context, symbol) } else { 0 }

  @windows.count_after(context, symbol)
}

// Finds the longest ending of the history that something has followed at least min_evidence times.
// The history is oldest first, and its shortest ending is the empty one, which every symbol
// follows. Returns none if even that has too little evidence. An ending with no followers is never
// used.
pub fn Counts.lookup(self, history: [Symbol], min_evidence: Int = 1) -> Prediction<Symbol>? {
  claim never panics except ["deep recursion"]
  claim terminates

  // The answer is about an ending that has enough evidence.
  claim if result is some(next) {
    next.context_size <= min(@max_context, history.size)
      and next.evidence() == total_evidence(@sequences, ending(history, next.context_size))
      and next.evidence() >= max(min_evidence, 1)
      and every symbol: Symbol {
        next.count(symbol) == @count(ending(history, next.context_size), symbol)
      }
  }

  // If any ending has enough, then there's an answer, and its ending is at least as long.
  claim every size in 0..min(@max_context, history.size) + 1 {
    if total_evidence(@sequences, ending(history, size)) >= max(min_evidence, 1) {
      result is some(next) and next.context_size >= size
    }
  }

  prove every size in 0..min(@max_context, history.size) + 1 {
    if total_evidence(@sequences, ending(history, size)) > 0 {
      @windows.has_follower(ending(history, size))
    }
  } by {
    meaning.evidence_has_a_follower(@sequences, ending(history, size))
  }

  proof endings.endings_have_more_in_a_trie(@windows, @sequences, @max_context)
  prediction.lookup(@windows, @max_context, history, min_evidence)
}

// Making a pruned copy.

// Returns a read-only copy of the max_entries entries with the highest counts. Among equal counts
// it prefers the shorter context, and then the smaller symbols, compared from the oldest. A budget
// below 0 acts as 0.
pub fn Counts.pruned<Symbol: Key + Owned + Copy + Ordered>(
  self,
  max_entries: Int,
) -> Pruned<Symbol> {
  claim never panics except ["deep recursion"]
  claim terminates
  claim result.is_copy_of(self)
  claim trie.keeps_the_commonest(@windows, result.windows)

  // Workaround (no entry_count in a claim): nodes_below is the number of entries.
  claim result.windows.nodes_below() == min(max(max_entries, 0), @windows.nodes_below())
  claim trie.keeps_the_first_ties(@windows, result.windows, (a, b) => a < b)

  @pruned_with(max_entries, (a, b) => a < b)
}

// The same for symbols that have no order, such as a variant's cases. Ties go to the smaller keys,
// so give each symbol a different one, or the copy may depend on the order of past changes.
pub fn Counts.pruned_by<Symbol: Key + Owned + Copy, K: Ordered>(
  self,
  max_entries: Int,
  key: fn(Symbol) -> K,
) -> Pruned<Symbol> {
  claim never panics except ["deep recursion"]
  claim terminates
  claim result.is_copy_of(self)
  claim trie.keeps_the_commonest(@windows, result.windows)

  // Workaround (no entry_count in a claim): nodes_below is the number of entries.
  claim result.windows.nodes_below() == min(max(max_entries, 0), @windows.nodes_below())
  claim trie.keeps_the_first_ties(@windows, result.windows, (a, b) => key(a) < key(b))

  @pruned_with(max_entries, (a, b) => key(a) < key(b))
}

// Returns a read-only copy of the entries that reach the minimum count for their context's length.
// The first minimum is for the empty context, and the last also serves for all longer ones. An
// empty list keeps everything. The entry for "a b c" is also dropped if that for "a b" or "b c" is,
// which only matters where a minimum is lower than an earlier one.
pub fn Counts.pruned_to_minimums(self, minimums: [Int]) -> Pruned<Symbol> {
  claim never panics except ["deep recursion"]
  claim terminates
  claim result.is_copy_of(self)
  claim trie.keeps_what_stays(@windows, result.windows, minimums)

  // No entry below its minimum is kept, and if the minimums never fall, all the others are.
  claim every context: List<Symbol> {
    every symbol: Symbol {
      if @windows.going_on(context, symbol) < trie.minimum_for(minimums, context.size) {
        result.windows.going_on(context, symbol) == 0
      } else if trie.never_falls(minimums) {
        result.windows.going_on(context, symbol) == @windows.going_on(context, symbol)
      }
    }
  }

  proof endings.endings_have_more_in_a_trie(@windows, @sequences, @max_context)
  proof trie.rising_minimums_suffice(@windows, minimums)
  windows = @windows.pruned_to_minimums(minimums)
  proof endings.endings_have_more_at_minimums(@windows, windows, minimums)
  Pruned { max_context: @max_context, windows }
}

// Saving and loading.

// Returns bytes that `Counts.from_bytes` loads. Equal tries give identical ones.
pub fn Counts.to_bytes<Symbol: Key + Owned + Copy + Bytes<Anywhere>>(self) -> List<u8>
    fails UnwritableSymbol {
  claim never panics
  claim terminates
  claim if succeeds { envelope.is_intact(result) }
  claim if succeeds and bytes.is_lossless<List<Symbol>>() { @is_saved_as(result) }

  saving.trie_bytes(@max_context, @sequences)
}

// Loads a trie that was saved with a context length of at most max_context, and keeps that length.
// Give a limit if you don't trust the bytes, since counting long contexts is costly.
pub fn Counts.from_bytes<Symbol: Key + Owned + Copy + Bytes<Anywhere>>(
  saved: [u8],
  max_context: Size = Size.largest(),
) -> Counts<Symbol> fails LoadError {
  claim never panics except ["deep recursion"]
  claim terminates
  claim if not envelope.is_intact(saved) { fails :damaged }
  claim if succeeds { result.max_context <= max_context }
  claim every original: Counts<Symbol> {
    if original.is_saved_as(saved) and original.max_context <= max_context {
      succeeds and result == original
    }
  }

  (saved_context, body) = saving.read<Symbol>(saved, max_context)
  :trie(sequences) = body else fail :wrong_kind
  var counts = Counts<Symbol>.new(saved_context)
  counts.add_all(sequences)
  prove every original: Counts<Symbol> {
    if original.max_context == saved_context and sequences == original.sequences {
      counts == original
    }
  } by {
    equal_if_they_hold_the_same(counts, original)
  }

  counts
}
