// The private helpers and definitions behind the public calls.

part of context_counts

fn Counts.add_all(edit self, more: Map<List<Symbol>, Int>) {
  proved require every _, times in more { times > 0 }
  proved require not @would_overflow(total_sequences(more), total_symbols(more))
  claim @max_context == old @max_context
  claim every key: List<Symbol> {
    @times_held(key) == (old self).times_held(key) + (more.get(key) else 0)
  }

  for sequence, times in more {
    // What's held and what's still to come add up to the totals that were found to fit.
    invariant @sequence_count + _rest.entry_list().sum(entry => entry.value)
      == old @sequence_count + total_sequences(more)
    invariant total_symbols(@sequences)
        + _rest.entry_list().sum(entry => entry.value * entry.key.size)
      == total_symbols(old @sequences) + total_symbols(more)
    invariant @max_context == old @max_context
    invariant every key: List<Symbol> {
      @times_held(key) + (_rest.get(key) else 0)
        == (old self).times_held(key) + (more.get(key) else 0)
    }

    // Workaround (no long search): this says why the sequence fits.
    prove every entry in more.entry_list() { entry.value > 0 and entry.value * entry.key.size >= 0 }
    prove @sequence_count + times <= old @sequence_count + total_sequences(more)
    prove total_symbols(@sequences) + times * sequence.size
      <= total_symbols(old @sequences) + total_symbols(more)
    @add_times(sequence, times)
  }
}

// No count is larger than both of these totals, so if they fit, they all do.
fn Counts.has_room(self, more_sequences: Int, more_symbols: Int) -> Bool {
  @sequence_count.checked_add(more_sequences) is not none
    and @symbol_count().checked_add(more_symbols) is not none
}

fn Counts.add_times(edit self, sequence: [Symbol], times: Int) {
  proved require times > 0, not @would_overflow(times, times * sequence.size)
  claim @sequence_count == old @sequence_count + times
  claim total_symbols(@sequences) == total_symbols(old @sequences) + times * sequence.size
  claim holds_more(old self, self, sequence, times)

  @sequence_count += times
  @sequences.get_or_insert(sequence, 0) += times
  proof totals_grow(old @sequences, @sequences, @max_context, sequence, times)
  windowing.add(edit @windows, sequence, @max_context, times)
}

fn Counts.pruned_with(
  self,
  max_entries: Int,
  before: fn(Symbol, Symbol) -> Bool,
) -> Pruned<Symbol> {
  // Workaround (no entry_count in a claim): nodes_below is the number of entries.
  claim result.windows.nodes_below() == min(max(max_entries, 0), @windows.nodes_below())
  claim result.is_copy_of(self)
  claim trie.keeps_the_commonest(@windows, result.windows)
  claim if ranking.is_an_order(before) {
    trie.keeps_the_first_ties(@windows, result.windows, before)
  }

  proof windows_are_shallow(self)
  proof endings.endings_have_more_in_a_trie(@windows, @sequences, @max_context)
  windows = @windows.pruned(max_entries, before)
  proof endings.endings_have_more_within_a_budget(@windows, windows)
  Pruned { max_context: @max_context, windows }
}

// The claims of this module are written in terms of these definitions, which are never compiled.

// Whether the only change is that one sequence is held `change` more times.
spec fn holds_more<Symbol: Key + Owned + Copy>(
  before: Counts<Symbol>,
  after: Counts<Symbol>,
  sequence: [Symbol],
  change: Int,
) -> Bool {
  after.max_context == before.max_context and every other: List<Symbol> {
    after.times_held(other)
      == before.times_held(other) + (if other == sequence { change } else { 0 })
  }
}

spec fn Counts.would_overflow(self, more_sequences: Int, more_symbols: Int) -> Bool {
  not fits_an_int(max(@sequence_count + more_sequences, total_symbols(@sequences) + more_symbols))
}

spec fn Counts.is_saved_as<Symbol: Key + Owned + Copy + Bytes<Anywhere>>(
  self,
  saved: [u8],
) -> Bool {
  saving.spells_trie(saved, @max_context, @sequences)
}

spec fn Pruned.is_copy_of(self, counts: Counts<Symbol>) -> Bool {
  @max_context == counts.max_context and trie.keeps_true_counts(counts.windows, @windows)
}
