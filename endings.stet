// The rule that a context never has more than its endings do, which is rule 4 in NOTES.md, and why
// it holds of a trie and of each kind of copy. Only claims use this, and it's never compiled.
//
// A lookup's binary search rests on it, and so do both ways of pruning. It's a claim on Pruned, so
// whatever makes a copy has to prove it.

import ./limits { max_list_size }
import ./meaning { total_count, total_evidence }
import ./trie { Node }

// Whether a context's endings have its followers at least as often, and at least as much evidence.
pub spec fn endings_have_more<Symbol: Key + Owned + Copy>(windows: Node<Symbol>) -> Bool {
  opaque
  every context: List<Symbol> {
    every dropped in 0..context.size + 1 {
      every symbol: Symbol {
        if windows.going_on(context, symbol) > 0 {
          windows.going_on(context, symbol) <= windows.going_on(context[dropped..], symbol)
            and windows.going_past(context) <= windows.going_past(context[dropped..])
        }
      }
    }
  }
}

// The rule, for one entry and one of its endings.
pub proof fn an_ending_has_more<Symbol: Key + Owned + Copy>(
  windows: Node<Symbol>,
  context: List<Symbol>,
  dropped: Int,
  symbol: Symbol,
) {
  require endings_have_more(windows), 0 <= dropped <= context.size <= max_list_size
  claim if windows.going_on(context, symbol) > 0 {
    windows.going_on(context, symbol) <= windows.going_on(context[dropped..], symbol)
      and windows.going_past(context) <= windows.going_past(context[dropped..])
  }
}

// A trie's numbers are totals over the sequences that it holds, and an ending occurs in those
// wherever its context does.
pub proof fn endings_have_more_in_a_trie<Symbol: Key + Owned + Copy>(
  windows: Node<Symbol>,
  held: Map<List<Symbol>, Int>,
  max_context: Int,
) {
  require every _, times in held { times > 0 }
  require every context: List<Symbol> {
    windows.going_past(context)
      == if context.size <= max_context { total_evidence(held, context) } else { 0 }
  }

  require every context: List<Symbol> {
    every symbol: Symbol {
      windows.going_on(context, symbol)
        == if context.size <= max_context { total_count(held, context, symbol) } else { 0 }
    }
  }

  claim endings_have_more(windows)

  prove every context: List<Symbol> {
    every dropped in 0..context.size + 1 {
      every symbol: Symbol {
        if windows.going_on(context, symbol) > 0 {
          windows.going_on(context, symbol) <= windows.going_on(context[dropped..], symbol)
            and windows.going_past(context) <= windows.going_past(context[dropped..])
        }
      }
    }
  } by {
    meaning.ending_totals_more(held, context, dropped, symbol)
    meaning.ending_has_more_evidence(held, context, dropped)
  }
}

// Pruning to a budget keeps the rule, since an ending's entry outranks the longer one's.
pub proof fn endings_have_more_within_a_budget<Symbol: Key + Owned + Copy>(
  whole: Node<Symbol>,
  kept: Node<Symbol>,
) {
  require endings_have_more(whole)
  require trie.keeps_true_counts(whole, kept), trie.keeps_the_commonest(whole, kept)
  claim endings_have_more(kept)
}

// Pruning to minimums keeps an entry's endings, and their numbers are the trie's.
pub proof fn endings_have_more_at_minimums<Symbol: Key + Owned + Copy>(
  whole: Node<Symbol>,
  kept: Node<Symbol>,
  minimums: [Int],
) {
  require endings_have_more(whole)
  require trie.keeps_true_counts(whole, kept), trie.keeps_what_stays(whole, kept, minimums)
  claim endings_have_more(kept)

  prove every context: List<Symbol> {
    every dropped in 0..context.size + 1 {
      every symbol: Symbol {
        if kept.going_on(context, symbol) > 0 {
          kept.going_on(context, symbol) <= kept.going_on(context[dropped..], symbol)
            and kept.going_past(context) <= kept.going_past(context[dropped..])
        }
      }
    }
  } by {
    trie.endings_stay(whole, minimums, context, dropped, symbol)

    // The ending had more in the trie, and both kept their numbers.
    an_ending_has_more(whole, context, dropped, symbol)
  }
}

// Loading only compares each context with the ending that's one shorter, which is enough.
pub proof fn endings_have_more_once_checked<Symbol: Key + Owned + Copy>(root: Node<Symbol>) {
  require every _, child in root.children { trie.has_no_more(child, root) }
  claim endings_have_more(root)

  prove every context: List<Symbol> {
    every dropped in 0..context.size + 1 {
      every symbol: Symbol {
        root.going_on(context, symbol) <= root.going_on(context[dropped..], symbol)
          and root.going_past(context) <= root.going_past(context[dropped..])
      }
    }
  } by {
    each_ending_has_more(root, context, dropped, symbol)
  }
}

proof fn each_ending_has_more<Symbol: Key + Owned + Copy>(
  root: Node<Symbol>,
  context: List<Symbol>,
  dropped: Int,
  symbol: Symbol,
) {
  require every _, child in root.children { trie.has_no_more(child, root) }
  require 0 <= dropped <= context.size <= max_list_size
  decreases dropped
  claim root.going_on(context, symbol) <= root.going_on(context[dropped..], symbol)
  claim root.going_past(context) <= root.going_past(context[dropped..])

  if dropped > 0 {
    each_ending_has_more(root, context[1..], dropped - 1, symbol)
  }
}
