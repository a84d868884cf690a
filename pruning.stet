// What every pruned copy has in common, whether budget.stet or minimums.stet makes it. Each of its
// nodes has some of the original's children, and keeps the original's own numbers.

part of trie

// Whether each count in a copy is true, and so is its context's evidence.
pub spec fn keeps_true_counts<Symbol: Key + Owned + Copy>(
  whole: Node<Symbol>,
  kept: Node<Symbol>,
) -> Bool {
  every prefix: List<Symbol> {
    every symbol: Symbol {
      if kept.going_on(prefix, symbol) > 0 {
        kept.going_on(prefix, symbol) == whole.going_on(prefix, symbol)
          and kept.going_past(prefix) == whole.going_past(prefix)
      }
    }
  }
}

// Some of a node's children don't count for more than all of them, so a copy is a valid Node.
proof fn kept_children_fit<Symbol: Key + Owned + Copy>(
  whole: Node<Symbol>,
  kept: Map<Symbol, Node<Symbol>>,
) {
  require every key, copied in kept {
    whole.children.get(key) is some(child)
      and child.ended + child.continued == copied.ended + copied.continued
  }

  claim kept.values().sum(child => child.ended + child.continued) <= whole.continued

  some_children_count_less(SpecMap.of(whole.children), kept.entry_list())

  // A sum over the kept values is the same as one over their entries.
  prove kept.values().sum(child => child.ended + child.continued)
    == kept.entry_list().sum(entry => entry.value.ended + entry.value.continued)

  // So is the one in the original's own claim.
  prove whole.children.values().sum(child => child.ended + child.continued)
    == whole.children.entry_list().sum(entry => entry.value.ended + entry.value.continued)
}

proof fn some_children_count_less<Symbol: Key + Owned + Copy>(
  whole: SpecMap<Symbol, Node<Symbol>>,
  kept: [MapEntry<Symbol, Node<Symbol>>],
) {
  require every j in 0..kept.size {
    every i in 0..j { kept[i].key != kept[j].key }
  }

  require every entry in kept {
    whole.get(entry.key) is some(child)
      and child.ended + child.continued == entry.value.ended + entry.value.continued
  }

  require every entry in whole.entry_list() { entry.value.ended + entry.value.continued >= 0 }
  decreases kept.size
  claim kept.sum(entry => entry.value.ended + entry.value.continued)
    <= whole.entry_list().sum(entry => entry.value.ended + entry.value.continued)

  if kept.last() is some(last) {
    some_children_count_less(whole.without(last.key), kept[..kept.size - 1])
  }
}
