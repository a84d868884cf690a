// Copies the commonest part of a trie.
//
// Nodes are kept by count, and among equal counts the shorter prefix comes first. A prefix occurs
// at least as often as any longer one that starts or ends with it, so those are dropped before it
// is. That keeps the copy connected, and never leaves a context with more than its shorter ending.

part of trie

// The nodes that have the same count, and prefixes of the same size.
data Tier { count: Int, size: Int }

fn Tier.outranks(self, other: Tier) -> Bool {
  @count > other.count or (@count == other.count and @size < other.size)
}

// Every node above the tier is kept, and as many of those in it as there's room for.
data Cutoff { tier: Tier, room: Int }

// Returns a copy that has at most `budget` nodes below its root. Those keep their counts, which
// still include the paths that went on to a dropped node. `before` settles ties, so that the copy
// doesn't depend on the order in which paths were added and removed.
pub fn Node.pruned(self, budget: Size, before: fn(Symbol, Symbol) -> Bool) -> Node<Symbol> {
  var cutoff = @cutoff_for(budget)
  @copy_down_to(edit cutoff, 0, before)
}

// The number of nodes below this one.
pub fn Node.descendant_count(self) -> Int {
  var count = @children.size
  for _, child in @children { count += child.descendant_count() }
  count
}

fn Node.cutoff_for(self, budget: Size) -> Cutoff {
  var census = Map<Tier, Int>()
  @count_tiers(edit census, 0)
  var tiers = census.keys(), room: Int = budget
  tiers.sort_with((a, b) => a.outranks(b))
  for tier in tiers {
    if census[tier] > room { return Cutoff { tier, room } }
    room -= census[tier]
  }

  // Everything fits, and every node outranks this tier.
  Cutoff { tier: Tier { count: 0, size: 0 }, room: 0 }
}

// Here and below, `depth` is the size of this node's prefix.
fn Node.count_tiers(self, edit census: Map<Tier, Int>, depth: Int) {
  for _, child in @children {
    census.increment(Tier { count: child.count(), size: depth + 1 })
    child.count_tiers(edit census, depth + 1)
  }
}

fn Node.copy_down_to(
  self,
  edit cutoff: Cutoff,
  depth: Int,
  before: fn(Symbol, Symbol) -> Bool,
) -> Node<Symbol> {
  claim result.ended == @ended and result.continued == @continued

  var candidates = List<Symbol>()
  for symbol, child in @children {
    if not cutoff.tier.outranks(Tier { count: child.count(), size: depth + 1 }) {
      candidates.push(symbol)
    }
  }

  candidates.sort_with(before)
  var children = Map<Symbol, Node<Symbol>>()
  spec var uncopied = SpecMap.of(@children)
  for symbol in candidates {
    invariant every key, kept in children {
      @children.get(key) is some(whole)
        and kept.ended == whole.ended
        and kept.continued == whole.continued
    }

    invariant every key: Symbol {
      identical(uncopied.get(key), if children.has(key) { none } else { @children.get(key) })
    }

    invariant children.values().sum(kept => kept.ended + kept.continued)
        + uncopied.entry_list().sum(entry => entry.value.ended + entry.value.continued)
      <= @continued

    child = @children[symbol]
    if cutoff.tier == (Tier { count: child.count(), size: depth + 1 }) {
      if cutoff.room == 0 { continue }
      cutoff.room -= 1
    }

    spec copied_before = children.values().sum(kept => kept.ended + kept.continued)
    spec uncopied_before =
      uncopied.entry_list().sum(entry => entry.value.ended + entry.value.continued)
    spec moved = if children.has(symbol) { 0 } else { child.ended + child.continued }
    children[symbol] = child.copy_down_to(edit cutoff, depth + 1, before)
    prove children.values().sum(kept => kept.ended + kept.continued) == copied_before + moved
    proof map_sum_without(
      uncopied.entry_list(),
      symbol,
      entry => entry.value.ended + entry.value.continued,
    )
    spec uncopied = uncopied.without(symbol)
    prove uncopied.entry_list().sum(entry => entry.value.ended + entry.value.continued)
      == uncopied_before - moved
  }

  Node { ended: @ended, continued: @continued, children }
}
