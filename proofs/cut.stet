// Why a pruned copy has every entry that's above the cutoff's tier, and none that's below it.

part of trie

// Whether a copy has every count that's above the tier, none that's below it, and no false ones.
spec fn is_cut_at<Symbol: Key + Owned + Copy>(
  whole: Node<Symbol>,
  kept: Node<Symbol>,
  tier: Tier,
  depth: Int,
) -> Bool {
  every prefix: List<Symbol> {
    every symbol: Symbol {
      if kept.going_on(prefix, symbol) > 0 {
        kept.going_on(prefix, symbol) == whole.going_on(prefix, symbol)
          and kept.going_past(prefix) == whole.going_past(prefix)
          and not is_commoner_or_shorter(
            tier.count,
            tier.size,
            whole.going_on(prefix, symbol),
            depth + prefix.size + 1,
          )
      } else {
        whole.going_on(prefix, symbol) == 0
          or not is_commoner_or_shorter(
            whole.going_on(prefix, symbol),
            depth + prefix.size + 1,
            tier.count,
            tier.size,
          )
      }
    }
  }
}

// Whether the symbol has a child that's in the tier or above it.
spec fn Node.child_reaches(self, symbol: Symbol, tier: Tier, depth: Int) -> Bool {
  @children.get(symbol) is some(child)
    and not is_commoner_or_shorter(tier.count, tier.size, child.ended + child.continued, depth + 1)
}

// Whether `kept` is a right copy of the child for this symbol, and that child isn't below the tier.
spec fn Node.is_cut_child(
  self,
  symbol: Symbol,
  kept: Node<Symbol>,
  tier: Tier,
  depth: Int,
) -> Bool {
  @child_reaches(symbol, tier, depth)
    and @children.get(symbol) is some(child)
    and kept.ended == child.ended
    and kept.continued == child.continued
    and is_cut_at(child, kept, tier, depth + 1)
}

// A node is rightly cut if the children that it kept are, and it kept all those above the tier.
proof fn cut_children_make_a_cut<Symbol: Key + Owned + Copy>(
  whole: Node<Symbol>,
  kept: Node<Symbol>,
  tier: Tier,
  depth: Int,
) {
  require kept.continued == whole.continued
  require every key, child in kept.children { whole.is_cut_child(key, child, tier, depth) }
  require every key: Symbol {
    kept.children.has(key) or not whole.child_is_above_tier(key, tier, depth)
  }

  claim is_cut_at(whole, kept, tier, depth)
}
