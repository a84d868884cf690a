// Why a pruned copy has just as many nodes as its budget allows. The census says how many nodes are
// in each tier, the cutoff leaves room for the right number, and the copy takes that many.

part of trie

// How many nodes below this one are in the tier. No tree goes deeper than this looks.
spec fn Node.nodes_in(self, tier: Tier, depth: Int) -> Int {
  decreases max_list_size - depth
  claim result >= 0

  if depth >= max_list_size { return 0 }
  @children.entry_list().sum(
    entry => Int(entry.value.is_in_tier(tier, depth + 1)) + entry.value.nodes_in(tier, depth + 1)
  )
}

// How many of them outrank it.
spec fn Node.nodes_above(self, tier: Tier, depth: Int) -> Int {
  decreases max_list_size - depth
  claim result >= 0

  if depth >= max_list_size { return 0 }
  @children.entry_list().sum(
    entry => Int(entry.value.is_above_tier(tier, depth + 1))
      + entry.value.nodes_above(tier, depth + 1)
  )
}

spec fn Node.is_in_tier(self, tier: Tier, depth: Int) -> Bool {
  @ended + @continued == tier.count and depth == tier.size
}

// The same counts, but including this node.
spec fn Node.share_in(self, tier: Tier, depth: Int) -> Int {
  Int(@is_in_tier(tier, depth)) + @nodes_in(tier, depth)
}

spec fn Node.share_above(self, tier: Tier, depth: Int) -> Int {
  Int(@is_above_tier(tier, depth)) + @nodes_above(tier, depth)
}

spec fn Node.child_share_in(self, symbol: Symbol, tier: Tier, depth: Int) -> Int {
  if @children.get(symbol) is some(child) { child.share_in(tier, depth + 1) } else { 0 }
}

spec fn Node.child_share_above(self, symbol: Symbol, tier: Tier, depth: Int) -> Int {
  if @children.get(symbol) is some(child) { child.share_above(tier, depth + 1) } else { 0 }
}

spec fn Node.nodes_down_to(self, tier: Tier) -> Int { @nodes_above(tier, 0) + @nodes_in(tier, 0) }

// A tier's entry in a census after more of its nodes are counted. Map.increment stops at the
// largest Int.
spec fn counted(census: Map<Tier, Int>, tier: Tier, more: Int) -> Int? {
  if more == 0 {
    census.get(tier)
  } else {
    some(min((census.get(tier) else 0) + more, Int.max_value()))
  }
}

// Whether a list has just the tiers that have nodes, highest first.
spec fn lists_the_tiers<Symbol: Key + Owned + Copy>(root: Node<Symbol>, tiers: [Tier]) -> Bool {
  (every tier: Tier { tiers.has(tier) == (root.nodes_in(tier, 0) > 0) })
    and every j in 0..tiers.size {
      every i in 0..j { tier_is_above_tier(tiers[i], tiers[j]) }
    }
}

// Before the first tier comes one that outranks every node, and after the last, one that every node
// outranks.
spec fn tier_before(tiers: [Tier], at: Int) -> Tier {
  if 0 < at <= tiers.size { tiers[at - 1] } else { Tier { count: Int.max_value(), size: 0 } }
}

spec fn tier_at(tiers: [Tier], at: Int) -> Tier {
  if 0 <= at < tiers.size { tiers[at] } else { Tier { count: 0, size: 0 } }
}

// Workaround (no long search): the lemmas below spell out their steps about sums.
proof fn shares_add_up<Symbol: Key + Owned + Copy>(node: Node<Symbol>, tier: Tier, depth: Int) {
  require node.is_shallow(depth)
  claim node.nodes_in(tier, depth)
    == node.children.entry_list().sum(entry => entry.value.share_in(tier, depth + 1))
  claim node.nodes_above(tier, depth)
    == node.children.entry_list().sum(entry => entry.value.share_above(tier, depth + 1))
}

proof fn children_add_up<Symbol: Key + Owned + Copy>(node: Node<Symbol>) {
  claim node.nodes_below() == node.children.entry_list().sum(entry => 1 + entry.value.nodes_below())

  nodes_add_up(node, node.children.size)
}

proof fn every_node_is_above_zero<Symbol: Key + Owned + Copy>(
  node: Node<Symbol>,
  tier: Tier,
  depth: Int,
) {
  require node.is_shallow(depth), tier.count == 0
  decreases max_list_size - depth
  claim node.nodes_above(tier, depth) == node.nodes_below()

  prove every entry in node.children.entry_list() {
    entry.value.share_above(tier, depth + 1) == 1 + entry.value.nodes_below()
  } by {
    every_node_is_above_zero(entry.value, tier, depth + 1)
  }

  // Equal shares make equal sums.
  shares_add_up(node, tier, depth)
  children_add_up(node)
}

proof fn tiers_are_bounded<Symbol: Key + Owned + Copy>(node: Node<Symbol>, depth: Int) {
  require node.is_shallow(depth)
  decreases max_list_size - depth
  claim node.nodes_above(Tier { count: Int.max_value(), size: 0 }, depth) == 0
  claim node.nodes_in(Tier { count: Int.max_value(), size: 0 }, depth) == 0

  prove every entry in node.children.entry_list() {
    entry.value.is_shallow(depth + 1)
      and entry.value.share_above(Tier { count: Int.max_value(), size: 0 }, depth + 1) == 0
      and entry.value.share_in(Tier { count: Int.max_value(), size: 0 }, depth + 1) == 0
  } by {
    tiers_are_bounded(entry.value, depth + 1)
  }
}

proof fn tiers_fit<Symbol: Key + Owned + Copy>(node: Node<Symbol>, tier: Tier, depth: Int) {
  require node.is_shallow(depth)
  decreases max_list_size - depth
  claim node.nodes_above(tier, depth) + node.nodes_in(tier, depth) <= node.nodes_below()
  claim if tier.count <= 0 or tier.size <= 0 { node.nodes_in(tier, depth) == 0 }

  prove every entry in node.children.entry_list() {
    entry.value.is_shallow(depth + 1)
      and entry.value.share_above(tier, depth + 1) + entry.value.share_in(tier, depth + 1)
        <= 1 + entry.value.nodes_below()
      and if tier.count <= 0 or tier.size <= 0 { entry.value.share_in(tier, depth + 1) == 0 }
  } by {
    tiers_fit(entry.value, tier, depth + 1)
  }

  // Each child's shares fit, so their sums do.
  shares_add_up(node, tier, depth)
  children_add_up(node)
}

// If no node is between two tiers, then those above the lower are those in the higher or above it.
proof fn nothing_between<Symbol: Key + Owned + Copy>(
  node: Node<Symbol>,
  high: Tier,
  low: Tier,
  depth: Int,
) {
  require depth >= 0, tier_is_above_tier(high, low)
  require every tier: Tier {
    if tier_is_above_tier(high, tier) and tier_is_above_tier(tier, low) {
      node.nodes_in(tier, depth) == 0
    }
  }

  decreases max_list_size - depth
  claim node.nodes_above(low, depth) == node.nodes_above(high, depth) + node.nodes_in(high, depth)

  if depth < max_list_size {
    prove every entry in node.children.entry_list() {
      entry.value.share_above(low, depth + 1)
        == entry.value.share_above(high, depth + 1) + entry.value.share_in(high, depth + 1)
    } by {
      prove every tier: Tier {
        entry.value.share_in(tier, depth + 1) <= node.nodes_in(tier, depth)
      }

      prove node.nodes_in(
        Tier { count: entry.value.ended + entry.value.continued, size: depth + 1 },
        depth,
      ) > 0
      nothing_between(entry.value, high, low, depth + 1)
    }
  }
}

proof fn next_tier_follows<Symbol: Key + Owned + Copy>(root: Node<Symbol>, tiers: [Tier], at: Int) {
  require root.is_shallow(0), lists_the_tiers(root, tiers), 0 <= at <= tiers.size
  claim root.nodes_above(tier_at(tiers, at), 0) == root.nodes_down_to(tier_before(tiers, at))

  prove every tier: Tier {
    if tier.count <= 0 or tier.size <= 0 { root.nodes_in(tier, 0) == 0 }
  } by {
    tiers_fit(root, tier, 0)
  }

  nothing_between(root, tier_before(tiers, at), tier_at(tiers, at), 0)
}

// A node that doesn't outrank a tier has no descendant in it or above it.
proof fn descendants_rank_lower<Symbol: Key + Owned + Copy>(
  node: Node<Symbol>,
  tier: Tier,
  depth: Int,
) {
  decreases max_list_size - depth
  claim node.is_above_tier(tier, depth)
    or (node.nodes_above(tier, depth) == 0 and node.nodes_in(tier, depth) == 0)

  if depth < max_list_size and not node.is_above_tier(tier, depth) {
    prove every entry in node.children.entry_list() {
      entry.value.share_above(tier, depth + 1) == 0 and entry.value.share_in(tier, depth + 1) == 0
    } by {
      descendants_rank_lower(entry.value, tier, depth + 1)
    }
  }
}

// So the children that reach the tier have all the nodes in it or above it.
proof fn candidates_have_it_all<Symbol: Key + Owned + Copy>(
  node: Node<Symbol>,
  candidates: [Symbol],
  tier: Tier,
  depth: Int,
) {
  require node.is_shallow(depth), candidates.all_distinct(key => key)
  require every key: Symbol { candidates.has(key) == node.child_reaches(key, tier, depth) }
  claim candidates.sum(key => node.child_share_in(key, tier, depth)) == node.nodes_in(tier, depth)
  claim candidates.sum(key => node.child_share_above(key, tier, depth))
    == node.nodes_above(tier, depth)

  prove every key, child in node.children {
    child.is_shallow(depth + 1)
      and (candidates.has(key)
        or (child.share_in(tier, depth + 1) == 0 and child.share_above(tier, depth + 1) == 0))
  } by {
    descendants_rank_lower(child, tier, depth + 1)
  }

  // So summing over the candidates is the same as summing over all the children.
  shares_add_up(node, tier, depth)
  sum_by_children(
    node,
    candidates,
    key => node.child_share_in(key, tier, depth),
    child => child.share_in(tier, depth + 1),
  )
  sum_by_children(
    node,
    candidates,
    key => node.child_share_above(key, tier, depth),
    child => child.share_above(tier, depth + 1),
  )
}

proof fn sum_by_children<Symbol: Key + Owned + Copy>(
  node: Node<Symbol>,
  keys: [Symbol],
  share_for: fn(Symbol) -> Int,
  share: fn(Node<Symbol>) -> Int,
) {
  require keys.all_distinct(key => key)
  require every key in keys {
    node.children.get(key) is some(child) and share_for(key) == share(child)
  }

  require every key, child in node.children { keys.has(key) or share(child) == 0 }
  claim keys.sum(share_for) == node.children.entry_list().sum(entry => share(entry.value))

  sum_by_keys(SpecMap.of(node.children), keys, share_for, share)
}

proof fn sum_by_keys<Symbol: Key + Owned + Copy>(
  children: SpecMap<Symbol, Node<Symbol>>,
  keys: [Symbol],
  share_for: fn(Symbol) -> Int,
  share: fn(Node<Symbol>) -> Int,
) {
  require keys.all_distinct(key => key)
  require every key in keys {
    children.get(key) is some(child) and share_for(key) == share(child)
  }

  require every entry in children.entry_list() { keys.has(entry.key) or share(entry.value) == 0 }
  decreases keys.size
  claim keys.sum(share_for) == children.entry_list().sum(entry => share(entry.value))

  if keys.last() is some(last) {
    sum_by_keys(children.without(last), keys[..keys.size - 1], share_for, share)

    // Workaround (no long search): the last key adds the same share to both sums.
    map_sum_without(children.entry_list(), last, entry => share(entry.value))
  }
}
