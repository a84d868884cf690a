// Prunes a trie to a budget, by copying its commonest part.
//
// Nodes are kept by count, and among equal counts the shorter prefix comes first. A prefix occurs
// at least as often as any longer one that starts or ends with it, so those are dropped before it
// is. That keeps the copy connected, and never leaves a context with more than its shorter ending.

part of trie

// The nodes that have the same count, and prefixes of the same size.
data Tier { count: Int, size: Int }

fn Tier.outranks(self, other: Tier) -> Bool {
  @count > other.count or (@count == other.count and @size < other.size)
}

// Every node above the tier is kept, and as many of those in it as there's room for.
data Cutoff { tier: Tier, room: Int }

// Returns a copy that has at most `budget` nodes below its root. Those keep their counts, which
// still include the paths that went on to a dropped node. `before` settles ties, so that the copy
// doesn't depend on the order in which paths were added and removed.
// Workaround (not pub): it has a `proved require`.
internal fn Node.pruned(self, budget: Int, before: fn(Symbol, Symbol) -> Bool) -> Node<Symbol> {
  proved require @is_shallow(0)
  claim result.nodes_below() == min(max(budget, 0), @nodes_below())
  claim keeps_true_counts(self, result)
  claim keeps_the_commonest(self, result)

  // Workaround (no code in a requirement): every trie's windows meet the second condition.
  // Workaround (no key in a step): the lemma is cited here, and not in the body.
  claim if is_an_order(before) and endings_have_more(self) {
    keeps_the_first_ties(self, result, before)
  } by {
    ranks_settle_ties(self, result, before)
  }

  var cutoff = @cutoff_for(max(budget, 0))

  // A symbol is at least as common alone as in any entry, so these are all that can be in a tie.
  ranking = Ranking.of(@symbols_down_to(cutoff.tier, 0), before)
  @copy_down_to(edit cutoff, 0, ranking)
}

fn Node.cutoff_for(self, budget: Int) -> Cutoff {
  proved require @is_shallow(0), budget >= 0
  claim result.room >= 0
  claim @nodes_above(result.tier, 0) + min(result.room, @nodes_in(result.tier, 0))
    == min(budget, @nodes_below())

  var census = Map<Tier, Int>()
  @count_tiers(edit census, 0)
  var tiers = census.keys(), room = budget
  tiers.sort_with((a, b) => a.outranks(b))
  proof {
    tiers_are_bounded(self, 0)
    every_node_is_above_zero(self, Tier { count: 0, size: 0 }, 0)
    prove lists_the_tiers(self, tiers)
  }

  for at, tier in tiers {
    invariant room >= 0 and room == budget - @nodes_down_to(tier_before(tiers, at))

    proof {
      next_tier_follows(self, tiers, at)
      tiers_fit(self, tier, 0)
    }

    if census[tier] >= room { return Cutoff { tier, room } }
    room -= census[tier]
  }

  proof next_tier_follows(self, tiers, tiers.size)

  // Everything fits, and every node outranks this tier.
  Cutoff { tier: Tier { count: 0, size: 0 }, room: 0 }
}

// Here and below, `depth` is the size of this node's prefix.
fn Node.count_tiers(self, edit census: Map<Tier, Int>, depth: Int) {
  proved require @is_shallow(depth)
  decreases max_list_size - depth
  claim never panics except ["deep recursion"]
  claim terminates
  claim every tier: Tier {
    census.get(tier) == counted(old census, tier, @nodes_in(tier, depth))
  }

  for _, child in @children {
    invariant every tier: Tier {
      census.get(tier) == counted(
        old census,
        tier,
        @nodes_in(tier, depth)
          - _rest.entry_list().sum(entry => entry.value.share_in(tier, depth + 1)),
      )
        and @nodes_in(tier, depth)
          >= _rest.entry_list().sum(entry => entry.value.share_in(tier, depth + 1))
    }

    census.increment(Tier { count: child.count(), size: depth + 1 })
    child.count_tiers(edit census, depth + 1)
  }
}

fn Node.copy_down_to(
  self,
  edit cutoff: Cutoff,
  depth: Int,
  ranking: Ranking<Symbol>,
) -> Node<Symbol> {
  proved require @is_shallow(depth), cutoff.room >= 0
  decreases max_list_size - depth
  claim never panics except ["deep recursion"]
  claim terminates
  claim cutoff.room == max(old cutoff.room - @nodes_in(cutoff.tier, depth), 0)
  claim result.nodes_below() == @nodes_above(cutoff.tier, depth) + old cutoff.room - cutoff.room
  claim result.ended == @ended and result.continued == @continued
  claim cutoff.tier == old cutoff.tier
  claim is_cut_at(self, result, cutoff.tier, depth)
  claim cutoff.room == 0 or has_all_ties(self, result, cutoff.tier, depth)
  claim old cutoff.room > 0 or has_no_ties(self, result, cutoff.tier, depth)
  claim has_first_ties(self, result, cutoff.tier, depth, ranking)

  var candidates = @symbols_down_to(cutoff.tier, depth)
  candidates.sort_by(symbol => ranking.rank(symbol))
  var children = Map<Symbol, Node<Symbol>>()
  proof candidates_have_it_all(self, candidates, cutoff.tier, depth)
  spec cut = Cut { whole: self, candidates, tier: cutoff.tier, depth, first_room: cutoff.room }
  proof no_ties_yet(cut, children, ranking)
  for at, symbol in candidates {
    invariant cutoff.tier == old cutoff.tier
    invariant every key, kept in children { @is_cut_child(key, kept, cutoff.tier, depth) }
    invariant every key in candidates[..at] {
      children.has(key) or not @child_is_above_tier(key, cutoff.tier, depth)
    }

    // Room has been used for each node of the tier that was copied, and for no other.
    invariant every key, _ in children { candidates[..at].has(key) }
    invariant cutoff.room >= 0
    invariant cutoff.room == max(
      old cutoff.room - candidates[..at].sum(key => @child_share_in(key, old cutoff.tier, depth)),
      0,
    )
    invariant children.entry_list().sum(entry => 1 + entry.value.nodes_below())
      == candidates[..at].sum(key => @child_share_above(key, old cutoff.tier, depth))
        + old cutoff.room
        - cutoff.room

    // And it has gone to the first ties.
    invariant cut.ties_so_far(children, at, cutoff.room, ranking)

    spec (earlier, room) = (children, cutoff.room)
    child = @children[symbol]
    prove not children.has(symbol)
    prove child.is_shallow(depth + 1)
    proof descendants_rank_lower(child, cutoff.tier, depth + 1)
    if cutoff.tier == (Tier { count: child.count(), size: depth + 1 }) {
      if cutoff.room == 0 {
        proof skipping_keeps_ties(cut, children, at, ranking)
        continue
      }

      cutoff.room -= 1
    }

    children[symbol] = child.copy_down_to(edit cutoff, depth + 1, ranking)
    proof copying_keeps_ties(cut, earlier, children, at, room, cutoff.room, ranking)
  }

  proof kept_children_fit(self, children)
  pruned = Node { ended: @ended, continued: @continued, children }
  proof nodes_add_up(pruned, pruned.children.size)
  proof cut_children_make_a_cut(self, pruned, cutoff.tier, depth)
  proof children_settle_ties(cut, pruned, cutoff.room, ranking)
  pruned
}

// The symbols of the children that are in the tier or above it.
fn Node.symbols_down_to(self, tier: Tier, depth: Int) -> List<Symbol> {
  proved require @is_shallow(depth)
  claim result.all_distinct(key => key)
  claim every key: Symbol { result.has(key) == @child_reaches(key, tier, depth) }

  var symbols = List<Symbol>()
  for symbol, child in @children {
    if not tier.outranks(Tier { count: child.count(), size: depth + 1 }) { symbols.push(symbol) }
  }

  symbols
}

// The claims above are written in terms of these definitions, which are never compiled.

// The order of tiers: by count, and only among equal counts by size. It's stated apart from
// Tier.outranks so that the claims check that too.
spec fn is_commoner_or_shorter(count: Int, size: Int, other_count: Int, other_size: Int) -> Bool {
  count > other_count or (count == other_count and size < other_size)
}

// The same order for two tiers, for a node and a tier, and for one of its children and a tier.
spec fn tier_is_above_tier(a: Tier, b: Tier) -> Bool {
  is_commoner_or_shorter(a.count, a.size, b.count, b.size)
}

spec fn Node.is_above_tier(self, tier: Tier, depth: Int) -> Bool {
  is_commoner_or_shorter(@ended + @continued, depth, tier.count, tier.size)
}

spec fn Node.child_is_above_tier(self, symbol: Symbol, tier: Tier, depth: Int) -> Bool {
  @children.get(symbol) is some(child)
    and is_commoner_or_shorter(child.ended + child.continued, depth + 1, tier.count, tier.size)
}

// Whether a copy that has an entry also has all those that outrank it.
pub spec fn keeps_the_commonest<Symbol: Key + Owned + Copy>(
  whole: Node<Symbol>,
  kept: Node<Symbol>,
) -> Bool {
  every prefix: List<Symbol> {
    every symbol: Symbol {
      if kept.going_on(prefix, symbol) > 0 {
        every other: List<Symbol> {
          every follower: Symbol {
            if is_commoner_or_shorter(
              whole.going_on(other, follower),
              other.size,
              whole.going_on(prefix, symbol),
              prefix.size,
            ) {
              kept.going_on(other, follower) == whole.going_on(other, follower)
            }
          }
        }
      }
    }
  }
}

// Whether one entry's symbols come before another's, at the oldest place where they differ.
spec fn comes_first<Symbol: Key + Owned + Copy>(
  prefix: [Symbol],
  symbol: Symbol,
  other: [Symbol],
  follower: Symbol,
  before: fn(Symbol, Symbol) -> Bool,
) -> Bool {
  decreases prefix.size

  a = prefix.first() else symbol
  b = other.first() else follower
  if a != b { return before(a, b) }
  prefix.size > 0
    and other.size > 0
    and comes_first(prefix[1..], symbol, other[1..], follower, before)
}

// Whether a copy that has an entry also has those of the same count and size that come before it.
pub spec fn keeps_the_first_ties<Symbol: Key + Owned + Copy>(
  whole: Node<Symbol>,
  kept: Node<Symbol>,
  before: fn(Symbol, Symbol) -> Bool,
) -> Bool {
  every prefix: List<Symbol> {
    every symbol: Symbol {
      every other: List<Symbol> {
        every follower: Symbol {
          if kept.going_on(prefix, symbol) > 0
              and other.size == prefix.size
              and whole.going_on(other, follower) == whole.going_on(prefix, symbol)
              and comes_first(other, follower, prefix, symbol, before) {
            kept.going_on(other, follower) > 0
          }
        }
      }
    }
  }
}
