// Why pruning keeps the first of the entries in the cutoff's tier, which are called ties here. The
// children are copied in order, and the room only shrinks. So if a child gets any tie, there was
// still room after each earlier one, and those got all of theirs.

part of trie

spec fn Node.is_tie(self, prefix: [Symbol], symbol: Symbol, tier: Tier, depth: Int) -> Bool {
  @going_on(prefix, symbol) == tier.count
    and tier.count > 0
    and depth + prefix.size + 1 == tier.size
}

spec fn has_all_ties<Symbol: Key + Owned + Copy>(
  whole: Node<Symbol>,
  kept: Node<Symbol>,
  tier: Tier,
  depth: Int,
) -> Bool {
  opaque
  every prefix: List<Symbol> {
    every symbol: Symbol {
      if whole.is_tie(prefix, symbol, tier, depth) { kept.going_on(prefix, symbol) > 0 }
    }
  }
}

spec fn has_no_ties<Symbol: Key + Owned + Copy>(
  whole: Node<Symbol>,
  kept: Node<Symbol>,
  tier: Tier,
  depth: Int,
) -> Bool {
  opaque
  every prefix: List<Symbol> {
    every symbol: Symbol {
      if whole.is_tie(prefix, symbol, tier, depth) { kept.going_on(prefix, symbol) == 0 }
    }
  }
}

spec fn has_first_ties<Symbol: Key + Owned + Copy>(
  whole: Node<Symbol>,
  kept: Node<Symbol>,
  tier: Tier,
  depth: Int,
  before: fn(Symbol, Symbol) -> Bool,
) -> Bool {
  opaque
  not is_an_order(before) or every prefix: List<Symbol> {
    every symbol: Symbol {
      every other: List<Symbol> {
        every follower: Symbol {
          if whole.is_tie(prefix, symbol, tier, depth)
              and whole.is_tie(other, follower, tier, depth)
              and kept.going_on(prefix, symbol) > 0
              and comes_first(other, follower, prefix, symbol, before) {
            kept.going_on(other, follower) > 0
          }
        }
      }
    }
  }
}

// Whether a child was copied with all its ties.
spec fn Node.gave_all(
  self,
  copied: Map<Symbol, Node<Symbol>>,
  key: Symbol,
  tier: Tier,
  depth: Int,
) -> Bool {
  @children.get(key) is some(child)
    and copied.get(key) is some(kept)
    and has_all_ties(child, kept, tier, depth + 1)
}

// Whether a child was left out, or else neither is a tie nor was copied with any.
spec fn Node.gave_none(
  self,
  copied: Map<Symbol, Node<Symbol>>,
  key: Symbol,
  tier: Tier,
  depth: Int,
) -> Bool {
  kept = copied.get(key) else return true
  @children.get(key) is some(child)
    and not child.is_in(tier, depth + 1)
    and has_no_ties(child, kept, tier, depth + 1)
}

// What's true of the ties once the candidates before `at` are done.
spec fn Node.ties_so_far(
  self,
  copied: Map<Symbol, Node<Symbol>>,
  candidates: [Symbol],
  at: Int,
  tier: Tier,
  depth: Int,
  first_room: Int,
  room: Int,
  before: fn(Symbol, Symbol) -> Bool,
) -> Bool {
  opaque
  0 <= at <= candidates.size
    and 0 <= room <= first_room
    and (every key, kept in copied {
      @children.get(key) is some(child) and has_first_ties(child, kept, tier, depth + 1, before)
    })
    and (every i in at..candidates.size { not copied.has(candidates[i]) })
    and (every i in 0..at { room == 0 or @gave_all(copied, candidates[i], tier, depth) })
    and (every i in 0..at {
      first_room > 0 or @gave_none(copied, candidates[i], tier, depth)
    })
    and every j in 0..at {
      every i in 0..j {
        @gave_none(copied, candidates[j], tier, depth)
          or @gave_all(copied, candidates[i], tier, depth)
      }
    }
}

proof fn no_ties_yet<Symbol: Key + Owned + Copy>(
  whole: Node<Symbol>,
  copied: Map<Symbol, Node<Symbol>>,
  candidates: [Symbol],
  tier: Tier,
  depth: Int,
  room: Int,
  before: fn(Symbol, Symbol) -> Bool,
) {
  require copied.size == 0, room >= 0
  claim whole.ties_so_far(copied, candidates, 0, tier, depth, room, room, before)
}

proof fn skipping_keeps_ties<Symbol: Key + Owned + Copy>(
  whole: Node<Symbol>,
  copied: Map<Symbol, Node<Symbol>>,
  candidates: [Symbol],
  at: Int,
  tier: Tier,
  depth: Int,
  first_room: Int,
  before: fn(Symbol, Symbol) -> Bool,
) {
  require at < candidates.size,
    whole.ties_so_far(copied, candidates, at, tier, depth, first_room, 0, before)
  claim whole.ties_so_far(copied, candidates, at + 1, tier, depth, first_room, 0, before)
}

proof fn copying_keeps_ties<Symbol: Key + Owned + Copy>(
  whole: Node<Symbol>,
  earlier: Map<Symbol, Node<Symbol>>,
  copied: Map<Symbol, Node<Symbol>>,
  candidates: [Symbol],
  at: Int,
  tier: Tier,
  depth: Int,
  first_room: Int,
  room: Int,
  left: Int,
  before: fn(Symbol, Symbol) -> Bool,
) {
  require 0 <= at < candidates.size, candidates.all_distinct(key => key), 0 <= left <= room
  require whole.ties_so_far(earlier, candidates, at, tier, depth, first_room, room, before)
  require every key: Symbol {
    key == candidates[at] or identical(copied.get(key), earlier.get(key))
  }

  require whole.children.get(candidates[at]) is some(child)
    and copied.get(candidates[at]) is some(kept)
    and has_first_ties(child, kept, tier, depth + 1, before)
  require left == 0 or whole.gave_all(copied, candidates[at], tier, depth)
  require room > 0 or whole.gave_none(copied, candidates[at], tier, depth)
  claim whole.ties_so_far(copied, candidates, at + 1, tier, depth, first_room, left, before)
}

// What the child that leads to a tie says about whether it was kept.
proof fn tie_follows_its_child<Symbol: Key + Owned + Copy>(
  whole: Node<Symbol>,
  kept: Node<Symbol>,
  prefix: List<Symbol>,
  symbol: Symbol,
  tier: Tier,
  depth: Int,
) {
  spec key = prefix.first() else symbol

  require whole.is_tie(prefix, symbol, tier, depth)

  claim whole.child_reaches(key, tier, depth)
  claim if whole.gave_all(kept.children, key, tier, depth) { kept.going_on(prefix, symbol) > 0 }
  claim if whole.gave_none(kept.children, key, tier, depth) { kept.going_on(prefix, symbol) == 0 }
}

proof fn children_settle_ties<Symbol: Key + Owned + Copy>(
  whole: Node<Symbol>,
  kept: Node<Symbol>,
  candidates: [Symbol],
  tier: Tier,
  depth: Int,
  first_room: Int,
  room: Int,
  before: fn(Symbol, Symbol) -> Bool,
) {
  require if is_an_order(before) { candidates.sorted(before) }
  require every key: Symbol { candidates.has(key) == whole.child_reaches(key, tier, depth) }
  require whole.ties_so_far(
    kept.children, candidates, candidates.size, tier, depth, first_room, room, before,
  )
  claim room == 0 or has_all_ties(whole, kept, tier, depth)
  claim first_room > 0 or has_no_ties(whole, kept, tier, depth)
  claim has_first_ties(whole, kept, tier, depth, before)

  // Every candidate is done by now.
  prove every key in candidates {
    (room == 0 or whole.gave_all(kept.children, key, tier, depth))
      and (first_room > 0 or whole.gave_none(kept.children, key, tier, depth))
  }

  // They were sorted, so one that comes before another was copied earlier.
  prove every key in candidates {
    every other in candidates {
      if is_an_order(before) and other != key and before(other, key) {
        whole.gave_none(kept.children, key, tier, depth)
          or whole.gave_all(kept.children, other, tier, depth)
      }
    }
  }

  // Each tie is kept or dropped as its child says.
  prove every prefix: List<Symbol> {
    every symbol: Symbol {
      if whole.is_tie(prefix, symbol, tier, depth) {
        if kept.going_on(prefix, symbol) > 0 { first_room > 0 } else { room == 0 }
      }
    }
  } by {
    tie_follows_its_child(whole, kept, prefix, symbol, tier, depth)
  }

  // Two ties are either under different children, or under one that settled them itself.
  prove every prefix: List<Symbol> {
    every symbol: Symbol {
      every other: List<Symbol> {
        every follower: Symbol {
          if is_an_order(before)
              and whole.is_tie(prefix, symbol, tier, depth)
              and whole.is_tie(other, follower, tier, depth)
              and kept.going_on(prefix, symbol) > 0
              and comes_first(other, follower, prefix, symbol, before) {
            kept.going_on(other, follower) > 0
          }
        }
      }
    }
  } by {
    tie_follows_its_child(whole, kept, prefix, symbol, tier, depth)
    tie_follows_its_child(whole, kept, other, follower, tier, depth)
    if prefix.size > 0
        and other.size > 0
        and prefix[0] == other[0]
        and whole.children.get(prefix[0]) is some(child)
        and kept.children.get(prefix[0]) is some(copied) {
      prove has_first_ties(child, copied, tier, depth + 1, before)
      prove child.is_tie(prefix[1..], symbol, tier, depth + 1)
        and child.is_tie(other[1..], follower, tier, depth + 1)
      prove comes_first(other[1..], follower, prefix[1..], symbol, before)
      prove copied.going_on(prefix[1..], symbol) > 0
      prove copied.going_on(other[1..], follower) > 0
    }
  }
}
