// Why pruning keeps the first of the entries in the cutoff's tier, which are called ties here. The
// children are copied in order, and the room only shrinks. So if a child gets any tie, there was
// still room after each earlier one, and those got all of theirs.

part of trie

spec fn Node.is_tie(self, prefix: [Symbol], symbol: Symbol, tier: Tier, depth: Int) -> Bool {
  @going_on(prefix, symbol) == tier.count
    and tier.count > 0
    and depth + prefix.size + 1 == tier.size
}

spec fn has_all_ties<Symbol: Key + Owned + Copy>(
  whole: Node<Symbol>,
  kept: Node<Symbol>,
  tier: Tier,
  depth: Int,
) -> Bool {
  opaque
  every prefix: List<Symbol> {
    every symbol: Symbol {
      if whole.is_tie(prefix, symbol, tier, depth) { kept.going_on(prefix, symbol) > 0 }
    }
  }
}

spec fn has_no_ties<Symbol: Key + Owned + Copy>(
  whole: Node<Symbol>,
  kept: Node<Symbol>,
  tier: Tier,
  depth: Int,
) -> Bool {
  opaque
  every prefix: List<Symbol> {
    every symbol: Symbol {
      if whole.is_tie(prefix, symbol, tier, depth) { kept.going_on(prefix, symbol) == 0 }
    }
  }
}

spec fn has_first_ties<Symbol: Key + Owned + Copy>(
  whole: Node<Symbol>,
  kept: Node<Symbol>,
  tier: Tier,
  depth: Int,
  before: fn(Symbol, Symbol) -> Bool,
) -> Bool {
  opaque
  not is_an_order(before) or every prefix: List<Symbol> {
    every symbol: Symbol {
      every other: List<Symbol> {
        every follower: Symbol {
          if whole.is_tie(prefix, symbol, tier, depth)
              and whole.is_tie(other, follower, tier, depth)
              and kept.going_on(prefix, symbol) > 0
              and comes_first(other, follower, prefix, symbol, before) {
            kept.going_on(other, follower) > 0
          }
        }
      }
    }
  }
}

// Whether a child was copied with all its ties.
spec fn Node.gave_all(
  self,
  copied: Map<Symbol, Node<Symbol>>,
  key: Symbol,
  tier: Tier,
  depth: Int,
) -> Bool {
  @children.get(key) is some(child)
    and copied.get(key) is some(kept)
    and has_all_ties(child, kept, tier, depth + 1)
}

// Whether a child was left out, or else neither is a tie nor was copied with any.
spec fn Node.gave_none(
  self,
  copied: Map<Symbol, Node<Symbol>>,
  key: Symbol,
  tier: Tier,
  depth: Int,
) -> Bool {
  kept = copied.get(key) else return true
  @children.get(key) is some(child)
    and not child.is_in(tier, depth + 1)
    and has_no_ties(child, kept, tier, depth + 1)
}

// What stays the same while one node's children are copied.
spec data Cut<Symbol: Key + Owned + Copy> {
  whole: Node<Symbol>,
  candidates: List<Symbol>,
  tier: Tier,
  depth: Int,
  first_room: Int,
}

// What's true of the ties once the candidates before `at` are done.
spec fn Cut.ties_so_far(
  self,
  copied: Map<Symbol, Node<Symbol>>,
  at: Int,
  room: Int,
  before: fn(Symbol, Symbol) -> Bool,
) -> Bool {
  opaque
  0 <= at <= @candidates.size
    and 0 <= room <= @first_room
    and (every key, kept in copied {
      @whole.children.get(key) is some(child)
        and has_first_ties(child, kept, @tier, @depth + 1, before)
    })
    and (every i in at..@candidates.size { not copied.has(@candidates[i]) })
    and (every i in 0..at {
      room == 0 or @whole.gave_all(copied, @candidates[i], @tier, @depth)
    })
    and (every i in 0..at {
      @first_room > 0 or @whole.gave_none(copied, @candidates[i], @tier, @depth)
    })
    and every j in 0..at {
      every i in 0..j {
        @whole.gave_none(copied, @candidates[j], @tier, @depth)
          or @whole.gave_all(copied, @candidates[i], @tier, @depth)
      }
    }
}

proof fn no_ties_yet<Symbol: Key + Owned + Copy>(
  cut: Cut<Symbol>,
  copied: Map<Symbol, Node<Symbol>>,
  before: fn(Symbol, Symbol) -> Bool,
) {
  require copied.size == 0, cut.first_room >= 0
  claim cut.ties_so_far(copied, 0, cut.first_room, before)
}

proof fn skipping_keeps_ties<Symbol: Key + Owned + Copy>(
  cut: Cut<Symbol>,
  copied: Map<Symbol, Node<Symbol>>,
  at: Int,
  before: fn(Symbol, Symbol) -> Bool,
) {
  require at < cut.candidates.size, cut.ties_so_far(copied, at, 0, before)
  claim cut.ties_so_far(copied, at + 1, 0, before)
}

proof fn copying_keeps_ties<Symbol: Key + Owned + Copy>(
  cut: Cut<Symbol>,
  earlier: Map<Symbol, Node<Symbol>>,
  copied: Map<Symbol, Node<Symbol>>,
  at: Int,
  room: Int,
  left: Int,
  before: fn(Symbol, Symbol) -> Bool,
) {
  require 0 <= at < cut.candidates.size, cut.candidates.all_distinct(key => key), 0 <= left <= room
  require cut.ties_so_far(earlier, at, room, before)
  require every key: Symbol {
    key == cut.candidates[at] or identical(copied.get(key), earlier.get(key))
  }

  require cut.whole.children.get(cut.candidates[at]) is some(child)
    and copied.get(cut.candidates[at]) is some(kept)
    and has_first_ties(child, kept, cut.tier, cut.depth + 1, before)
  require left == 0 or cut.whole.gave_all(copied, cut.candidates[at], cut.tier, cut.depth)
  require room > 0 or cut.whole.gave_none(copied, cut.candidates[at], cut.tier, cut.depth)
  claim cut.ties_so_far(copied, at + 1, left, before)
}

// What the child that leads to a tie says about whether it was kept.
proof fn ties_follow_their_child<Symbol: Key + Owned + Copy>(
  whole: Node<Symbol>,
  kept: Node<Symbol>,
  tier: Tier,
  depth: Int,
) {
  claim every prefix: List<Symbol> {
    every symbol: Symbol {
      if whole.is_tie(prefix, symbol, tier, depth) {
        whole.child_reaches(prefix.first() else symbol, tier, depth)
          and if kept.going_on(prefix, symbol) > 0 {
            not whole.gave_none(kept.children, prefix.first() else symbol, tier, depth)
          } else {
            not whole.gave_all(kept.children, prefix.first() else symbol, tier, depth)
          }
      }
    }
  }
}

proof fn children_settle_ties<Symbol: Key + Owned + Copy>(
  cut: Cut<Symbol>,
  kept: Node<Symbol>,
  room: Int,
  before: fn(Symbol, Symbol) -> Bool,
) {
  require if is_an_order(before) { cut.candidates.sorted(before) }
  require every key: Symbol {
    cut.candidates.has(key) == cut.whole.child_reaches(key, cut.tier, cut.depth)
  }

  require cut.ties_so_far(kept.children, cut.candidates.size, room, before)
  claim room == 0 or has_all_ties(cut.whole, kept, cut.tier, cut.depth)
  claim cut.first_room > 0 or has_no_ties(cut.whole, kept, cut.tier, cut.depth)
  claim has_first_ties(cut.whole, kept, cut.tier, cut.depth, before)

  if is_an_order(before) {
    // The candidates were sorted, so one that comes before another was copied earlier.
    sorted_children_took_turns(cut, kept.children, room, before)
    first_ties_are_kept(cut.whole, kept, cut.tier, cut.depth, before)
  }

  // Every candidate is done by now, and each tie is kept or dropped as its child says.
  prove every key in cut.candidates {
    (room == 0 or cut.whole.gave_all(kept.children, key, cut.tier, cut.depth))
      and (cut.first_room > 0 or cut.whole.gave_none(kept.children, key, cut.tier, cut.depth))
  }

  ties_follow_their_child(cut.whole, kept, cut.tier, cut.depth)
}

// Whether a child got a tie only if those that come before it got all of theirs.
spec fn Node.took_turns(
  self,
  copied: Map<Symbol, Node<Symbol>>,
  tier: Tier,
  depth: Int,
  before: fn(Symbol, Symbol) -> Bool,
) -> Bool {
  every key: Symbol {
    every earlier: Symbol {
      if @child_reaches(key, tier, depth)
          and @child_reaches(earlier, tier, depth)
          and earlier != key
          and before(earlier, key) {
        @gave_none(copied, key, tier, depth) or @gave_all(copied, earlier, tier, depth)
      }
    }
  }
}

proof fn sorted_children_took_turns<Symbol: Key + Owned + Copy>(
  cut: Cut<Symbol>,
  copied: Map<Symbol, Node<Symbol>>,
  room: Int,
  before: fn(Symbol, Symbol) -> Bool,
) {
  require cut.candidates.sorted(before)
  require every key: Symbol {
    cut.candidates.has(key) == cut.whole.child_reaches(key, cut.tier, cut.depth)
  }

  require cut.ties_so_far(copied, cut.candidates.size, room, before)
  claim cut.whole.took_turns(copied, cut.tier, cut.depth, before)
}

// Two ties are either under different children, or under one that settled them itself.
proof fn first_ties_are_kept<Symbol: Key + Owned + Copy>(
  whole: Node<Symbol>,
  kept: Node<Symbol>,
  tier: Tier,
  depth: Int,
  before: fn(Symbol, Symbol) -> Bool,
) {
  require is_an_order(before), whole.took_turns(kept.children, tier, depth, before)
  require every key, copied in kept.children {
    whole.children.get(key) is some(child)
      and has_first_ties(child, copied, tier, depth + 1, before)
  }

  claim has_first_ties(whole, kept, tier, depth, before)

  prove every prefix: List<Symbol> {
    every symbol: Symbol {
      every other: List<Symbol> {
        every follower: Symbol {
          if whole.is_tie(prefix, symbol, tier, depth)
              and whole.is_tie(other, follower, tier, depth)
              and kept.going_on(prefix, symbol) > 0
              and comes_first(other, follower, prefix, symbol, before) {
            kept.going_on(other, follower) > 0
          }
        }
      }
    }
  } by {
    // Proved in place, this takes a search that's too long for some symbol types.
    an_earlier_tie_is_kept(whole, kept, tier, depth, before, prefix, symbol, other, follower)
  }
}

proof fn an_earlier_tie_is_kept<Symbol: Key + Owned + Copy>(
  whole: Node<Symbol>,
  kept: Node<Symbol>,
  tier: Tier,
  depth: Int,
  before: fn(Symbol, Symbol) -> Bool,
  prefix: List<Symbol>,
  symbol: Symbol,
  other: List<Symbol>,
  follower: Symbol,
) {
  require is_an_order(before), whole.took_turns(kept.children, tier, depth, before)
  require every key, copied in kept.children {
    whole.children.get(key) is some(child)
      and has_first_ties(child, copied, tier, depth + 1, before)
  }

  require prefix.size <= 1 << 48
  require whole.is_tie(prefix, symbol, tier, depth), whole.is_tie(other, follower, tier, depth)
  require kept.going_on(prefix, symbol) > 0, comes_first(other, follower, prefix, symbol, before)
  claim kept.going_on(other, follower) > 0

  key = prefix.first() else symbol
  earlier = other.first() else follower
  if key != earlier {
    ties_follow_their_child(whole, kept, tier, depth)

    // The later child got a tie, so the earlier one got all of its own.
    prove whole.gave_all(kept.children, earlier, tier, depth)
  } else if whole.children.get(key) is some(child) and kept.children.get(key) is some(copied) {
    // That child settled the two itself.
    prove has_first_ties(child, copied, tier, depth + 1, before)
    prove copied.going_on(other[1..], follower) > 0
  }
}
