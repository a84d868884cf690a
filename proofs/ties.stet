// Why pruning keeps the first of the entries in the cutoff's tier, which are called ties here. The
// children are copied in order, and the room only shrinks. So if a child gets any tie, there was
// still room after each earlier one, and those got all of theirs.

part of trie

spec fn Node.is_tie(self, prefix: [Symbol], symbol: Symbol, tier: Tier, depth: Int) -> Bool {
  @going_on(prefix, symbol) == tier.count
    and tier.count > 0
    and depth + prefix.size + 1 == tier.size
}

spec fn has_all_ties<Symbol: Key + Owned + Copy>(
  whole: Node<Symbol>,
  kept: Node<Symbol>,
  tier: Tier,
  depth: Int,
) -> Bool {
  opaque
  every prefix: List<Symbol> {
    every symbol: Symbol {
      if whole.is_tie(prefix, symbol, tier, depth) { kept.going_on(prefix, symbol) > 0 }
    }
  }
}

spec fn has_no_ties<Symbol: Key + Owned + Copy>(
  whole: Node<Symbol>,
  kept: Node<Symbol>,
  tier: Tier,
  depth: Int,
) -> Bool {
  opaque
  every prefix: List<Symbol> {
    every symbol: Symbol {
      if whole.is_tie(prefix, symbol, tier, depth) { kept.going_on(prefix, symbol) == 0 }
    }
  }
}

spec fn ranks_first<Symbol: Key + Owned + Copy>(
  prefix: [Symbol],
  symbol: Symbol,
  other: [Symbol],
  follower: Symbol,
  ranking: Ranking<Symbol>,
) -> Bool {
  comes_first(prefix, symbol, other, follower, (a, b) => ranking.rank(a) < ranking.rank(b))
}

spec fn has_first_ties<Symbol: Key + Owned + Copy>(
  whole: Node<Symbol>,
  kept: Node<Symbol>,
  tier: Tier,
  depth: Int,
  ranking: Ranking<Symbol>,
) -> Bool {
  opaque
  every prefix: List<Symbol> {
    every symbol: Symbol {
      every other: List<Symbol> {
        every follower: Symbol {
          if whole.is_tie(prefix, symbol, tier, depth)
              and whole.is_tie(other, follower, tier, depth)
              and kept.going_on(prefix, symbol) > 0
              and ranks_first(other, follower, prefix, symbol, ranking) {
            kept.going_on(other, follower) > 0
          }
        }
      }
    }
  }
}

// Whether a child was copied with all its ties.
spec fn Node.gave_all(
  self,
  copied: Map<Symbol, Node<Symbol>>,
  key: Symbol,
  tier: Tier,
  depth: Int,
) -> Bool {
  @children.get(key) is some(child)
    and copied.get(key) is some(kept)
    and has_all_ties(child, kept, tier, depth + 1)
}

// Whether a child was left out, or else neither is a tie nor was copied with any.
spec fn Node.gave_none(
  self,
  copied: Map<Symbol, Node<Symbol>>,
  key: Symbol,
  tier: Tier,
  depth: Int,
) -> Bool {
  kept = copied.get(key) else return true
  @children.get(key) is some(child)
    and not child.is_in_tier(tier, depth + 1)
    and has_no_ties(child, kept, tier, depth + 1)
}

// What stays the same while one node's children are copied.
spec data Cut<Symbol: Key + Owned + Copy> {
  whole: Node<Symbol>,
  candidates: List<Symbol>,
  tier: Tier,
  depth: Int,
  first_room: Int,
}

// What's true of the ties once the candidates before `at` are done.
spec fn Cut.ties_so_far(
  self,
  copied: Map<Symbol, Node<Symbol>>,
  at: Int,
  room: Int,
  ranking: Ranking<Symbol>,
) -> Bool {
  opaque
  0 <= at <= @candidates.size
    and 0 <= room <= @first_room
    and (every key, kept in copied {
      @whole.children.get(key) is some(child)
        and has_first_ties(child, kept, @tier, @depth + 1, ranking)
    })
    and (every i in at..@candidates.size { not copied.has(@candidates[i]) })
    and (every i in 0..at {
      room == 0 or @whole.gave_all(copied, @candidates[i], @tier, @depth)
    })
    and (every i in 0..at {
      @first_room > 0 or @whole.gave_none(copied, @candidates[i], @tier, @depth)
    })
    and every j in 0..at {
      every i in 0..j {
        @whole.gave_none(copied, @candidates[j], @tier, @depth)
          or @whole.gave_all(copied, @candidates[i], @tier, @depth)
      }
    }
}

proof fn no_ties_yet<Symbol: Key + Owned + Copy>(
  cut: Cut<Symbol>,
  copied: Map<Symbol, Node<Symbol>>,
  ranking: Ranking<Symbol>,
) {
  require copied.size == 0, cut.first_room >= 0
  claim cut.ties_so_far(copied, 0, cut.first_room, ranking)
}

proof fn skipping_keeps_ties<Symbol: Key + Owned + Copy>(
  cut: Cut<Symbol>,
  copied: Map<Symbol, Node<Symbol>>,
  at: Int,
  ranking: Ranking<Symbol>,
) {
  require at < cut.candidates.size, cut.ties_so_far(copied, at, 0, ranking)
  claim cut.ties_so_far(copied, at + 1, 0, ranking)
}

proof fn copying_keeps_ties<Symbol: Key + Owned + Copy>(
  cut: Cut<Symbol>,
  earlier: Map<Symbol, Node<Symbol>>,
  copied: Map<Symbol, Node<Symbol>>,
  at: Int,
  room: Int,
  left: Int,
  ranking: Ranking<Symbol>,
) {
  require 0 <= at < cut.candidates.size, cut.candidates.all_distinct(key => key), 0 <= left <= room
  require cut.ties_so_far(earlier, at, room, ranking)
  require every key: Symbol {
    key == cut.candidates[at] or identical(copied.get(key), earlier.get(key))
  }

  require cut.whole.children.get(cut.candidates[at]) is some(child)
    and copied.get(cut.candidates[at]) is some(kept)
    and has_first_ties(child, kept, cut.tier, cut.depth + 1, ranking)
  require left == 0 or cut.whole.gave_all(copied, cut.candidates[at], cut.tier, cut.depth)
  require room > 0 or cut.whole.gave_none(copied, cut.candidates[at], cut.tier, cut.depth)
  claim cut.ties_so_far(copied, at + 1, left, ranking)
}

// What the child that leads to a tie says about whether it was kept.
proof fn ties_follow_their_child<Symbol: Key + Owned + Copy>(
  whole: Node<Symbol>,
  kept: Node<Symbol>,
  tier: Tier,
  depth: Int,
) {
  claim every prefix: List<Symbol> {
    every symbol: Symbol {
      if whole.is_tie(prefix, symbol, tier, depth) {
        whole.child_reaches(prefix.first() else symbol, tier, depth)
          and if kept.going_on(prefix, symbol) > 0 {
            not whole.gave_none(kept.children, prefix.first() else symbol, tier, depth)
          } else {
            not whole.gave_all(kept.children, prefix.first() else symbol, tier, depth)
          }
      }
    }
  }
}

proof fn children_settle_ties<Symbol: Key + Owned + Copy>(
  cut: Cut<Symbol>,
  kept: Node<Symbol>,
  room: Int,
  ranking: Ranking<Symbol>,
) {
  require cut.candidates.sorted((a, b) => ranking.rank(a) < ranking.rank(b))
  require every key: Symbol {
    cut.candidates.has(key) == cut.whole.child_reaches(key, cut.tier, cut.depth)
  }

  require cut.ties_so_far(kept.children, cut.candidates.size, room, ranking)
  claim room == 0 or has_all_ties(cut.whole, kept, cut.tier, cut.depth)
  claim cut.first_room > 0 or has_no_ties(cut.whole, kept, cut.tier, cut.depth)
  claim has_first_ties(cut.whole, kept, cut.tier, cut.depth, ranking)

  // The candidates were sorted, so one that comes before another was copied earlier.
  sorted_children_took_turns(cut, kept.children, room, ranking)
  first_ties_are_kept(cut.whole, kept, cut.tier, cut.depth, ranking)

  // Every candidate is done by now, and each tie is kept or dropped as its child says.
  prove every key in cut.candidates {
    (room == 0 or cut.whole.gave_all(kept.children, key, cut.tier, cut.depth))
      and (cut.first_room > 0 or cut.whole.gave_none(kept.children, key, cut.tier, cut.depth))
  }

  ties_follow_their_child(cut.whole, kept, cut.tier, cut.depth)
}

// Whether a child got a tie only if those that come before it got all of theirs.
spec fn Node.took_turns(
  self,
  copied: Map<Symbol, Node<Symbol>>,
  tier: Tier,
  depth: Int,
  ranking: Ranking<Symbol>,
) -> Bool {
  every key: Symbol {
    every earlier: Symbol {
      if @child_reaches(key, tier, depth)
          and @child_reaches(earlier, tier, depth)
          and earlier != key
          and ranking.rank(earlier) < ranking.rank(key) {
        @gave_none(copied, key, tier, depth) or @gave_all(copied, earlier, tier, depth)
      }
    }
  }
}

proof fn sorted_children_took_turns<Symbol: Key + Owned + Copy>(
  cut: Cut<Symbol>,
  copied: Map<Symbol, Node<Symbol>>,
  room: Int,
  ranking: Ranking<Symbol>,
) {
  require cut.candidates.sorted((a, b) => ranking.rank(a) < ranking.rank(b))
  require every key: Symbol {
    cut.candidates.has(key) == cut.whole.child_reaches(key, cut.tier, cut.depth)
  }

  require cut.ties_so_far(copied, cut.candidates.size, room, ranking)
  claim cut.whole.took_turns(copied, cut.tier, cut.depth, ranking)
}

// Two ties are either under different children, or under one that settled them itself.
proof fn first_ties_are_kept<Symbol: Key + Owned + Copy>(
  whole: Node<Symbol>,
  kept: Node<Symbol>,
  tier: Tier,
  depth: Int,
  ranking: Ranking<Symbol>,
) {
  require whole.took_turns(kept.children, tier, depth, ranking)
  require every key, copied in kept.children {
    whole.children.get(key) is some(child)
      and has_first_ties(child, copied, tier, depth + 1, ranking)
  }

  claim has_first_ties(whole, kept, tier, depth, ranking)

  prove every prefix: List<Symbol> {
    every symbol: Symbol {
      every other: List<Symbol> {
        every follower: Symbol {
          if whole.is_tie(prefix, symbol, tier, depth)
              and whole.is_tie(other, follower, tier, depth)
              and kept.going_on(prefix, symbol) > 0
              and ranks_first(other, follower, prefix, symbol, ranking) {
            kept.going_on(other, follower) > 0
          }
        }
      }
    }
  } by {
    // Workaround (no long search): this is a lemma of its own, and not proved in place.
    an_earlier_tie_is_kept(whole, kept, tier, depth, ranking, prefix, symbol, other, follower)
  }
}

proof fn an_earlier_tie_is_kept<Symbol: Key + Owned + Copy>(
  whole: Node<Symbol>,
  kept: Node<Symbol>,
  tier: Tier,
  depth: Int,
  ranking: Ranking<Symbol>,
  prefix: List<Symbol>,
  symbol: Symbol,
  other: List<Symbol>,
  follower: Symbol,
) {
  require whole.took_turns(kept.children, tier, depth, ranking)
  require every key, copied in kept.children {
    whole.children.get(key) is some(child)
      and has_first_ties(child, copied, tier, depth + 1, ranking)
  }

  require prefix.size <= max_list_size
  require whole.is_tie(prefix, symbol, tier, depth), whole.is_tie(other, follower, tier, depth)
  require kept.going_on(prefix, symbol) > 0, ranks_first(other, follower, prefix, symbol, ranking)
  claim kept.going_on(other, follower) > 0

  key = prefix.first() else symbol
  earlier = other.first() else follower
  if key != earlier {
    ties_follow_their_child(whole, kept, tier, depth)

    // The later child got a tie, so the earlier one got all of its own.
    prove whole.gave_all(kept.children, earlier, tier, depth)
  } else if whole.children.get(key) is some(child) and kept.children.get(key) is some(copied) {
    // That child settled the two itself.
    prove has_first_ties(child, copied, tier, depth + 1, ranking)
    prove copied.going_on(other[1..], follower) > 0
  }
}

// Workaround (no key in a step): only these last lemmas speak of the caller's order, so cite them
// only in a claim's `by`.
proof fn ranks_settle_ties<Symbol: Key + Owned + Copy>(
  whole: Node<Symbol>,
  kept: Node<Symbol>,
  before: fn(Symbol, Symbol) -> Bool,
) {
  require endings_have_more(whole)
  claim every tier: Tier {
    every ranking: Ranking<Symbol> {
      every symbols: List<Symbol> {
        if is_cut_at(whole, kept, tier, 0)
            and has_first_ties(whole, kept, tier, 0, ranking)
            and (every key: Symbol { symbols.has(key) == whole.child_reaches(key, tier, 0) })
            and ranking.follows(symbols, before) {
          keeps_the_first_ties(whole, kept, before)
        }
      }
    }
  } by {
    one_ranking_settles_ties(whole, kept, tier, ranking, symbols, before)
  }
}

proof fn one_ranking_settles_ties<Symbol: Key + Owned + Copy>(
  whole: Node<Symbol>,
  kept: Node<Symbol>,
  tier: Tier,
  ranking: Ranking<Symbol>,
  symbols: List<Symbol>,
  before: fn(Symbol, Symbol) -> Bool,
) {
  require endings_have_more(whole), ranking.follows(symbols, before)
  require every key: Symbol { symbols.has(key) == whole.child_reaches(key, tier, 0) }
  require is_cut_at(whole, kept, tier, 0), has_first_ties(whole, kept, tier, 0, ranking)
  claim keeps_the_first_ties(whole, kept, before)

  prove every prefix: List<Symbol> {
    every symbol: Symbol {
      every other: List<Symbol> {
        every follower: Symbol {
          if whole.is_tie(prefix, symbol, tier, 0)
              and whole.is_tie(other, follower, tier, 0)
              and comes_first(other, follower, prefix, symbol, before) {
            ranks_first(other, follower, prefix, symbol, ranking)
          }
        }
      }
    }
  } by {
    a_tie_has_common_symbols(whole, prefix, symbol, tier)
    a_tie_has_common_symbols(whole, other, follower, tier)
    ranks_keep_the_order(other, follower, prefix, symbol, ranking, symbols, before)
  }
}

proof fn a_tie_has_common_symbols<Symbol: Key + Owned + Copy>(
  whole: Node<Symbol>,
  prefix: List<Symbol>,
  symbol: Symbol,
  tier: Tier,
) {
  require endings_have_more(whole), prefix.size <= max_list_size
  require 0 < tier.count <= whole.going_on(prefix, symbol), prefix.size < tier.size
  decreases prefix.size
  claim whole.child_reaches(symbol, tier, 0)
  claim every key in prefix { whole.child_reaches(key, tier, 0) }

  // The empty context is an ending of every other.
  endings.an_ending_has_more(whole, prefix, prefix.size, symbol)
  if prefix.last() is some(last) {
    parent_has_more(whole, prefix, symbol)
    a_tie_has_common_symbols(whole, prefix[..prefix.size - 1], last, tier)
  }
}

proof fn ranks_keep_the_order<Symbol: Key + Owned + Copy>(
  prefix: [Symbol],
  symbol: Symbol,
  other: [Symbol],
  follower: Symbol,
  ranking: Ranking<Symbol>,
  symbols: List<Symbol>,
  before: fn(Symbol, Symbol) -> Bool,
) {
  require ranking.follows(symbols, before)
  require symbols.has(symbol), every key in prefix { symbols.has(key) }
  require symbols.has(follower), every key in other { symbols.has(key) }
  decreases prefix.size
  claim if comes_first(prefix, symbol, other, follower, before) {
    ranks_first(prefix, symbol, other, follower, ranking)
  }

  if prefix.size > 0 and other.size > 0 {
    ranks_keep_the_order(prefix[1..], symbol, other[1..], follower, ranking, symbols, before)
  }
}
