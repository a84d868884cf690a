// Turns a caller's order of symbols into numbers.
//
// Workaround (no key in a step): this module is here so that the code which builds nodes never runs
// a caller's key.

pub type Ranking<Symbol: Key + Owned + Copy> { ranks: Map<Symbol, Int> }

// Ranks some different symbols. Two share a rank if neither is before the other.
pub fn Ranking.of(
  take symbols: List<Symbol>,
  before: fn(Symbol, Symbol) -> Bool,
) -> Ranking<Symbol> {
  claim if is_an_order(before) and symbols.all_distinct(symbol => symbol) {
    result.follows(symbols, before)
  }

  symbols.sort_with(before)
  var ranks = Map<Symbol, Int>(), rank = 0
  ranks.reserve(symbols.size)
  for at, symbol in symbols {
    invariant if is_an_order(before) and symbols.all_distinct(each => each) {
      0 <= rank <= max(at - 1, 0)
        and (every i in 0..at { ranks.get(symbols[i]) is some(given) and given <= rank })
        and every j in 0..at {
          every i in 0..j {
            if before(symbols[i], symbols[j]) {
              (ranks.get(symbols[i]) else 0) < (ranks.get(symbols[j]) else 0)
            }
          }
        }
    }

    if at > 0 and before(symbols[at - 1], symbol) { rank = at }
    ranks[symbol] = rank
  }

  Ranking { ranks }
}

// A symbol that wasn't ranked comes after all those that were.
pub fn Ranking.rank(self, symbol: Symbol) -> Int { @ranks.get(symbol) else @ranks.size }

// The claims above are written in terms of these definitions, which are never compiled.

// Whether a sort can go by `before`, as it can by `<` and can't by `<=`.
pub spec fn is_an_order<Symbol: Key + Owned + Copy>(before: fn(Symbol, Symbol) -> Bool) -> Bool {
  opaque
  every a: Symbol {
    every b: Symbol {
      not (before(a, b) and before(b, a))
        and every c: Symbol { not before(a, c) or before(a, b) or before(b, c) }
    }
  }
}

pub spec fn Ranking.follows(self, symbols: [Symbol], before: fn(Symbol, Symbol) -> Bool) -> Bool {
  opaque
  every a in symbols {
    every b in symbols {
      if before(a, b) { @rank(a) < @rank(b) }
    }
  }
}
