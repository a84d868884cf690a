// Finds the context that answers a lookup, and reads its followers.

import ./endings { endings_have_more }
import ./limits { max_list_size }
import ./trie { Node }

// What followed one context. It borrows the trie that it came from, so making one copies nothing,
// however many followers there are.
pub type Prediction<Symbol: Key + Owned + Copy> {
  // The context is this many symbols from the end of the history.
  pub readonly context_size: Size,
  node: read Node<Symbol>,
}

pub fn lookup<Symbol: Key + Owned + Copy>(
  windows: Node<Symbol>,
  max_context: Size,
  history: [Symbol],
  min_evidence: Int,
) -> Prediction<Symbol>? {
  // Workaround (no code in a requirement): every caller meets this condition.
  claim if endings_have_more(windows) {
    is_right(result, windows, max_context, history, min_evidence)
  }

  // Each try walks down from the root. The endings of a usable context are usable too, so a binary
  // search will do. It starts with the longest ending, which is often the answer.
  longest = min(max_context, history.size)
  var found: Prediction<Symbol>? = none
  var low: Int = 0, high: Int = longest, context_size: Int = longest
  while low <= high {
    // `found` is the answer among the endings shorter than `low`, and none above `high` is usable.
    invariant 0 <= low <= high + 1
      and high <= longest
      and (low > high or low <= context_size <= high)
    invariant if found is some(next) {
      next.context_size == low - 1 and next.is_about(windows, history, min_evidence)
    } else {
      low == 0
    }

    invariant not endings_have_more(windows) or every size in high + 1..longest + 1 {
      not is_usable(windows, history[history.size - size..], min_evidence)
    }

    decreases high + 1 - low

    if usable_node(windows, history[history.size - context_size..], min_evidence) is some(node) {
      found = Prediction { context_size, node }
      low = context_size + 1
    } else {
      // This is why the longer endings can be skipped.
      proof if endings_have_more(windows) {
        longer_is_unusable_too(windows, history, context_size, min_evidence)
      }

      high = context_size - 1
    }

    context_size = (low + high) / 2
  }

  found
}

// The context's node, if it has enough evidence and a follower.
fn usable_node<Symbol: Key + Owned + Copy>(
  windows: Node<Symbol>,
  context: [Symbol],
  min_evidence: Int,
) -> read Node<Symbol>? {
  claim (result is not none) == is_usable(windows, context, min_evidence)
  claim if result is some(node) { has_numbers_of(node, windows, context) }

  node = try windows.find(context)
  prove if not node.children.is_empty() { node.going_on([], node.children.key_at(0)) > 0 }
  if node.continued >= min_evidence and not node.children.is_empty() { node } else { none }
}

// How many times anything followed the context.
pub fn Prediction.evidence(self) -> Int {
  claim never panics

  @node.continued
}

// How many times this symbol followed the context.
pub fn Prediction.count(self, symbol: Symbol) -> Int {
  claim never panics
  claim result == @node.going_on([], symbol)

  @node.child_count(symbol)
}

// Every follower with its count. There's at least one, and their order means nothing.
pub fn Prediction.followers(self) -> Map<Symbol, Int> {
  claim never panics
  claim every symbol: Symbol {
    result.get(symbol) == if @count(symbol) > 0 { some(@count(symbol)) } else { none }
  }

  var counts = Map<Symbol, Int>()
  for symbol, child in @node.children { counts[symbol] = child.count() }
  counts
}

pub data Follower<Symbol: Owned> { symbol: Symbol, count: Int }

// Up to `limit` followers, commonest first. Of two with the same count, the smaller symbol is
// first. A limit below 0 acts as 0.
pub fn Prediction.best<Symbol: Key + Owned + Copy + Ordered>(
  self,
  limit: Int,
) -> List<Follower<Symbol>> {
  claim never panics
  claim terminates
  claim @has_as_best(result, max(limit, 0), (a, b) => a < b)

  @best_with(limit, (a, b) => a < b)
}

// The same for symbols that have no order, such as a variant's cases. Ties go to the smaller key,
// so give each symbol a different one, or the result may depend on the order of past changes.
pub fn Prediction.best_by<Symbol: Key + Owned + Copy, K: Ordered>(
  self,
  limit: Int,
  key: fn(Symbol) -> K,
) -> List<Follower<Symbol>> {
  claim never panics
  claim terminates
  claim @has_as_best(result, max(limit, 0), (a, b) => key(a) < key(b))

  @best_with(limit, (a, b) => key(a) < key(b))
}

fn Prediction.best_with(
  self,
  limit: Int,
  before: fn(Symbol, Symbol) -> Bool,
) -> List<Follower<Symbol>> {
  claim @has_as_best(result, max(limit, 0), before)

  // The empty context is followed by the whole vocabulary, so this avoids sorting or copying it.
  // The heap has the best followers so far, with the worst of them on top.
  var kept = Heap<Candidate<Symbol>>()
  for symbol, child in @node.children {
    invariant kept.size <= max(limit, 0)
    invariant every held in kept.items() {
      held.count == @count(held.symbol) and held.count > 0 and not _rest.has(held.symbol)
    }

    invariant kept.items().all_distinct(held => held.symbol)
    invariant is_heap(kept.items(), (a, b) => b.outranks(a, before))
    invariant every other: Symbol {
      if @count(other) > 0
          and not _rest.has(other)
          and not (any held in kept.items() { held.symbol == other }) {
        kept.size == max(limit, 0) and every held in kept.items() {
          not is_ahead(other, @count(other), held.symbol, held.count, before)
        }
      }
    }

    candidate = Candidate { symbol, count: child.count() }
    if kept.size < limit {
      kept.push(candidate, (a, b) => b.outranks(a, before))
    } else if kept.peek() is some(worst) and candidate.outranks(worst, before) {
      kept.replace_first(candidate, (a, b) => b.outranks(a, before))
    }
  }

  var ranked = kept.into_list()
  ranked.sort_with((a, b) => a.outranks(b, before))
  ranked.map(each => Follower { symbol: each.symbol, count: each.count })
}

// A follower whose symbol hasn't been copied.
type Candidate<Symbol> { symbol: read Symbol, count: Int }

fn Candidate.outranks(self, other: Candidate<Symbol>, before: fn(Symbol, Symbol) -> Bool) -> Bool {
  if @count != other.count { @count > other.count } else { before(@symbol, other.symbol) }
}

// The claims above are written in terms of these definitions, which are never compiled.

pub spec fn is_usable<Symbol: Key + Owned + Copy>(
  windows: Node<Symbol>,
  context: [Symbol],
  min_evidence: Int,
) -> Bool {
  windows.going_past(context) >= min_evidence and windows.has_follower(context)
}

proof fn longer_is_unusable_too<Symbol: Key + Owned + Copy>(
  windows: Node<Symbol>,
  history: [Symbol],
  size: Int,
  min_evidence: Int,
) {
  require endings_have_more(windows), 0 <= size <= history.size <= max_list_size
  require not is_usable(windows, history[history.size - size..], min_evidence)
  claim every longer in size..history.size + 1 {
    not is_usable(windows, history[history.size - longer..], min_evidence)
  } by {
    // The unusable ending is also an ending of the longer one.
    context = history[history.size - longer..]
    prove context[longer - size..] == history[history.size - size..]
  }
}

spec fn has_numbers_of<Symbol: Key + Owned + Copy>(
  node: Node<Symbol>,
  windows: Node<Symbol>,
  context: [Symbol],
) -> Bool {
  node.continued == windows.going_past(context) and every symbol: Symbol {
    node.going_on([], symbol) == windows.going_on(context, symbol)
  }
}

// Whether this is for a usable ending of the history, and has that ending's numbers.
spec fn Prediction.is_about(
  self,
  windows: Node<Symbol>,
  history: [Symbol],
  min_evidence: Int,
) -> Bool {
  if @context_size > history.size { return false }
  context = history[history.size - @context_size..]
  is_usable(windows, context, min_evidence) and has_numbers_of(@node, windows, context)
}

// Whether a lookup found the longest usable ending if there is one, with that ending's numbers.
pub spec fn is_right<Symbol: Key + Owned + Copy>(
  found: Prediction<Symbol>?,
  windows: Node<Symbol>,
  max_context: Int,
  history: [Symbol],
  min_evidence: Int,
) -> Bool {
  longest = min(max_context, history.size)
  next = found else return every size in 0..longest + 1 {
    not is_usable(windows, history[history.size - size..], min_evidence)
  }

  next.context_size <= longest
    and next.is_about(windows, history, min_evidence)
    and every size in next.context_size + 1..longest + 1 {
      not is_usable(windows, history[history.size - size..], min_evidence)
    }
}

// Whether one follower belongs ahead of another, by count and then by `before`.
spec fn is_ahead<Symbol: Key + Owned + Copy>(
  symbol: Symbol,
  count: Int,
  other: Symbol,
  other_count: Int,
  before: fn(Symbol, Symbol) -> Bool,
) -> Bool {
  count > other_count or (count == other_count and before(symbol, other))
}

// Whether a list has up to `limit` different followers with their true counts, in order, and leaves
// one out only if it's full of others that are at least as good.
spec fn Prediction.has_as_best(
  self,
  best: [Follower<Symbol>],
  limit: Int,
  before: fn(Symbol, Symbol) -> Bool,
) -> Bool {
  best.size <= limit
    and (every shown in best { shown.count == @count(shown.symbol) and shown.count > 0 })
    and (every j in 0..best.size {
      every i in 0..j {
        best[i].symbol != best[j].symbol
          and not is_ahead(best[j].symbol, best[j].count, best[i].symbol, best[i].count, before)
      }
    })
    and every symbol: Symbol {
      if @count(symbol) > 0 and not (any shown in best { shown.symbol == symbol }) {
        best.size == limit and every shown in best {
          not is_ahead(symbol, @count(symbol), shown.symbol, shown.count, before)
        }
      }
    }
}
