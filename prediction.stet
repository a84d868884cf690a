// Finds the context that answers a lookup, and reads its followers.

import ./trie { Node }

// What followed one context. It borrows the trie that it came from, so making one copies nothing,
// however many followers there are.
pub type Prediction<Symbol: Key + Owned + Copy> {
  // The context is this many symbols from the end of the history.
  pub readonly context_size: Size,
  node: read Node<Symbol>,
}

pub fn lookup<Symbol: Key + Owned + Copy>(
  windows: Node<Symbol>,
  max_context: Size,
  history: [Symbol],
  min_evidence: Int,
) -> Prediction<Symbol>? {
  for context_size in reverse 0..min(max_context, history.size) + 1 {
    node = windows.find(history[history.size - context_size..]) else continue
    if node.continued >= min_evidence and not node.children.is_empty() {
      return Prediction { context_size, node }
    }
  }

  none
}

// How many times anything followed the context.
pub fn Prediction.evidence(self) -> Int { @node.continued }

// How many times this symbol followed the context.
pub fn Prediction.count(self, symbol: Symbol) -> Int { @node.child_count(symbol) }

// Every follower with its count. There's at least one, and their order means nothing.
pub fn Prediction.followers(self) -> Map<Symbol, Int> {
  var counts = Map<Symbol, Int>()
  for symbol, child in @node.children { counts[symbol] = child.count() }
  counts
}
