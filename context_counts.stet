// Counts which symbol follows each recent context, for suggesting the next word, command or screen.

pub module

import ./trie { Node }

// Counts what followed every context of up to max_context symbols, in the sequences that it holds.
pub type Counts<Symbol: Key + Owned + Copy> {
  pub readonly max_context: Size,
  // Each position of each sequence starts one window, of a longest context and its follower. So the
  // windows that start with a context and a symbol are the places where that symbol followed it.
  windows: Node<Symbol>,
}

pub fn Counts.new(max_context: Size) -> Counts<Symbol> {
  Counts { max_context, windows: Node.new() }
}

// Counts each symbol of a sequence as a follower of the contexts that end just before it.
pub fn Counts.add(edit self, sequence: [Symbol]) {
  for start in 0..sequence.size { @windows.add(window(sequence, start, @max_context)) }
}

// How often the symbol came right after exactly this context, with no falling back. It's 0 for a
// context that's longer than max_context.
pub fn Counts.count(self, context: [Symbol], symbol: Symbol) -> Int {
  node = @windows.find(context) else return 0
  follower = node.children.get(symbol) else return 0
  follower.count()
}

// A window is cut short at the end of its sequence, so that no context runs into the next one.
fn window<Symbol>(sequence: [Symbol], start: Size, max_context: Size) -> [Symbol] {
  sequence[start..min(start + max_context + 1, sequence.size)]
}
