// A bag of paths, which are lists of symbols. Paths that start the same way share their nodes, so
// the bag can say at once how many start with a given prefix, and how those go on.

part pruning

// A node stands for the prefix that leads to it. `ended` counts the paths that stop there, and
// `continued` those that go on to a child.
pub type Node<Symbol: Key + Owned + Copy> {
  pub readonly ended: Int = 0,
  pub readonly continued: Int = 0,
  pub readonly children: Map<Symbol, Node<Symbol>> = Map(),
}

pub fn Node.new() -> Node<Symbol> { Node {} }

// The number of paths that reach this node.
pub fn Node.count(self) -> Int { @ended + @continued }

// The number of paths that go on from this node with the given symbol.
pub fn Node.child_count(self, symbol: Symbol) -> Int {
  if @children.get(symbol) is some(child) { child.count() } else { 0 }
}

// Returns the node for a prefix, or none if no path starts with it.
pub fn Node.find(self, prefix: [Symbol]) -> read Node<Symbol>? {
  if prefix.is_empty() { return self }
  (try @children.get(prefix[0])).find(prefix[1..])
}

// The number of paths that start with a prefix and then the given symbol.
pub fn Node.count_after(self, prefix: [Symbol], symbol: Symbol) -> Int {
  if @find(prefix) is some(node) { node.child_count(symbol) } else { 0 }
}

// Adds a path, the given number of times.
pub fn Node.add(edit self, path: [Symbol], times: Int) {
  if path.is_empty() {
    @ended += times
    return
  }

  @continued += times
  @children.get_or_insert(path[0], Node.new()).add(path[1..], times)
}

// Removes a path that the bag holds. A node that no path reaches any more is dropped, so that the
// bag is the same as one that never had the path.
pub fn Node.remove(edit self, path: [Symbol]) {
  if path.is_empty() {
    @ended -= 1
    return
  }

  @continued -= 1
  edit child = @children[path[0]]
  child.remove(path[1..])
  if child.count() == 0 { @children.swap_remove(path[0]) }
}
