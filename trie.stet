// A bag of paths, which are lists of symbols. Paths that start the same way share their nodes, so
// the bag can say at once how many start with a given prefix, and how those go on.

part pruning
part budget
part minimums
part proofs/shape
part proofs/budget
part proofs/cut
part proofs/ties
part proofs/planning

import ./endings { endings_have_more }
import ./limits { fits_an_int, max_list_size }
import ./ranking { Ranking, is_an_order }

// A node stands for the prefix that leads to it. `ended` counts the paths that stop there, and
// `continued` those that go on to a child.
pub type Node<Symbol: Key + Owned + Copy> {
  pub readonly ended: Int = 0,
  pub readonly continued: Int = 0,
  pub readonly children: Map<Symbol, Node<Symbol>> = Map(),
}
  claim @ended >= 0 and @continued >= 0 and fits_an_int(@ended + @continued)
  claim every _, child in @children { child.ended + child.continued > 0 }
  // The two are equal, except where children have been pruned.
  claim @continued >= @children.values().sum(child => child.ended + child.continued)

pub fn Node.new() -> Node<Symbol> { Node {} }

// Makes a node that `count` paths reach, or returns none if the numbers don't add up.
pub fn Node.of(
  count: Int,
  continued: Int,
  take children: Map<Symbol, Node<Symbol>>,
) -> Node<Symbol>? {
  claim if result is some(node) {
    node.ended + node.continued == count
      and node.continued == continued
      and identical(node.children, old children)
  }

  if continued < 0 or continued > count { return none }
  var left = continued
  for _, child in children {
    invariant 0 <= left <= continued
    invariant continued
        - left
        + _rest.entry_list().sum(entry => entry.value.ended + entry.value.continued)
      == children.values().sum(each => each.ended + each.continued)

    if child.count() == 0 or child.count() > left { return none }
    left -= child.count()
  }

  Node { ended: count - continued, continued, children }
}

// The number of paths that reach this node.
pub fn Node.count(self) -> Int { @ended + @continued }

// The number of paths that go on from this node with the given symbol.
pub fn Node.child_count(self, symbol: Symbol) -> Int {
  if @children.get(symbol) is some(child) { child.count() } else { 0 }
}

// Returns the node for a prefix, or none if no path starts with it.
pub fn Node.find(self, prefix: [Symbol]) -> read Node<Symbol>? {
  claim terminates
  claim if result is some(node) {
    node.continued == @going_past(prefix)
      and every symbol: Symbol { node.going_on([], symbol) == @going_on(prefix, symbol) }
  } else {
    @going_past(prefix) == 0 and every symbol: Symbol { @going_on(prefix, symbol) == 0 }
  }

  if prefix.is_empty() { return self }
  (try @children.get(prefix[0])).find(prefix[1..])
}

// The number of paths that start with a prefix and then the given symbol.
pub fn Node.count_after(self, prefix: [Symbol], symbol: Symbol) -> Int {
  claim result == @going_on(prefix, symbol)

  if @find(prefix) is some(node) { node.child_count(symbol) } else { 0 }
}

// The number of nodes below this one.
pub fn Node.descendant_count(self) -> Int {
  claim result == @nodes_below()

  var count = @children.size
  proof nodes_add_up(self, @children.size)
  for _, child in @children {
    invariant count + _rest.entry_list().sum(entry => entry.value.nodes_below()) == @nodes_below()

    count += child.descendant_count()
  }

  count
}

// Whether no prefix has more paths that reach it, or that go past it, than in the other bag.
pub fn Node.is_within(self, other: Node<Symbol>) -> Bool {
  claim terminates
  claim if result { has_no_more(self, other) }

  if @count() > other.count() or @continued > other.continued { return false }
  for symbol, child in @children {
    invariant every key, done in @children {
      _rest.has(key) or (other.children.get(key) is some(same) and has_no_more(done, same))
    }

    twin = other.children.get(symbol) else return false
    if not child.is_within(twin) { return false }
  }

  proof children_have_no_more(self, other)
  true
}

// Adds a path, the given number of times.
// Workaround (not pub): it has a `proved require`.
internal fn Node.add(edit self, path: [Symbol], times: Int) {
  proved require times > 0, fits_an_int(@ended + @continued + times)
  claim never panics except ["deep recursion"]
  decreases path.size
  claim terminates
  claim @ended + @continued == old @ended + old @continued + times
  claim has_changed_by(old self, self, path, times)

  if path.is_empty() {
    @ended += times
    return
  }

  @continued += times

  // allow(deep-input): the depth is at most the context length that the caller chose, plus one.
  @children.get_or_insert(path[0], Node.new()).add(path[1..], times)
}

// Removes a path that the bag holds. A node that no path reaches any more is dropped, so that the
// bag is the same as one that never had the path.
// Workaround (not pub): it has a `proved require`.
internal fn Node.remove(edit self, path: [Symbol]) {
  proved require @copies_of(path) > 0
  claim never panics except ["deep recursion"]
  decreases path.size
  claim terminates
  claim @ended + @continued == old @ended + old @continued - 1
  claim has_changed_by(old self, self, path, -1)

  if path.is_empty() {
    @ended -= 1
    return
  }

  @continued -= 1
  edit child = @children[path[0]]
  child.remove(path[1..])
  if child.count() == 0 { @children.swap_remove(path[0]) }
}

// The claims above are written in terms of these definitions, which are never compiled.

// The number of times that the bag holds exactly this path.
pub spec fn Node.copies_of(self, path: [Symbol]) -> Int {
  decreases path.size
  claim 0 <= result <= @ended + @continued

  if path.is_empty() { return @ended }
  if @children.get(path[0]) is some(child) { child.copies_of(path[1..]) } else { 0 }
}

// The number of paths that start with a prefix and are longer than it.
pub spec fn Node.going_past(self, prefix: [Symbol]) -> Int {
  decreases prefix.size
  claim 0 <= result <= @continued

  if prefix.is_empty() { return @continued }
  if @children.get(prefix[0]) is some(child) { child.going_past(prefix[1..]) } else { 0 }
}

// The number of paths that start with a prefix and then the given symbol.
pub spec fn Node.going_on(self, prefix: [Symbol], symbol: Symbol) -> Int {
  decreases prefix.size
  claim 0 <= result <= @continued

  child = @children.get(prefix.first() else symbol) else return 0
  if prefix.is_empty() {
    child.ended + child.continued
  } else {
    child.going_on(prefix[1..], symbol)
  }
}

// Whether the prefix has a node with a child. In a pruned copy, paths may go past one that has
// none.
pub spec fn Node.has_follower(self, prefix: [Symbol]) -> Bool {
  any symbol: Symbol { @going_on(prefix, symbol) > 0 }
}

pub spec fn Node.nodes_below(self) -> Int { @nodes_before(@children.size) }

// The same, for just the children that come before a position.
spec fn Node.nodes_before(self, end: Int) -> Int {
  claim result >= 0

  if end <= 0 or end > @children.size { return 0 }
  child = @children.value_at(end - 1)
  @nodes_before(end - 1) + 1 + child.nodes_before(child.children.size)
}

pub spec data Prefix<Symbol: Key + Owned + Copy> { symbols: List<Symbol> }

// The prefix of every node below this one.
pub spec fn Node.prefixes(self) -> [Prefix<Symbol>] { @prefixes_before(@children.size) }

// The same, for just the children that come before a position.
spec fn Node.prefixes_before(self, end: Int) -> [Prefix<Symbol>] {
  if end <= 0 or end > @children.size { return [] }
  symbol = @children.entry_list()[end - 1].key
  child = @children.value_at(end - 1)
  @prefixes_before(end - 1)
    + [Prefix { symbols: [symbol] }]
    + child.prefixes_before(child.children.size)
      .map(rest => Prefix { symbols: [symbol] + rest.symbols })
}

// Whether no prefix is longer than a List can be, where `depth` is the size of this node's.
pub spec fn Node.is_shallow(self, depth: Int) -> Bool {
  0 <= depth <= max_list_size and every _, child in @children { child.is_shallow(depth + 1) }
}

// Whether no prefix that's longer than `size` has a follower.
pub spec fn Node.stops_after(self, size: Int) -> Bool {
  opaque
  every prefix: List<Symbol> {
    every symbol: Symbol { prefix.size <= size or @going_on(prefix, symbol) == 0 }
  }
}

pub spec fn has_no_more<Symbol: Key + Owned + Copy>(
  node: Node<Symbol>,
  other: Node<Symbol>,
) -> Bool {
  opaque
  node.ended + node.continued <= other.ended + other.continued and every prefix: List<Symbol> {
    node.going_past(prefix) <= other.going_past(prefix) and every symbol: Symbol {
      node.going_on(prefix, symbol) <= other.going_on(prefix, symbol)
    }
  }
}

pub spec fn goes_past<Symbol: Key + Owned + Copy>(path: [Symbol], prefix: [Symbol]) -> Bool {
  prefix.size < path.size and path[..prefix.size] == prefix
}

// Whether the only difference between two bags is `change` more copies of one path.
pub spec fn has_changed_by<Symbol: Key + Owned + Copy>(
  before: Node<Symbol>,
  after: Node<Symbol>,
  path: [Symbol],
  change: Int,
) -> Bool {
  (every other: List<Symbol> {
    after.copies_of(other) == before.copies_of(other) + (if other == path { change } else { 0 })
  })
    and (every prefix: List<Symbol> {
      after.going_past(prefix)
        == before.going_past(prefix) + (if goes_past(path, prefix) { change } else { 0 })
    })
    and every prefix: List<Symbol> {
      every symbol: Symbol {
        after.going_on(prefix, symbol)
          == before.going_on(prefix, symbol)
            + (if goes_past(path, prefix) and path[prefix.size] == symbol { change } else { 0 })
      }
    }
}
