// Lemmas that work out a tree's shape from the numbers that it gives for each prefix.

part of trie

// A tree is shallow if nothing goes past a prefix that's as long as a List can be.
pub proof fn ends_in_time<Symbol: Key + Owned + Copy>(node: Node<Symbol>, depth: Int) {
  require 0 <= depth <= max_list_size
  require every prefix: List<Symbol> {
    if depth + prefix.size == max_list_size { node.going_past(prefix) == 0 }
  }

  decreases max_list_size - depth
  claim node.is_shallow(depth)

  prove every symbol, child in node.children { child.is_shallow(depth + 1) } by {
    prove every prefix: List<Symbol> {
      if depth + 1 + prefix.size == max_list_size { child.going_past(prefix) == 0 }
    } by {
      prove node.going_past([symbol] + prefix) == 0
    }

    // A path goes on to this child, so this node isn't at the greatest depth.
    // Workaround (no long search): only a symbol type that has a `where` needs this step.
    prove node.going_past([]) > 0
    ends_in_time(child, depth + 1)
  }
}

pub spec fn has_same_numbers<Symbol: Key + Owned + Copy>(
  a: Node<Symbol>,
  b: Node<Symbol>,
  depth: Int,
) -> Bool {
  every prefix: List<Symbol> {
    if depth + prefix.size <= max_list_size {
      a.copies_of(prefix) == b.copies_of(prefix) and a.going_past(prefix) == b.going_past(prefix)
    }
  }
}

// Two trees that give the same numbers are equal, since neither keeps a node that no path reaches.
pub proof fn same_numbers_are_equal<Symbol: Key + Owned + Copy>(
  a: Node<Symbol>,
  b: Node<Symbol>,
  depth: Int,
) {
  require a.is_shallow(depth), b.is_shallow(depth), has_same_numbers(a, b, depth)
  decreases max_list_size - depth
  claim a == b

  prove a.copies_of([]) == b.copies_of([]) and a.going_past([]) == b.going_past([])
  prove every symbol, child in b.children { a.children.has(symbol) } by {
    prove child.is_shallow(depth + 1)
    prove a.copies_of([symbol]) == b.copies_of([symbol])
      and a.going_past([symbol]) == b.going_past([symbol])
  }

  prove every symbol, child in a.children {
    b.children.get(symbol) is some(twin) and child == twin
  } by {
    prove a.copies_of([symbol]) == b.copies_of([symbol])
      and a.going_past([symbol]) == b.going_past([symbol])
    if b.children.get(symbol) is some(twin) {
      prove every prefix: List<Symbol> {
        if depth + 1 + prefix.size <= max_list_size {
          child.copies_of(prefix) == twin.copies_of(prefix)
            and child.going_past(prefix) == twin.going_past(prefix)
        }
      } by {
        prove a.copies_of([symbol] + prefix) == b.copies_of([symbol] + prefix)
      }

      same_numbers_are_equal(child, twin, depth + 1)
    }
  }
}

proof fn nodes_add_up<Symbol: Key + Owned + Copy>(node: Node<Symbol>, end: Int) {
  require 0 <= end <= node.children.size
  decreases end
  claim node.nodes_before(end)
    == node.children.entry_list()[..end].sum(entry => 1 + entry.value.nodes_below())

  if end > 0 { nodes_add_up(node, end - 1) }
}

pub proof fn a_prefix_for_each_node<Symbol: Key + Owned + Copy>(node: Node<Symbol>, end: Int) {
  require 0 <= end <= node.children.size
  claim node.prefixes_before(end).size == node.nodes_before(end)
  claim every prefix in node.prefixes_before(end) { prefix.symbols.size > 0 }

  if end > 0 {
    child = node.children.value_at(end - 1)
    a_prefix_for_each_node(node, end - 1)
    a_prefix_for_each_node(child, child.children.size)
  }
}

pub proof fn each_is_listed_once<Symbol: Key + Owned + Copy>(
  node: Node<Symbol>,
  prefix: [Symbol],
  symbol: Symbol,
) {
  decreases prefix.size
  claim node.prefixes().count(found => found.symbols == prefix + [symbol])
    == Int(node.going_on(prefix, symbol) > 0)

  first = prefix.first() else symbol
  rest = (prefix + [symbol])[1..]
  prove prefix + [symbol] == [first] + rest
  listed_under(node, node.children.size, first, rest)
  if node.children.get(first) is some(child) {
    if prefix.is_empty() {
      a_prefix_for_each_node(child, child.children.size)
    } else {
      each_is_listed_once(child, prefix[1..], symbol)
      prove rest == prefix[1..] + [symbol]
    }
  }
}

proof fn listed_under<Symbol: Key + Owned + Copy>(
  node: Node<Symbol>,
  end: Int,
  first: Symbol,
  rest: [Symbol],
) {
  require 0 <= end <= node.children.size
  decreases end
  claim node.prefixes_before(end).count(found => found.symbols == [first] + rest)
    == if node.children.position(first) is some(at) and at < end {
      Int(rest.size == 0)
        + node.children.value_at(at).prefixes().count(found => found.symbols == rest)
    } else {
      0
    }

  if end > 0 {
    listed_under(node, end - 1, first, rest)
    listed_after(
      node.children.value_at(end - 1).prefixes(),
      node.children.entry_list()[end - 1].key,
      first,
      rest,
    )
  }
}

proof fn listed_after<Symbol: Key + Owned + Copy>(
  prefixes: [Prefix<Symbol>],
  key: Symbol,
  first: Symbol,
  rest: [Symbol],
) {
  decreases prefixes.size
  claim prefixes
      .map(more => Prefix { symbols: [key] + more.symbols })
      .count(found => found.symbols == [first] + rest)
    == if key == first { prefixes.count(found => found.symbols == rest) } else { 0 }

  if prefixes.last() is some(last) {
    listed_after(prefixes[..prefixes.size - 1], key, first, rest)
  }
}

// An entry is no commoner than the one that spells its context.
proof fn parent_has_more<Symbol: Key + Owned + Copy>(
  node: Node<Symbol>,
  prefix: [Symbol],
  symbol: Symbol,
) {
  require prefix.size > 0
  decreases prefix.size
  claim node.going_on(prefix, symbol)
    <= node.going_on(prefix[..prefix.size - 1], prefix[prefix.size - 1])

  if prefix.size > 1 and node.children.get(prefix[0]) is some(child) {
    parent_has_more(child, prefix[1..], symbol)
  }
}

proof fn children_have_no_more<Symbol: Key + Owned + Copy>(
  node: Node<Symbol>,
  other: Node<Symbol>,
) {
  require node.ended + node.continued <= other.ended + other.continued
  require node.continued <= other.continued
  require every key, child in node.children {
    other.children.get(key) is some(twin) and has_no_more(child, twin)
  }

  claim has_no_more(node, other)
}

pub proof fn stops_with_its_children<Symbol: Key + Owned + Copy>(node: Node<Symbol>, size: Int) {
  require every _, child in node.children { size >= 0 and child.stops_after(size - 1) }
  claim node.stops_after(size)
}
