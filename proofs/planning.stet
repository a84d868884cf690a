// Why a plan has just the nodes that should stay, and why a copy has just those of its plan.

part of trie

spec fn Node.prefix_stays(self, minimums: [Int], prefix: [Symbol]) -> Bool {
  last = prefix.last() else return true
  @stays(minimums, prefix[..prefix.size - 1], last)
}

// The number of a child that the plan keeps, where `number` is this node's.
spec fn Node.child_number(self, plan: Plan, number: Int, symbol: Symbol) -> Int? {
  at = try @children.position(symbol)
  if 0 <= number < plan.size and at < plan[number].size { plan[number][at] } else { none }
}

// Whether the plan has a row for this node and each that it keeps below, with a place for each
// child.
// Workaround (no code in a requirement): this can't call the Map's `size` or `value_at`.
spec fn Node.fits(self, plan: Plan, number: Int) -> Bool {
  decreases plan.size - number

  0 <= number < plan.size
    and plan[number].size == @children.entry_list().size
    and every at in 0..@children.entry_list().size {
      if plan[number][at] is some(next) {
        next > number and @children.entry_list()[at].value.fits(plan, next)
      }
    }
}

spec fn Node.is_planned(self, plan: Plan, number: Int, prefix: [Symbol], symbol: Symbol) -> Bool {
  decreases prefix.size

  first = prefix.first() else symbol
  child = @children.get(first) else return false
  next = @child_number(plan, number, first) else return false
  prefix.is_empty() or child.is_planned(plan, next, prefix[1..], symbol)
}

// Whether a copy has just the entries of the plan, with their true numbers.
spec fn Node.has_as_planned(self, kept: Node<Symbol>, plan: Plan, number: Int) -> Bool {
  kept.ended == @ended and kept.continued == @continued and every prefix: List<Symbol> {
    every symbol: Symbol {
      (kept.going_on(prefix, symbol) > 0) == @is_planned(plan, number, prefix, symbol)
        and if kept.going_on(prefix, symbol) > 0 {
          kept.going_on(prefix, symbol) == @going_on(prefix, symbol)
            and kept.going_past(prefix) == @going_past(prefix)
        }
    }
  }
}

spec fn Node.is_planned_child(
  self,
  symbol: Symbol,
  kept: Node<Symbol>,
  plan: Plan,
  number: Int,
) -> Bool {
  @children.get(symbol) is some(child)
    and @child_number(plan, number, symbol) is some(next)
    and child.has_as_planned(kept, plan, next)
}

proof fn planned_children_make_a_copy<Symbol: Key + Owned + Copy>(
  whole: Node<Symbol>,
  kept: Node<Symbol>,
  plan: Plan,
  number: Int,
) {
  require kept.ended == whole.ended and kept.continued == whole.continued
  require every key, child in kept.children { whole.is_planned_child(key, child, plan, number) }
  require every key: Symbol {
    kept.children.has(key) or whole.child_number(plan, number, key) is none
  }

  claim whole.has_as_planned(kept, plan, number)
}

// An entry only stays if those of all its endings do.
pub proof fn endings_stay<Symbol: Key + Owned + Copy>(
  root: Node<Symbol>,
  minimums: [Int],
  prefix: [Symbol],
  dropped: Int,
  symbol: Symbol,
) {
  require 0 <= dropped <= prefix.size
  decreases dropped
  claim if root.stays(minimums, prefix, symbol) { root.stays(minimums, prefix[dropped..], symbol) }

  if dropped > 0 {
    endings_stay(root, minimums, prefix[1..], dropped - 1, symbol)
  }
}

// An entry only stays if all the nodes on the way to it do.
proof fn ancestors_stay<Symbol: Key + Owned + Copy>(
  root: Node<Symbol>,
  minimums: [Int],
  prefix: [Symbol],
  at: Int,
  symbol: Symbol,
) {
  require 0 <= at < prefix.size
  decreases prefix.size
  claim if root.stays(minimums, prefix, symbol) { root.stays(minimums, prefix[..at], prefix[at]) }

  if at < prefix.size - 1 {
    ancestors_stay(root, minimums, prefix[..prefix.size - 1], at, prefix[prefix.size - 1])
  }
}

// If the minimums never fall, an entry that reaches its own has all the others that it needs.
pub proof fn rising_minimums_suffice<Symbol: Key + Owned + Copy>(
  root: Node<Symbol>,
  minimums: [Int],
) {
  require endings_have_more(root)
  claim root.only_falls_need_endings(minimums)

  prove every prefix: List<Symbol> {
    every symbol: Symbol {
      if never_falls(minimums)
          and root.going_on(prefix, symbol) >= minimum_for(minimums, prefix.size) {
        root.stays(minimums, prefix, symbol)
      }
    }
  } by {
    rising_minimums_keep_an_entry(root, minimums, prefix, symbol)
  }
}

proof fn rising_minimums_keep_an_entry<Symbol: Key + Owned + Copy>(
  root: Node<Symbol>,
  minimums: [Int],
  prefix: List<Symbol>,
  symbol: Symbol,
) {
  require endings_have_more(root), prefix.size <= max_list_size
  decreases prefix.size
  claim if never_falls(minimums)
      and root.going_on(prefix, symbol) >= minimum_for(minimums, prefix.size) {
    root.stays(minimums, prefix, symbol)
  }

  if prefix.last() is some(last) {
    parent_has_more(root, prefix, symbol)

    // Its ending is at least as common too, and neither of those has a higher minimum.
    endings.an_ending_has_more(root, prefix, 1, symbol)
    rising_minimums_keep_an_entry(root, minimums, prefix[1..], symbol)
    rising_minimums_keep_an_entry(root, minimums, prefix[..prefix.size - 1], last)
  }
}

// The state of Node.plan_for, where `paths` has each survivor's prefix.
spec data Search<Symbol: Key + Owned + Copy> {
  root: Node<Symbol>,
  minimums: List<Int>,
  survivors: List<Survivor<Symbol>>,
  paths: List<Prefix<Symbol>>,
}

// Whether the search may skip the endings when it does, as it may in any trie's windows.
spec fn Search.is_exact(self) -> Bool {
  not never_falls(@minimums) or @root.only_falls_need_endings(@minimums)
}

// Whether the path leads to that node.
spec fn Node.has_at(self, path: [Symbol], node: Node<Symbol>) -> Bool {
  decreases path.size

  first = path.first() else return identical(self, node)
  @children.get(first) is some(child) and child.has_at(path[1..], node)
}

spec fn Search.has_survivor(self, number: Int) -> Bool {
  if not (0 <= number < min(@survivors.size, @paths.size)) { return false }
  survivor = @survivors[number]
  path = @paths[number].symbols
  survivor.depth == path.size
    and path.size <= number
    and @root.has_at(path, survivor.node)
    and (not @is_exact() or @root.prefix_stays(@minimums, path))
    and (never_falls(@minimums)
      or path.is_empty()
      or (0 <= survivor.ending < number and @paths[survivor.ending].symbols == path[1..]))
}

// Whether a survivor's row is right for its first `done` children, and has none for the rest.
spec fn Search.has_row(self, number: Int, row: [Int?], done: Int) -> Bool {
  if not (0 <= number < @survivors.size and @survivors.size == @paths.size) { return false }
  node = @survivors[number].node
  path = @paths[number].symbols
  row.size == node.children.size and every at in 0..row.size {
    if row[at] is some(next) {
      at < done
        and number < next < @survivors.size
        and @paths[next].symbols == path + [node.children.key_at(at)]
        and identical(@survivors[next].node, node.children.value_at(at))
    } else {
      at >= done or not @root.stays(@minimums, path, node.children.key_at(at))
    }
  }
}

spec fn Search.has_done(self, plan: Plan) -> Bool {
  @survivors.size == @paths.size
    and @paths.size > 0
    and @paths[0].symbols.is_empty()
    and identical(@survivors[0].node, @root)
    and (every number in 0..@survivors.size { @has_survivor(number) })
    and every number in 0..plan.size { @has_row(number, plan[number], plan[number].size) }
}

proof fn search_starts<Symbol: Key + Owned + Copy>(search: Search<Symbol>, plan: Plan) {
  require plan.is_empty(), search.survivors.size == 1, search.paths.size == 1
  require search.paths[0].symbols.is_empty(), search.survivors[0].depth == 0
  require identical(search.survivors[0].node, search.root)
  claim search.has_done(plan)
}

// Whether the next survivor's child should stay, in the terms that the code has at hand.
proof fn child_is_judged<Symbol: Key + Owned + Copy>(search: Search<Symbol>, plan: Plan, at: Int) {
  require search.has_done(plan)
  require plan.size < search.survivors.size <= max_list_size

  spec parent = search.survivors[plan.size]

  require 0 <= at < parent.node.children.size

  spec path = search.paths[plan.size].symbols
  spec symbol = parent.node.children.key_at(at)
  spec child = parent.node.children.value_at(at)
  spec reaches = child.ended + child.continued >= minimum_for(search.minimums, parent.depth)
  claim if never_falls(search.minimums) or parent.depth == 0 {
    search.root.stays(search.minimums, path, symbol) == reaches
      or (reaches and not search.is_exact())
  } else {
    0 <= parent.ending < plan.size
      and plan[parent.ending].size == search.survivors[parent.ending].node.children.size
      and if search.survivors[parent.ending].node.child_number(plan, parent.ending, symbol)
          is some(next) {
            search.root.stays(search.minimums, path, symbol) == reaches
              and 0 <= next < search.paths.size
              and search.paths[next].symbols == (path + [symbol])[1..]
          } else {
            not search.root.stays(search.minimums, path, symbol)
          }
  }

  count_at(search.root, path, parent.node, symbol)
  if not never_falls(search.minimums) and parent.depth > 0 {
    row_is_right(search, plan, parent.ending, symbol)
  }
}

proof fn count_at<Symbol: Key + Owned + Copy>(
  root: Node<Symbol>,
  path: [Symbol],
  node: Node<Symbol>,
  symbol: Symbol,
) {
  require root.has_at(path, node)
  decreases path.size
  claim root.going_on(path, symbol) == node.going_on([], symbol)

  if path.first() is some(first) { count_at(root.children[first], path[1..], node, symbol) }
}

proof fn child_at<Symbol: Key + Owned + Copy>(
  root: Node<Symbol>,
  path: [Symbol],
  node: Node<Symbol>,
  at: Int,
) {
  require root.has_at(path, node), 0 <= at < node.children.size
  decreases path.size
  claim root.has_at(path + [node.children.key_at(at)], node.children.value_at(at))

  if path.first() is some(first) { child_at(root.children[first], path[1..], node, at) }
}

// A finished row says whether any symbol stays, even one that has no child.
proof fn row_is_right<Symbol: Key + Owned + Copy>(
  search: Search<Symbol>,
  plan: Plan,
  number: Int,
  symbol: Symbol,
) {
  require search.is_exact()
  require search.has_done(plan), 0 <= number < plan.size <= search.survivors.size

  spec node = search.survivors[number].node
  spec path = search.paths[number].symbols
  claim plan[number].size == node.children.size
  claim search.root.stays(search.minimums, path, symbol)
    == (node.child_number(plan, number, symbol) is not none)
  claim if node.child_number(plan, number, symbol) is some(next) {
    number < next < search.survivors.size
      and search.paths[next].symbols == path + [symbol]
      and node.children.get(symbol) is some(child)
      and identical(search.survivors[next].node, child)
  }

  count_at(search.root, path, node, symbol)
}

// Numbering a child that should stay keeps all that was true.
proof fn search_grows<Symbol: Key + Owned + Copy>(
  before: Search<Symbol>,
  after: Search<Symbol>,
  plan: Plan,
  earlier: [Int?],
  row: [Int?],
  at: Int,
) {
  require before.has_done(plan), before.has_row(plan.size, earlier, at), 0 <= at < earlier.size

  spec size = before.survivors.size
  spec node = before.survivors[plan.size].node
  spec path = before.paths[plan.size].symbols
  spec symbol = node.children.key_at(at)

  require if before.is_exact() { before.root.stays(before.minimums, path, symbol) }
  require identical(after.root, before.root), identical(after.minimums, before.minimums)
  require after.survivors.size == size + 1, identical(after.survivors[..size], before.survivors)
  require identical(after.paths, before.paths + [Prefix { symbols: path + [symbol] }])

  spec added = after.survivors[size]

  require identical(added.node, node.children.value_at(at)), added.depth == path.size + 1
  require never_falls(before.minimums)
    or (0 <= added.ending < size and before.paths[added.ending].symbols == (path + [symbol])[1..])
  require row.size == earlier.size, row[at] is some(next) and next == size
  require every other in 0..row.size { other == at or row[other] == earlier[other] }

  claim after.has_done(plan)
  claim after.has_row(plan.size, row, at + 1)

  child_at(before.root, path, node, at)
}

proof fn search_ends<Symbol: Key + Owned + Copy>(search: Search<Symbol>, plan: Plan) {
  require search.has_done(plan), plan.size == search.survivors.size
  claim search.root.fits(plan, 0) by { rows_fit(search, plan, 0) }
  claim every prefix: List<Symbol> {
    every symbol: Symbol {
      if search.is_exact() {
        search.root.is_planned(plan, 0, prefix, symbol)
          == search.root.stays(search.minimums, prefix, symbol)
      }
    }
  } by {
    planned_if_it_stays(search, plan, 0, prefix, symbol)
  }
}

proof fn rows_fit<Symbol: Key + Owned + Copy>(search: Search<Symbol>, plan: Plan, number: Int) {
  require search.has_done(plan), 0 <= number < plan.size, plan.size == search.survivors.size
  decreases plan.size - number
  claim search.survivors[number].node.fits(plan, number)

  node = search.survivors[number].node
  prove every at in 0..node.children.size {
    if plan[number][at] is some(next) {
      next > number and node.children.value_at(at).fits(plan, next)
    }
  } by {
    if plan[number][at] is some(found) { rows_fit(search, plan, found) }
  }
}

proof fn planned_if_it_stays<Symbol: Key + Owned + Copy>(
  search: Search<Symbol>,
  plan: Plan,
  number: Int,
  rest: [Symbol],
  symbol: Symbol,
) {
  require search.has_done(plan), 0 <= number < plan.size, plan.size == search.survivors.size
  require search.is_exact()
  decreases rest.size

  spec node = search.survivors[number].node
  spec path = search.paths[number].symbols
  claim node.is_planned(plan, number, rest, symbol)
    == search.root.stays(search.minimums, path + rest, symbol)

  row_is_right(search, plan, number, rest.first() else symbol)
  if rest.is_empty() { return }
  if node.child_number(plan, number, rest[0]) is some(next) {
    planned_if_it_stays(search, plan, next, rest[1..], symbol)
  } else {
    ancestors_stay(search.root, search.minimums, path + rest, path.size, symbol)
  }
}
