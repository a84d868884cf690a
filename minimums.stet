// Copies the nodes of a trie that reach a minimum count for their size.
//
// A node also needs its parent and its ending, which is the node for its prefix without the first
// symbol. Those can have a higher minimum than it does. Keeping it without them would leave an
// entry that can't be reached, or give a context more than its shorter ending has.

part of trie

// The nodes that stay are numbered from 0 at the root. For each one, this has its children's
// numbers in the order of its Map, with none for a child that's dropped.
type Plan = List<List<Int?>>

// A node that stays, with the size of its prefix and the number of its ending.
type Survivor<Symbol: Key + Owned + Copy> { node: read Node<Symbol>, depth: Int, ending: Int }

// Returns a copy of the nodes that stay. They keep their counts, as they do in `pruned`.
pub fn Node.pruned_to_minimums(self, minimums: [Int]) -> Node<Symbol> {
  claim keeps_true_counts(self, result)

  // Workaround (no code in a requirement): every trie's windows meet this condition.
  claim if @only_falls_need_endings(minimums) { keeps_what_stays(self, result, minimums) }

  @copy_planned(@plan_for(minimums), 0)
}

// This goes breadth first, so an ending is settled before the nodes that need it. Then one lookup
// is enough for each node, however long its prefix is.
fn Node.plan_for(self, minimums: [Int]) -> Plan {
  claim never panics
  claim terminates
  claim @fits(result, 0)

  // Workaround (no code in a requirement): every trie's windows meet the condition inside this.
  claim every prefix: List<Symbol> {
    every symbol: Symbol {
      if @only_falls_need_endings(minimums) {
        @is_planned(result, 0, prefix, symbol) == @stays(minimums, prefix, symbol)
      }
    }
  }

  // An ending is at least as common, so it can only be missing if its minimum is higher. If none
  // is, endings aren't looked up, which saves a third of the time, and their numbers are left at 0.
  checks_endings = not minimums.is_sorted()
  prove checks_endings == not never_falls(minimums)
  var survivors: List<Survivor<Symbol>> = [Survivor { node: self, depth: 0, ending: 0 }]
  var plan = Plan()
  spec var paths: [Prefix<Symbol>] = [Prefix { symbols: [] }]
  proof search_starts(Search { root: self, minimums, survivors, paths }, plan)
  while plan.size < survivors.size {
    invariant (Search { root: self, minimums, survivors, paths }).has_done(plan)
    invariant plan.size <= survivors.size
    decreases max_list_size - plan.size

    Survivor { node, depth, ending } = survivors[plan.size]
    minimum = minimums.get(depth) else minimums.last() else 1
    var numbers = List<Int?>.filled(node.children.size, none)
    for at in 0..node.children.size {
      invariant (Search { root: self, minimums, survivors, paths }).has_done(plan)
      invariant (Search { root: self, minimums, survivors, paths }).has_row(plan.size, numbers, at)
      invariant plan.size < survivors.size
        and identical(survivors[plan.size], Survivor { node, depth, ending })

      spec search = Search { root: self, minimums, survivors, paths }
      proof child_is_judged(search, plan, at)
      child = node.children.value_at(at)
      if child.count() < minimum { continue }
      var child_ending = 0
      if checks_endings and depth > 0 {
        place = survivors[ending].node.children.position(node.children.key_at(at)) else continue
        child_ending = plan[ending][place] else continue
      }

      spec earlier = numbers
      numbers[at] = survivors.size
      survivors.push(Survivor { node: child, depth: depth + 1, ending: child_ending })
      spec paths =
        paths + [Prefix { symbols: paths[plan.size].symbols + [node.children.key_at(at)] }]
      proof search_grows(
        search,
        Search { root: self, minimums, survivors, paths },
        plan,
        earlier,
        numbers,
        at,
      )
    }

    plan.push(numbers)
  }

  proof search_ends(Search { root: self, minimums, survivors, paths }, plan)
  plan
}

// `number` is this node's number in the plan.
fn Node.copy_planned(self, plan: Plan, number: Int) -> Node<Symbol> {
  proved require @fits(plan, number)
  decreases plan.size - number
  claim never panics except ["deep recursion"]
  claim terminates
  claim @has_as_planned(result, plan, number)

  var children = Map<Symbol, Node<Symbol>>()
  for at, planned in plan[number] {
    invariant every key, kept in children { @is_planned_child(key, kept, plan, number) }
    invariant every key: Symbol {
      children.has(key)
        == (@children.position(key) is some(place)
          and place < at
          and plan[number][place] is not none)
    }

    child_number = planned else continue
    children[@children.key_at(at)] = @children.value_at(at).copy_planned(plan, child_number)
  }

  proof kept_children_fit(self, children)
  kept = Node { ended: @ended, continued: @continued, children }
  proof planned_children_make_a_copy(self, kept, plan, number)
  kept
}

// The claims above are written in terms of these definitions, which are never compiled.

// The count that an entry needs after a context of this size.
pub spec fn minimum_for(minimums: [Int], size: Int) -> Int {
  if minimums.is_empty() { 1 } else { max(minimums[size.clamp(0, minimums.size - 1)], 1) }
}

pub spec fn never_falls(minimums: [Int]) -> Bool {
  every at in 1..minimums.size { minimums[at - 1] <= minimums[at] }
}

// Whether an entry reaches its minimum, and its ending's entry stays, and so does the one that
// spells its context.
pub spec fn Node.stays(self, minimums: [Int], prefix: [Symbol], symbol: Symbol) -> Bool {
  decreases prefix.size

  if @going_on(prefix, symbol) < minimum_for(minimums, prefix.size) { return false }
  last = prefix.last() else return true
  @stays(minimums, prefix[1..], symbol) and @stays(minimums, prefix[..prefix.size - 1], last)
}

pub spec fn keeps_what_stays<Symbol: Key + Owned + Copy>(
  whole: Node<Symbol>,
  kept: Node<Symbol>,
  minimums: [Int],
) -> Bool {
  every prefix: List<Symbol> {
    every symbol: Symbol {
      (kept.going_on(prefix, symbol) > 0) == whole.stays(minimums, prefix, symbol)
    }
  }
}

// Whether every entry that reaches its minimum stays, provided that the minimums never fall.
pub spec fn Node.only_falls_need_endings(self, minimums: [Int]) -> Bool {
  opaque
  every prefix: List<Symbol> {
    every symbol: Symbol {
      if never_falls(minimums) and @going_on(prefix, symbol) >= minimum_for(minimums, prefix.size) {
        @stays(minimums, prefix, symbol)
      }
    }
  }
}
