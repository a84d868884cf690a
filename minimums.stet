// Copies the nodes of a trie that reach a minimum count for their size.
//
// A node also needs its parent and its ending, which is the node for its prefix without the first
// symbol. Those can have a higher minimum than it does. Keeping it without them would leave an
// entry that can't be reached, or give a context more than its shorter ending has.

part of trie

// The nodes that stay are numbered from 0 at the root. For each one, this has its children's
// numbers in the order of its Map, with none for a child that's dropped.
type Plan = List<List<Int?>>

// A node that stays, with the size of its prefix and the number of its ending.
type Survivor<Symbol: Key + Owned + Copy> { node: read Node<Symbol>, depth: Int, ending: Int }

// Returns a copy of the nodes that stay. They keep their counts, as they do in `pruned`.
internal fn Node.pruned_to_minimums(self, minimums: [Int]) -> Node<Symbol> {
  @copy_planned(@plan_for(minimums), 0)
}

// This goes breadth first, so an ending is settled before the nodes that need it. Then one lookup
// is enough for each node, however long its prefix is.
fn Node.plan_for(self, minimums: [Int]) -> Plan {
  // An ending is at least as common, so it can only be missing if its minimum is higher. If none
  // is, endings aren't looked up, which saves a third of the time, and their numbers are left at 0.
  checks_endings = not minimums.is_sorted()
  var survivors: List<Survivor<Symbol>> = [Survivor { node: self, depth: 0, ending: 0 }]
  var plan = Plan()
  while plan.size < survivors.size {
    Survivor { node, depth, ending } = survivors[plan.size]
    minimum = minimums.get(depth) else minimums.last() else 1
    var numbers = List<Int?>.filled(node.children.size, none)
    for at in 0..node.children.size {
      child = node.children.value_at(at)
      if child.count() < minimum { continue }
      var child_ending = 0
      if checks_endings and depth > 0 {
        place = survivors[ending].node.children.position(node.children.key_at(at)) else continue
        child_ending = plan[ending][place] else continue
      }

      numbers[at] = survivors.size
      survivors.push(Survivor { node: child, depth: depth + 1, ending: child_ending })
    }

    plan.push(numbers)
  }

  plan
}

// `number` is this node's number in the plan.
fn Node.copy_planned(self, plan: Plan, number: Int) -> Node<Symbol> {
  var children = Map<Symbol, Node<Symbol>>()
  for at, planned in plan[number] {
    child_number = planned else continue
    children[@children.key_at(at)] = @children.value_at(at).copy_planned(plan, child_number)
  }

  Node { ended: @ended, continued: @continued, children }
}
