// Checks that pruning to minimums doesn't look at every ending of a long context. Times are
// compared with that of pruning to a budget of the same size, so the machine's speed doesn't
// matter.

import context_counts { Counts, Pruned }
import ./support/checks { check, time_of }

const depth = 5_000

// The two take about as long. A step for each ending would take hundreds of times as long.
const max_ratio = 10

fn check_size(small: Pruned<Int>, size: Size) {
  check(small.entry_count() == size, "a copy has the right size")
}

fn check_pruning_time(what: Str, counts: Counts<Int>, minimums: [Int], size: Size) {
  taken = time_of(() => check_size(counts.pruned_to_minimums(minimums), size))
  budget = time_of(() => check_size(counts.pruned(size), size))
  Console.print("{what}: {taken}, where a budget takes {budget}")
  check(taken <= budget * max_ratio, "the two take about as long")
}

fn main() {
  // After `size` sevens come depth - size more of them, and a single eight.
  var counts = Counts<Int>.new(depth)
  counts.add(List.filled(depth, 7) + [8])
  check_pruning_time("no minimums", counts, [], 2 * depth + 1)
  check_pruning_time("the eight goes from every context", counts, [2, 1], depth)
  check_pruning_time(
    "each minimum is lower",
    counts,
    List.filled_by(depth, size => depth - size),
    depth,
  )
}
