// Puts a sequence into a trie as windows, and takes it out again.
//
// Each position starts one window, of a longest context and its follower. So the windows that start
// with a context and a symbol are the places where that symbol followed it. A window is cut short
// at the end of its sequence, so that no context runs into the next one.

import ./limits { fits_an_int }
import ./meaning { times_continued, times_followed }
import ./trie { Node }

// Workaround (not pub): it has a `proved require`.
internal fn add<Symbol: Key + Owned + Copy>(
  edit windows: Node<Symbol>,
  sequence: [Symbol],
  max_context: Size,
  times: Int,
) {
  proved require times > 0
  proved require fits_an_int(windows.ended + windows.continued + times * sequence.size)
  claim has_gained(old windows, windows, sequence, max_context, sequence.size, times)

  for start in 0..sequence.size {
    // The claim holds so far for the windows that are done.
    invariant has_gained(old windows, windows, sequence, max_context, start, times)

    windows.add(window(sequence, start, max_context), times)
  }
}

// Workaround (not pub): it has a `proved require`.
internal fn remove<Symbol: Key + Owned + Copy>(
  edit windows: Node<Symbol>,
  sequence: [Symbol],
  max_context: Size,
) {
  proved require every start in 0..sequence.size {
    path = window_at(sequence, start, max_context)
    windows.copies_of(path) >= copies(sequence, max_context, path, sequence.size)
  }

  claim has_gained(old windows, windows, sequence, max_context, sequence.size, -1)

  for start in 0..sequence.size {
    invariant has_gained(old windows, windows, sequence, max_context, start, -1)

    // This window is one of the sequence's that haven't been removed yet, so the trie has it.
    proof copies_only_grow(
      sequence,
      max_context,
      window(sequence, start, max_context),
      start + 1,
      sequence.size,
    )
    windows.remove(window(sequence, start, max_context))
  }
}

fn window<Symbol>(sequence: [Symbol], start: Size, max_context: Size) -> [Symbol] {
  sequence[start..min(start + max_context + 1, sequence.size)]
}

// The claims above are written in terms of these definitions, which are never compiled.

// The window that starts here, stated apart from `window` so that the claims check that too.
// Workaround (no code in a requirement): `remove` has to require this, and not `window`.
spec fn window_at<Symbol>(sequence: [Symbol], start: Int, max_context: Int) -> [Symbol] {
  require 0 <= start < sequence.size, max_context >= 0

  sequence[start..min(start + max_context + 1, sequence.size)]
}

// How many of the windows that start before `end` are exactly this path.
pub spec fn copies<Symbol: Key + Owned + Copy>(
  sequence: [Symbol],
  max_context: Int,
  path: [Symbol],
  end: Int,
) -> Int {
  claim result >= 0

  if end <= 0 { return 0 }
  start = end - 1
  copies(sequence, max_context, path, start) + Int(
    max_context >= 0 and start < sequence.size and path == window_at(sequence, start, max_context)
  )
}

// The same over many sequences, where `held` says how many times each is there.
pub spec fn total_copies<Symbol: Key + Owned + Copy>(
  held: Map<List<Symbol>, Int>,
  max_context: Int,
  path: [Symbol],
) -> Int {
  held.entry_list().sum(entry => entry.value * copies(entry.key, max_context, path, entry.key.size))
}

proof fn copies_only_grow<Symbol: Key + Owned + Copy>(
  sequence: [Symbol],
  max_context: Int,
  path: [Symbol],
  end: Int,
  later: Int,
) {
  require end <= later
  claim copies(sequence, max_context, path, end) <= copies(sequence, max_context, path, later)
}

// Whether the only difference between two tries is `times` more of each window before `end`.
pub spec fn has_gained<Symbol: Key + Owned + Copy>(
  before: Node<Symbol>,
  after: Node<Symbol>,
  sequence: [Symbol],
  max_context: Int,
  end: Int,
  times: Int,
) -> Bool {
  after.ended + after.continued == before.ended + before.continued + times * end
    and (every path: List<Symbol> {
      after.copies_of(path)
        == before.copies_of(path) + times * copies(sequence, max_context, path, end)
    })
    and (every context: List<Symbol> {
      after.going_past(context)
        == before.going_past(context)
          + (if context.size <= max_context {
            times * times_continued(sequence, context, end)
          } else {
            0
          })
    })
    and every context: List<Symbol> {
      every symbol: Symbol {
        after.going_on(context, symbol)
          == before.going_on(context, symbol)
            + (if context.size <= max_context {
              times * times_followed(sequence, context, symbol, end)
            } else {
              0
            })
      }
    }
}
