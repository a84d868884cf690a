// What a saved trie's bytes say. The writer claims to say it, and the reader to read it back.

part of saving

spec fn has_parts(saved: [u8], kind: u8, max_context: Int) -> Bool {
  contents = envelope.contents_of(saved)
  envelope.is_current(saved)
    and contents.size >= 9
    and contents[0] == kind
    and contents.load_le64(1) == max_context
}

spec fn body_of(saved: [u8]) -> [u8] {
  contents = envelope.contents_of(saved)
  contents[min(9, contents.size)..]
}

pub spec fn spells_trie<Symbol: Key + Owned + Copy + Bytes<Anywhere>>(
  saved: [u8],
  max_context: Int,
  held: Map<List<Symbol>, Int>,
) -> Bool {
  has_parts(saved, 'T', max_context) and any rows: List<SequenceRow> {
    bytes.spells(body_of(saved), rows) and are_rows_of(rows, held)
  }
}

spec fn is_row_of<Symbol: Key + Owned + Copy + Bytes<Anywhere>>(
  row: SequenceRow,
  sequence: List<Symbol>,
  times: Int,
) -> Bool {
  bytes.spells(row.0, sequence) and row.1 == times
}

// Whether there's one row for each sequence and no other, in order.
spec fn are_rows_of<Symbol: Key + Owned + Copy + Bytes<Anywhere>>(
  rows: [SequenceRow],
  held: Map<List<Symbol>, Int>,
) -> Bool {
  opaque
  bytes.is_lossless<List<Symbol>>()
    and (every row in rows {
      any sequence, times in held { is_row_of(row, sequence, times) }
    })
    and (every sequence, times in held {
      any row in rows { is_row_of(row, sequence, times) }
    })
    and rows.all_distinct(row => row.0)
    and rows.sorted((a, b) => a < b)
}

// Whether `found` has just the sequences whose rows come before `end`.
spec fn has_first_rows<Symbol: Key + Owned + Copy + Bytes<Anywhere>>(
  found: Map<List<Symbol>, Int>,
  held: Map<List<Symbol>, Int>,
  rows: [SequenceRow],
  end: Int,
) -> Bool {
  opaque
  every sequence: List<Symbol> {
    is_read = any at in 0..min(end, rows.size) { bytes.spells(rows[at].0, sequence) }
    found.get(sequence) == if is_read { held.get(sequence) } else { none }
  }
}

proof fn next_row_is_new<Symbol: Key + Owned + Copy + Bytes<Anywhere>>(
  found: Map<List<Symbol>, Int>,
  rows: [SequenceRow],
  at: Int,
) {
  require 0 <= at < rows.size
  claim every held: Map<List<Symbol>, Int> {
    if are_rows_of(rows, held) and has_first_rows(found, held, rows, at) {
      bytes.is_lossless<List<Symbol>>() and any sequence: List<Symbol> {
        bytes.spells(rows[at].0, sequence)
          and held.get(sequence) == rows[at].1
          and not found.has(sequence)
      }
    }
  }
}

proof fn one_more_row<Symbol: Key + Owned + Copy + Bytes<Anywhere>>(
  earlier: Map<List<Symbol>, Int>,
  found: Map<List<Symbol>, Int>,
  rows: [SequenceRow],
  at: Int,
  sequence: List<Symbol>,
) {
  require 0 <= at < rows.size
  require every other: List<Symbol> {
    if bytes.is_lossless<List<Symbol>>() and bytes.spells(rows[at].0, other) { other == sequence }
  }

  require every other: List<Symbol> {
    found.get(other)
      == if other == sequence {
        some((earlier.get(other) else 0) + rows[at].1)
      } else {
        earlier.get(other)
      }
  }

  claim every held: Map<List<Symbol>, Int> {
    if are_rows_of(rows, held) and has_first_rows(earlier, held, rows, at) {
      has_first_rows(found, held, rows, at + 1)
    }
  }
}

proof fn all_rows_give_it_all<Symbol: Key + Owned + Copy + Bytes<Anywhere>>(
  found: Map<List<Symbol>, Int>,
  rows: [SequenceRow],
) {
  claim every held: Map<List<Symbol>, Int> {
    if are_rows_of(rows, held)
        and has_first_rows(found, held, rows, rows.size)
        and can_be_held(held) {
      found == held and can_be_held(found)
    }
  } by {
    prove every sequence: List<Symbol> { found.get(sequence) == held.get(sequence) }
    permutation_of_equal_maps(found, held)
  }
}

// The same sequences can only be spelled in one way, whatever order their Maps are in.
pub proof fn spelling_is_unique<Symbol: Key + Owned + Copy + Bytes<Anywhere>>(
  saved: [u8],
  other_saved: [u8],
  max_context: Int,
  held: Map<List<Symbol>, Int>,
  other_held: Map<List<Symbol>, Int>,
) {
  require held == other_held
  require spells_trie(saved, max_context, held), spells_trie(other_saved, max_context, other_held)
  claim saved == other_saved

  prove every rows: List<SequenceRow> {
    every other_rows: List<SequenceRow> {
      if are_rows_of(rows, held) and are_rows_of(other_rows, other_held) {
        identical(rows, other_rows)
      }
    }
  } by {
    rows_are_unique(rows, other_rows, held, other_held)
  }
}

proof fn rows_are_unique<Symbol: Key + Owned + Copy + Bytes<Anywhere>>(
  rows: [SequenceRow],
  other_rows: [SequenceRow],
  held: Map<List<Symbol>, Int>,
  other_held: Map<List<Symbol>, Int>,
) {
  require held == other_held, are_rows_of(rows, held), are_rows_of(other_rows, other_held)
  claim identical(rows, other_rows)

  prove every row in rows { other_rows.has(row) }
  prove every row in other_rows { rows.has(row) }

  same_members_sorted(rows, other_rows, (a, b) => a < b)
}
