// Writes and reads the contents of saved bytes. FORMAT.md describes them.
//
// A trie is saved as just its sequences, so no bytes can give it counts that disagree with them.

part proofs/reloading

import bytes { Anywhere, Bytes }
import ./envelope { LoadError }
import ./limits { fits_an_int }
import ./meaning { total_sequences, total_symbols }
import ./trie { Node }

const trie_kind: u8 = 'T'
const pruned_kind: u8 = 'P'

// The contents start with the kind, and the context length in 8 bytes.
const body_start = 9

// A sequence's bytes, and how many times it's held. Rows are tuples, so that no field's name
// becomes part of the format.
type SequenceRow = (List<u8>, Int)

// An entry's context size, its symbol's bytes and its count, and then the evidence of the longer
// context that ends with that symbol.
type EntryRow = (Int, List<u8>, Int, Int)

// What sound bytes hold, apart from the context length.
pub type Body<Symbol: Key + Owned + Copy> =
  | trie(sequences: Map<List<Symbol>, Int>)
  | pruned(windows: Node<Symbol>)

// A symbol wouldn't load as itself. Its type skips a field, say, or it nests too deeply.
pub data UnwritableSymbol {}

UnwritableSymbol is Shown {
  fn text(self) -> Text {
    "can't save a symbol that wouldn't load again as an equal one"
  }
}

pub fn trie_bytes<Symbol: Key + Owned + Copy + Bytes<Anywhere>>(
  max_context: Size,
  sequences: Map<List<Symbol>, Int>,
) -> List<u8> fails UnwritableSymbol {
  claim if succeeds { envelope.is_intact(result) }
  claim if succeeds and bytes.is_lossless<List<Symbol>>() {
    spells_trie(result, max_context, sequences)
  }

  wrap(trie_kind, max_context, bytes.encode(sequence_rows(sequences)))
}

fn sequence_rows<Symbol: Key + Owned + Copy + Bytes<Anywhere>>(
  sequences: Map<List<Symbol>, Int>,
) -> List<SequenceRow> fails UnwritableSymbol {
  claim if succeeds and bytes.is_lossless<List<Symbol>>() { are_rows_of(result, sequences) }

  var rows = List<SequenceRow>()
  for sequence, times in sequences {
    invariant if bytes.is_lossless<List<Symbol>>() {
      rows.size + _rest.size() == sequences.size
        and (every at in 0..rows.size {
          is_row_of(rows[at], sequences.entry_list()[at].key, sequences.entry_list()[at].value)
        })
        and rows.all_distinct(row => row.0)
    }

    rows.push((encode(sequence), times))
  }

  // A Map's order depends on past changes. Symbols may have no order, but their bytes do.
  rows.sort()
  rows
}

pub fn pruned_bytes<Symbol: Key + Owned + Copy + Bytes<Anywhere>>(
  max_context: Size,
  windows: Node<Symbol>,
) -> List<u8> fails UnwritableSymbol {
  claim if succeeds { envelope.is_intact(result) }

  var rows = List<EntryRow>()
  write_entries(edit rows, windows, 0)
  wrap(pruned_kind, max_context, bytes.encode((windows.continued, rows)))
}

// Here and below, `depth` is the size of the node's context.
fn write_entries<Symbol: Key + Owned + Copy + Bytes<Anywhere>>(
  edit rows: List<EntryRow>,
  node: Node<Symbol>,
  depth: Int,
) fails UnwritableSymbol {
  proved require 0 <= depth <= rows.size
  claim rows.size >= old rows.size

  var followers = node.children.map((symbol, _) => (encode(symbol), symbol))
  followers.sort_with((a, b) => a.0 < b.0)
  for (encoded, symbol) in take followers {
    child = node.children[symbol]
    rows.push((depth, encoded, child.count(), child.continued))
    write_entries(edit rows, child, depth + 1)
  }
}

fn wrap(kind: u8, max_context: Size, body: [u8]) -> List<u8> {
  claim has_parts(result, kind, max_context) and body_of(result) == body

  var contents: List<u8> = [kind]
  contents.put_le64(u64(max_context))
  contents.extend(body)
  envelope.wrap(contents)
}

// It's better to refuse now than to give out bytes that turn out not to load.
fn encode<T: Key + Owned + Bytes<Anywhere>>(value: T) -> List<u8> fails UnwritableSymbol {
  claim if succeeds and bytes.is_lossless<T>() {
    bytes.spells(result, value) and every other: T {
      if bytes.spells(result, other) { other == value }
    }
  }

  var encoded = List<u8>()
  bytes.encode_deep_to(value, edit encoded) catch TooDeep(_) { fail UnwritableSymbol {} }
  if bytes.try_decode<T>(encoded) is some(decoded) and decoded == value { return encoded }
  fail UnwritableSymbol {}
}

// Returns the context length and the body, once all of it has been checked. It counts nothing.
pub fn read<Symbol: Key + Owned + Copy + Bytes<Anywhere>>(
  saved: [u8],
  accepted_context: Size,
) -> (Size, Body<Symbol>) fails LoadError {
  claim if not envelope.is_intact(saved) { fails :damaged }
  claim if succeeds {
    result.0 <= accepted_context and match result.1 {
      :trie(sequences) => can_be_held(sequences)
      :pruned(windows) => is_sound_copy(windows, result.0)
    }
  }

  claim every size in 0..accepted_context + 1 {
    every held: Map<List<Symbol>, Int> {
      if spells_trie(saved, size, held) and can_be_held(held) {
        succeeds and result.0 == size and result.1 is :trie(found) and found == held
      }
    }
  }

  contents = envelope.unwrap(saved)
  if contents.size < body_start { fail :damaged }
  max_context = Size.of(contents.load_le64(1)) else fail :damaged
  if max_context > accepted_context { fail :context_too_long }

  body = contents[body_start..]
  match contents[0] {
    saving.trie_kind => {
      rows = bytes.try_decode<List<SequenceRow>>(body) else fail :damaged
      (max_context, :trie(read_sequences<Symbol>(rows) else fail :damaged))
    }
    saving.pruned_kind => {
      (evidence, rows) = bytes.try_decode<(Int, List<EntryRow>)>(body) else fail :damaged
      (max_context, :pruned(read_windows<Symbol>(evidence, rows, max_context) else fail :damaged))
    }
    else => fail :damaged
  }
}

fn read_sequences<Symbol: Key + Owned + Copy + Bytes<Anywhere>>(
  rows: [SequenceRow],
) -> Map<List<Symbol>, Int>? {
  claim if result is some(found) { can_be_held(found) }
  claim every held: Map<List<Symbol>, Int> {
    if are_rows_of(rows, held) and can_be_held(held) { result is some(found) and found == held }
  }

  var sequences = Map<List<Symbol>, Int>(), spellings = Set<[u8]>()
  for at, (encoded, times) in rows {
    invariant every spelling in spellings {
      any row in rows[..at] { row.0 == spelling }
    }

    invariant every _, repeats in sequences { repeats > 0 }
    invariant every held: Map<List<Symbol>, Int> {
      if are_rows_of(rows, held) { has_first_rows(sequences, held, rows, at) }
    }

    proof next_row_is_new(sequences, rows, at)
    spec earlier = sequences
    if times < 1 or not spellings.add(encoded) { return none }
    sequence = try bytes.try_decode<List<Symbol>>(encoded)

    // Different bytes can read as the same sequence, as when its symbols have dropped a field.
    edit total = sequences.get_or_insert(sequence, 0)
    total = try total.checked_add(times)
    proof one_more_row(earlier, sequences, rows, at, sequence)
  }

  proof all_rows_give_it_all(sequences, rows)
  if totals_fit(sequences) { sequences } else { none }
}

fn totals_fit<Symbol: Key + Owned + Copy>(sequences: Map<List<Symbol>, Int>) -> Bool {
  proved require every _, times in sequences { times > 0 }
  claim result == can_be_held(sequences)

  var sequence_count = 0, symbol_count = 0
  for sequence, times in sequences {
    invariant sequence_count >= 0 and symbol_count >= 0
    invariant sequence_count + _rest.entry_list().sum(entry => entry.value)
      == total_sequences(sequences)
    invariant symbol_count + _rest.entry_list().sum(entry => entry.value * entry.key.size)
      == total_symbols(sequences)

    sequence_count = sequence_count.checked_add(times) else return false
    symbol_count = times.checked_mul(sequence.size)?.checked_add(symbol_count) else return false
  }

  true
}

fn read_windows<Symbol: Key + Owned + Copy + Bytes<Anywhere>>(
  evidence: Int,
  rows: [EntryRow],
  max_context: Size,
) -> Node<Symbol>? {
  claim if result is some(found) { is_sound_copy(found, max_context) }

  var at = 0
  root = try Node.of(evidence, evidence, try read_followers<Symbol>(rows, edit at, 0, max_context))
  if at < rows.size { return none }
  proof trie.stops_with_its_children(root, max_context)

  // A path below one of the root's children is the ending of the whole path, so this compares each
  // context with the ending that's one symbol shorter.
  for _, child in root.children {
    if not child.is_within(root) { return none }
  }

  root
}

// Reads one context's entries, with those of every longer context that starts with it. It stops at
// a row that isn't one of them, so a row that belongs nowhere is left over at the end.
fn read_followers<Symbol: Key + Owned + Copy + Bytes<Anywhere>>(
  rows: [EntryRow],
  edit at: Int,
  depth: Int,
  max_context: Size,
) -> Map<Symbol, Node<Symbol>>? {
  decreases rows.size - at
  claim at >= old at
  claim if result is some(found) {
    every _, node in found {
      depth <= max_context and node.stops_after(max_context - depth - 1)
    }
  }

  var followers = Map<Symbol, Node<Symbol>>()
  while rows.get(at) is some((context_size, encoded, count, evidence)) and context_size == depth {
    invariant at >= old at
    invariant every _, node in followers {
      depth <= max_context and node.stops_after(max_context - depth - 1)
    }

    decreases rows.size - at

    if depth > max_context or (depth == max_context and evidence > 0) { return none }
    symbol = try bytes.try_decode<Symbol>(encoded)
    if followers.has(symbol) { return none }
    at += 1

    // allow(deep-input): the depth is at most the context length that the caller accepts, plus one.
    children = try read_followers<Symbol>(rows, edit at, depth + 1, max_context)
    child = try Node.of(count, evidence, children)
    proof trie.stops_with_its_children(child, max_context - depth - 1)
    followers[symbol] = child
  }

  followers
}

// The claims above are written in terms of these definitions, which are never compiled.

spec fn can_be_held<Symbol: Key + Owned + Copy>(sequences: Map<List<Symbol>, Int>) -> Bool {
  (every _, times in sequences { times > 0 })
    and fits_an_int(max(total_sequences(sequences), total_symbols(sequences)))
}

spec fn is_sound_copy<Symbol: Key + Owned + Copy>(root: Node<Symbol>, max_context: Int) -> Bool {
  root.stops_after(max_context)
    and every _, child in root.children { trie.has_no_more(child, root) }
}
