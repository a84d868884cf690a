// Writes and reads the contents of saved bytes. FORMAT.md describes them.
//
// A trie is saved as just its sequences, so no bytes can give it counts that disagree with them.

import bytes { Anywhere, Bytes }
import ./envelope { LoadError }

const trie_kind: u8 = 'T'

// The contents start with the kind, and the context length in 8 bytes.
const body_start = 9

// A sequence's bytes, and how many times it's held. A record would need a line for Bytes, and
// every importer would then have to accept it as a saved type.
type SequenceRow = (List<u8>, Int)

// A symbol wouldn't load as itself. Its type skips a field, say, or it nests too deeply.
pub data UnwritableSymbol {}

UnwritableSymbol is Shown {
  fn text(self) -> Text {
    "can't save a symbol that wouldn't load again as an equal one"
  }
}

pub fn trie_bytes<Symbol: Key + Owned + Copy + Bytes<Anywhere>>(
  max_context: Size,
  sequences: Map<List<Symbol>, Int>,
) -> List<u8> fails UnwritableSymbol {
  var rows = List<SequenceRow>()
  for sequence, times in sequences { rows.push((encode(sequence), times)) }

  // A Map's order depends on past changes. Symbols may have no order, but their bytes do.
  rows.sort()
  wrap(trie_kind, max_context, bytes.encode(rows))
}

fn wrap(kind: u8, max_context: Size, body: [u8]) -> List<u8> {
  var contents: List<u8> = [kind]
  contents.put_le64(u64(max_context))
  contents.extend(body)
  envelope.wrap(contents)
}

// It's better to refuse now than to give out bytes that turn out not to load.
fn encode<T: Key + Owned + Bytes<Anywhere>>(value: T) -> List<u8> fails UnwritableSymbol {
  var encoded = List<u8>()
  bytes.encode_deep_to(value, edit encoded) catch TooDeep(_) { fail UnwritableSymbol {} }
  if bytes.try_decode<T>(encoded) is some(decoded) and decoded == value { return encoded }
  fail UnwritableSymbol {}
}

// Returns the context length and the sequences, once they've all been checked. It counts nothing.
pub fn read<Symbol: Key + Owned + Copy + Bytes<Anywhere>>(
  saved: [u8],
  accepted_context: Size,
) -> (Size, Map<List<Symbol>, Int>) fails LoadError {
  contents = envelope.unwrap(saved)
  if contents.size < body_start or contents[0] != trie_kind { fail :damaged }
  max_context = Size.of(contents.load_le64(1)) else fail :damaged
  if max_context > accepted_context { fail :context_too_long }
  (max_context, read_sequences<Symbol>(contents[body_start..]) else fail :damaged)
}

fn read_sequences<Symbol: Key + Owned + Copy + Bytes<Anywhere>>(
  body: [u8],
) -> Map<List<Symbol>, Int>? {
  rows = try bytes.try_decode<List<SequenceRow>>(body)
  var sequences = Map<List<Symbol>, Int>(), sequence_count = 0, symbol_count = 0
  for (encoded, times) in rows {
    sequence = try bytes.try_decode<List<Symbol>>(encoded)

    // A sequence can be spelled in several ways, so comparing the rows wouldn't find every repeat.
    if times < 1 or sequences.has(sequence) { return none }
    sequence_count = try sequence_count.checked_add(times)
    symbol_count = try symbol_count.checked_add(try times.checked_mul(sequence.size))
    sequences[sequence] = times
  }

  sequences
}
