// Wraps saved contents so that damage and a later format can be told apart. Every version of the
// format has to keep this layout, or earlier releases would report its bytes as damaged.

import crc
import ./limits { max_list_size }

const magic = "CtxC"
const version: u32 = 1

// The header has the magic, the version in 4 bytes, and the size of the contents in 8.
const header_size = 16
const checksum_size = 4

// Why some bytes couldn't be loaded.
pub type LoadError = damaged | wrong_kind | newer_format | context_too_long

LoadError is Shown {
  fn text(self) -> Text {
    match self {
      :damaged => "the bytes are damaged, or aren't a saved trie or pruned copy with these symbols"
      :wrong_kind => "a trie can't be loaded as a pruned copy, or a pruned copy as a trie"
      :newer_format => "the bytes were saved in a newer format than this release can read"
      :context_too_long => "the saved context length is greater than the max_context that was given"
    }
  }
}

pub fn wrap(contents: [u8]) -> List<u8> {
  claim is_current(result) and contents_of(result) == contents

  var saved = copy magic.bytes
  saved.put_le32(version)
  saved.put_le64(u64(contents.size))
  saved.extend(contents)
  saved.put_le32(crc.crc32(0, saved))
  saved
}

// Returns the contents, if the bytes are intact and in this version of the format.
pub fn unwrap(saved: [u8]) -> [u8] fails LoadError {
  claim if not is_intact(saved) { fails :damaged }
  claim succeeds == is_current(saved)
  claim if succeeds { result == contents_of(saved) }

  end = saved.size - checksum_size
  if end < header_size or not saved.starts_with(magic) { fail :damaged }

  // The checksum alone would miss a cut or an addition that happens to end in the right one.
  if saved.load_le64(8) != u64(end - header_size) { fail :damaged }
  if saved.load_le32(end) != crc.crc32(0, saved[..end]) { fail :damaged }

  saved_version = saved.load_le32(4)
  if saved_version > version { fail :newer_format }
  if saved_version == 0 { fail :damaged }
  saved[header_size..end]
}

// The claims above are written in terms of these definitions, which are never compiled.

pub spec fn is_intact(saved: [u8]) -> Bool {
  20 <= saved.size <= max_list_size
    and saved[..4] == "CtxC".bytes
    and saved.load_le64(8) == saved.size - 20
    and saved.load_le32(saved.size - 4) == crc.crc32_of(0, saved[..saved.size - 4])
}

pub spec fn is_current(saved: [u8]) -> Bool { is_intact(saved) and saved.load_le32(4) == 1 }

pub spec fn contents_of(saved: [u8]) -> [u8] {
  if saved.size >= 20 { saved[16..saved.size - 4] } else { [] }
}

// Intact bytes are never the start of other intact bytes, so no cut or addition is missed.
pub proof fn a_cut_or_addition_shows(shorter: [u8], longer: [u8]) {
  require shorter.size < longer.size, longer[..shorter.size] == shorter
  claim not (is_intact(shorter) and is_intact(longer))
}

pub proof fn a_changed_byte_shows(saved: [u8], at: Int, byte: u8) {
  require is_intact(saved), 0 <= at < saved.size, byte != saved[at]
  claim not is_intact(saved.with_item_at(at, byte))

  end = saved.size - 4
  if at < end { crc.crc32_shows_change(0, saved[..end], at, byte) }
}
