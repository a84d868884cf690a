test "contents come back as they were" (contents: List<u8>) {
  expect unwrap(wrap(contents)) == contents
}

fn with_checksum(take start: List<u8>) -> List<u8> {
  start.put_le32(crc.crc32(0, start))
  start
}

test "a right checksum doesn't excuse the wrong size" {
  saved = wrap("some contents")
  size = each(0..=saved.size)
  if size == saved.size - checksum_size { return }
  expect unwrap(with_checksum(saved[..size])) fails :damaged
}

fn with_header(start: Str, named_version: u32) -> List<u8> {
  with_checksum(concat([start.bytes, named_version.le_bytes(), u64(0).le_bytes()]))
}

test "intact bytes need our magic, and a version that exists" {
  expect unwrap(with_header("CtxC", 1)).is_empty()
  expect unwrap(with_header("CtxC", each(2, 256, u32.max_value()))) fails :newer_format
  expect unwrap(with_header("CtxC", 0)) fails :damaged
  expect unwrap(with_header("Else", each(1, 2))) fails :damaged
}

expect LoadError.all.map(error => "{error}") == [
  "the bytes are damaged, or aren't a saved trie or pruned copy with these symbols",
  "a trie can't be loaded as a pruned copy, or a pruned copy as a trie",
  "the bytes were saved in a newer format than this release can read",
  "the saved context length is greater than the max_context that was given",
]
