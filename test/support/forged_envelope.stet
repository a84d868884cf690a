// Makes bytes that look intact, whatever they hold. It's written from FORMAT.md, and calls none of
// the real code. It isn't a .tests file, so that programs in test/ can import it too.

import crc

pub fn forge(kind: u8, max_context: u64, body: [u8], version: u32 = 1) -> List<u8> {
  var forged = concat([
    "CtxC",
    version.le_bytes(),
    u64(9 + body.size).le_bytes(),
    [kind],
    max_context.le_bytes(),
    body,
  ])
  forged.put_le32(crc.crc32(0, forged))
  forged
}
