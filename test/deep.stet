// Tests the depth that README.md gives for native code.

import ./support/every_call { make_every_call }

fn main() { make_every_call(10_000) }
