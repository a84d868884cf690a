// test/browser_depth.sh also runs this as JavaScript and as Wasm, whose stacks are far smaller than
// a native one.

import /test/support/every_call { make_every_call }

test "every call works at a depth of 1,000" { expect make_every_call(1_000) succeeds }
