#!/bin/sh
# Runs each example in README.md as it's shown, in a new program.
set -eu

. test/support/importer.sh

# Prints the code in a section. The arguments are the start of its heading, and the code's language.
code_in() {
  sed -n "/^## $1/,/^## /p" "$package/README.md" | sed -n "/^\`\`\`$2\$/,/^\`\`\`\$/p" | grep -v '^```'
}

# There are three, and a fourth would need a test here.
test "$(grep -c '^```stet' README.md)" = 3

cd "$scratch"
eval "$(code_in 'Try it' sh | sed 's|PATH/TO/THIS/FOLDER|"$package"|')"
code_in 'Try it' stet >src/main.stet
stet run >printed.txt
diff - printed.txt <<'TEXT'
commit: 2 of 3
deploy: 1 of 3
TEXT

new_importer saving
code_in Saving stet >src/main.stet
eval "$(code_in Saving sh)"
cat >src/main.stet <<'STET'
import bytes { Bytes }
import io
import local/context_counts { Counts }

type Screen = home | search | cart
Screen is Bytes

fn main() {
  loaded = Counts<Screen>.from_bytes(io.read("screens.bin"))
  Console.print("{loaded == Counts<Screen>.new(2)}")
}
STET
test "$(stet run)" = true

new_importer sharing
code_in Sharing stet >src/main.stet
release_without_proofs
test "$(out/main)" = commit
