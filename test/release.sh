#!/bin/sh
# Releases a program that adds this package as README.md says to. The package's own gate can't see
# what goes wrong there, since a release deals with generic code afresh for the program's types.
set -eu

package=$PWD
scratch=$(mktemp -d)
trap 'rm -rf "$scratch"' EXIT
cd "$scratch"
stet new app tool empty >/dev/null
cd app
stet add "$package" local/context_counts >/dev/null

cat >src/main.stet <<'STET'
import local/context_counts { Counts }

type Screen = home | search | cart

fn main() {
  var counts = Counts<Screen>.new(2)
  counts.add([:home, :cart, :home, :search])
  small = counts.pruned_by(2, screen => screen.name)
  next = small.lookup([]) else panic("no answer")
  Console.print("{next.best_by(3, screen => screen.name).map(guess => guess.symbol)}")
}
STET

stet release
test "$(out/main)" = "[home, cart]"
