#!/bin/sh
# Releases a program whose one claim isn't about this package. Stet still proves some of the
# package's claims again there. slow/unrelated_claims.sh tries more such programs.
set -eu

. test/support/importer.sh
new_importer app

cat >src/main.stet <<'STET'
import local/context_counts { Counts, Pruned }

type Screen = home | search | item(Int)

fn refresh(counts: Counts<Screen>, edit pending: Int) -> Pruned<Screen> {
  claim pending == 0

  small = counts.pruned_by(100, s => "{s}")
  pending = 0
  small
}

fn main() {
  var counts = Counts<Screen>.new(2), pending = 1
  counts.add([:home, :search, :item(1)])
  Console.print("{refresh(counts, edit pending).entry_count()}")
}
STET

stet release
test "$(out/main)" = 6
