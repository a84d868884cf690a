#!/bin/sh
# Releases programs that make every kind of call, and claim nothing about this package. Stet proves
# its types' claims again for them, and that has to succeed whatever their symbols and keys are.
# Run it from the package's folder after changing a proof. It takes about ten minutes.
set -eu

. test/support/importer.sh
status=0

# The arguments are a name for the program, a line for its top, and one for its function's.
release() {
  new_importer "$1"
  cat >src/main.stet <<STET
$2

import bytes { Bytes }
import local/context_counts { Counts, Pruned }

$declaration

fn reset(edit pending: Int) { pending = 0 }

fn use_all(edit counts: Counts<Symbol>, given: [Symbol], edit pending: Int) {
  $3

  counts.add(given)
  counts.merge(Counts<Symbol>.from_bytes(counts.to_bytes()))
  counts.remove(given)
  small = Pruned<Symbol>.from_bytes(counts.pruned_by(2, $key).to_bytes())
  next = small.lookup([]) else panic("no answer")
  best = next.best_by(1, $key)
  common = counts.pruned_to_minimums([2, 1]).entry_count()
  evidence = counts.lookup([])?.evidence() else 0
  reset(edit pending)

  // Only a full proof shows that this conversion is safe.
  Console.print("{best.size} {common} {evidence} {u8(pending)}")
}

fn main() {
  var counts = Counts<Symbol>.new(2), pending = 1
  use_all(edit counts, [$symbol, $symbol], edit pending)
}
STET
  stet check --fix >/dev/null 2>&1
  stet accept >/dev/null 2>&1
  stet release >release.txt 2>&1 && test "$(out/main)" = "1 2 2 0" || status=1
  echo "$1: $(tail -n 1 release.txt)"
}

# The arguments are a name for the case, Symbol's declaration, a key and a symbol.
try() {
  declaration=$2 key=$3 symbol=$4
  release "$1_with_a_claim" '' 'claim if succeeds { pending == 0 }'
  release "$1_with_no_panics" 'must only panic explicitly' ''
}

try interpolating 'type Symbol = word(Text) | group(List<Symbol>)
Symbol is Bytes' 's => "{s}"' ':word("a")'
try panicking 'type Symbol = Int' 's => given.get(s) else panic("no rank")' '1'
try unordered 'type Symbol = u8' 's => F64(s) / 0.0' '0'
try random 'type Symbol = Int?' '_ => Random.below(5)' 'none'
try refined 'type Symbol = Text where it == it.lower_ascii()' 's => s.size' '"a"'
try checked 'data Symbol is Bytes { start: Int, end: Int } where start <= end' \
  's => (s.start, s.end)' 'Symbol { start: 1, end: 2 }'

exit $status
