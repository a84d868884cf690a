#!/bin/sh
# Proves a program whose own claims rely on this package's, which Stet then proves again for that
# program's symbol type. A proof that takes a long search for Int or Text may be lost for another.
# Run it from the package's folder after changing a proof. It takes a minute or two.
set -eu

package=$PWD
scratch=$(mktemp -d)
trap 'rm -rf "$scratch"' EXIT
status=0

# The arguments are a name for the case, the Symbol type, a key for a symbol `s`, and a symbol.
try() {
  stet new "$scratch/$1" tool empty >/dev/null
  cd "$scratch/$1"
  stet add "$package" local/context_counts >/dev/null 2>&1
  cat >src/main.stet <<STET
import local/context_counts { Counts }

type Symbol = $2

fn label<T: Shown>(symbol: T) -> Text { "{symbol}" }

fn suggestions(counts: Counts<Symbol>) -> Int {
  claim result <= 3

  small = counts.pruned_by(9, s => $3)
  next = small.lookup([]) else return 0
  next.best_by(3, s => $3).size
}

fn kept(counts: Counts<Symbol>) -> Int {
  claim result <= 9

  counts.pruned_by(9, s => $3).entry_count()
}

fn main() {
  var counts = Counts<Symbol>.new(2)
  counts.add([$4])
  counts.merge(counts)
  counts.remove([$4])
  Console.print("{suggestions(counts)} {kept(counts)} {counts.lookup([]) is none}")
}
STET
  stet check --fix >/dev/null 2>&1
  stet prove >proved.txt 2>&1 || status=1
  echo "$1: $(tail -n 1 proved.txt)"
}

try named 'home | search | cart' 's.name' ':home'
try numbered 'home | search | cart | pay | help' 'Int(s)' ':home'
try recursive 'word(Text) | group(List<Symbol>)' 'label(s)' ':word("a")'
try byte 'u8' 's' '1'
try optional 'Int?' 's else 0' 'none'
try pair '(Char, Bool)' 's' "('a', true)"
exit $status
