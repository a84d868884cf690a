#!/bin/sh
# Proves a program whose own claims rely on this package's, which Stet then proves again for that
# program's symbol type. A proof that takes a long search for Int or Text may be lost for another.
# Run it from the package's folder after changing a proof. It takes a few minutes.
set -eu

. test/support/importer.sh
status=0

# Proves the program on standard input. The argument is a name for the case.
prove() {
  new_importer "$1"
  cat >src/main.stet
  stet check --fix >/dev/null 2>&1
  stet prove --thorough >proved.txt 2>&1 || status=1
  echo "$1: $(tail -n 1 proved.txt)"
}

# The arguments are a name for the case, the Symbol type, a key for a symbol `s`, and a symbol.
try() {
  prove "$1" <<STET
import local/context_counts { Counts }

type Symbol = $2

fn label<T: Shown>(symbol: T) -> Text { "{symbol}" }

fn suggestions(counts: Counts<Symbol>) -> Int {
  claim result <= 3

  small = counts.pruned_by(9, s => $3)
  next = small.lookup([]) else return 0
  next.best_by(3, s => $3).size
}

fn kept(counts: Counts<Symbol>) -> Int {
  claim result <= 9

  counts.pruned_by(9, s => $3).entry_count()
}

fn common(counts: Counts<Symbol>, symbol: Symbol) -> Int {
  claim result == 0 or result >= 2

  counts.pruned_to_minimums([2, 1]).count([], symbol)
}

fn main() {
  var counts = Counts<Symbol>.new(2)
  counts.add([$4])
  counts.merge(counts)
  counts.remove([$4])
  Console.print("{suggestions(counts)} {kept(counts)} {common(counts, $4)} {counts.lookup([]) is none}")
}
STET
}

try named 'home | search | cart' 's.name' ':home'
try numbered 'home | search | cart | pay | help' 'Int(s)' ':home'
try recursive 'word(Text) | group(List<Symbol>)' 'label(s)' ':word("a")'
try byte 'u8' 's' '1'
try optional 'Int?' 's else 0' 'none'
try pair '(Char, Bool)' 's' "('a', true)"

prove loaded <<'STET'
import bytes { Bytes }
import local/context_counts { Counts, Pruned }

type Symbol = home | search | cart
Symbol is Bytes

fn load(saved: [u8]) -> Counts<Symbol> {
  claim if succeeds { result.max_context <= 8 }

  Counts<Symbol>.from_bytes(saved, 8)
}

fn top(saved: [u8]) -> Int {
  claim if succeeds { result <= 3 }

  small = Pruned<Symbol>.from_bytes(saved, 8)
  next = small.lookup([]) else return 0
  next.best_by(3, s => Int(s is :home)).size
}

fn main() {
  var c = Counts<Symbol>.new(2)
  c.add([:home])
  Console.print("{load(c.to_bytes()) == c} {top(c.pruned_by(3, s => Int(s is :home)).to_bytes())}")
}
STET

prove ties <<'STET'
import local/context_counts { Counts, Pruned }

fn by_halves(counts: Counts<Int>, a: Int, b: Int) -> Pruned<Int> {
  claim result.entry_count() == min(9, counts.entry_count())
  claim if a / 2 < b / 2 and counts.count([], a) == counts.count([], b) {
    result.count([], a) > 0 or result.count([], b) == 0
  }

  counts.pruned_by(9, s => s / 2)
}

fn main() { Console.print("{by_halves(Counts<Int>.new(2), 1, 2).entry_count()}") }
STET

exit $status
