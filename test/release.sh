#!/bin/sh
# Releases a program that adds this package as README.md says to. The package's own gate can't see
# what goes wrong there, since a release deals with generic code afresh for the program's types.
set -eu

. test/support/importer.sh
new_importer app

# This one never saves or loads, so it has no lines for Bytes and nothing to accept.
cat >src/main.stet <<'STET'
import local/context_counts { Counts }

type Screen = home | search | cart
type Token = word(Text) | group(List<Token>)
data Command { name: Text, flags: u8 }

// Makes every other call, and prints the commonest symbol's key. It's given [a, b, a].
fn use_all<Symbol: Key + Owned + Copy, K: Ordered + Shown>(given: [Symbol], key: fn(Symbol) -> K) {
  var counts = Counts<Symbol>.new(2), other = Counts<Symbol>.new(1)
  counts.add(given)
  other.add(given[1..])
  counts.merge(other)
  for sequence, _ in other.held_sequences() { counts.remove(sequence) }
  small = counts.pruned_by(2, key)
  next = small.lookup([]) else panic("no answer")
  held = [counts.times_held(given), counts.symbol_count(), counts.entry_count(), small.entry_count()]
  seen = [counts.count([], given[0]), small.count([], given[0]), next.count(given[0])]
  evidence = counts.lookup(given)?.evidence() else 0
  first = key(next.best_by(1, key)[0].symbol)
  common = counts.pruned_to_minimums([1, 2]).entry_count()
  Console.print("{first} {held} {seen} {evidence} {next.followers().size} {common}")
}

fn main() {
  use_all([Screen.home, :cart, :home], screen => screen.name)
  use_all([Token.word("a"), :group([]), :word("a")], token => Int(token is :word(_)))
  use_all(["ls", "cd", "ls"].map(name => Command { name, flags: 0 }), command => command.name)
  use_all([some(1), none, some(1)], number => F64(number else 0))

  var letters = Counts<Char>.new(0)
  letters.add("aba".char_list())
  small = letters.pruned(1)
  Console.print("{small.lookup([])?.best(1) else []}")
}
STET

release_without_proofs
out/main >printed.txt
diff - printed.txt <<'TEXT'
home [1, 3, 5, 2] [2, 2, 2] 1 2 2
1 [1, 3, 5, 2] [2, 2, 2] 1 2 2
ls [1, 3, 5, 2] [2, 2, 2] 1 2 2
1 [1, 3, 5, 2] [2, 2, 2] 1 2 2
[Follower { symbol: 'a', count: 2 }]
TEXT

cat >src/main.stet <<'STET'
import bytes { Anywhere, Bytes }
import local/context_counts { Counts, Pruned }

type Screen = home | search | cart
Screen is Bytes
type Token = word(Text) | group(List<Token>)
Token is Bytes
data Command is Bytes { name: Text, flags: u8 }

fn save_and_load<Symbol: Key + Owned + Copy + Bytes<Anywhere>>(given: [Symbol]) {
  var counts = Counts<Symbol>.new(2)
  counts.add(given)
  small = counts.pruned_by(2, _ => 0)
  loaded = Counts<Symbol>.from_bytes(counts.to_bytes())
  loaded_copy = Pruned<Symbol>.from_bytes(small.to_bytes(), max_context: 2)
  Console.print("{loaded == counts} {loaded_copy == small}")
}

fn main() {
  save_and_load([Screen.home, :cart, :home])
  save_and_load([Token.word("a"), :group([]), :word("a")])
  save_and_load(["ls", "cd", "ls"].map(name => Command { name, flags: 0 }))
  save_and_load([some(1), none, some(1)])
  save_and_load("aba".char_list())
  _ = Counts<Text>.from_bytes("junk") catch e { Console.print(e.name) }
}
STET

stet check --fix >/dev/null
stet accept >/dev/null
release_without_proofs
out/main >printed.txt
diff - printed.txt <<'TEXT'
true true
true true
true true
true true
true true
damaged
TEXT
