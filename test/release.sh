#!/bin/sh
# Releases a program that adds this package as README.md says to. The package's own gate can't see
# what goes wrong there, since a release deals with generic code afresh for the program's types.
set -eu

package=$PWD
scratch=$(mktemp -d)
trap 'rm -rf "$scratch"' EXIT
cd "$scratch"
stet new app tool empty >/dev/null
cd app
stet add "$package" local/context_counts >/dev/null

cat >src/main.stet <<'STET'
import local/context_counts { Counts }

type Screen = home | search | cart
type Token = word(Text) | group(List<Token>)
data Command { name: Text, flags: u8 }

// Makes every call, and prints the commonest symbol's key. It's given [a, b, a].
fn use_all<Symbol: Key + Owned + Copy, K: Ordered + Shown>(given: [Symbol], key: fn(Symbol) -> K) {
  var counts = Counts<Symbol>.new(2), other = Counts<Symbol>.new(1)
  counts.add(given)
  other.add(given[1..])
  counts.merge(other)
  counts.remove(given[1..])
  small = counts.pruned_by(2, key)
  next = small.lookup([]) else panic("no answer")
  held = [counts.times_held(given), counts.symbol_count(), counts.entry_count(), small.entry_count()]
  seen = [counts.count([], given[0]), small.count([], given[0]), next.count(given[0])]
  evidence = counts.lookup(given)?.evidence() else 0
  first = key(next.best_by(1, key)[0].symbol)
  Console.print("{first} {held} {seen} {evidence} {next.followers().size}")
}

fn main() {
  use_all([Screen.home, :cart, :home], screen => screen.name)
  use_all([Token.word("a"), :group([]), :word("a")], token => Int(token is :word(_)))
  use_all(["ls", "cd", "ls"].map(name => Command { name, flags: 0 }), command => command.name)
  use_all([some(1), none, some(1)], number => F64(number else 0))

  var letters = Counts<Char>.new(0)
  letters.add("aba".char_list())
  small = letters.pruned(1)
  Console.print("{small.lookup([])?.best(1) else []}")
}
STET

stet check --fix >/dev/null
stet release >release.txt 2>&1 || { cat release.txt; exit 1; }

# The program has no claims, so any that were proved are the package's. A search that happens to
# succeed for these types may not for the next one, so a release mustn't depend on any.
if grep -E '^Proved +[0-9]+ claim' release.txt; then exit 1; fi

out/main >printed.txt
diff - printed.txt <<'TEXT'
home [1, 3, 5, 2] [2, 2, 2] 1 2
1 [1, 3, 5, 2] [2, 2, 2] 1 2
ls [1, 3, 5, 2] [2, 2, 2] 1 2
1 [1, 3, 5, 2] [2, 2, 2] 1 2
[Follower { symbol: 'a', count: 2 }]
TEXT
