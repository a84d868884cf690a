// Loads what an earlier release saved, after its symbols have lost a field.

import bytes { Bytes }
import context_counts { Counts, NotAdded, Pruned }
import ./helpers { words }
import ./model { MaxContext, Screen }

data OldCommand is Bytes { name: Text, flags: u8 }

data Command { name: Text }
Command is Bytes { removed = ["flags"] }

fn commands(line: Str) -> List<Command> { words(line).map(name => Command { name }) }

fn old_sessions() -> Counts<OldCommand> {
  var counts = Counts<OldCommand>.new(1)
  for (name, flags) in [("ls", 0), ("ls", 0), ("ls", 1), ("make", 0)] {
    counts.add([OldCommand { name: "cd", flags: 0 }, OldCommand { name, flags: u8(flags) }])
  }

  counts
}

test "sequences that now read the same load as one, held as often as they were together" {
  var counts = Counts<Command>.from_bytes(old_sessions().to_bytes())
  expect (counts.sequence_count, counts.symbol_count(), counts.entry_count()) == (4, 8, 5)
  expect counts.held_sequences() == Map.of_pairs([(commands("cd ls"), 3), (commands("cd make"), 1)])
  next = counts.lookup(commands("cd")) else panic("no answer")
  expect next.context_size == 1 and next.evidence() == 4
  expect next.followers()
    == Map.of_pairs([(Command { name: "ls" }, 3), (Command { name: "make" }, 1)])

  var fresh = Counts<Command>.new(1)
  for line in ["cd ls", "cd ls", "cd ls", "cd make"] { fresh.add(commands(line)) }
  expect counts == fresh and counts.to_bytes() == fresh.to_bytes()

  for _ in 0..3 { counts.remove(commands("cd ls")) }
  expect counts.remove(commands("cd ls")) fails NotAdded {}
}

test "such a trie is the wrong kind for a copy, and not damaged" {
  expect Pruned<Command>.from_bytes(old_sessions().to_bytes()) fails :wrong_kind
}

test "a copy is damaged if two of its entries now read the same" {
  whole = old_sessions().pruned_to_minimums([])
  expect whole.entry_count() == 7
  expect Pruned<Command>.from_bytes(whole.to_bytes()) fails :damaged
}

test "a copy that still loads can have lower counts than a fresh one" {
  small = Pruned<Command>.from_bytes(old_sessions().pruned_to_minimums([2]).to_bytes())
  expect small.entry_count() == 3 and small.count(commands("cd"), Command { name: "ls" }) == 2
  expect small.lookup(commands("cd"))?.evidence() == 4

  fresh = Counts<Command>.from_bytes(old_sessions().to_bytes()).pruned_to_minimums([2])
  expect fresh.entry_count() == 3 and fresh.count(commands("cd"), Command { name: "ls" }) == 3
}

// There are so few of these that generated sequences often become the same.
data OldVisit is Bytes { screen: Screen, is_first: Bool }
type OldVisits = List<OldVisit> where it.size <= 3

data Visit { screen: Screen }
Visit is Bytes { removed = ["is_first"] }

test "any trie loads as the one that adding its sequences, as they now read, would give" (
  max_context: MaxContext,
  sequences: List<OldVisits>,
) {
  var saved = Counts<OldVisit>.new(max_context), fresh = Counts<Visit>.new(max_context)
  for sequence in sequences {
    saved.add(sequence)
    fresh.add(sequence.map(visit => Visit { screen: visit.screen }))
  }

  loaded = Counts<Visit>.from_bytes(saved.to_bytes())
  expect loaded == fresh and loaded.to_bytes() == fresh.to_bytes()
}
