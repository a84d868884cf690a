// Suggests the next shell command from past sessions, and forgets a session on request.

import context_counts { Counts, Prediction }

fn commands(session: Str) -> List<Text> { session.words().map(command => Text(command)) }

fn show(history: [Text], found: Prediction<Text>?) {
  next = found else return Console.print("  nothing to suggest")
  context = history.last_items(next.context_size).join(" ")
  guesses = next.best(2).map(guess => "{guess.symbol} ({guess.count} of {next.evidence()})")
  Console.print("  after [{context}]: {guesses.join(", ")}")
}

fn main() {
  var counts = Counts<Text>.new(2)
  counts.add(commands("pull edit test commit push"))
  counts.add(commands("edit test edit test commit"))
  counts.add(commands("pull test deploy"))

  history = commands("clone pull test")
  Console.print("With any evidence at all:")
  show(history, counts.lookup(history))
  Console.print("With at least 3 sightings, it falls back to a shorter context:")
  show(history, counts.lookup(history, min_evidence: 3))

  Console.print("Once the session that deployed is forgotten:")
  counts.remove(commands("pull test deploy"))
  show(history, counts.lookup(history))
  counts.remove(commands("edit test")) catch e { Console.print("  {e}") }

  Console.print("Merged with a colleague's sessions:")
  var theirs = Counts<Text>.new(2)
  theirs.add(commands("test commit test commit"))
  counts.merge(theirs)
  show(history, counts.lookup(history))

  small = counts.pruned(4)
  Console.print("Pruned from {counts.entry_count()} entries to {small.entry_count()}:")
  show(history, small.lookup(history))
}
