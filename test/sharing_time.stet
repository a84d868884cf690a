// Checks that a large trie that's shared as README.md shows isn't copied for each add. A thousand
// copies would take minutes.

import context_counts { Counts, Overflow }
import random
import tasks
import ./support/checks { check }

type Suggester { counts: Counts<Text> }

fn Suggester.learn(edit self, session: [Text]) fails Overflow { @counts.add(session) }
fn Suggester.times_held(self, session: [Text]) -> Int { @counts.times_held(session) }

locked port Suggestions = Suggester { learn, times_held }

fn main() {
  var counts = Counts<Text>.new(3), rng = random.new(1)
  for _ in 0..50_000 { counts.add(List.filled_by(20, _ => "w{rng.below(1_000)}")) }

  with Suggestions = Suggester { counts } {
    session: List<Text> = ["pull", "test", "commit"]
    start = Clock.monotonic()

    // Each add is a unit of work of its own, as a server's requests are.
    _ = tasks.map(List.filled(1_000, session), each => {
      tasks.isolated(() => Suggestions.learn(each))
    })

    taken = Clock.monotonic() - start
    Console.print("a thousand adds: {taken}")
    check(Suggestions.times_held(session) == 1_000, "no add is lost")
    check(taken < 1s, "they take less than a second")
  }
}
