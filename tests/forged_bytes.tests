// Changes real bytes and mends their checksum. Whatever still loads has to keep the rules.

import context_counts { Counts, Pruned }
import /test/support/forged_envelope { forge }
import ./forging_helpers { body_of }
import ./helpers { of_model }
import ./model { Budget, MaxContext, Model, Screen, Sequences, all_contexts }

// Small steps keep a number a number, so many of these get as far as the checks on the counts.
fn nearby_bodies(saved: [u8]) -> List<List<u8>> {
  body = body_of(saved)
  var bodies = List<List<u8>>()
  for at, byte in body {
    for step in [-1, 1, 3] {
      bodies.push(concat([body[..at], [u8.wrap(Int(byte) + step)], body[at + 1..]]))
    }
  }

  bodies
}

test "a forged trie is damaged, or can unlearn all that it lists" (
  max_context: MaxContext,
  sequences: Sequences,
) {
  for body in nearby_bodies(of_model(Model { max_context, sequences }).to_bytes()) {
    var counts = Counts<Screen>.from_bytes(forge('T', u64(max_context), body)) catch :damaged {
      continue
    }

    for sequence, times in counts.held_sequences() {
      expect times >= 1
      for _ in 0..times { counts.remove(sequence) }
    }

    expect counts == Counts<Screen>.new(max_context)
  }
}

fn evidence_of(small: Pruned<Screen>, context: [Screen]) -> Int {
  next = small.lookup(context) else panic("no answer")
  expect next.context_size == context.size
  next.evidence()
}

test "a forged copy is damaged, or keeps the rules" (
  max_context: MaxContext,
  sequences: Sequences,
  budget: Budget,
) {
  real = of_model(Model { max_context, sequences }).pruned_by(budget, screen => screen.name)
  contexts = all_contexts(max_context)
  for body in nearby_bodies(real.to_bytes()) {
    small = Pruned<Screen>.from_bytes(forge('P', u64(max_context), body)) catch :damaged {
      continue
    }

    var entry_count = 0
    for context in contexts {
      followers = Screen.all.filter(screen => small.count(context, screen) > 0)
      if followers.is_empty() { continue }
      entry_count += followers.size
      expect evidence_of(small, context) >= followers.sum(screen => small.count(context, screen))
      if context.is_empty() { continue }
      expect evidence_of(small, context) <= evidence_of(small, context[1..])
      expect followers.all(
        screen => small.count(context, screen) <= small.count(context[1..], screen)
      )
    }

    // So none has a count below 1, or a context that's too long.
    expect small.entry_count() == entry_count
    expect Pruned<Screen>.from_bytes(small.to_bytes()) == small
  }
}
