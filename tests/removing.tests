import context_counts { Counts, NotAdded }
import ./helpers { expect_same_counts, of_lines, of_model, words }
import ./model { MaxContext, Model, Screen, Sequence, Sequences, all_contexts }

test "removing an earlier sequence leaves what the later ones would have made" {
  var counts = of_lines(2, ["a b c", "a b d", "b c"])
  counts.remove(words("a b c"))
  expect counts == of_lines(2, ["b c", "a b d"])
  expect counts != of_lines(2, ["a b d"])
}

test "a sequence can be removed as often as it was added" {
  line = each("a b", "")
  var counts = of_lines(1, [line, line])
  expect counts.times_held(words(line)) == 2
  counts.remove(words(line))
  counts.remove(words(line))
  expect counts.remove(words(line)) fails NotAdded {}
  expect counts == Counts<Text>.new(1)
}

test "a sequence is refused even if all its pieces were added" {
  var counts = of_lines(1, ["a b a c a"])

  // The first of these has exactly the same counts as the one that was added.
  line = each("a c a b a", "a b a", "a c a", "a", "")
  expect counts.remove(words(line)) fails NotAdded {}
  expect counts == of_lines(1, ["a b a c a"])
}

test "the listing is enough to remove everything" {
  var counts = of_lines(1, ["a b", "", "b", "a b"])
  for sequence, times in counts.held_sequences() {
    for _ in 0..times { counts.remove(sequence) }
  }

  expect counts == Counts<Text>.new(1) and counts.held_sequences().is_empty()
}

type Step = add(Sequence) | remove(Sequence) | add_again(u8) | remove_held(u8)
type Steps = List<Step> where it.size <= 24

test "adds and removals in any order agree with the model" (max_context: MaxContext, steps: Steps) {
  var counts = Counts<Screen>.new(max_context), model = Model { max_context }
  for step in steps {
    sequence = match step {
      :add(given) | :remove(given) => given
      :add_again(pick) | :remove_held(pick) => {
        if model.sequences.is_empty() { continue }
        copy model.sequences[Int(pick) % model.sequences.size]
      }
    }

    if step is :add(_) | :add_again(_) {
      counts.add(sequence)
      model.sequences.push(sequence)
    } else if model.sequences.find(sequence) is some(at) {
      counts.remove(sequence)
      model.sequences.remove(at)
    } else {
      expect counts.remove(sequence) fails NotAdded {}
    }

    expect counts.times_held(sequence) == model.sequences.count(held => held == sequence)
    expect counts == of_model(model)
  }

  expect_same_counts(counts, model)
}

test "removed sequences leave no trace in any ranked list or pruned copy" (
  max_context: MaxContext,
  removed: Sequences,
  kept: Sequences,
) {
  var counts = of_model(Model { max_context, sequences: removed + kept.reversed() })
  for sequence in removed { counts.remove(sequence) }
  fresh = of_model(Model { max_context, sequences: kept })

  for history in all_contexts(max_context) {
    expect counts.lookup(history)?.best_by(2, screen => screen.name)
      == fresh.lookup(history)?.best_by(2, screen => screen.name)
  }

  for budget in 0..=fresh.entry_count() {
    expect counts.pruned_by(budget, screen => screen.name)
      == fresh.pruned_by(budget, screen => screen.name)
  }
}
