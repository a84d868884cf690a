import context_counts { Counts, Prediction }
import ./model { Answer, Model, Screen, all_contexts }

pub fn words(line: Str) -> List<Text> { line.words().map(word => Text(word)) }

pub fn of_lines(max_context: Size, lines: [Str]) -> Counts<Text> {
  var counts = Counts<Text>.new(max_context)
  for line in lines { counts.add(words(line)) }
  counts
}

pub fn sessions() -> Counts<Text> {
  of_lines(2, ["edit test commit", "pull test commit", "pull test deploy"])
}

// A new trie that has been given just the model's sequences.
pub fn of_model(model: Model) -> Counts<Screen> {
  var counts = Counts<Screen>.new(model.max_context)
  for sequence in model.sequences { counts.add(sequence) }
  counts
}

// A Screen has no order, so `best` and `pruned` are given each one's position instead.
pub fn numbers(screens: [Screen]) -> List<Int> { screens.map(screen => Int(screen)) }

pub fn of_model_as_numbers(model: Model) -> Counts<Int> {
  var counts = Counts<Int>.new(model.max_context)
  for sequence in model.sequences { counts.add(numbers(sequence)) }
  counts
}

pub fn expect_same_counts(counts: Counts<Screen>, model: Model) {
  expect counts.held_sequences() == model.held_sequences()
  expect counts.sequence_count == model.sequences.size
  expect counts.symbol_count() == model.sequences.sum(sequence => sequence.size)
  for context in all_contexts(model.max_context + 1) {
    for screen in Screen.all {
      expect counts.count(context, screen) == model.count(context, screen)
    }
  }
}

pub fn answer_of(found: Prediction<Screen>?) -> Answer? {
  next = try found
  Answer { context_size: next.context_size, evidence: next.evidence(), followers: next.followers() }
}
