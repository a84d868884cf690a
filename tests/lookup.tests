import ./helpers { answer_of, of_lines, of_model, sessions, words }
import ./model { MaxContext, MinEvidence, Model, Screen, Sequences, all_contexts }

test "a lookup falls back until it has enough evidence" {
  counts = of_lines(2, ["a b c", "x b d", "y b d"])
  (min_evidence, context_size, evidence) =
    each((0, 2, 1), (1, 2, 1), (2, 1, 3), (3, 1, 3), (9, 0, 9))
  next = counts.lookup(words("a b"), min_evidence) else panic("no answer")
  expect next.context_size == context_size and next.evidence() == evidence
}

test "a lookup returns the followers with their counts" {
  counts = of_lines(2, ["a b c", "x b d", "y b d"])
  next = counts.lookup(words("never seen b")) else panic("no answer")
  expect next.followers() == Map.of_pairs([("c", 1), ("d", 2)])
  expect next.count("d") == 2 and next.count("b") == 0
}

test "the end of a sequence isn't evidence" {
  counts = of_lines(2, ["a b", "a b", "b c"])
  expect counts.lookup(words("a b"), each(0, 1))?.context_size == 1
  expect counts.lookup(words("a b"), 2)?.context_size == 0
}

test "there's no answer if even the empty context has too little evidence" {
  expect of_lines(2, ["a b c"]).lookup(words("a b"), 4) is none
  expect of_lines(2, [""]).lookup([], each(0, 1)) is none
}

test "the minimum evidence can be any Int" {
  counts = sessions()
  (history, min_evidence) =
    each(("test commit", -1), ("test commit", Int.min_value()), ("pull test", 9))
  next = counts.lookup(words(history), min_evidence) else panic("no answer")
  expect next.context_size == 0 and next.evidence() == 9
  expect next.followers()
    == Map.of_pairs([("test", 3), ("commit", 2), ("pull", 2), ("deploy", 1), ("edit", 1)])
  expect counts.lookup(words("pull test"), each(10, Int.max_value())) is none
}

test "lookups agree with the model" (
  max_context: MaxContext,
  sequences: Sequences,
  min_evidence: MinEvidence,
) {
  model = Model { max_context, sequences }
  counts = of_model(model)
  for history in all_contexts(max_context + 1) {
    found = counts.lookup(history, min_evidence)
    expect answer_of(found) == model.lookup(history, min_evidence)
    next = found else continue
    context = history.last_items(next.context_size)
    for screen in Screen.all { expect next.count(screen) == model.count(context, screen) }
  }
}
