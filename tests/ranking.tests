import context_counts { Counts, Follower }
import ./helpers { numbers, of_lines, of_model, of_model_as_numbers, sessions, words }
import ./model { MaxContext, Model, Screen, Sequences, all_contexts }

fn best_words(counts: Counts<Text>, limit: Size) -> Text {
  next = counts.lookup([]) else panic("no answer")
  next.best(limit).map(follower => "{follower.symbol}={follower.count}").join(" ")
}

test "the best followers are the commonest, and then the smallest" {
  counts = of_lines(1, ["d c c b b b a"])
  expect best_words(counts, 0) == ""
  expect best_words(counts, 3) == "b=3 c=2 a=1"
  expect best_words(counts, 1 << 56) == "b=3 c=2 a=1 d=1"
}

test "a limit below 0 gives no followers, and the largest gives them all" {
  (counts, small) = (sessions(), sessions().pruned(12))
  all = [
    Follower { symbol: Text("commit"), count: 2 },
    Follower { symbol: Text("deploy"), count: 1 },
  ]
  (limit, size) = each((-1, 0), (Int.min_value(), 0), (Int.max_value(), 2))
  for found in [counts.lookup(words("test")), small.lookup(words("test"))] {
    next = found else panic("no answer")
    expect next.best(limit) == all[..size] and next.best_by(limit, word => word) == all[..size]
  }
}

test "a removed sequence leaves no trace in how ties are ranked" {
  var counts = of_lines(1, ["z y", "x y z"])
  counts.remove(words("z y"))
  expect best_words(counts, 2) == "x=1 y=1"
}

test "symbols with no order are ranked by a key" {
  var counts = Counts<Screen>.new(0)
  counts.add([:search, :home, :cart, :search])
  next = counts.lookup([]) else panic("no answer")
  expect next.best_by(2, screen => screen.name).map(f => f.symbol) == [:search, :cart]
  expect next.best_by(2, screen => Int(screen)).map(f => f.symbol) == [:search, :home]
}

type Small = Int where 0 <= it < 16

test "the best followers are the start of a full sort" (sequence: List<Small>, limit: Small) {
  var counts = Counts<Small>.new(0)
  counts.add(sequence)
  next = counts.lookup([]) else return
  ranked = Set.of(sequence)
    .keys()
    .map(symbol => Follower { symbol, count: sequence.count(other => other == symbol) })
    .sorted_by(follower => (-follower.count, follower.symbol))
  expect next.best(limit) == ranked.first_items(limit)
}

test "every context's followers are ranked as the model ranks them" (
  max_context: MaxContext,
  sequences: Sequences,
) {
  model = Model { max_context, sequences }
  (by_key, by_order) = (of_model(model), of_model_as_numbers(model))
  entries = model.ranked_entries()
  for context in all_contexts(max_context) {
    ranked = entries.filter(entry => entry.context == context)
    if ranked.is_empty() { continue }
    screens = by_key.lookup(context) else panic("no answer")
    positions = by_order.lookup(numbers(context)) else panic("no answer")
    for limit in 0..=ranked.size + 1 {
      best = ranked.first_items(limit)
      expect screens.best_by(limit, screen => Int(screen))
        == best.map(entry => Follower { symbol: entry.symbol, count: entry.count })
      expect positions.best(limit)
        == best.map(entry => Follower { symbol: Int(entry.symbol), count: entry.count })
    }
  }
}

test "a key that's NaN still ranks and prunes by count" {
  counts = of_lines(0, ["d c c b b b a"])
  next = counts.lookup([]) else panic("no answer")
  expect next.best_by(3, _ => 0.0 / 0.0).map(follower => follower.count) == [3, 2, 1]
  small = counts.pruned_by(3, _ => 0.0 / 0.0)
  expect small.entry_count() == 3 and small.count([], "b") == 3 and small.count([], "c") == 2
}
