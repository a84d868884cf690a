# context_counts
This Stet package suggests the next word, command or screen, by counting which symbol has followed each recent context. You add whole sequences to a trie, and can remove any of them later as if it had never been added. A lookup answers from the longest ending of your history that has enough evidence. You can also merge tries, save them, and prune them to small read-only copies.

## Try it
Make a program, and add the package to it:

```sh
stet new app tool empty
cd app
stet add PATH/TO/THIS/FOLDER local/context_counts
```

Put this in src/main.stet, and run it with `stet run`:

```stet
import local/context_counts { Counts }

fn main() {
  var counts = Counts<Text>.new(2)  // Contexts are up to two symbols long.
  counts.add(["edit", "test", "commit"])
  counts.add(["pull", "test", "commit"])
  counts.add(["pull", "test", "deploy"])

  // "pull test" was only followed twice, so this falls back to "test".
  if counts.lookup(["pull", "test"], min_evidence: 3) is some(next) {
    for guess in next.best(2) {
      Console.print("{guess.symbol}: {guess.count} of {next.evidence()}")
    }
  }

  counts.remove(["pull", "test", "deploy"])  // It's now as if that had never been added.
}
```

That prints `commit: 2 of 3` and `deploy: 1 of 3`. To see merging and pruning too, run `stet run demo/main.stet` in this package's folder.

## What's proved, and what's only tested
These are proved, for Int or Text symbols:
- Every count is the number of times that the symbol followed the context in the sequences that are held. A longer context never has a higher count than its ending.
- Removing a sequence exactly undoes adding it, and removing one that isn't held is refused. Merging is the same as adding the other trie's sequences.
- A trie's lookup uses the longest ending that has enough evidence, and its best followers are the commonest.
- Pruning keeps only true counts, and keeps the entries that the budget or the minimums call for.
- A saved trie loads as an equal one. Saved bytes that are cut short, added to or changed in one byte are refused.
- No call panics, unless it runs out of memory or stack, you give a context length below 0 or above 2^56, or your own code panics.

These are only tested:
- The package works with other kinds of symbol, such as records and variants.
- A saved pruned copy loads as an equal one, and a trie still loads after its symbol type changes.
- A program that imports the package can be released.
- Calls work on a million words and on deep contexts, and a few of them are timed.

[The proofs and tests in detail](#the-proofs-and-tests-in-detail) gives the exact terms, and says where the proofs stop.

## Calls
A symbol can be anything that can be a Map's key and can be copied, such as a Text, an integer, a record or a variant. It can't be a float, or a borrow such as a Str.

| `Counts<Symbol>` | What it does |
|-|-|
| `new(max_context)` | Makes an empty trie for contexts of up to that many symbols. |
| `add(sequence)` | Counts each symbol after every context that ends just before it. |
| `remove(sequence)` | Undoes one `add`. It fails with `NotAdded` if that whole sequence isn't held. |
| `lookup(history, min_evidence = 1)` | Returns a `Prediction` for the longest ending that was followed at least that often, down to the empty one. Returns none if there's no such ending. |
| `count(context, symbol)` | Returns one count, with no falling back. |
| `merge(other)` | Adds all of the other trie's sequences, at this trie's `max_context`. |
| `pruned(max_entries)` | Returns a read-only `Pruned` copy of the entries with the highest counts. An entry is one symbol's count after one context. |
| `pruned_to_minimums(minimums)` | Returns a `Pruned` copy of the entries that reach a minimum count for their context's length, as described below. |
| `to_bytes()`, `from_bytes(saved, max_context)` | Save and load it, as described below. |
| `held_sequences()` | Returns a Map of each different sequence that's held, with how often. Its order means nothing. |
| `times_held(sequence)`, `sequence_count`, `symbol_count()`, `entry_count()` | Say how much is held. |

`add` and `merge` fail with `Overflow` if a total wouldn't fit in an Int. A call that fails changes nothing.

`max_entries` and `limit` can be any Int. One below 0 acts as 0, and more than there are gives them all. But `max_context` is a Size, from 0 to 2^56. For no limit, pass `1 << 56`. An Int outside that range, such as `Int.max_value()`, panics at your call.

| `Prediction<Symbol>` | What it gives |
|-|-|
| `context_size` | How many symbols from the end of the history were used. |
| `evidence()` | How many times anything followed them. |
| `followers()` | A Map of every follower's count. Its order depends on past changes, even ones that were undone. |
| `count(symbol)` | One follower's count. |
| `best(limit)` | The commonest followers, in order. |

A Prediction borrows its trie, so keep the result of `followers` or `best` if you need it after a change.

`best` and `pruned` settle ties by the symbols' order, so a removed sequence leaves no trace in them. Among entries with the same count, `pruned` keeps the shorter context first, and then the smaller symbols, compared from the oldest. A variant has no order, so give a key in its place, as in `best_by(3, screen => screen.name)` or `pruned_by(1000, screen => screen.name)`. Give each symbol a different key, or a removed sequence can affect which of two tied symbols you get.

A `Pruned` has `lookup`, `count`, `entry_count`, `to_bytes` and `from_bytes`. Its evidence still includes the followers that were dropped, and a lookup falls back from a context that has none left.

## Pruning to minimums
A budget drops rare words along with rare phrases. `counts.pruned_to_minimums([1, 5])` keeps a word that was seen once, but a phrase only if it was seen five times.

The first minimum is for entries after the empty context, the second for those after one symbol, and so on. The last also serves for all longer contexts, and those for lengths above `max_context` are ignored. A minimum below 1 acts as 1, and an empty list keeps everything. There are no ties to settle, so symbols need no order or key.

**If a minimum is lower than an earlier one, an entry that reaches it can still be dropped.** The entry for "a b c" goes if that for "b c" does, since a longer context never has a higher count than its ending. It also goes if that for "a b" does, since a copy stores it under that one. So `[3, 1]` keeps the words that were seen three times, and every phrase that has only those words.

## Saving and loading
Text and integers can be saved as they are. Give a record or a variant of your own a line for `Bytes`, and run `stet accept` before you release. A program that never saves or loads needs neither.

This example saves a trie in screens.bin, loads it, and forgets what it holds. Put it in src/main.stet:

```stet
import bytes { Bytes }
import io
import local/context_counts { Counts }

type Screen = home | search | cart
Screen is Bytes

fn main() {
  var counts = Counts<Screen>.new(2)
  counts.add([:home, :search, :cart])
  io.save("screens.bin", counts.to_bytes())

  // This refuses a context length above 8, which could be costly to count.
  var loaded = Counts<Screen>.from_bytes(io.read("screens.bin"), max_context: 8)

  // Forget every visit that reached the cart.
  for sequence, times in loaded.held_sequences() {
    if sequence.has(:cart) {
      for _ in 0..times { loaded.remove(sequence) }
    }
  }

  io.save("screens.bin", loaded.to_bytes())
}
```

**It won't build until your package.stet allows that file.** The first of these commands adds the line `may edit screens.bin` there, and the second runs the program:

```sh
stet needs --fix
stet run
```

It prints nothing, and leaves screens.bin with a trie of context length 2 that holds no sequences.

What you load equals what you saved, and has its context length. `max_context` is only the greatest that you accept. If you leave it out there's no limit, so give one for bytes that you don't trust: they could otherwise use up your memory or your stack. A trie of just 16 KB has taken 3 GB to load.

| `LoadError` | What it means |
|-|-|
| `:damaged` | The bytes aren't ours, were cut, added to or changed, break a rule of a trie or a copy, or have symbols that can't be read as your type. |
| `:wrong_kind` | A sound trie was loaded as a pruned copy, or the reverse. |
| `:newer_format` | They're intact, but in a later version of the format. |
| `:context_too_long` | Their context length is greater than `max_context`. This is found before their kind or any symbol is read. |

Equal tries give identical bytes, and so do equal copies. A trie's bytes hold all its sequences, unencrypted. A copy's hold only the entries that it kept, with their evidence. Loading can't tell whether counts that keep the rules were made up. [FORMAT.md](FORMAT.md) describes the bytes.

`to_bytes` fails with `UnwritableSymbol` if a symbol wouldn't load as itself. That only happens if your type's line loses something, as `skip` does, or a symbol nests deeper than Stet's limit of about 256 levels.

### If your symbol type changes
As long as its symbols can still be read, a trie loads as the one that you'd get by adding its sequences as they now read. So if you drop a field, sequences that differed only in that field load as one, which is held as often as they were together.

**A pruned copy can't do that, since it doesn't know what it dropped.** It's refused as damaged if two of its entries now read the same, and one that does load may have lower counts than a fresh one. So keep the trie, and prune again from the loaded trie.

The symbols' type isn't saved, so the wrong type may load without a refusal. A `Counts<Int>` that holds `[104, 105]` loads as a `Counts<Char>` that holds `['h', 'i']`.

## Sharing a trie in a server
**Don't keep a large trie in `shared_state`.** That copies the whole trie for each change, so that it can roll back after a panic. With a million symbols held, each add took about 0.2 s. Give it a port of your own, which edits it in place, so an add costs about what it does anywhere else:

```stet
import local/context_counts { Counts, Overflow }

type Suggester { counts: Counts<Text> }

fn Suggester.learn(edit self, session: [Text]) fails Overflow { @counts.add(session) }

fn Suggester.suggest(self, history: [Text]) -> List<Text> {
  next = @counts.lookup(history) else return []
  next.best(3).map(guess => guess.symbol)
}

locked port Suggestions = Suggester { learn, suggest }

fn main() {
  // Start your server inside this block. Its tasks and cores can all call the port.
  with Suggestions = Suggester { counts: Counts.new(3) } {
    Suggestions.learn(["pull", "test", "commit"])
    Console.print(Suggestions.suggest(["pull", "test"]).join(" "))
  }
}
```

That prints `commit`. **The cost is that a panic inside `learn` ends the whole process,** and not just that request, since nothing can roll the trie back. You then lose whatever you haven't saved. So do your own work before that call, and keep the context length within the tested depth below. An `Overflow` is only a failure, and changes nothing.

## Size and speed
A `Counts` keeps one copy of each different sequence, since nothing less can tell for sure whether it was added. A `Pruned` doesn't.

Each symbol that's added or removed touches up to `max_context + 1` entries. A lookup touches up to `max_context` for each ending that it tries, and tries about log2(`max_context`) of them if it has to fall back. With a `max_context` of 3, a million words made 2.5 million entries. Adding them took 0.97 s, a million lookups 0.49 s, and pruning to 100,000 entries 0.31 s.

| | Bytes | Saving | Loading |
|-|-:|-:|-:|
| Those million words, in 50,000 sequences | 5,249,050 | 0.10 s | 0.96 s |
| Their copy of 100,000 entries | 1,086,127 | 0.03 s | 0.02 s |

| Pruning those words to minimums | Entries | Time | To a budget of as many |
|-|-:|-:|-:|
| 1, 5 | 95,401 | 0.04 s | 0.23 s |
| 2, 1 | 2,279,646 | 1.45 s | 0.91 s |
| None | 2,491,025 | 1.07 s | 1.02 s |

Loading a trie counts each different sequence once, however often it's held. All these times are from test/large.stet, which holds two such tries at once, and peaks at about 950 MB.

### Depth
Calls recurse as deep as the longest context that's held, and so does `==`. Nothing limits that, and running out of stack is a panic.

| Build | Tested depth | A call has run out at |
|-|-:|-:|
| Native | 10,000 | 150,000 |
| JavaScript | 1,000 | 3,000 |
| Wasm | 1,000 | 1,700 |

The last two are tested in node, and a browser may have less stack. A deeply nested symbol can use up the stack too, at any context length.

## When your release proves this package again
Stet proves some of this package's claims again, for your symbols, in two cases:
- Your program has any claim, even one that has nothing to do with this package.
- It says `must only panic explicitly`, and has a guard that takes a full proof. That's one which `stet check` doesn't settle, as when the reason is inside a function that you call.

The package can't prevent that. The first such release takes from several seconds to a few minutes, and Stet keeps the proofs for later ones. It's slowest if a key could panic or builds a Text.

If you claim nothing about this package, those proofs shouldn't stop your release, whatever your key is. **The one known exception is a symbol type that has just one value,** such as `()`.

If a claim of yours does rely on them, that search can fail. The order of ties isn't proved for a key that interpolates, as `s => "{s}"` does, so put such a key in a named function.

## The proofs and tests in detail
### What's proved
**Counting**
- A count is the number of places, inside the sequences that are held, where the symbol comes right after the context. So no context runs across two sequences. A context that's longer than `max_context` has no counts.
- A longer context never has a higher count for a symbol than any of its endings does, in a trie or in a pruned copy.
- `sequence_count` and `symbol_count` are the totals for the sequences that are held. `entry_count` counts each context and symbol that has a count, once.
- `held_sequences` has just the sequences that are held, each with how often.

**Changing**
- `add` holds its sequence once more, `remove` once less, and `merge` adds all of the other trie's. No other sequence is affected.
- `remove` is refused exactly when the sequence isn't held, and `add` and `merge` exactly when the number of sequences or symbols wouldn't fit in an Int. A call that fails changes nothing.
- Two tries are `==` exactly when they have the same `max_context` and hold the same sequences, and then they have the same counts and evidence. So a removal undoes an add, whatever came in between.

**Suggesting**
- A trie's `lookup` uses the longest ending that has enough evidence, and its `evidence`, `count` and `followers` are that ending's.
- `best` and `best_by` return `limit` different followers, or all of them if there are fewer, with their true counts. A `limit` below 0 gives none. The followers are in order of count and then of symbol or key, and none is left out in favor of a worse one.

**Pruning**
- Every count that a copy keeps is the true one.
- A copy that's pruned to a budget has exactly `max_entries` entries, or all of them if there are fewer, or none if the budget is below 0. It keeps the highest counts. Among equal counts it keeps the shorter context, and then the entry with the smaller symbol or key at the first place where they differ.
- A copy that's pruned to minimums has no entry below its minimum. It has all the others, unless a minimum is lower than an earlier one. Then it has an entry such as "a b c" exactly when that reaches its minimum and "a b" and "b c" are both kept. A first minimum of 1 always keeps every symbol.
- Either copy has the trie's `max_context`. Its `lookup` uses the longest ending that had enough evidence in the trie and still has a follower, and gives that evidence and the counts that were kept.

**Saving and loading**
- A trie's saved bytes load as an equal trie, if you use the same symbol type and accept its context length. Equal tries give identical bytes. For a pruned copy, both of those are only tested.
- The bytes of a trie or a copy are refused as damaged if they're cut short, have more after their end, or have any one byte changed.
- Whatever loads has a context length that you accept. A loaded trie has all that's proved above. In a loaded copy, no entry's context is too long, no count is higher than its ending's, and a context's evidence is at least its followers' counts together. Its `lookup` uses the longest ending that has a follower and enough evidence.

**Not panicking.** No call in the tables above panics, and nor does one on a `Pruned`, except in these ways:
- You pass a `max_context` that's negative or above 2^56.
- It runs out of memory.
- It runs out of stack, as described under Depth.
- `entry_count` meets 2^63 entries, which no memory could hold. That's checked at run time.
- Your key function panics, or code of yours that runs when a symbol is written or read.

### Where the proofs stop
- Each proof is checked for Int or Text symbols, and most for both. Those of `best_by` and `pruned_by` are checked for Int symbols with Int keys, from a key function that has no effects.
- What's under Pruning is about a copy that `pruned`, `pruned_by` or `pruned_to_minimums` made. That it still holds after you save and load the copy is only tested.
- They don't cover loading after you've changed your symbol type.
- The order of ties relies on `<` being a real order on your symbols or keys, which it isn't if a key is NaN.
- They say nothing about a call that panics in one of the ways above.
- They assume that Stet's standard library keeps its own claims.

### What's only tested
- Variants are tested as symbols, against a plain model.
- test/release.sh releases a program that imports the package, with five kinds of symbol, whether or not it saves them. test/readme.sh runs each example on this page.
- test/unrelated_claim.sh checks that an unrelated claim doesn't stop a release. slow/unrelated_claims.sh tries six kinds of symbol and key, with such a claim and with the `must` line, and slow/importer_claims.sh tries claims that are about this package.
- Two copies from the same budget or minimums are `==` if their tries are, and later changes to a trie don't reach a copy.
- A saved copy loads as an equal one, equal copies give identical bytes, and dropped symbols leave no trace in them.
- Saving succeeds unless a symbol is unwritable, and the bytes are as FORMAT.md says.
- A trie loads as its sequences now read, after its symbols gain or drop a field.
- Intact or forged bytes get the right refusal, and each failure has the right message.
- Calls work at full size, on a million words in test/large.stet, and on a deep context in test/deep.stet and test/browser_depth.sh.
- Falling back is quick (test/lookup_time.stet), and so are pruning a deep trie to minimums (test/pruning_time.stet), adding to a shared trie (test/sharing_time.stet), and loading many repeats or refusing a long context (test/load_time.stet). No test checks any other speed, or the memory.
