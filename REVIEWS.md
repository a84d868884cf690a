# Reviews

## 2027-01-08, at 7b0b806
**No bug found.** Everything was tried from a program that imports the package.

### What was tried
- 30,000 random histories of adds, removals, refused removals and merges, self-merges included, against a brute-force model. They had many ties, and context lengths from 0 to 5. Each was pruned to a budget and to minimums (rising, falling, negative and the largest Int), and the copies were looked up, ranked, saved and loaded. The same sequences in another order gave the same bytes.
- 1.2 million forgeries with a right checksum. None panicked. Each of the 381,689 that loaded was checked: a copy against rule 4, and a trie against adding its sequences afresh.
- Saving 23 kinds of symbol, such as empty and 20 MB texts, the extreme integers, `()`, empty records, optionals, and variants on both sides of the nesting limit.
- Loading in a later release of the importer, after its symbol type got a new version and an `upgrade`, and again after a rollback.
- Times for one sequence of 500,000 symbols, all-different symbols, 2 KB symbols, sentences with no context limit, a sliding window and 100,000 small merges. Nothing was out of proportion.
- Counts near overflow, NaN keys, and a context of 30,000 symbols inside tasks.

### For the owner to decide
README.md, NOTES.md or FORMAT.md allows each of these, but a user could be hurt. The worst is first.

1. **Dropping a field from the symbol type can make a whole saved file unloadable.** Save a trie that holds `[Command { name: "ls", flags: 0 }]` and `[Command { name: "ls", flags: 1 }]`. In the next release, drop `flags` with `removed = ["flags"]`, which `stet accept` and `stet release` allow. The trie and its copy are now both refused as `:damaged`, since two rows have become the same. A program that starts afresh on `:damaged` would lose all that it had learned. Should such rows be added together, or is refusing them right?
2. **With no `max_context`, loading a small file can use up the memory.** A trie of 16 KB, with no context limit and one sequence of 8,000 different Ints, took 3 GB to load. Twice the bytes take four times the memory, so a limit on the file's size is little help. A forged copy of 4.3 MB, 300,000 symbols deep, overflowed the stack. Given `max_context: 8`, it was refused. Should `from_bytes` still have no limit by default?
3. **A minimum that's lower than an earlier one drops entries that reach it, with no warning.** This is the open question in NOTES.md. On the ticket's trie T, minimums 3, 1 keep 1 entry, where the ticket's words give 8. Such lists also took up to 1.9 times as long as a budget of the same size, where the ticket asks for about the same.
4. **A negative budget panics,** as in `pruned(room - used)`. The panic is in the caller's line, where the Int becomes a Size. Rule 9 doesn't name this exception.
5. **The symbols' type isn't saved,** so the wrong type can load without a refusal. A `Counts<Int>` that holds `[104, 105]` loads as a `Counts<Char>` that holds `['h', 'i']`.

## 2027-01-08, at b349bce
**One bug found, which stops an importer's release.** There was no wrong answer and no lost data. This review looked at the kinds of importer and target that the last one didn't.

### Bug: a claim that isn't about this package makes a release depend on its proofs, and they can fail
Run `stet new app tool empty`, add the package as README.md says, put this in src/main.stet, and run `stet release`:

```stet
import local/context_counts { Counts, Pruned }

type Screen = home | search | item(Int)

fn refresh(counts: Counts<Screen>, edit pending: Int) -> Pruned<Screen> {
  claim pending == 0

  small = counts.pruned_by(100, s => "{s}")
  pending = 0
  small
}

fn main() {
  var counts = Counts<Screen>.new(2), pending = 1
  counts.add([:home, :search, :item(1)])
  Console.print("{refresh(counts, edit pending).entry_count()}")
}
```

- **The right answer:** it's released, and prints 6. Its only claim is about its own Int, and holds whatever `pruned_by` returns. Rule 10 says that a program with no claims about this package doesn't depend on its proofs. README.md warns of a key that interpolates, but only where a claim of yours relies on those proofs.
- **What it did:** after two minutes, it built nothing, and said `release: FAILED: 2 claims aren't proved`, at this package's context_counts.stet:138 and proofs/ties.stet:257.
- **How far it goes:** without the `claim` line, it's released in about a second. It's also released with the key in a named function, or with `cart` in place of `item(Int)`, but still proves 20 of this package's claims. 18 more programs had a claim like that one, with other symbols, keys and calls. All were released, but each proved 13 to 24 of this package's claims, and took 7 to 45 s. With just Text symbols and `pruned(100)`, it took 28 s.

### What else was tried
- The package's tests as JavaScript and as Wasm, and an importer released as a library for Python, JavaScript and Wasm. The three gave identical bytes and rankings for 5,000 random tries and their copies, with symbols such as NUL, a byte-order mark, `__proto__`, and characters that sort differently in UTF-16. They also agreed on symbols and counts above 2^60.
- Changes to a saved symbol type: wider integers, reordered fields, added, renamed and reordered cases, optionals, and upgrades from a Text, an Int or a record. Each either loaded correctly or was stopped by `stet accept`.
- Times for Ints that differ only in their high bits, long texts that are nearly the same, tuples and lists as symbols, a history that grows to 200,000 symbols, and minimums against budgets at context lengths from 0 to 19. Nothing was out of proportion.
- Four tasks adding to and removing from one trie, README.md's two programs, and using a Prediction after its trie changes, which doesn't compile.
- Importers that say `must only panic explicitly`, which are released. `must not panic` is refused, because of the recursion that README.md describes.

### For the owner to decide
The five questions above are still open, and these are new. The worst is first.

1. **In `shared_state`, every add copies the whole trie.** That's where Stet advises a server to keep its state, and the package has no way to avoid the copy there. With a million symbols held, an add or a removal of three symbols took 0.2 s, where a plain add took 2 µs. README.md's "Size and speed" doesn't warn of it.
2. **The stack runs out far sooner in JavaScript and Wasm than README.md's depths suggest.** It says that 10,000 is tested, which is only true of native code. In node, with no context limit and one repeated symbol, `pruned` panicked at a depth of 2,000 in Wasm and 5,000 in JavaScript, and `add` at 10,000 in both. A deeply nested symbol can use up the stack too, even at context length 0, which README.md doesn't list. Natively, a million levels worked, and five million didn't.
3. **`must only panic explicitly` can also bring in this package's proofs, with no claim at all.** A program with that line, the bug's `pruned_by` call and then `u8(small.max_context)` got the same two failures. With a named key, 20 claims were proved, but its own conversion still wasn't, so it isn't counted as a second bug. Should rule 10 cover such programs?
