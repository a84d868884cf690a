# Reviews

## 2027-01-08, at 7b0b806
**No bug found.** Everything was tried from a program that imports the package.

### What was tried
- 30,000 random histories of adds, removals, refused removals and merges, self-merges included, against a brute-force model. They had many ties, and context lengths from 0 to 5. Each was pruned to a budget and to minimums (rising, falling, negative and the largest Int), and the copies were looked up, ranked, saved and loaded. The same sequences in another order gave the same bytes.
- 1.2 million forgeries with a right checksum. None panicked. Each of the 381,689 that loaded was checked: a copy against rule 4, and a trie against adding its sequences afresh.
- Saving 23 kinds of symbol, such as empty and 20 MB texts, the extreme integers, `()`, empty records, optionals, and variants on both sides of the nesting limit.
- Loading in a later release of the importer, after its symbol type got a new version and an `upgrade`, and again after a rollback.
- Times for one sequence of 500,000 symbols, all-different symbols, 2 KB symbols, sentences with no context limit, a sliding window and 100,000 small merges. Nothing was out of proportion.
- Counts near overflow, NaN keys, and a context of 30,000 symbols inside tasks.

### For the owner to decide
README.md, NOTES.md or FORMAT.md allows each of these, but a user could be hurt. The worst is first.

1. **Dropping a field from the symbol type can make a whole saved file unloadable.** Save a trie that holds `[Command { name: "ls", flags: 0 }]` and `[Command { name: "ls", flags: 1 }]`. In the next release, drop `flags` with `removed = ["flags"]`, which `stet accept` and `stet release` allow. The trie and its copy are now both refused as `:damaged`, since two rows have become the same. A program that starts afresh on `:damaged` would lose all that it had learned. Should such rows be added together, or is refusing them right?
2. **With no `max_context`, loading a small file can use up the memory.** A trie of 16 KB, with no context limit and one sequence of 8,000 different Ints, took 3 GB to load. Twice the bytes take four times the memory, so a limit on the file's size is little help. A forged copy of 4.3 MB, 300,000 symbols deep, overflowed the stack. Given `max_context: 8`, it was refused. Should `from_bytes` still have no limit by default?
3. **A minimum that's lower than an earlier one drops entries that reach it, with no warning.** This is the open question in NOTES.md. On the ticket's trie T, minimums 3, 1 keep 1 entry, where the ticket's words give 8. Such lists also took up to 1.9 times as long as a budget of the same size, where the ticket asks for about the same.
4. **A negative budget panics,** as in `pruned(room - used)`. The panic is in the caller's line, where the Int becomes a Size. Rule 9 doesn't name this exception.
5. **The symbols' type isn't saved,** so the wrong type can load without a refusal. A `Counts<Int>` that holds `[104, 105]` loads as a `Counts<Char>` that holds `['h', 'i']`.
