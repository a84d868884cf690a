# Notes

## Rules that must always hold
1. A count is the number of times that the symbol came right after the context inside one of the sequences that I added and haven't removed. No context runs across two sequences.
2. Removing a sequence exactly undoes adding it, whatever else I did in between, and leaves no trace. Answers, ranked lists, pruned copies and saved bytes depend only on the sequences that are held now, the context length and what I ask for, ties included. So equal tries give identical bytes, and so do equal copies. The only exceptions are that the order of the unranked followers and of the listing means nothing, and that it's my job to give different symbols different keys.
3. Removing a sequence that isn't held is refused and changes nothing, even if all its pieces occur in other sequences. One can be removed as many times as it was added, and a trie's listing has each different one with that number.
4. A longer context never has a higher count for a symbol, or more evidence, than its shorter ending does, even in a pruned copy.
5. A lookup answers from the longest ending of my history that has enough evidence, with that ending's followers and their counts. Evidence is the number of times that anything followed a context. I give the minimum with each lookup, and it's 1 by default.
6. Merging gives what I'd have got by adding the other trie's sequences myself. Its context length may differ, and mine stays as it is.
7. Every count in a pruned copy is a true one, and making a copy leaves the trie as it was. An entry is one symbol's count after one context. A copy's bytes hold no sequences, and no symbol that occurs only in dropped entries.
   - A copy that's pruned to a budget of entries fits it, drops no more than it has to, and drops the rarest first.
   - A copy that's pruned to minimums needs no order or key, and has no entry below the minimum for its context's length. It has every other entry, unless that would break rule 4 or 11: the entry for "a b c" also goes if that for "b c" or "a b" does.
8. The best followers are the commonest ones, in order, with their true counts.
9. No call panics, unless it runs out of memory or stack, or I give a context length that's below 0 or above 2^56. A budget or a number of best followers may be any integer. One below 0 acts as 0, and more than there are gives them all.
10. This package's claims never stop the release of a program that claims nothing about it, unless its symbol type has just one value. A release does prove some of them again, which takes time, just when my program has any claim, or says `must only panic explicitly` and has a guard that takes a full proof. If it never saves or loads, its symbols needn't be writable.
11. Loading what I saved gives something equal to it, with the same answers, in this release and in later ones. Saving fails with `UnwritableSymbol` if a symbol wouldn't load as itself. If I change the symbols' type and they can still be read, a trie loads as the one that I'd get by adding its sequences as they now read.
12. Any bytes are either refused or give a trie or copy that keeps every rule. If several refusals apply, I get the first of these:
    - They're damaged if they aren't ours, are cut short, have more after their end or have one byte changed, or if their size or checksum is wrong in any other way.
    - They're in a newer format.
    - Their context length is greater than I accept. That's found before anything is counted.
    - They're damaged if their contents are unsound, so a forged trie that breaks a rule is damaged even if it's loaded as a pruned copy.
    - They're the wrong kind.

## Other rules
- An empty sequence can be added and removed like any other, and adds no counts.
- Nothing marks the start or the end of a sequence, so a context at the very end gains no evidence. A caller who wants to predict those adds symbols of their own for them.
- A minimum evidence below 1 acts as 1, since a context that nothing followed is never used.
- Pruning to minimums costs no more than about what pruning to a budget of the same size does, or about twice that if a minimum is lower than an earlier one.
- A pruned copy keeps the evidence of a context whose followers were all dropped. No lookup shows it, but it's saved, and `==` compares it.
