# Notes

## Open questions about the spec
- **What is "enough evidence"?** Taken as the number of times that anything followed the context. The caller gives the minimum with each lookup, and it's 1 by default.
- **What unit is the size budget in?** Taken as entries, where an entry is one symbol's count after one context. Bytes would depend on what a symbol holds.
- **Can tries with different context lengths be merged?** Taken as yes. The one that's merged into keeps its length.
- **Does "never added" cover a sequence that was added and has since been removed?** Taken as yes. A sequence can be removed as many times as it was added.

## Rules that must always hold
1. A count is the number of times that the symbol came right after the context inside one of the sequences that I added and haven't removed. No context runs across two sequences.
2. Removing a sequence exactly undoes adding it, whatever else I did in between.
3. Removing a sequence that isn't held is refused and changes nothing, even if all its pieces occur in other sequences.
4. A longer context never has a higher count for a symbol than its shorter ending does, even in a pruned copy.
5. A lookup answers from the longest ending of my history that has enough evidence, with that ending's followers and their counts.
6. Merging gives what I'd have got by adding the other trie's sequences myself.
7. A pruned copy fits its budget, and every count in it is a true one. It drops no more than it has to, and drops the rarest first.
8. The best followers are the commonest ones, in order, with their true counts.
9. No call panics, unless it runs out of memory or stack.

## Other rules
- An empty sequence can be added and removed like any other, and adds no counts.
- Nothing marks the start or the end of a sequence, so a context at the very end gains no evidence. A caller who wants to predict those adds symbols of their own for them.
- A minimum evidence below 1 acts as 1, since a context that nothing followed is never used.
- Among entries with the same count, pruning keeps the shorter context first, and then the smaller symbols, compared from the oldest.
- If the key given to `best_by` or `pruned_by` is the same for two symbols, their order may depend on past changes.
