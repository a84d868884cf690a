# Notes

## Open questions about the spec
- **What is "enough evidence"?** Taken as the number of times that anything followed the context. The caller gives the minimum with each lookup, and it's 1 by default.
- **What unit is the size budget in?** Taken as entries, where an entry is one symbol's count after one context. Bytes would depend on what a symbol holds.
- **Can tries with different context lengths be merged?** Taken as yes. The one that's merged into keeps its length.
- **Does "never added" cover a sequence that was added and has since been removed?** Taken as yes. A sequence can be removed as many times as it was added.
- **Does "exactly undoes" cover the order of ties?** Taken as yes only where symbols or keys can be told apart by `<`. Add "z y x" and "x y z", and remove the first. `followers()` then lists z first, and `best_by` with a key that ties gives z, where a trie that never had it gives x. `pruned_by` likewise keeps different entries. The counts are the same. The alternatives are to require an order on every symbol, or to refuse keys that tie.
- **Should there be a limit on the context length?** Taken as no, so a context of some 150,000 symbols can overflow the stack and panic. Adding one takes minutes. The alternatives are a limit in `new`, or walking the trie without recursion.
- **Should a trie or a pruned copy be saved to a file?** Taken as no. Neither can be written out or listed, so a program has to add its sequences again each time that it starts.

## Rules that must always hold
1. A count is the number of times that the symbol came right after the context inside one of the sequences that I added and haven't removed. No context runs across two sequences.
2. Removing a sequence exactly undoes adding it, whatever else I did in between, apart from the order of ties in the question above.
3. Removing a sequence that isn't held is refused and changes nothing, even if all its pieces occur in other sequences.
4. A longer context never has a higher count for a symbol than its shorter ending does, even in a pruned copy.
5. A lookup answers from the longest ending of my history that has enough evidence, with that ending's followers and their counts.
6. Merging gives what I'd have got by adding the other trie's sequences myself.
7. A pruned copy fits its budget, and every count in it is a true one. It drops no more than it has to, and drops the rarest first.
8. The best followers are the commonest ones, in order, with their true counts.
9. No call panics, unless it runs out of memory or stack.
10. If my program has no claims about this package, its release doesn't depend on this package's proofs, whatever my symbols are.

## Other rules
- An empty sequence can be added and removed like any other, and adds no counts.
- Nothing marks the start or the end of a sequence, so a context at the very end gains no evidence. A caller who wants to predict those adds symbols of their own for them.
- A minimum evidence below 1 acts as 1, since a context that nothing followed is never used.
- Among entries with the same count, pruning keeps the shorter context first, and then the smaller symbols, compared from the oldest.
