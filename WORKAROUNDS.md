# Workarounds for importers' releases
Stet proves generic code again for an importer's own symbols and keys, so a proof that passes here can still stop someone else's release. Rule 10 in NOTES.md says that it mustn't. That puts five constraints on how claims and proofs are written, and **`stet prove` won't notice if you break one.** Only the scripts that are named below will, so run both of those in slow/ after you change a claim or a proof.

Code that looks odd because of a constraint has a comment such as `// Workaround (not pub): …`, with the name of its section here.

## Not pub
A function that has a `proved require` is private or `internal`. If it were `pub`, even in a module that importers can't import, every release would prove this package again. `internal` has no other use here.

test/release.sh checks this.

## No code in a requirement
A `proved require` mustn't run ordinary code, even through a spec function. If it does, an importer's own guards may not be proved under `must only panic explicitly`.

| In place of | Write |
|-|-|
| `n <= Int.max_value()` | `fits_an_int(n)` |
| A Map's `values()`, `size` or `value_at` | The same in terms of `entry_list()`, as `total_sequences` does |
| A function of ours, such as `window` | A spec function, such as `window_at` |
| An `every` over Symbol or a list of them, which runs that type's `where` | No requirement, and `claim if condition { … }` |

slow/unrelated_claims.sh checks this.

## No entry_count in a claim
A claim about a copy's size names the spec function `nodes_below`, since calling `entry_count` there stops the release of some programs that have unrelated claims. It says as much, because `entry_count` claims to equal `nodes_below`.

test/unrelated_claim.sh and slow/unrelated_claims.sh check this.

## No key in a step
An importer with any claim proves the code that builds nodes again, and a proof that speaks of their key is lost if that key could panic or run out of memory. So pruning first turns the key into a `Ranking`, and builds nodes from that. Cite a lemma that speaks of the key only in a claim's `by`, and never in a step, which all that follows it would rest on.

test/unrelated_claim.sh and slow/unrelated_claims.sh check this.

## No long search
A fact that the prover finds for Int and Text only by a long search may be lost for another type. So some proofs spell out steps that aren't needed here. Keep a comment on each, or `stet prove --prune` will delete it.

slow/importer_claims.sh and slow/unrelated_claims.sh check this.
