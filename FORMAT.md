# The saved format
This is version 1, which later releases must go on loading. Numbers in the tables are unsigned, with the least significant byte first.

## The envelope
This is the same in every version, so that any release can tell damaged bytes from newer ones.

| Bytes | What they hold |
|-|-|
| 4 | `CtxC`, in ASCII |
| 4 | The version, from 1 up |
| 8 | The size of the contents, n |
| n | The contents |
| 4 | The CRC-32 of everything before it, as in gzip and PNG |

The size catches any cut or addition, and the checksum any one changed byte. Neither stops a forger, and nothing is encrypted.

## The contents
| Bytes | What they hold |
|-|-|
| 1 | The kind, in ASCII: `T` for a trie, or `P` for a pruned copy |
| 8 | The context length, up to 2^56 |
| The rest | The body |

The body is one value in Stet's binary format (`stet doc BYTES.binary`), and so are the symbols inside it. Its integers have to fit in an Int. The symbols' type isn't recorded.

The writer puts rows in the order that's given below, comparing bytes as a dictionary does, so that past changes leave no trace. The reader doesn't ask for that order, since a change to the symbol type can change it.

### A trie
The body is a list with a row `(sequence, times)` for each different sequence. `sequence` is a run of bytes that encodes a list of symbols, and the rows are in order of those bytes. No counts are saved, since loading works them out.

Rows whose bytes differ can read as the same sequence, as when the symbols have dropped a field. That sequence is held as often as they are together.

It's damaged if a sequence can't be read, if two rows have identical bytes for theirs, if any row's `times` is below 1, or if the total number of sequences or of symbols doesn't fit in an Int.

This trie has context length 1, and holds "a b" twice:
```text
43 74 78 43  01 00 00 00  12 00 00 00 00 00 00 00   CtxC, version 1, 18 bytes
54  01 00 00 00 00 00 00 00                         a trie, context length 1
61                                                  one row
62  45 62 41 61 41 62  02                           (["a", "b"], 2)
7a ec b8 93                                         the checksum
```

### A pruned copy
The body is a pair of the empty context's evidence and a list, with a row `(context size, symbol, count, evidence)` for each entry. `symbol` is a run of bytes that encodes one symbol.

The entry's context and symbol together make a longer context. `evidence` is that longer context's, even if its followers were all dropped. The rows are depth first, so those of the longer context come right after this one, and one context's rows are in order of their symbols' bytes.

It's damaged if:
- A symbol can't be read, two rows read as the same entry, or an entry's context has no row.
- A count is below 1.
- A context that's longer than the context length has an entry, or any evidence.
- A context's evidence is less than its followers' counts together, or more than the count in its own row.
- A context has a higher count for a symbol, or more evidence, than its ending. A missing entry counts as 0.

This copy has context length 1, and is "a b", "a b" and "a c" pruned to 3 entries:
```text
43 74 78 43  01 00 00 00  21 00 00 00 00 00 00 00   CtxC, version 1, 33 bytes
50  01 00 00 00 00 00 00 00                         a pruned copy, context length 1
62  06  63                                          evidence 6, and three rows
64  00  42 41 61  03  03                            "a" 3 times, and followed 3 times
64  01  42 41 62  02  00                            "b" twice after "a"
64  00  42 41 62  02  00                            "b" twice, and never followed
24 52 7c b7                                         the checksum
```
