# The saved format
This is version 1, which later releases must go on loading. Numbers in the tables are unsigned, with the least significant byte first.

## The envelope
This is the same in every version, so that any release can tell damaged bytes from newer ones.

| Bytes | What they hold |
|-|-|
| 4 | `CtxC`, in ASCII |
| 4 | The version, from 1 up |
| 8 | The size of the contents, n |
| n | The contents |
| 4 | The CRC-32 of everything before it, as in gzip and PNG |

The size catches any cut or addition, and the checksum any one changed byte. Neither stops a forger, and nothing is encrypted.

## The contents
| Bytes | What they hold |
|-|-|
| 1 | The kind, in ASCII: `T` for a trie |
| 8 | The context length, up to 2^56 |
| The rest | The body |

The body is one value in Stet's binary format (`stet doc BYTES.binary`), and so are the symbols inside it. Its integers have to fit in an Int. The symbols' type isn't recorded.

The writer puts rows in the order that's given below, comparing bytes as a dictionary does, so that past changes leave no trace. The reader doesn't ask for that order, since a change to the symbol type can change it.

### A trie
The body is a list with a row `(sequence, times)` for each different sequence. `sequence` is a run of bytes that encodes a list of symbols, and the rows are in order of those bytes. No counts are saved, since loading works them out.

It's damaged if a sequence can't be read or is there twice, if `times` is below 1, or if the total number of sequences or of symbols doesn't fit in an Int.

This trie has context length 1, and holds "a b" twice:
```text
43 74 78 43  01 00 00 00  12 00 00 00 00 00 00 00   CtxC, version 1, 18 bytes
54  01 00 00 00 00 00 00 00                         a trie, context length 1
61                                                  one row
62  45 62 41 61 41 62  02                           (["a", "b"], 2)
7a ec b8 93                                         the checksum
```
