// Stet's own limits, which proofs have to name since their numbers and lists have none.

// The most items that a List can have. So no sequence is longer, and no trie is deeper.
pub const max_list_size = 1 << 48

// Whether a number isn't too large for an Int.
// Workaround (no code in a requirement): this can't call `Int.max_value()`.
pub spec fn fits_an_int(number: Int) -> Bool { number < 1 << 63 }
