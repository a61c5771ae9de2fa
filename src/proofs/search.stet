part of search

// `removals` has the earlier passages' entries, and then some or all of the next one's.
spec fn is_joined(removals: [Removal?], earlier: [Removal?], next: [Removal?]) -> Bool {
  earlier.size <= removals.size <= earlier.size + next.size and every at, entry in removals {
    if at < earlier.size {
      entry == earlier[at]
    } else if next[at - earlier.size] is some(original) {
      entry is some(moved) and moved.is_shifted(original, earlier.size)
    } else {
      entry is none
    }
  }
}

proof fn joining_keeps_grounds(
  removals: [Removal?],
  earlier: [Removal?],
  next: [Removal?],
  tokens: [Token],
  strength: Strength,
) {
  require earlier.size + next.size == removals.size <= tokens.size,
    is_joined(removals, earlier, next)
  require have_grounds(earlier, tokens, strength),
    have_grounds(next, tokens[earlier.size..removals.size], strength)
  claim have_grounds(removals, tokens, strength)

  start = earlier.size
  is_kept = kept_flags(removals)
  prove every at in 0..removals.size {
    if removals[at] is some(removal) { has_grounds(removal, tokens, is_kept, strength) }
  } by {
    if removals[at] is some(moved) {
      if at < start {} else if next[at - start] is some(original) {
        grounds_last(
          original,
          tokens[start..removals.size],
          kept_flags(next),
          moved,
          tokens,
          is_kept,
          start,
          strength,
        )
      }
    }
  }
}
