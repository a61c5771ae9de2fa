// Keeps track of which words of a passage have been removed. The search for restarts only proposes
// removals. This module decides whether they're safe, so no heuristic can break the rules.

import ../tidier { Reason, Strength }
import ./cuts { is_allowed, takes_end_of }
import ./tokens { Token, is_rising, lie_in }

// The positions are as in a Deletion.
pub data Removal { index: Size, reason: Reason, restart: Size? = none, repeated_at: Size? = none }

// `removals` has an entry for each token, which is none while that token is kept.
pub type Draft {
  pub readonly tokens: [Token],
  pub readonly removals: List<Removal?>,
  pub readonly strength: ProofOnly<Strength>,
}
  where removals.size == tokens.size
    and removals.all(entry => entry is not some(removal) or removal.reach() < tokens.size)
  claim every index in 0..@removals.size {
    if @removals[index] is some(removal) { removal.index == index and removal.is_safe(@tokens) }
  }

pub fn Draft.new(tokens: [Token], strength: Strength) -> Draft {
  claim result.tokens == tokens and result.strength == strength

  Draft { tokens, removals: List.filled(tokens.size, none), strength: proof_only(strength) }
}

pub fn Draft.remove_noise(edit self) {
  for index, token in @tokens {
    if not token.is_noise() { continue }
    removal = Removal {
      index,
      reason: if token.spelling.has_word() { :filler } else { :punctuation },
    }

    if removal.is_safe(@tokens) { @removals[index] = removal }
  }
}

// The positions of the kept words on each side of a restart.
pub spec data Point { before: List<Size>, after: List<Size> }

// Makes all of the removals and returns true, or makes none if any of them is unsafe. Part of an
// abandoned start could say something that the speaker never meant.
pub fn Draft.remove(edit self, cut: [Removal], point: ProofOnly<Point>) -> Bool {
  proved require lists_kept(point.before + point.after, @removals)
  proved require takes_end_of(cut, point.before)
    and is_allowed(cut, @tokens, point.after, @strength)
  claim @tokens == old @tokens
  claim if result {
    lists_kept(point.before[..point.before.size - cut.size] + point.after, @removals)
  } else {
    @removals == old @removals
  }

  if not cut.all(removal => removal.is_safe(@tokens)) { return false }
  for at, removal in cut {
    invariant is_applied(cut[..at], old @removals, @removals)

    @removals[removal.index] = removal
  }

  proof cut_leaves_the_rest(cut, point, old @removals, @removals)
  true
}

// Returns the positions of the tokens that are still kept, in order.
pub fn Draft.kept(self) -> List<Size> {
  claim lie_in(result, @tokens)
  claim lists_kept(result, @removals)

  var kept = List<Size>()
  for index, removal in @removals {
    invariant lists_kept(kept, @removals[..index])
    invariant every i, position in kept { position + kept.size - i <= index }

    if removal is none { kept.push(index) }
  }

  kept
}

pub fn Removal.is_safe(self, tokens: [Token]) -> Bool {
  claim if result { @reach() < tokens.size }

  token = tokens.get(@index) else return false
  if token.is_in_double { return false }
  restart = @restart else return @repeated_at is none and not token.is_essential()
  if not (@index < restart < tokens.size) { return false }
  echo = @repeated_at else return not token.is_essential()
  restart <= echo < tokens.size and tokens[echo].key == token.key
}

// Returns the last position that the removal names.
pub fn Removal.reach(self) -> Size { max(@index, max(@restart else 0, @repeated_at else 0)) }

// Turns positions in a passage into positions in the transcript.
pub fn Removal.shifted(self, offset: Size) -> Removal {
  require @reach() + offset <= 1 << 56

  Removal {
    index: @index + offset,
    reason: @reason,
    restart: if @restart is some(restart) { restart + offset } else { none },
    repeated_at: if @repeated_at is some(echo) { echo + offset } else { none },
  }
}

pub spec fn lists_kept(positions: [Size], removals: [Removal?]) -> Bool {
  is_rising(positions)
    and (every index in positions { index < removals.size and removals[index] is none })
    and every index in 0..removals.size {
      removals[index] is not none or any position in positions { position == index }
    }
}

spec fn is_applied(cut: [Removal], earlier: [Removal?], removals: [Removal?]) -> Bool {
  removals.size == earlier.size
    and (every removal in cut {
      removal.index < removals.size and removals[removal.index] is not none
    })
    and every index, entry in removals {
      entry == earlier[index] or any removal in cut { removal.index == index and entry == removal }
    }
}

proof fn cut_leaves_the_rest(
  cut: [Removal],
  point: Point,
  earlier: [Removal?],
  removals: [Removal?],
) {
  require lists_kept(point.before + point.after, earlier), takes_end_of(cut, point.before)
  require is_applied(cut, earlier, removals)
  claim lists_kept(point.before[..point.before.size - cut.size] + point.after, removals)

  all = point.before + point.after
  first = point.before.size - cut.size
  rest = point.before[..first] + point.after
  prove every i, removal in cut { removal.index == all[first + i] }
  prove every i, index in rest {
    index == all[if i < first { i } else { i + cut.size }]
  }

  prove is_rising(rest)
  prove every index in rest { index < removals.size and removals[index] is none }
  prove every i, index in all {
    if i < first {
      rest[i] == index
    } else if i < first + cut.size {
      cut[i - first].index == index
    } else {
      rest[i - cut.size] == index
    }
  }
}
