// Keeps track of which words of a passage have been removed. The search for restarts only proposes
// removals. This module decides whether they're safe, so no heuristic can break the rules.

import ../tidier { Reason }
import ./tokens { Token, lie_in }

// The positions are as in a Deletion.
pub data Removal { index: Size, reason: Reason, restart: Size? = none, repeated_at: Size? = none }

// `removals` has an entry for each token, which is none while that token is kept.
pub type Draft { pub readonly tokens: [Token], pub readonly removals: List<Removal?> }
  where removals.size == tokens.size
    and removals.all(entry => entry is not some(removal) or removal.reach() < tokens.size)
  claim every index in 0..@removals.size {
    if @removals[index] is some(removal) { removal.index == index and removal.is_safe(@tokens) }
  }

pub fn Draft.new(tokens: [Token]) -> Draft {
  claim result.tokens == tokens

  Draft { tokens, removals: List.filled(tokens.size, none) }
}

// Makes all of the removals and returns true, or makes none if any of them is unsafe. Part of an
// abandoned start could say something that the speaker never meant.
pub fn Draft.remove(edit self, cut: [Removal]) -> Bool {
  claim @tokens == old @tokens

  if not cut.all(removal => removal.is_safe(@tokens)) { return false }
  for removal in cut { @removals[removal.index] = removal }
  true
}

// Returns the positions of the tokens that are still kept, in order.
pub fn Draft.kept(self) -> List<Size> {
  claim lie_in(result, @tokens)

  var kept = List<Size>()
  for index, removal in @removals {
    if removal is none { kept.push(index) }
  }

  kept
}

pub fn Removal.is_safe(self, tokens: [Token]) -> Bool {
  claim if result { @reach() < tokens.size }

  token = tokens.get(@index) else return false
  if token.is_in_double { return false }
  restart = @restart else return @repeated_at is none and not token.is_essential()
  if not (@index < restart < tokens.size) { return false }
  echo = @repeated_at else return not token.is_essential()
  restart <= echo < tokens.size and tokens[echo].key == token.key
}

// Returns the last position that the removal names.
pub fn Removal.reach(self) -> Size { max(@index, max(@restart else 0, @repeated_at else 0)) }

// Turns positions in a passage into positions in the transcript.
pub fn Removal.shifted(self, offset: Size) -> Removal {
  require @reach() + offset <= 1 << 56

  Removal {
    index: @index + offset,
    reason: @reason,
    restart: if @restart is some(restart) { restart + offset } else { none },
    repeated_at: if @repeated_at is some(echo) { echo + offset } else { none },
  }
}
