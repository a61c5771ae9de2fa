// Keeps track of which words of a passage have been removed. The search for restarts only proposes
// removals. This module decides whether they're safe, so no heuristic can break the rules.

part proofs/draft

import ../tidier { Reason, Strength }
import ./cuts { is_allowed, keeps_clauses_apart, takes_end_of }
import ./grounds { cut_has_grounds, grounds_last, has_grounds, have_grounds, kept_flags }
import ./tokens { Token, is_one_passage, is_rising, lie_in }

// The positions are as in a Deletion.
pub data Removal { index: Size, reason: Reason, restart: Size? = none, repeated_at: Size? = none }

// `removals` has an entry for each token, which is none while that token is kept.
pub type Draft {
  pub readonly tokens: [Token],
  pub readonly removals: List<Removal?>,
  pub readonly strength: ProofOnly<Strength>,
}
  where removals.size == tokens.size
    and removals.all(entry => entry is not some(removal) or removal.reach() < tokens.size)
  claim every index in 0..@removals.size {
    if @removals[index] is some(removal) { removal.index == index and removal.is_safe(@tokens) }
  }
  claim is_one_passage(@tokens, 0, @tokens.size - 1) and have_grounds(@removals, @tokens, @strength)
  claim has_no_noise(@removals, @tokens)

// Starts with the fillers and the loose punctuation removed.
pub fn Draft.new(tokens: [Token], strength: Strength) -> Draft {
  proved require is_one_passage(tokens, 0, tokens.size - 1)
  claim result.tokens == tokens and result.strength == strength

  removals = List.filled_by(tokens.size, index => noise_removal(tokens, index))
  Draft { tokens, removals, strength: proof_only(strength) }
}

fn noise_removal(tokens: [Token], index: Size) -> Removal? {
  require index < tokens.size

  token = tokens[index]
  removal = Removal { index, reason: if token.written.has_word() { :filler } else { :punctuation } }

  if token.is_noise() and removal.is_safe(tokens) { removal } else { none }
}

// The positions of the kept words on each side of a restart.
pub spec data Point { before: List<Size>, after: List<Size> }

// Makes all of the removals and returns true, or makes none if any of them is unsafe. Part of an
// abandoned start could say something that the speaker never meant.
pub fn Draft.remove(edit self, cut: [Removal], point: ProofOnly<Point>) -> Bool {
  proved require lists_kept(point.before + point.after, @removals)
  proved require takes_end_of(cut, point.before)
    and is_allowed(cut, @tokens, point.after, @strength)
  proved require keeps_clauses_apart(cut, @tokens, point.after)
  claim @tokens == old @tokens
  claim result == cut.all(removal => removal.is_safe(@tokens))
  claim removes_as_much(@removals, old @removals)
  claim if result {
    lists_kept(point.before[..point.before.size - cut.size] + point.after, @removals)
  } else {
    @removals == old @removals
  }

  if not cut.all(removal => removal.is_safe(@tokens)) { return false }
  for at, removal in cut {
    invariant is_applied(cut[..at], old @removals, @removals)

    @removals[removal.index] = removal
  }

  proof cut_keeps_grounds(cut, point, @tokens, old @removals, @removals, @strength)
  true
}

// Returns the positions of the tokens that are still kept, in order.
pub fn Draft.kept(self) -> List<Size> {
  claim lie_in(result, @tokens)
  claim lists_kept(result, @removals)

  var kept = List<Size>()
  for index, removal in @removals {
    if removal is none { kept.push(index) }
  }

  kept
}

pub fn Removal.is_safe(self, tokens: [Token]) -> Bool {
  claim if result { @reach() < tokens.size }

  token = tokens.get(@index) else return false
  if token.must_stay() { return false }
  restart = @restart else return @repeated_at is none and not token.is_essential()
  if not (@index < restart < tokens.size) { return false }
  echo = @repeated_at else return not token.is_essential()
  restart <= echo < tokens.size and tokens[echo].key == token.key
}

// Returns the last position that the removal names.
pub fn Removal.reach(self) -> Size { max(@index, max(@restart else 0, @repeated_at else 0)) }

// Turns positions in a passage into positions in the transcript.
pub fn Removal.shifted(self, offset: Size) -> Removal {
  require @reach() + offset <= 1 << 56
  claim result.is_shifted(self, offset)

  Removal {
    index: @index + offset,
    reason: @reason,
    restart: if @restart is some(restart) { restart + offset } else { none },
    repeated_at: if @repeated_at is some(echo) { echo + offset } else { none },
  }
}

pub spec fn lists_kept(positions: [Size], removals: [Removal?]) -> Bool {
  is_rising(positions)
    and (every index in positions { index < removals.size and removals[index] is none })
    and every index in 0..removals.size {
      removals[index] is not none or any position in positions { position == index }
    }
}

pub spec fn Removal.is_shifted(self, original: Removal, offset: Int) -> Bool {
  @index == original.index + offset
    and @reason == original.reason
    and is_moved(@restart, original.restart, offset)
    and is_moved(@repeated_at, original.repeated_at, offset)
}

spec fn is_moved(position: Size?, original: Size?, offset: Int) -> Bool {
  from = original else return position is none
  position is some(to) and to == from + offset
}

pub spec fn has_no_noise(removals: [Removal?], tokens: [Token]) -> Bool {
  removals.size <= tokens.size and every at, entry in removals {
    if entry is none and tokens[at].is_noise() {
      tokens[at].is_essential() or tokens[at].must_stay()
    }
  }
}

pub spec fn removes_as_much(removals: [Removal?], earlier: [Removal?]) -> Bool {
  removals.size == earlier.size
    and every at, entry in removals { entry is not none or earlier[at] is none }
}
