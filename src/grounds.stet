// Says what has to bear out a removal, and proves that an allowed cut provides it. All of these
// grounds lie in the removed word's own passage. `is_kept` has an entry for each token.

part proofs/grounds

import ../tidier { Strength }
import ./cuts { comes_again, is_allowed, takes_end_of }
import ./draft { Point, Removal, lists_kept }
import ./tokens { Token, is_one_passage }

pub spec fn have_grounds(removals: [Removal?], tokens: [Token], strength: Strength) -> Bool {
  every entry in removals {
    if entry is some(removal) { has_grounds(removal, tokens, kept_flags(removals), strength) }
  }
}

pub spec fn has_grounds(
  removal: Removal,
  tokens: [Token],
  is_kept: [Bool],
  strength: Strength,
) -> Bool {
  opaque

  fits_reason(removal, tokens, strength)
    and leads_up_to_restart(removal, tokens, is_kept, strength)
    and has_copy_close_by(removal, is_kept)
}

pub spec fn fits_reason(removal: Removal, tokens: [Token], strength: Strength) -> Bool {
  index = removal.index
  token = tokens.get(index) else return false
  restart = removal.restart else {
    return if token.written.has_word() {
      removal.reason == :filler and token.is_filler
    } else {
      removal.reason == :punctuation
    }
  }

  match removal.reason {
    :filler | :punctuation | :struck | :acknowledgment => false
    :stutter => comes_again(tokens, index, restart, strength)
    :repetition => strength != :light and any later in restart..tokens.size {
      comes_again(tokens, index, later, strength) and is_one_passage(tokens, index, later)
    }
    :abandoned_start => strength == :strong
      or (strength == :medium
        and any between in index + 1..min(restart, tokens.size) { tokens[between].is_correction })
    :correction_phrase => strength != :light and token.is_correction
  }
}

// The word is in a run of removed words that ends at the restart, and begins as the restart does.
pub spec fn leads_up_to_restart(
  removal: Removal,
  tokens: [Token],
  is_kept: [Bool],
  strength: Strength,
) -> Bool {
  restart = removal.restart else return true
  removal.index < restart and any first in 0..removal.index + 1 {
    is_false_start(tokens, is_kept, first, restart, strength)
  }
}

// The copy is no further into the restart than the removed run is long, plus two kept words.
pub spec fn has_copy_close_by(removal: Removal, is_kept: [Bool]) -> Bool {
  echo = removal.repeated_at else return true
  restart = removal.restart else return false
  restart <= echo < is_kept.size
    and is_gap(is_kept, restart + 1 - kept_count(is_kept, restart, echo), restart)
}

pub spec fn is_false_start(
  tokens: [Token],
  is_kept: [Bool],
  first: Int,
  restart: Int,
  strength: Strength,
) -> Bool {
  is_gap(is_kept, first, restart)
    and is_one_passage(tokens, first, restart)
    and comes_again(tokens, first, restart, strength)
}

pub spec fn is_gap(is_kept: [Bool], first: Int, end: Int) -> Bool {
  0 <= first and end <= is_kept.size and every at in first..end { not is_kept[at] }
}

pub spec fn kept_count(is_kept: [Bool], first: Int, end: Int) -> Int {
  claim result >= 0
  decreases end - first

  if end <= first { return 0 }
  kept_count(is_kept, first, end - 1) + if is_kept.get(end - 1) == true { 1 } else { 0 }
}

pub spec fn kept_flags(removals: [Removal?]) -> [Bool] { removals.map(entry => entry is none) }
