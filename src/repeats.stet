// Finds where a speaker said the same words twice in a row: "th- the", "the the", "we went, we
// went".

import ../tidier { Strength }
import ./cuts { is_repeat, takes_end_of }
import ./draft { Removal }
import ./letters { are_spelled, is_spelled_letter }
import ./pieces { PieceMarks }
import ./tokens { Token, follows_pause, is_followed_by_filler, lie_in }

// Which repeats may be removed. Each case allows all that the one before it does.
pub type Scope =
  | clear_repeats
  // Also those where a word before a dash is taken for a piece, as in "yester— yesterday".
  | dashed_pieces
  // Also those that might have been meant, as in "the red, the red one".
  | all_repeats

// Returns the least strength that has this scope.
spec fn Scope.strength(self) -> Strength {
  if self == :clear_repeats { :light } else { :strong }
}

fn Scope.piece_marks(self) -> PieceMarks {
  if self == :clear_repeats { :hyphen } else { :hyphen_or_dash }
}

// Proposes to remove `abandoned` if `restart` says it again. Both hold positions in the passage.
pub fn propose(
  passage: [Token],
  abandoned: [Size],
  restart: [Size],
  scope: Scope,
) -> List<Removal> {
  require 0 < abandoned.size == restart.size
  require lie_in(abandoned, passage), lie_in(restart, passage)
  claim result.is_empty() or result.size == abandoned.size
  claim if abandoned.size == 1 and must_go(passage[abandoned[0]], passage[restart[0]]) {
    result.size == 1 and result[0].repeated_at == restart[0]
  }

  claim result.is_empty()
    or (takes_end_of(result, abandoned) and is_repeat(result, passage, restart, scope.strength()))

  for i, index in abandoned {
    if not passage[index].is_echoed_by(passage[restart[i]], scope.piece_marks()) { return [] }
  }

  if is_dictation(passage, abandoned, restart) or may_be_meant(passage, abandoned, restart, scope) {
    return []
  }

  if scope != :all_repeats and may_be_measurement(passage, abandoned, restart[0]) { return [] }

  List.filled_by(abandoned.size, i => Removal {
    index: abandoned[i],
    reason: if abandoned.size == 1 { :stutter } else { :repetition },
    restart: restart[0],
    repeated_at: if passage[abandoned[i]].key == passage[restart[i]].key {
      restart[i]
    } else {
      none
    },
  })
}

// Codes and sums repeat themselves, as in "five, five, one", "A N N A" and "two by two by four".
fn is_dictation(passage: [Token], abandoned: [Size], restart: [Size]) -> Bool {
  require 0 < abandoned.size == restart.size
  require lie_in(abandoned, passage), lie_in(restart, passage)

  if are_spelled(passage, restart) { return true }

  var symbols = 0
  for i, index in abandoned {
    // The first copy of a letter may be a capital just because it starts a sentence.
    if passage[index].is_number or is_spelled_letter(passage[restart[i]]) { symbols += 1 }
  }

  last = abandoned[abandoned.size - 1]
  is_fluent =
    not passage[last].is_paused() and passage.get(last + 1) is some(next) and not next.is_noise()
  symbols == abandoned.size or (2 * symbols >= abandoned.size and is_fluent)
}

// A phrase with a number may be meant twice, as in "ten feet by ten feet by eight". Only a break
// right after it says otherwise, since a later one is a stumble in the second copy.
fn may_be_measurement(passage: [Token], abandoned: [Size], restart: Size) -> Bool {
  require abandoned.size > 0, lie_in(abandoned, passage), restart < passage.size

  last = abandoned[abandoned.size - 1]
  precedes_piece = last + 1 < restart and passage[last + 1].written.is_cut_off()
  abandoned.any(index => passage[index].is_number)
    and not (passage[last].is_paused() or is_followed_by_filler(passage, last) or precedes_piece)
}

// Reports whether the first copy may end one clause while the second begins another, as in "if you
// like it, it is yours" and "when we reached the house, the house was empty".
fn may_be_meant(passage: [Token], abandoned: [Size], restart: [Size], scope: Scope) -> Bool {
  require 0 < abandoned.size == restart.size
  require lie_in(abandoned, passage), lie_in(restart, passage)

  last_at = abandoned[abandoned.size - 1]
  last = passage[last_at]
  ends_in_piece = last.written.is_cut_off() or last.key != passage[restart[restart.size - 1]].key
  first_at = abandoned[0]
  if ends_in_piece or follows_pause(passage, first_at) { return false }

  // One word before the repeat seldom makes a clause of it, as in "so where, where" and
  // "and it, it". The exception is one like "thank you, you".
  is_second_word = follows_pause(passage, first_at - 1)
  if abandoned.size == 1 and last.is_hinge {
    return not (is_second_word and passage[first_at - 1].is_lead_in)
  }

  hesitates = last.is_lead_in or last.ending == :dash or is_followed_by_filler(passage, last_at)
  last.ending != :open and not hesitates and not is_second_word and scope != :all_repeats
}

// The next word is this one again, with no mark between them, and nothing suggests that it's meant.
pub spec fn is_plain_stutter(word: Token, next: Token) -> Bool {
  word.key == next.key
    and word.ending == :open
    and not next.starts_passage
    and word.is_in_capitals() == next.is_in_capitals()
    and (word.key.char_count() > 1 or word.key == "i")
    and not next.is_spelled
    and not (word.is_number or word.is_hinge)
}

pub spec fn must_go(word: Token, next: Token) -> Bool {
  is_plain_stutter(word, next)
    and not (word.must_stay() or word.is_correction or next.is_correction)
}
