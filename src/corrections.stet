// Finds the correction phrases in a passage, such as "I mean".

import ./lexicon { Phrase, Phrases }
import ./phrases {
  Context, begins_with, is_in_phrase, is_interjected, is_phrase, is_set_off, keys_in,
  lies_between_marks,
}
import ./tokens { Token }

// A phrase that's listed as a filler too is only a filler where there's nothing before it to
// correct. Anywhere else it may be all that explains "at three, I mean, at four".
pub fn mark_corrections(edit passage: [Token], corrections: Phrases) {
  proved require every token in passage { not token.is_correction }
  claim keys_in(passage) == keys_in(old passage)
  claim are_corrections_listed(passage, keys_in(old passage), corrections.listed)
  claim every i, token in passage { (old passage)[i].is_filler or not token.is_filler }
  claim every i, token in passage {
    token.is_filler or token.is_correction or not (old passage)[i].is_filler
  }

  first_word = passage.find_where(token => not token.is_noise()) else return
  for at in first_word + 1..passage.size {
    size = corrections.longest(passage[at].key, phrase => is_correcting(passage, at, phrase))
    prove keys_in(passage) == keys_in(old passage)
    prove size == 0 or is_phrase(keys_in(old passage), at, at + size, corrections.listed)
    for edit token in passage[at..at + size] {
      token.is_correction = true
      token.is_filler = false
    }
  }
}

// A phrase with a pause only after it is the end of a clause, as in "you know what I mean, you do".
fn is_correcting(passage: [Token], at: Size, phrase: Phrase) -> Bool {
  require 0 < at < passage.size
  claim if result { at + phrase.keys.size <= passage.size }

  if not is_interjected(passage, at, phrase) { return false }
  previous = passage[at - 1]
  last = passage[at + phrase.keys.size - 1]
  previous.is_paused() or previous.is_filler or previous.is_lead_in or last.ending == :open
}

// An editor should also see the phrases that the search can't use, such as one that opens a passage
// or holds a negation.
pub fn measure_corrections(edit passage: [Token], corrections: Phrases, context: Context) {
  for at in 0..passage.size {
    size = corrections.longest(passage[at].key, phrase => may_correct(passage, at, phrase, context))
    passage[at].correction_size = size
  }
}

fn may_correct(passage: [Token], at: Size, phrase: Phrase, context: Context) -> Bool {
  require at < passage.size

  if not begins_with(passage[at..], phrase) { return false }
  last = at + phrase.keys.size - 1

  // "No, wait" is one phrase, but "I, mean" isn't.
  is_unbroken = passage[at..last].all(token => token.ending == :open or token.is_essential())
  is_unbroken
    and not passage[at..=last].any(token => token.is_in_note)
    and (not phrase.is_ambiguous
      or (lies_between_marks(passage, at, last) and (at > 0 or is_set_off(passage, context))))
}

pub spec fn are_corrections_listed(passage: [Token], said: [Text], listed: [List<Text>]) -> Bool {
  every i, token in passage {
    if token.is_correction { is_in_phrase(said, i, listed) }
  }
}
