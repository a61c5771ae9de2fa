// Finds the vocabulary's phrases in a passage.

import unicode
import ./lexicon { Phrase, Phrases }
import ./tokens { Token }

pub fn mark_fillers(edit passage: [Token], fillers: Phrases) {
  has_lower_case = passage.any(token => token.spelling.core.chars.any(unicode.is_lower))
  for at in 0..passage.size {
    size = fillers.longest(passage[at].key, phrase => is_interjected(passage, at, phrase))

    // "ER" is a place and not a filler, unless the transcript is all in capitals.
    if has_lower_case and passage[at..at + size].any(token => token.is_in_capitals()) { continue }
    for edit token in passage[at..at + size] { token.is_filler = true }
  }

  // With all of its words gone, a passage would have nowhere to keep its quotation marks.
  is_quoted = passage.any(token => token.spelling.opens_quote() or token.spelling.closes_quote())
  if is_quoted and passage.all(token => token.is_noise()) {
    for edit token in passage { token.is_filler = false }
  }
}

// Reports whether the phrase is said at this position as an aside, which the sentence can do
// without.
fn is_interjected(passage: [Token], at: Size, phrase: Phrase) -> Bool {
  said = passage[at..].first_items(phrase.keys.size)
  if said.size < phrase.keys.size { return false }
  for i, token in said {
    if token.key != phrase.keys[i] or token.is_essential() { return false }
    if i > 0 and said[i - 1].ending != :open { return false }
  }

  if not phrase.is_ambiguous { return true }

  // Without its "you know", "It was big, you know?" would turn into a question.
  is_closed = said[said.size - 1].ending is not (:open | :question)
  follows_pause(passage, at) and is_closed and said.size < passage.size
}

fn follows_pause(passage: [Token], at: Size) -> Bool { at == 0 or passage[at - 1].is_paused() }
