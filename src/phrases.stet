// Matches a listed phrase against the words that were said. Fillers and correction phrases are both
// found this way.

import ./lexicon { Phrase }
import ./tokens { Token, follows_pause, is_one_passage }

// What the rest of the transcript says about a passage.
pub data Context {
  // Its speaker's earlier words ended with a mark, or there were none.
  follows_mark: Bool,
  // The turn goes on with a quotation mark or a bracket that's listed as a word.
  precedes_lone_quote: Bool,
}

// Reports whether the first few tokens are the phrase's words, within one passage.
pub fn begins_with(tokens: [Token], phrase: Phrase) -> Bool {
  claim if result { phrase.keys.size <= tokens.size }
  claim if result {
    every i, key in phrase.keys { tokens[i].key == key }
  }

  claim if tokens.size > 0 and phrase.keys == [tokens[0].key] { result }

  if tokens.size < phrase.keys.size { return false }
  for i, key in phrase.keys {
    if tokens[i].key != key or (i > 0 and tokens[i].starts_passage) { return false }
  }

  true
}

// A silence or a note begins a passage, but doesn't set off the words after it.
pub fn is_set_off(passage: [Token], context: Context) -> Bool {
  context.follows_mark or (passage.first()?.written.opens_quote() else false)
}

// Reports whether the phrase is said at this position in a way that the sentence can do without.
pub fn is_interjected(passage: [Token], at: Size, phrase: Phrase) -> Bool {
  require at < passage.size
  claim if result { at + phrase.keys.size <= passage.size }
  claim if result { keys_in(passage)[at..at + phrase.keys.size] == phrase.keys }
  claim if phrase.keys == [passage[at].key] and not phrase.is_ambiguous {
    result or passage[at].is_essential() or passage[at].must_stay()
  }

  if not begins_with(passage[at..], phrase) { return false }
  last = at + phrase.keys.size - 1
  not passage[at..=last].any(token => token.is_essential() or token.must_stay())
    and passage[at..last].all(token => token.ending == :open)
    and (not phrase.is_ambiguous or lies_between_marks(passage, at, last))
}

pub fn lies_between_marks(passage: [Token], first: Size, last: Size) -> Bool {
  require first <= last < passage.size

  // Without its "you know", "It was big, you know?" would turn into a question.
  follows_pause(passage, first) and passage[last].ending is not (:open | :question)
}

pub spec fn keys_in(tokens: [Token]) -> [Text] { tokens.map(token => token.key) }

// Of the words that were said, those from `first` up to `end` make a listed phrase.
pub spec fn is_phrase(said: [Text], first: Int, end: Int, listed: [List<Text>]) -> Bool {
  0 <= first < end <= said.size and listed.has(said[first..end])
}

pub spec fn is_in_phrase(said: [Text], index: Int, listed: [List<Text>]) -> Bool {
  any first in 0..index + 1 {
    any end in index + 1..said.size + 1 { is_phrase(said, first, end, listed) }
  }
}

pub spec fn is_word_of(key: Text, listed: [List<Text>]) -> Bool {
  any keys in listed { keys.has(key) }
}

// This word is part of a listed phrase, which is said in full within one passage.
pub spec fn is_listed(tokens: [Token], index: Int, listed: [List<Text>]) -> Bool {
  any first in 0..index + 1 {
    any end in index + 1..tokens.size + 1 {
      is_phrase(keys_in(tokens), first, end, listed) and is_one_passage(tokens, first, end - 1)
    }
  }
}
