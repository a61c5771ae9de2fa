// A token holds what tidying needs to know about one word of a transcript.
//
// A turn is a run of words by one speaker. A passage is a part of a turn with no sentence end, long
// pause, quotation mark or bracket inside it. Words are only ever matched within a passage.

import unicode
import ../tidier { Word }
import ./pieces { PieceMarks, is_piece_of }
import ./written { Ending, Written, is_colon, marks_after_note }

// The fields are grouped by the pass that sets them, in the order in which `read_tokens` runs
// those. None of them changes what an earlier one has set.
pub data Token {
  // `read_each_word` sets these, from the word, its neighbors and the vocabulary.
  written: Written,
  key: Text,
  ending: Ending,
  is_negation: Bool,
  is_number: Bool,
  is_joiner: Bool,
  is_lead_in: Bool,
  is_hinge: Bool,
  starts_turn: Bool,
  starts_passage: Bool,
  // The word before this one in its turn is a quotation mark or a bracket, and nothing else.
  follows_lone_quote: Bool,
  // Whether the end of the sentence or the turn, or a long silence, comes right after this word.
  // A passage can also end at a quotation mark or a bracket, where the speech may go on.
  ends_speech: Bool,

  // `mark_possible_fillers` sets this on each word of a listed filler, even one that will stay, as
  // "You know," does by itself.
  may_be_filler: Bool = false,

  // `notes.mark` sets these.
  is_in_note: Bool = false,
  ends_note: Bool = false,

  // `quotations.mark` sets these.
  // This word is nothing but a quotation mark or a bracket, and it opens.
  is_lone_opener: Bool = false,
  // An opening mark comes just before this word, and what it opens has more than fillers.
  begins_longer_quote: Bool = false,

  // `negations.mark` sets this on both words of a no such as "Uh uh."
  is_in_split_negation: Bool = false,

  // `letters.mark` sets this on each letter of a word that's spelled out.
  is_spelled: Bool = false,

  // `mark_phrases` sets the rest.
  is_in_double: Bool = false,
  is_filler: Bool = false,
  // The size of the filler that begins here.
  filler_size: Size = 0,
  is_correction: Bool = false,
  // The size of the longest correction phrase that begins here, even one that can't go with a
  // start.
  correction_size: Size = 0,
}

pub spec fn is_one_passage(tokens: [Token], first: Int, last: Int) -> Bool {
  0 <= first <= last < tokens.size
    and every at in first + 1..last + 1 { not tokens[at].starts_passage }
}

// Returns the position just past the passage that begins at `start`.
pub fn passage_end(tokens: [Token], start: Size) -> Size {
  require start < tokens.size
  claim start < result <= tokens.size
  claim result == tokens.size or tokens[result].starts_passage
  claim every at in start + 1..result { not tokens[at].starts_passage }

  var end = start + 1
  while end < tokens.size and not tokens[end].starts_passage { end += 1 }
  end
}

// A development build tests every `require`. So a function that's called at each word and requires
// this is given only the few positions that it needs.
pub fn lie_in(positions: [Size], tokens: [Token]) -> Bool {
  positions.all(index => index < tokens.size)
}

pub spec fn is_rising(positions: [Size]) -> Bool {
  every j in 0..positions.size {
    every i in 0..j { positions[j] - positions[i] >= j - i }
  }
}

// Reports whether the mark after a word is a break in the sentence, and not just a hesitation.
pub fn ends_clause(passage: [Token], at: Size) -> Bool {
  require at < passage.size

  passage[at].ending != :open
    and not passage[at].is_lead_in
    and not is_followed_by_filler(passage, at)
}

pub fn follows_pause(passage: [Token], at: Size) -> Bool {
  require at < passage.size

  at == 0 or passage[at - 1].is_paused()
}

pub fn is_followed_by_filler(passage: [Token], at: Size) -> Bool {
  require at < passage.size

  passage[at + 1..].first_where(token => token.written.has_word())?.is_filler else false
}

// Reports whether losing the word would change what the speaker claimed.
pub fn Token.is_essential(self) -> Bool { @is_negation or @is_number }

// Reports whether the word stays even if it looks like a filler, or is said again.
pub fn Token.must_stay(self) -> Bool {
  @is_in_double or @is_in_split_negation or (@is_in_note and @written.has_word())
}

pub spec fn Token.is_unmarked(self) -> Bool { not (@is_filler or @is_correction or @is_in_double) }

// A filler may stay if its passage has a word in capitals, or has or follows a quotation mark or a
// bracket.
pub spec fn Token.may_spare_fillers(self) -> Bool {
  @written.opens_quote() or @written.closes_quote() or @follows_lone_quote or @is_in_capitals()
}

pub fn Token.is_spoken(self) -> Bool { @written.has_word() and not @is_in_note }

pub fn Token.is_noise(self) -> Bool { @is_filler or not @written.has_word() }

// Reports whether the transcriber marked any kind of break after the word.
pub fn Token.is_paused(self) -> Bool { @ending != :open or @written.is_cut_off() }

// Reports whether there's such a break, and it isn't inside a note.
pub fn Token.pauses_speech(self) -> Bool {
  if not @is_in_note { return @is_paused() }
  @ends_note and not marks_after_note(@written.text()).is_empty()
}

// Reports whether a semicolon or a colon is among the marks after the word.
pub fn Token.has_colon(self) -> Bool { @ending != :open and @written.closing.chars.any(is_colon) }

// Reports whether `later` is this word again, or is the whole of which this is a piece.
pub fn Token.is_echoed_by(self, later: Token, marks: PieceMarks) -> Bool {
  if @key != later.key { return is_piece_of(self, later, marks) }

  // "tell us US law" and "you and I, I mean, we"
  @is_in_capitals() == later.is_in_capitals() and @is_correction == later.is_correction
}

pub fn Token.is_in_capitals(self) -> Bool { is_in_capitals(@written.core) }

pub fn Token.has_lower_case(self) -> Bool { has_lower_case(@written.core) }

pub fn is_mostly_in_capitals(words: [Word]) -> Bool {
  lower = words.count(word => has_lower_case(word.text))
  2 * lower < words.size and words.count(word => is_in_capitals(word.text)) > lower
}

// Reports whether a word is written in capitals, as "ER" and "US" are.
pub fn is_in_capitals(text: Str) -> Bool {
  not has_lower_case(text) and text.chars.filter(unicode.is_upper).size > 1
}

fn has_lower_case(text: Str) -> Bool { text.chars.any(unicode.is_lower) }
