// Reads each word of a transcript into a token, which holds what tidying needs to know about it.
//
// A turn is a run of words by one speaker. A passage is a part of a turn with no sentence end, long
// pause, quotation mark or bracket inside it. Words are only ever matched within a passage.

part proofs/tokens

import unicode
import ../tidier { Word }
import ./letters { are_spellings_borne_out, spellings_last }
import ./lexicon { Lexicon }
import ./negations { halves_last, has_split_negations_marked }
import ./notes { has_notes_marked }
import ./phrases {
  Context, are_doubles_listed, has_doubles_marked, has_possible_fillers_marked, is_in_phrase,
  is_missed_filler, is_phrase, is_said_at, is_word_of, is_word_of_said, keys_in,
}
import ./pieces { PieceMarks, is_piece_of }
import ./spelling { Ending, Spelling, is_colon, is_only_punctuation, key_of, marks_after_note }
import ./openings

pub data Token {
  spelling: Spelling,
  key: Text,
  ending: Ending,
  is_negation: Bool,
  is_number: Bool,
  is_joiner: Bool,
  is_lead_in: Bool,
  is_hinge: Bool,
  starts_turn: Bool,
  starts_passage: Bool,
  // The word before this one in its turn is a quotation mark or a bracket, and nothing else.
  follows_lone_quote: Bool,
  // This word is such a mark, and it opens.
  is_lone_opener: Bool = false,
  // An opening mark comes just before this word, and what it opens has more than fillers.
  begins_longer_quote: Bool = false,
  // Whether the end of the sentence or the turn, or a long silence, comes right after this word.
  // A passage can also end at a quotation mark or a bracket, where the speech may go on.
  ends_speech: Bool,
  is_filler: Bool = false,
  // It's a word of a listed filler, though that may stay, as "You know," does by itself.
  may_be_filler: Bool = false,
  // The size of the filler that begins here.
  filler_size: Size = 0,
  is_correction: Bool = false,
  // The size of the longest correction phrase that begins here, even one that can't go with a
  // start.
  correction_size: Size = 0,
  is_in_double: Bool = false,
  is_in_split_negation: Bool = false,
  is_spelled: Bool = false,
  is_in_note: Bool = false,
  ends_note: Bool = false,
}

pub fn read_tokens(words: [Word], lexicon: Lexicon, longest_pause: Duration) -> List<Token> {
  claim result.size == words.size
  claim describe(result, words, lexicon, longest_pause)
  claim describe_breaks(result, words, lexicon, longest_pause)
  claim has_doubles_marked(result, result.size, lexicon.doubles.listed)
  claim has_notes_marked(result, words)
  claim has_split_negations_marked(result, lexicon)
  claim has_possible_fillers_marked(result, result.size, lexicon.fillers)
  claim are_spellings_borne_out(result, words)
  claim every at, token in result {
    if token.is_in_double { may_be_in_double(result, at, lexicon.doubles.listed) }
  }

  claim every at, token in result {
    if is_missed_filler(token, lexicon.fillers) { may_be_spared(result, at) }
  }

  claim every at, token in result {
    if token.is_filler { is_listed(result, at, lexicon.fillers.listed) }
  }

  claim every at, token in result {
    if token.is_correction { is_listed(result, at, lexicon.corrections.listed) }
  }

  var tokens = read_each_word(words, lexicon, longest_pause), start: Size = 0
  phrases.mark_possible_fillers(edit tokens, lexicon.fillers)
  notes.mark(edit tokens, words)
  openings.mark(edit tokens, words)
  negations.mark(edit tokens, lexicon)
  spec with_negations = tokens
  prove describe(tokens, words, lexicon, longest_pause)
  letters.mark(edit tokens, words)
  spec with_letters = tokens
  var has_paused = Map<Text, Bool>()  // Whether each speaker's words so far end with a mark.
  while start < tokens.size {
    invariant start == 0 or start >= tokens.size or tokens[start].starts_passage
    invariant has_doubles_marked(tokens, start, lexicon.doubles.listed)
    invariant every at, token in tokens {
      if token.is_in_double { may_be_in_double(tokens, at, lexicon.doubles.listed) }
    }

    invariant every at in 0..start {
      if is_missed_filler(tokens[at], lexicon.fillers) { may_be_spared(tokens, at) }
    }

    invariant every at in start..tokens.size { tokens[at].is_unmarked() }

    invariant every at, token in tokens {
      if token.is_filler { is_listed(tokens, at, lexicon.fillers.listed) }
    }

    invariant every at, token in tokens {
      if token.is_correction { is_listed(tokens, at, lexicon.corrections.listed) }
    }

    end = passage_end(tokens, start)
    speaker = words[start].speaker
    follows_mark = has_paused.get(speaker) else true
    precedes_lone_quote =
      tokens.get(end) is some(next) and not next.starts_turn and next.spelling.is_lone_quote()
    context = Context { is_in_capitals: lexicon.is_for_capitals, follows_mark, precedes_lone_quote }
    spec earlier = tokens
    phrases.mark(edit tokens[start..end], lexicon, context)
    proof doubles_extend(tokens, earlier, start, end, lexicon.doubles.listed)
    proof listings_extend(tokens, earlier, start, end, lexicon.fillers.listed)
    proof listings_extend(tokens, earlier, start, end, lexicon.corrections.listed)
    proof double_words_extend(tokens, earlier, start, end, lexicon.doubles.listed)
    proof sparing_extends(tokens, earlier, start, end)
    has_paused[speaker] = ends_with_mark(tokens[start..end]) else follows_mark
    start = end
  }

  proof halves_last(tokens, with_negations, lexicon)
  proof spellings_last(tokens, with_letters, words)
  tokens
}

// Reports whether a mark follows the last spoken word. It's none if there's neither.
fn ends_with_mark(passage: [Token]) -> Bool? {
  for token in reverse passage {
    if token.pauses_speech() { return true }
    if token.is_spoken() and not token.spelling.is_lone_quote() { return false }
  }

  none
}

fn read_each_word(words: [Word], lexicon: Lexicon, longest_pause: Duration) -> List<Token> {
  claim result.size == words.size
  claim describe(result, words, lexicon, longest_pause)
  claim describe_breaks(result, words, lexicon, longest_pause)
  claim every token in result {
    token.is_unmarked() and not (token.is_spelled or token.may_be_filler)
  }

  var tokens = List<Token>()
  tokens.reserve(words.size)
  for at, word in words {
    (spelling, key) = read_word(words, at, lexicon)
    starts_turn = at == 0 or words[at - 1].speaker != word.speaker
    starts_passage = starts_turn
      or is_divided(tokens[at - 1].spelling, spelling)
      or silence_between(words[at - 1], word) > longest_pause

    ends_speech = spelling.ends_sentence()
      or at + 1 == words.size
      or words[at + 1].speaker != word.speaker
      or silence_between(word, words[at + 1]) > longest_pause

    tokens.push(Token {
      ending: spelling.ending(),
      is_negation: lexicon.is_negation(key),
      is_number: lexicon.is_number(key),
      is_joiner: lexicon.is_joiner(key),
      is_lead_in: lexicon.is_lead_in(key) or lexicon.is_title(key, is_in_capitals(word.text)),
      is_hinge: lexicon.is_hinge(key),
      starts_turn,
      starts_passage,
      follows_lone_quote: not starts_turn and tokens[at - 1].spelling.is_lone_quote(),
      ends_speech,
      spelling,
      key,
    })
  }

  tokens
}

pub spec fn describe(
  tokens: [Token],
  words: [Word],
  lexicon: Lexicon,
  longest_pause: Duration,
) -> Bool {
  require tokens.size <= words.size

  every at, token in tokens {
    read_word(words, at, lexicon) returns _
      and (token.spelling, token.key) == read_word(words, at, lexicon)
      and key_of(words[at].text) returns _
      and token.key == key_of(words[at].text)
      and token.is_negation == lexicon.is_negation(token.key)
      and token.is_number == lexicon.is_number(token.key)
      and token.starts_turn == (at == 0 or words[at - 1].speaker != words[at].speaker)
      and token.follows_lone_quote
        == (not token.starts_turn and tokens[at - 1].spelling.is_lone_quote())
      and token.starts_passage
        == (token.starts_turn
          or is_divided(tokens[at - 1].spelling, token.spelling)
          or silence_between(words[at - 1], words[at]) > longest_pause)
  }
}

// The signs of where a clause may end come from the words and the vocabulary.
pub spec fn describe_breaks(
  tokens: [Token],
  words: [Word],
  lexicon: Lexicon,
  longest_pause: Duration,
) -> Bool {
  require tokens.size <= words.size

  every at, token in tokens {
    token.is_lead_in
        == (lexicon.is_lead_in(token.key)
          or lexicon.is_title(token.key, is_in_capitals(words[at].text)))
      and token.is_hinge == lexicon.is_hinge(token.key)
      and token.ending == token.spelling.ending()
      and token.ends_speech
        == (token.ending is (:stop | :question)
          or at + 1 == words.size
          or words[at + 1].speaker != words[at].speaker
          or silence_between(words[at], words[at + 1]) > longest_pause)
  }
}

// This word is part of a listed phrase, which is said in full within one passage.
pub spec fn is_listed(tokens: [Token], index: Int, listed: [List<Text>]) -> Bool {
  any first in 0..index + 1 {
    any end in index + 1..tokens.size + 1 {
      is_phrase(keys_in(tokens), first, end, listed) and is_one_passage(tokens, first, end - 1)
    }
  }
}

// This word is in a listed double, all of whose words are somewhere in its passage.
pub spec fn may_be_in_double(tokens: [Token], index: Int, doubles: [List<Text>]) -> Bool {
  opaque

  any first in 0..index + 1 {
    any end in index + 1..tokens.size + 1 {
      is_one_passage(tokens, first, end - 1)
        and is_word_of_said(tokens[index].key, keys_in(tokens[first..end]), doubles)
    }
  }
}

pub spec fn may_be_spared(tokens: [Token], index: Int) -> Bool {
  any at, token in tokens {
    token.may_spare_fillers() and is_one_passage(tokens, min(at, index), max(at, index))
  }
}

pub spec fn is_one_passage(tokens: [Token], first: Int, last: Int) -> Bool {
  0 <= first <= last < tokens.size
    and every at in first + 1..last + 1 { not tokens[at].starts_passage }
}

// Returns the position just past the passage that begins at `start`.
pub fn passage_end(tokens: [Token], start: Size) -> Size {
  require start < tokens.size
  claim start < result <= tokens.size
  claim result == tokens.size or tokens[result].starts_passage
  claim every at in start + 1..result { not tokens[at].starts_passage }

  var end = start + 1
  while end < tokens.size and not tokens[end].starts_passage { end += 1 }
  end
}

// A development build tests every `require`. So a function that's called at each word and requires
// this is given only the few positions that it needs.
pub fn lie_in(positions: [Size], tokens: [Token]) -> Bool {
  positions.all(index => index < tokens.size)
}

pub spec fn is_rising(positions: [Size]) -> Bool {
  every j in 0..positions.size {
    every i in 0..j { positions[j] - positions[i] >= j - i }
  }
}

// Reports whether the mark after a word is a break in the sentence, and not just a hesitation.
pub fn ends_clause(passage: [Token], at: Size) -> Bool {
  require at < passage.size

  passage[at].ending != :open
    and not passage[at].is_lead_in
    and not is_followed_by_filler(passage, at)
}

pub fn follows_pause(passage: [Token], at: Size) -> Bool {
  require at < passage.size

  at == 0 or passage[at - 1].is_paused()
}

pub fn is_followed_by_filler(passage: [Token], at: Size) -> Bool {
  require at < passage.size

  passage[at + 1..].first_where(token => token.spelling.has_word())?.is_filler else false
}

// Reports whether losing the word would change what the speaker claimed.
pub fn Token.is_essential(self) -> Bool { @is_negation or @is_number }

// Reports whether the word stays even if it looks like a filler, or is said again.
pub fn Token.must_stay(self) -> Bool {
  @is_in_double or @is_in_split_negation or (@is_in_note and @spelling.has_word())
}

pub spec fn Token.is_unmarked(self) -> Bool { not (@is_filler or @is_correction or @is_in_double) }

// A filler may stay if its passage has a word in capitals, or has or follows a quotation mark or a
// bracket.
pub spec fn Token.may_spare_fillers(self) -> Bool {
  @spelling.opens_quote() or @spelling.closes_quote() or @follows_lone_quote or @is_in_capitals()
}

pub fn Token.is_spoken(self) -> Bool { @spelling.has_word() and not @is_in_note }

pub fn Token.is_noise(self) -> Bool { @is_filler or not @spelling.has_word() }

// Reports whether the transcriber marked any kind of break after the word.
pub fn Token.is_paused(self) -> Bool { @ending != :open or @spelling.is_cut_off() }

// Reports whether there's such a break, and it isn't inside a note.
pub fn Token.pauses_speech(self) -> Bool {
  if not @is_in_note { return @is_paused() }
  @ends_note and not marks_after_note(@spelling.text()).is_empty()
}

// Reports whether a semicolon or a colon is among the marks after the word.
pub fn Token.has_colon(self) -> Bool { @ending != :open and @spelling.closing.chars.any(is_colon) }

// Reports whether `later` is this word again, or is the whole of which this is a piece.
pub fn Token.is_echoed_by(self, later: Token, marks: PieceMarks) -> Bool {
  if @key != later.key { return is_piece_of(self, later, marks) }

  // "tell us US law" and "you and I, I mean, we"
  @is_in_capitals() == later.is_in_capitals() and @is_correction == later.is_correction
}

pub fn Token.is_in_capitals(self) -> Bool { is_in_capitals(@spelling.core) }

pub fn Token.has_lower_case(self) -> Bool { has_lower_case(@spelling.core) }

pub fn is_mostly_in_capitals(words: [Word]) -> Bool {
  lower = words.count(word => has_lower_case(word.text))
  2 * lower < words.size and words.count(word => is_in_capitals(word.text)) > lower
}

// Reports whether a word is written in capitals, as "ER" and "US" are.
fn is_in_capitals(text: Str) -> Bool {
  not has_lower_case(text) and text.chars.filter(unicode.is_upper).size > 1
}

fn has_lower_case(text: Str) -> Bool { text.chars.any(unicode.is_lower) }

// Returns a word's spelling and its key. Some transcripts list punctuation as words of its own, and
// any that follows this word is attached to it.
fn read_word(words: [Word], at: Size, lexicon: Lexicon) -> (Spelling, Text) {
  require at < words.size
  claim key_of(words[at].text) returns _ and result.1 == key_of(words[at].text)
  claim result.0.has_word() == not is_only_punctuation(words[at].text)
  claim is_read_from(result.0, Spelling(words[at].text))

  var spelling = Spelling(words[at].text)
  key = spelling.key()
  if not spelling.has_word() { return (spelling, key) }

  for next in words[at + 1..] {
    if next.speaker != words[at].speaker or not is_only_punctuation(next.text) { break }
    spelling.attach(next.text)
  }

  if lexicon.is_title(key, is_in_capitals(words[at].text)) { spelling.absorb_period() }
  (spelling, key)
}

spec fn is_read_from(spelling: Spelling, said: Spelling) -> Bool {
  spelling.core == said.core or spelling.core == said.core + "."
}

fn is_divided(first: Spelling, second: Spelling) -> Bool {
  first.ends_sentence()
    or first.closes_quote()
    or second.opens_quote()
    or first.is_lone_quote()
    or second.is_lone_quote()
}

// Time may also jump backward, as it does where two recordings were joined.
fn silence_between(first: Word, second: Word) -> Duration {
  max(second.start - first.end, first.start - second.end)
}
