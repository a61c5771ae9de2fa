// Reads each word of a transcript into a token, in passes that each set a few of its fields.

import ../tidier { Word }
import ./doubles { has_doubles_marked, may_be_in_double }
import ./fillers {
  has_possible_fillers_marked, is_missed_filler, mark_possible_fillers, may_be_spared,
}
import ./letters { are_spellings_borne_out, spellings_last }
import ./lexicon { Lexicon }
import ./negations { halves_last, has_split_negations_marked }
import ./notes { has_notes_marked }
import ./passages { mark_phrases }
import ./phrases { is_listed }
import ./quotations
import ./tokens { Token, is_in_capitals }
import ./written { Written, is_only_punctuation, key_of }

pub fn read_tokens(words: [Word], lexicon: Lexicon, longest_pause: Duration) -> List<Token> {
  claim result.size == words.size
  claim describe(result, words, lexicon, longest_pause)
  claim describe_breaks(result, words, lexicon, longest_pause)
  claim has_doubles_marked(result, result.size, lexicon.doubles.listed)
  claim has_notes_marked(result, words)
  claim has_split_negations_marked(result, lexicon)
  claim has_possible_fillers_marked(result, result.size, lexicon.fillers)
  claim are_spellings_borne_out(result, words)
  claim every at, token in result {
    if token.is_in_double { may_be_in_double(result, at, lexicon.doubles.listed) }
  }

  claim every at, token in result {
    if is_missed_filler(token, lexicon.fillers) { may_be_spared(result, at) }
  }

  claim every at, token in result {
    if token.is_filler { is_listed(result, at, lexicon.fillers.listed) }
  }

  claim every at, token in result {
    if token.is_correction { is_listed(result, at, lexicon.corrections.listed) }
  }

  var tokens = read_each_word(words, lexicon, longest_pause)

  // These two need only the words themselves.
  mark_possible_fillers(edit tokens, lexicon.fillers)
  notes.mark(edit tokens, words)

  // Whether a quotation has more than fillers depends on both of those.
  quotations.mark(edit tokens, words)

  // The marks that set off an "uh uh" are looked for past notes.
  negations.mark(edit tokens, lexicon)
  spec with_negations = tokens
  prove describe(tokens, words, lexicon, longest_pause)

  // A run of letters goes on past notes, possible fillers and the brackets around those.
  letters.mark(edit tokens, words)
  spec with_letters = tokens

  // This comes last, since a word in a note or an "uh uh" is no filler, and a quoted one may stay.
  mark_phrases(edit tokens, words, lexicon)
  proof halves_last(tokens, with_negations, lexicon)
  proof spellings_last(tokens, with_letters, words)
  tokens
}

fn read_each_word(words: [Word], lexicon: Lexicon, longest_pause: Duration) -> List<Token> {
  claim result.size == words.size
  claim describe(result, words, lexicon, longest_pause)
  claim describe_breaks(result, words, lexicon, longest_pause)
  claim every token in result {
    token.is_unmarked() and not (token.is_spelled or token.may_be_filler)
  }

  var tokens = List<Token>()
  tokens.reserve(words.size)
  for at, word in words {
    invariant tokens.size == at and describe(tokens, words, lexicon, longest_pause)
    invariant describe_breaks(tokens, words, lexicon, longest_pause)

    (written, key) = read_word(words, at, lexicon)
    ending = written.ending()
    starts_turn = at == 0 or words[at - 1].speaker != word.speaker
    follows_lone_quote = not starts_turn and tokens[at - 1].written.is_lone_quote()
    starts_passage = starts_turn
      or tokens[at - 1].ends_speech
      or tokens[at - 1].written.closes_quote()
      or follows_lone_quote
      or written.opens_quote()
      or written.is_lone_quote()

    ends_speech = ending is (:stop | :question)
      or at + 1 == words.size
      or words[at + 1].speaker != word.speaker
      or silence_between(word, words[at + 1]) > longest_pause

    tokens.push(Token {
      ending,
      is_negation: lexicon.is_negation(key),
      is_number: lexicon.is_number(key),
      is_joiner: lexicon.is_joiner(key),
      is_lead_in: lexicon.is_lead_in(key) or lexicon.is_title(key, is_in_capitals(word.text)),
      is_hinge: lexicon.is_hinge(key),
      starts_turn,
      starts_passage,
      follows_lone_quote,
      ends_speech,
      written,
      key,
    })
  }

  tokens
}

// Returns a word as written, and its key. Some transcripts list punctuation as words of its own,
// and any that follows this word is attached to it.
fn read_word(words: [Word], at: Size, lexicon: Lexicon) -> (Written, Text) {
  require at < words.size
  claim key_of(words[at].text) returns _ and result.1 == key_of(words[at].text)
  claim result.0.has_word() == not is_only_punctuation(words[at].text)
  claim is_read_from(result.0, Written(words[at].text))

  var written = Written(words[at].text)
  key = written.key()
  if not written.has_word() { return (written, key) }

  for next in words[at + 1..] {
    if next.speaker != words[at].speaker or not is_only_punctuation(next.text) { break }
    written.attach(next.text)
  }

  if lexicon.is_title(key, is_in_capitals(words[at].text)) { written.absorb_period() }
  (written, key)
}

// Time may also jump backward, as it does where two recordings were joined.
fn silence_between(first: Word, second: Word) -> Duration {
  max(second.start - first.end, first.start - second.end)
}

pub spec fn describe(
  tokens: [Token],
  words: [Word],
  lexicon: Lexicon,
  longest_pause: Duration,
) -> Bool {
  require tokens.size <= words.size

  every at, token in tokens {
    read_word(words, at, lexicon) returns _
      and (token.written, token.key) == read_word(words, at, lexicon)
      and key_of(words[at].text) returns _
      and token.key == key_of(words[at].text)
      and token.is_negation == lexicon.is_negation(token.key)
      and token.is_number == lexicon.is_number(token.key)
      and token.starts_turn == (at == 0 or words[at - 1].speaker != words[at].speaker)
      and token.follows_lone_quote
        == (not token.starts_turn and tokens[at - 1].written.is_lone_quote())
      and token.starts_passage
        == (token.starts_turn
          or is_divided(tokens[at - 1].written, token.written)
          or silence_between(words[at - 1], words[at]) > longest_pause)
  }
}

// The signs of where a clause may end come from the words and the vocabulary.
pub spec fn describe_breaks(
  tokens: [Token],
  words: [Word],
  lexicon: Lexicon,
  longest_pause: Duration,
) -> Bool {
  require tokens.size <= words.size

  every at, token in tokens {
    token.is_lead_in
        == (lexicon.is_lead_in(token.key)
          or lexicon.is_title(token.key, is_in_capitals(words[at].text)))
      and token.is_hinge == lexicon.is_hinge(token.key)
      and token.ending == token.written.ending()
      and token.ends_speech
        == (token.ending is (:stop | :question)
          or at + 1 == words.size
          or words[at + 1].speaker != words[at].speaker
          or silence_between(words[at], words[at + 1]) > longest_pause)
  }
}

spec fn is_read_from(written: Written, said: Written) -> Bool {
  written.core == said.core or written.core == said.core + "."
}

// `read_each_word` works this out its own way, from what it already knows of the word before.
spec fn is_divided(first: Written, second: Written) -> Bool {
  first.ends_sentence()
    or first.closes_quote()
    or second.opens_quote()
    or first.is_lone_quote()
    or second.is_lone_quote()
}
