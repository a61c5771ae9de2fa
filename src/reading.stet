// Reads each word of a transcript into a token.

part proofs/reading

import ../tidier { Word }
import ./corrections { are_corrections_listed, mark_corrections, measure_corrections }
import ./doubles {
  are_doubles_listed, has_doubles_marked, is_said_at, keeps_doubles, mark_doubles_with_fillers,
  mark_spread_doubles, mark_unbroken_doubles, may_be_in_double,
}
import ./fillers {
  are_fillers_listed, are_findings_sound, find_fillers, has_possible_fillers_marked,
  is_missed_filler, mark_fillers, mark_possible_fillers, may_be_spared, misses_no_filler,
}
import ./letters { are_spellings_borne_out, spellings_last }
import ./lexicon { Lexicon }
import ./negations { halves_last, has_split_negations_marked }
import ./notes { has_notes_marked }
import ./openings
import ./phrases { Context, is_in_phrase, is_listed, is_phrase, is_word_of, keys_in }
import ./pieces { PieceMarks }
import ./spelling { Spelling, is_only_punctuation, key_of }
import ./tokens { Token, is_in_capitals, is_one_passage, passage_end }

pub fn read_tokens(words: [Word], lexicon: Lexicon, longest_pause: Duration) -> List<Token> {
  claim result.size == words.size
  claim describe(result, words, lexicon, longest_pause)
  claim describe_breaks(result, words, lexicon, longest_pause)
  claim has_doubles_marked(result, result.size, lexicon.doubles.listed)
  claim has_notes_marked(result, words)
  claim has_split_negations_marked(result, lexicon)
  claim has_possible_fillers_marked(result, result.size, lexicon.fillers)
  claim are_spellings_borne_out(result, words)
  claim every at, token in result {
    if token.is_in_double { may_be_in_double(result, at, lexicon.doubles.listed) }
  }

  claim every at, token in result {
    if is_missed_filler(token, lexicon.fillers) { may_be_spared(result, at) }
  }

  claim every at, token in result {
    if token.is_filler { is_listed(result, at, lexicon.fillers.listed) }
  }

  claim every at, token in result {
    if token.is_correction { is_listed(result, at, lexicon.corrections.listed) }
  }

  var tokens = read_each_word(words, lexicon, longest_pause), start: Size = 0
  mark_possible_fillers(edit tokens, lexicon.fillers)
  notes.mark(edit tokens, words)
  openings.mark(edit tokens, words)
  negations.mark(edit tokens, lexicon)
  spec with_negations = tokens
  prove describe(tokens, words, lexicon, longest_pause)
  letters.mark(edit tokens, words)
  spec with_letters = tokens
  var has_paused = Map<Text, Bool>()  // Whether each speaker's words so far end with a mark.
  while start < tokens.size {
    invariant start == 0 or start >= tokens.size or tokens[start].starts_passage
    invariant has_doubles_marked(tokens, start, lexicon.doubles.listed)
    invariant every at, token in tokens {
      if token.is_in_double { may_be_in_double(tokens, at, lexicon.doubles.listed) }
    }

    invariant every at in 0..start {
      if is_missed_filler(tokens[at], lexicon.fillers) { may_be_spared(tokens, at) }
    }

    invariant every at in start..tokens.size { tokens[at].is_unmarked() }

    invariant every at, token in tokens {
      if token.is_filler { is_listed(tokens, at, lexicon.fillers.listed) }
    }

    invariant every at, token in tokens {
      if token.is_correction { is_listed(tokens, at, lexicon.corrections.listed) }
    }

    end = passage_end(tokens, start)
    speaker = words[start].speaker
    follows_mark = has_paused.get(speaker) else true
    precedes_lone_quote =
      tokens.get(end) is some(next) and not next.starts_turn and next.spelling.is_lone_quote()
    context = Context { follows_mark, precedes_lone_quote }
    spec earlier = tokens
    mark_passage(edit tokens[start..end], lexicon, context)
    proof doubles_extend(tokens, earlier, start, end, lexicon.doubles.listed)
    proof listings_extend(tokens, earlier, start, end, lexicon.fillers.listed)
    proof listings_extend(tokens, earlier, start, end, lexicon.corrections.listed)
    proof double_words_extend(tokens, earlier, start, end, lexicon.doubles.listed)
    proof sparing_extends(tokens, earlier, start, end)
    has_paused[speaker] = ends_with_mark(tokens[start..end]) else follows_mark
    start = end
  }

  proof halves_last(tokens, with_negations, lexicon)
  proof spellings_last(tokens, with_letters, words)
  tokens
}

fn mark_passage(edit passage: [Token], lexicon: Lexicon, context: Context) {
  proved require every token in passage { token.is_unmarked() }
  claim misses_no_filler(passage, lexicon.fillers)
  claim are_doubles_listed(passage, lexicon.doubles.listed)
  claim has_doubles_marked(passage, passage.size, lexicon.doubles.listed)
  claim are_fillers_listed(passage, keys_in(passage), lexicon.fillers.listed)
  claim are_corrections_listed(passage, keys_in(passage), lexicon.corrections.listed)

  // The strengths differ on whether a word before a dash is whole. A double that either reading
  // shows is kept by all of them, so that each removes all that a lesser one does.
  has_dash = passage.any(token => token.spelling.touches_dash())
  readings: [PieceMarks] = if has_dash { [:hyphen_or_dash, :hyphen] } else { [:hyphen] }

  // A word of a double is no filler, so the doubles that can hold one come first.
  mark_unbroken_doubles(edit passage, lexicon.doubles)
  spec earlier = passage
  var fillers = find_fillers(passage, lexicon, context)
  for marks in readings {
    invariant are_findings_sound(fillers, passage, lexicon.fillers)
    invariant keeps_doubles(passage, earlier) and keys_in(passage) == keys_in(earlier)
    invariant are_doubles_listed(passage, lexicon.doubles.listed)

    took_filler = mark_doubles_with_fillers(edit passage, fillers, lexicon, marks)
    if took_filler { fillers = find_fillers(passage, lexicon, context) }
  }

  mark_fillers(edit passage, fillers)

  // A correction phrase needs a word before it that's no filler.
  mark_corrections(edit passage, lexicon.corrections)
  measure_corrections(edit passage, lexicon.corrections, context)
  prove misses_no_filler(passage, lexicon.fillers)

  // Any other double is found by looking past the fillers, but not past a correction phrase.
  for marks in readings {
    invariant keeps_doubles(passage, earlier) and keys_in(passage) == keys_in(earlier)
    invariant are_doubles_listed(passage, lexicon.doubles.listed)

    mark_spread_doubles(edit passage, lexicon.doubles, marks)
  }

  // The doubles that were marked first are still marked.
  prove keeps_doubles(passage, earlier)
}

// Reports whether a mark follows the last spoken word. It's none if there's neither.
fn ends_with_mark(passage: [Token]) -> Bool? {
  for token in reverse passage {
    if token.pauses_speech() { return true }
    if token.is_spoken() and not token.spelling.is_lone_quote() { return false }
  }

  none
}

fn read_each_word(words: [Word], lexicon: Lexicon, longest_pause: Duration) -> List<Token> {
  claim result.size == words.size
  claim describe(result, words, lexicon, longest_pause)
  claim describe_breaks(result, words, lexicon, longest_pause)
  claim every token in result {
    token.is_unmarked() and not (token.is_spelled or token.may_be_filler)
  }

  var tokens = List<Token>()
  tokens.reserve(words.size)
  for at, word in words {
    (spelling, key) = read_word(words, at, lexicon)
    starts_turn = at == 0 or words[at - 1].speaker != word.speaker
    starts_passage = starts_turn
      or is_divided(tokens[at - 1].spelling, spelling)
      or silence_between(words[at - 1], word) > longest_pause

    ends_speech = spelling.ends_sentence()
      or at + 1 == words.size
      or words[at + 1].speaker != word.speaker
      or silence_between(word, words[at + 1]) > longest_pause

    tokens.push(Token {
      ending: spelling.ending(),
      is_negation: lexicon.is_negation(key),
      is_number: lexicon.is_number(key),
      is_joiner: lexicon.is_joiner(key),
      is_lead_in: lexicon.is_lead_in(key) or lexicon.is_title(key, is_in_capitals(word.text)),
      is_hinge: lexicon.is_hinge(key),
      starts_turn,
      starts_passage,
      follows_lone_quote: not starts_turn and tokens[at - 1].spelling.is_lone_quote(),
      ends_speech,
      spelling,
      key,
    })
  }

  tokens
}

// Returns a word's spelling and its key. Some transcripts list punctuation as words of its own, and
// any that follows this word is attached to it.
fn read_word(words: [Word], at: Size, lexicon: Lexicon) -> (Spelling, Text) {
  require at < words.size
  claim key_of(words[at].text) returns _ and result.1 == key_of(words[at].text)
  claim result.0.has_word() == not is_only_punctuation(words[at].text)
  claim is_read_from(result.0, Spelling(words[at].text))

  var spelling = Spelling(words[at].text)
  key = spelling.key()
  if not spelling.has_word() { return (spelling, key) }

  for next in words[at + 1..] {
    if next.speaker != words[at].speaker or not is_only_punctuation(next.text) { break }
    spelling.attach(next.text)
  }

  if lexicon.is_title(key, is_in_capitals(words[at].text)) { spelling.absorb_period() }
  (spelling, key)
}

fn is_divided(first: Spelling, second: Spelling) -> Bool {
  first.ends_sentence()
    or first.closes_quote()
    or second.opens_quote()
    or first.is_lone_quote()
    or second.is_lone_quote()
}

// Time may also jump backward, as it does where two recordings were joined.
fn silence_between(first: Word, second: Word) -> Duration {
  max(second.start - first.end, first.start - second.end)
}

pub spec fn describe(
  tokens: [Token],
  words: [Word],
  lexicon: Lexicon,
  longest_pause: Duration,
) -> Bool {
  require tokens.size <= words.size

  every at, token in tokens {
    read_word(words, at, lexicon) returns _
      and (token.spelling, token.key) == read_word(words, at, lexicon)
      and key_of(words[at].text) returns _
      and token.key == key_of(words[at].text)
      and token.is_negation == lexicon.is_negation(token.key)
      and token.is_number == lexicon.is_number(token.key)
      and token.starts_turn == (at == 0 or words[at - 1].speaker != words[at].speaker)
      and token.follows_lone_quote
        == (not token.starts_turn and tokens[at - 1].spelling.is_lone_quote())
      and token.starts_passage
        == (token.starts_turn
          or is_divided(tokens[at - 1].spelling, token.spelling)
          or silence_between(words[at - 1], words[at]) > longest_pause)
  }
}

// The signs of where a clause may end come from the words and the vocabulary.
pub spec fn describe_breaks(
  tokens: [Token],
  words: [Word],
  lexicon: Lexicon,
  longest_pause: Duration,
) -> Bool {
  require tokens.size <= words.size

  every at, token in tokens {
    token.is_lead_in
        == (lexicon.is_lead_in(token.key)
          or lexicon.is_title(token.key, is_in_capitals(words[at].text)))
      and token.is_hinge == lexicon.is_hinge(token.key)
      and token.ending == token.spelling.ending()
      and token.ends_speech
        == (token.ending is (:stop | :question)
          or at + 1 == words.size
          or words[at + 1].speaker != words[at].speaker
          or silence_between(words[at], words[at + 1]) > longest_pause)
  }
}

spec fn is_read_from(spelling: Spelling, said: Spelling) -> Bool {
  spelling.core == said.core or spelling.core == said.core + "."
}
