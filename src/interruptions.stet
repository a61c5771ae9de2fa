// Carries the protection of a negation or a number past notes, silences, other speakers' turns,
// quotation marks and brackets.
//
// An interrupted sentence is read a second time, as if it had been said in one breath. Just looking
// further back wouldn't do, since an interruption can also hide a filler or a stutter that
// shouldn't count, as in "not the [coughs] the red, I mean, the blue". That reading also passes
// over two things that are kept but may be stumbles, as in "not g— guilty" and "not, uh uh,
// guilty".

must not panic

import ../tidier { Limits, Word }
import ./lexicon { Lexicon }
import ./meaning { Distance, Protection, negation_reach }
import ./reading { read_tokens }
import ./search { without_repeats }
import ./spelling { Spelling, is_inverted_mark, key_of, marks_after_note, split_at_dashes }
import ./tokens { Token, lie_in, passage_end }

// Returns, for each word, what would protect a start that began there if nothing had interrupted
// its speaker. The entry is left empty where the search can see all of that for itself.
pub fn carried_protections(
  words: [Word],
  tokens: [Token],
  lexicon: Lexicon,
  limits: Limits,
) -> List<Protection> {
  require words.size == tokens.size
  claim result.size == tokens.size

  var carried = List.filled(tokens.size, Protection {})
  sentences =
    protected_sentences(words, tokens).filter(sentence => needs_rereading(tokens, sentence))
  if sentences.is_empty() { return carried }

  doubting = lexicon.without_split_negations()
  for sentence in sentences {
    texts = sentence.map(index => spoken_part(words[index].text, tokens[index], lexicon))
    speech = read_speech(texts, doubting)
    (origins, parts) = without_dashes(sentence, speech)
    protect(edit carried, sentence, speech, limits)
    protect(edit carried, origins, read_speech(parts, doubting), limits)
  }

  carried
}

fn read_speech(texts: [Text], lexicon: Lexicon) -> List<Token> {
  claim result.size == texts.size

  read_tokens(texts.map(text => Word { text, speaker: "", start: 0s, end: 0s }), lexicon, 0s)
}

// A dash can set a filler off, but it can also hide one, as in "not—uh," and "you... know". So a
// sentence that has any is also read without them. Returns the origins and texts for that reading.
fn without_dashes(sentence: [Size], speech: [Token]) -> (List<Size>, List<Text>) {
  require sentence.size == speech.size
  claim result.0.size == result.1.size and every index in result.0 { sentence.has(index) }

  var origins = List<Size>(), parts = List<Text>()
  if not speech.any(token => token.spelling.has_dash()) { return (origins, parts) }
  for at, token in speech {
    if token.spelling.has_word() { parts += split_at_dashes(token.spelling.text()) }
    origins.grow_to(parts.size, sentence[at])
  }

  (origins, parts)
}

// Adds the protections that one reading of a sentence shows. `origins` has the position in the
// transcript of the word that each of its tokens came from.
fn protect(edit carried: [Protection], origins: [Size], take speech: List<Token>, limits: Limits) {
  require origins.size == speech.size, origins.all(index => index < carried.size)

  for at, found in protections_in(without_quotes(speech), limits) {
    // A start can't begin in the middle of a word.
    if at > 0 and origins[at - 1] == origins[at] { continue }
    edit known = carried[origins[at]]
    known.negation = nearer(known.negation, found.negation)
    known.number = nearer(known.number, found.number)
  }
}

fn nearer(first: Distance, second: Distance) -> Distance {
  if first == :adjacent or second == :far { first } else { second }
}

// Makes each sentence one passage. A quotation mark that's listed as a word becomes a blank, and
// leaves its ending to the word before it.
fn without_quotes(take speech: List<Token>) -> List<Token> {
  claim result.size == (old speech).size

  var last: Size = 0
  for at in 1..speech.size {
    speech[at].starts_passage = speech[at].starts_passage
      and (speech[last].ending is (:stop | :question)
        or speech[at].spelling.text().chars.any(is_inverted_mark))
    if speech[at].spelling.is_lone_quote() {
      if speech[at].ending is not (:open | :dash) { speech[last].ending = speech[at].ending }
      speech[at].spelling = Spelling("")
    } else if speech[at].spelling.has_word() {
      last = at
    }
  }

  speech
}

// Returns the positions of the speaker's own words and marks in each sentence that has a negation
// or a number, from the first passage that has one.
fn protected_sentences(words: [Word], tokens: [Token]) -> List<List<Size>> {
  require words.size == tokens.size
  claim every sentence in result {
    sentence.size > 0 and every index in sentence { index < tokens.size }
  }

  var sentences = List<List<Size>>(), start: Size = 0
  var unfinished = Map<Text, Size>()  // Which of the sentences each speaker is in the middle of.
  while start < tokens.size {
    invariant every _, at in unfinished { at < sentences.size }
    invariant every sentence in sentences {
      sentence.size > 0 and every index in sentence { index < tokens.size }
    }

    end = passage_end(tokens, start)
    speaker = words[start].speaker
    if tokens[start..end].find_where(is_speakers_own) is some(first) {
      if unfinished.get(speaker) is some(at)
          and not has_ended(tokens, sentences[at][sentences[at].size - 1], start + first) {
        sentences[at] += own_positions(tokens, start + first, end)
      } else if tokens[start..end].any(token => token.is_essential()) {
        unfinished[speaker] = sentences.size
        sentences.push(own_positions(tokens, start + first, end))
      } else {
        _ = unfinished.swap_remove(speaker)
      }
    }

    start = end
  }

  sentences
}

fn needs_rereading(tokens: [Token], sentence: [Size]) -> Bool {
  require lie_in(sentence, tokens)

  // Protection only bears on a start that's corrected, or that has a number which is said again.
  is_corrected = sentence.any(index => tokens[index].is_correction)
  if not is_corrected and sentence.count(index => tokens[index].is_number) < 2 { return false }

  for at, index in sentence {
    token = tokens[index]
    is_interrupted = at > 0 and token.starts_passage
    if is_interrupted or token.spelling.touches_dash() or token.is_in_split_negation { return true }
    if is_corrected and token.spelling.has_dash() { return true }
  }

  false
}

fn is_speakers_own(token: Token) -> Bool { not token.is_in_note or token.pauses_speech() }

// The token at `first` is known to be the speaker's own.
fn own_positions(tokens: [Token], first: Size, end: Size) -> List<Size> {
  require first < end <= tokens.size
  claim result.size > 0 and every index in result { index < end }

  var positions: List<Size> = [first]
  for index in first + 1..end {
    if is_speakers_own(tokens[index]) { positions.push(index) }
  }

  positions
}

// Reports whether a sentence surely ends between two of its speaker's tokens. The second reading
// finds any other end. A mark after a note can still undo a period, as in "U.S. [coughs],".
fn has_ended(tokens: [Token], last: Size, next: Size) -> Bool {
  require last < tokens.size, next < tokens.size

  tokens[last].is_spoken()
    and tokens[last].ending is (:stop | :question)
    and not tokens[last].spelling.closing.has(']')
    and (tokens[next].is_spoken() or tokens[next].ending is (:stop | :question))
}

// Returns the text without what's in square brackets, so "not[coughs]," gives "not,". Letters that
// complete a negation stay, as in "was[n't]".
fn spoken_part(text: Str, token: Token, lexicon: Lexicon) -> Text {
  if token.is_in_note { return marks_after_note(text) }

  (before, inside) = text.cut('[')
  (_, after) = text.cut_last(']')
  if inside is none and after is none { return text }

  outside = (if inside is none { "" } else { before }) + (after else "")
  if token.is_negation and not lexicon.is_negation(key_of(outside)) { text } else { outside }
}

// As in the search, fillers, stutters and repeats don't count toward the distance.
fn protections_in(tokens: [Token], limits: Limits) -> List<Protection> {
  claim result.size == tokens.size

  var protections = List.filled(tokens.size, Protection {}), start: Size = 0
  while start < tokens.size {
    end = passage_end(tokens, start)
    passage = tokens[start..end]
    draft = without_repeats(passage, limits)
    var kept = List<Size>(), protection = Protection {}
    for at, removal in draft.removals {
      protections[start + at] = protection
      if removal is none {
        kept.push(at)
        protection = Protection(passage, kept.last_items(negation_reach))
      }
    }

    // An interruption may have left a repeat in, and then its words need what their copies have.
    for at, removal in reverse draft.removals {
      if removal?.repeated_at is some(echo) { protections[start + at] = protections[start + echo] }
    }

    start = end
  }

  protections
}
