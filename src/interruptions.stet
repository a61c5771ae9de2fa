// Carries the protection of a negation or a number past notes, silences, other speakers' turns,
// quotation marks and brackets.
//
// An interrupted sentence is read a second time, as if it had been said in one breath. Just looking
// further back wouldn't do, since an interruption can also hide a filler or a stutter that
// shouldn't count, as in "not the [coughs] the red, I mean, the blue". That reading also passes
// over two things that are kept but may be stumbles, as in "not g— guilty" and "not, uh uh,
// guilty".

must not panic

import ../tidier { Limits, Word }
import ./lexicon { Lexicon }
import ./meaning { Protection }
import ./rereading { protections_in_one_breath }
import ./tokens { Token, lie_in, passage_end }
import ./written { key_of, marks_after_note }

// Returns, for each word, what would protect a start that began there if nothing had interrupted
// its speaker. The entry is left empty where the search can see all of that for itself.
pub fn carried_protections(
  words: [Word],
  tokens: [Token],
  lexicon: Lexicon,
  limits: Limits,
) -> List<Protection> {
  require words.size == tokens.size
  claim result.size == tokens.size

  var carried = List.filled(tokens.size, Protection {})
  sentences =
    protected_sentences(words, tokens).filter(sentence => needs_rereading(tokens, sentence))
  if sentences.is_empty() { return carried }

  // With this, an "uh uh" is read as two fillers.
  doubting = lexicon.without_split_negations()
  for sentence in sentences {
    spoken = sentence.map(index => Word {
      ..words[index],
      text: spoken_part(words[index].text, tokens[index], lexicon),
    })

    for at, protection in protections_in_one_breath(spoken, doubting, limits) {
      carried[sentence[at]] = protection
    }
  }

  carried
}

// Returns the positions of the speaker's own words and marks in each sentence that has a negation
// or a number, from the first passage that has one.
fn protected_sentences(words: [Word], tokens: [Token]) -> List<List<Size>> {
  require words.size == tokens.size
  claim every sentence in result {
    sentence.size > 0 and every index in sentence { index < tokens.size }
  }

  var sentences = List<List<Size>>(), start: Size = 0
  var unfinished = Map<Text, Size>()  // Which of the sentences each speaker is in the middle of.
  while start < tokens.size {
    invariant every _, at in unfinished { at < sentences.size }
    invariant every sentence in sentences {
      sentence.size > 0 and every index in sentence { index < tokens.size }
    }

    end = passage_end(tokens, start)
    speaker = words[start].speaker
    if tokens[start..end].find_where(is_speakers_own) is some(first) {
      if unfinished.get(speaker) is some(at)
          and not has_ended(tokens, sentences[at][sentences[at].size - 1], start + first) {
        sentences[at] += own_positions(tokens, start + first, end)
      } else if tokens[start..end].any(token => token.is_essential()) {
        unfinished[speaker] = sentences.size
        sentences.push(own_positions(tokens, start + first, end))
      } else {
        _ = unfinished.swap_remove(speaker)
      }
    }

    start = end
  }

  sentences
}

// Reports whether a second reading could show a protection that the search can't see.
fn needs_rereading(tokens: [Token], sentence: [Size]) -> Bool {
  require lie_in(sentence, tokens)

  // Protection only bears on a start that's corrected, or that has a number which is said again.
  is_corrected = sentence.any(index => tokens[index].is_correction)
  if not is_corrected and sentence.count(index => tokens[index].is_number) < 2 { return false }

  for at, index in sentence {
    token = tokens[index]

    // The search doesn't look back past the start of a passage, as in "not [coughs] guilty".
    if at > 0 and token.starts_passage { return true }

    // It counts a piece before a dash as a word for as long as that's kept, as in "not g— guilty".
    if token.written.touches_dash() { return true }

    // It does the same with an "uh uh" that stays, and takes its commas for the end of the clause.
    if token.is_in_split_negation { return true }

    // Any other dash or ellipsis may hide a filler, as in "not—uh,". The rule on those is only
    // about corrected starts.
    if is_corrected and token.written.has_dash() { return true }
  }

  false
}

fn is_speakers_own(token: Token) -> Bool { not token.is_in_note or token.pauses_speech() }

// The token at `first` is known to be the speaker's own.
fn own_positions(tokens: [Token], first: Size, end: Size) -> List<Size> {
  require first < end <= tokens.size
  claim result.size > 0 and every index in result { index < end }

  var positions: List<Size> = [first]
  for index in first + 1..end {
    if is_speakers_own(tokens[index]) { positions.push(index) }
  }

  positions
}

// Reports whether a sentence surely ends between two of its speaker's tokens. The second reading
// finds any other end. A mark after a note can still undo a period, as in "U.S. [coughs],".
fn has_ended(tokens: [Token], last: Size, next: Size) -> Bool {
  require last < tokens.size, next < tokens.size

  tokens[last].is_spoken()
    and tokens[last].ending is (:stop | :question)
    and not tokens[last].written.closing.has(']')
    and (tokens[next].is_spoken() or tokens[next].ending is (:stop | :question))
}

// Returns the text without what's in square brackets, so "not[coughs]," gives "not,". Letters that
// complete a negation stay, as in "was[n't]".
fn spoken_part(text: Str, token: Token, lexicon: Lexicon) -> Text {
  if token.is_in_note { return marks_after_note(text) }

  (before, inside) = text.cut('[')
  (_, after) = text.cut_last(']')
  if inside is none and after is none { return text }

  outside = (if inside is none { "" } else { before }) + (after else "")
  if token.is_negation and not lexicon.is_negation(key_of(outside)) { text } else { outside }
}
