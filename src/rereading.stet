// Reads a sentence as if it had been said in one breath, to see what would then protect each start.

import ../tidier { Limits, Word }
import ./lexicon { Lexicon }
import ./meaning { Protection, negation_reach }
import ./reading { read_tokens }
import ./search { without_repeats }
import ./tokens { Token, passage_end }
import ./written { Ending, Written, is_inverted_mark, split_at_dashes }

// No silence is longer than this.
const any_pause = Duration.from_ms(Int.max_value())

// A sentence's words, split at each dash and ellipsis. For each word, `firsts` has the position of
// its first part, if it has any.
data Parts { words: List<Word>, firsts: List<Size?> }

// Returns an entry for each word. They're all one speaker's, and have no notes.
pub fn protections_in_one_breath(
  sentence: [Word],
  lexicon: Lexicon,
  limits: Limits,
) -> List<Protection> {
  claim result.size == sentence.size

  tokens = read_tokens(sentence, lexicon, any_pause)
  if not tokens.any(token => token.written.has_dash()) { return protections_in(tokens, limits) }

  // A dash can set a filler off, but it can also hide one, as in "not—uh," and "you... know". So
  // the sentence is read both ways, and either one may protect a start.
  parts = without_dashes(sentence, tokens)
  var protections = protections_in(tokens, limits)
  undashed = protections_in(read_tokens(parts.words, lexicon, any_pause), limits)
  for at, first in parts.firsts {
    // A start can't begin in the middle of a word, so the later parts don't matter.
    if first is some(part) {
      protections[at] = protections[at].joined_with(undashed[part])
    }
  }

  protections
}

fn without_dashes(sentence: [Word], tokens: [Token]) -> Parts {
  require sentence.size == tokens.size
  claim result.firsts.size == sentence.size
  claim every first in result.firsts { (first else -1) < result.words.size }

  var words = List<Word>(), firsts = List<Size?>()
  for at, token in tokens {
    texts = if token.written.has_word() { split_at_dashes(token.written.text()) } else { [] }
    firsts.push(if texts.is_empty() { none } else { words.size })
    for text in take texts { words.push(Word { ..sentence[at], text }) }
  }

  Parts { words, firsts }
}

// As in the search, fillers, stutters and repeats don't count toward the distance.
fn protections_in(take tokens: List<Token>, limits: Limits) -> List<Protection> {
  claim result.size == (old tokens).size

  // Quotation marks and brackets bear on which words are fillers, so it's only now that they can be
  // passed over.
  join_passages(edit tokens)
  blank_lone_quotes(edit tokens)

  var protections = List.filled(tokens.size, Protection {}), start: Size = 0
  while start < tokens.size {
    end = passage_end(tokens, start)
    passage = tokens[start..end]
    draft = without_repeats(passage, limits)
    var kept = List<Size>(), protection = Protection {}
    for at, removal in draft.removals {
      protections[start + at] = protection
      if removal is none {
        kept.push(at)
        protection = Protection(passage, kept.last_items(negation_reach))
      }
    }

    // An interruption may have left a repeat in, and then its words need what their copies have.
    for at, removal in reverse draft.removals {
      if removal?.repeated_at is some(echo) { protections[start + at] = protections[start + echo] }
    }

    start = end
  }

  protections
}

// Leaves passages divided only where a sentence ends, or a "¿" or a "¡" begins one.
fn join_passages(edit tokens: [Token]) {
  var ending = Ending.open  // That of the speech so far.
  for at, edit token in tokens {
    if at > 0 and token.starts_passage and ending is not (:stop | :question) {
      token.starts_passage = token.written.text().chars.any(is_inverted_mark)
    }

    if at == 0 or is_word(token) or ends_word_before(token) { ending = token.ending }
  }
}

// A quotation mark or a bracket that's listed as a word mustn't count toward a distance.
fn blank_lone_quotes(edit tokens: [Token]) {
  var last_word: Size = 0
  for at in 1..tokens.size {
    if is_word(tokens[at]) {
      last_word = at
    } else if tokens[at].written.has_word() {
      if ends_word_before(tokens[at]) { tokens[last_word].ending = tokens[at].ending }
      tokens[at].written = Written("")
    }
  }
}

fn is_word(token: Token) -> Bool {
  token.written.has_word() and not token.written.is_lone_quote()
}

// In "“ guilty ” ,", the comma after the lone mark ends the clause at "guilty". A dash ends no
// protection, so it mustn't replace a comma or a stop that does.
fn ends_word_before(token: Token) -> Bool {
  token.ending is not (:open | :dash) and token.written.is_lone_quote()
}
