// Reads a sentence as if it had been said in one breath, to see what would then protect each start.

import ../tidier { Limits, Word }
import ./lexicon { Lexicon }
import ./meaning { Protection, negation_reach }
import ./reading { read_tokens }
import ./search { without_repeats }
import ./spelling { Ending, Spelling, is_inverted_mark, split_at_dashes }
import ./tokens { Token, passage_end }

// No silence is longer than this.
const any_pause = Duration.from_ms(Int.max_value())

// Returns an entry for each word. They're all one speaker's, and have no notes.
pub fn protections_in_one_breath(
  sentence: [Word],
  lexicon: Lexicon,
  limits: Limits,
) -> List<Protection> {
  claim result.size == sentence.size

  tokens = read_tokens(sentence, lexicon, any_pause)
  as_written = protections_in(across_quotes(tokens), limits)
  if not tokens.any(token => token.spelling.has_dash()) { return as_written }

  // A dash can set a filler off, but it can also hide one, as in "not—uh," and "you... know". So
  // the sentence is read both ways, and either one may protect a start.
  undashed = protections_without_dashes(sentence, tokens, lexicon, limits)
  List.filled_by(sentence.size, at => as_written[at].joined_with(undashed[at]))
}

// A start can't begin in the middle of a word, so each word gets the protection of its first part.
fn protections_without_dashes(
  sentence: [Word],
  tokens: [Token],
  lexicon: Lexicon,
  limits: Limits,
) -> List<Protection> {
  require sentence.size == tokens.size
  claim result.size == sentence.size

  var parts = List<Word>(), first_parts = List<Size?>()
  for at, token in tokens {
    invariant first_parts.size == at and every first in first_parts { (first else -1) < parts.size }

    texts = if token.spelling.has_word() { split_at_dashes(token.spelling.text()) } else { [] }
    first_parts.push(if texts.is_empty() { none } else { parts.size })
    for text in take texts { parts.push(Word { ..sentence[at], text }) }
  }

  found = protections_in(across_quotes(read_tokens(parts, lexicon, any_pause)), limits)
  first_parts.map(first => if first is some(part) { found[part] } else { Protection {} })
}

// Returns tokens in which only a sentence end divides passages, and a quotation mark or a bracket
// that's listed as a word is a blank. These marks bear on which words are fillers, so they can't be
// left out before the reading.
fn across_quotes(tokens: [Token]) -> List<Token> {
  claim result.size == tokens.size

  var joined = List<Token>(), ending_so_far = Ending.open
  joined.reserve(tokens.size)
  for at, token in tokens {
    is_blank = at > 0 and token.spelling.is_lone_quote()
    is_word = at == 0 or (token.spelling.has_word() and not is_blank)
    joined.push(Token {
      ..token,
      spelling: if is_blank { Spelling("") } else { token.spelling },
      ending: if is_word { ending_past_quotes(token, tokens[at + 1..]) } else { token.ending },
      starts_passage: at == 0 or starts_sentence(token, ending_so_far),
    })

    if is_word or (is_blank and passes_ending_back(token)) { ending_so_far = token.ending }
  }

  joined
}

// In "“ guilty ” ,", the comma ends the clause at "guilty".
fn ending_past_quotes(word: Token, later: [Token]) -> Ending {
  var ending = word.ending
  for token in later {
    if token.spelling.is_lone_quote() {
      if passes_ending_back(token) { ending = token.ending }
    } else if token.spelling.has_word() {
      break
    }
  }

  ending
}

// A dash ends no protection, so it mustn't replace a comma or a stop that does.
fn passes_ending_back(quote: Token) -> Bool { quote.ending is not (:open | :dash) }

fn starts_sentence(token: Token, ending_before: Ending) -> Bool {
  token.starts_passage
    and (ending_before is (:stop | :question) or token.spelling.text().chars.any(is_inverted_mark))
}

// As in the search, fillers, stutters and repeats don't count toward the distance.
fn protections_in(tokens: [Token], limits: Limits) -> List<Protection> {
  claim result.size == tokens.size

  var protections = List.filled(tokens.size, Protection {}), start: Size = 0
  while start < tokens.size {
    end = passage_end(tokens, start)
    passage = tokens[start..end]
    draft = without_repeats(passage, limits)
    var kept = List<Size>(), protection = Protection {}
    for at, removal in draft.removals {
      protections[start + at] = protection
      if removal is none {
        kept.push(at)
        protection = Protection(passage, kept.last_items(negation_reach))
      }
    }

    // An interruption may have left a repeat in, and then its words need what their copies have.
    for at, removal in reverse draft.removals {
      if removal?.repeated_at is some(echo) { protections[start + at] = protections[start + echo] }
    }

    start = end
  }

  protections
}
