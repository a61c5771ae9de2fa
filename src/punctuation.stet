// Repairs the punctuation on each side of a gap, which is a run of removed words in one turn.

import ./draft { Removal }
import ./spelling { Spelling }
import ./tokens { Token, starts_clause }

// How many words back a reader would still notice an echo.
const short_phrase_size = 5

// Returns the text of a kept word.
pub fn repaired(tokens: [Token], removals: [Removal?], at: Size) -> Text {
  var start = at, end = at + 1
  while not tokens[start].starts_turn and removals[start - 1] is not none { start -= 1 }
  while continues_turn(tokens, end) and removals[end] is not none { end += 1 }

  var spelling = copy tokens[at].spelling
  if start < at { repair_opening(edit spelling, tokens, start, at) }
  if end > at + 1 { repair_closing(edit spelling, tokens, at, end) }
  spelling.opening + spelling.core + spelling.closing
}

// Gives a word the capital letter and the opening quotes of the gap before it.
fn repair_opening(edit spelling: Spelling, tokens: [Token], start: Size, at: Size) {
  gap = tokens[start..at]
  spelling.opening = gap.map(token => token.spelling.opening).join("") + spelling.opening

  starts_sentence = tokens[start].starts_turn
    or tokens[start - 1..at].any(token => token.spelling.ends_sentence())
    or gap.any(token => token.spelling.opens_quote())

  if starts_sentence and gap.any(token => token.spelling.is_capitalized()) { spelling.capitalize() }
}

// Gives a word the marks in the gap after it that the sentence still needs, and drops those that
// only set a filler off.
fn repair_closing(edit spelling: Spelling, tokens: [Token], at: Size, end: Size) {
  if spelling.ends_sentence() { return }

  // The marks on an abandoned start go with it, and those in a quotation stay inside it, so only
  // the fillers before either one matter.
  gap = tokens[at + 1..end]
  size = gap.find_where(token => not token.is_noise() or token.spelling.opens_quote()) else gap.size
  noise = gap[..size]
  last = noise.last_where(token => token.is_filler) else return
  closers = noise.filter(token => token.is_filler and closes_clause(token.spelling))

  if not closers.is_empty() {
    for closer in closers {
      spelling.replace_pause(closer.spelling.closing)
      if closer.spelling.ends_sentence() { break }
    }
  } else if not continues_turn(tokens, end) {
    spelling.replace_pause(last.spelling.closing)
  } else if needs_pause(tokens, at, end) {
    if spelling.ending() == :open { spelling.replace_pause(last.spelling.closing) }
  } else if only_sets_off(tokens[at], last) {
    spelling.replace_pause("")
  }
}

fn closes_clause(spelling: Spelling) -> Bool {
  spelling.ends_sentence() or spelling.closes_quote() or spelling.ending() == :colon
}

// Reports whether the mark after a word is there for the filler's sake, as in "to, uh, the".
fn only_sets_off(word: Token, filler: Token) -> Bool {
  word.ending is (:comma | :dash) and (word.is_lead_in or word.ending == filler.ending)
}

// Reports whether two words would be misread if the pause between them were closed up.
fn needs_pause(tokens: [Token], at: Size, next_at: Size) -> Bool {
  word = tokens[at]
  next = tokens[next_at]
  if word.is_number and next.is_number { return true }  // "twenty, uh, one"
  if word.is_correction or next.is_correction or starts_over(tokens, at, next_at) { return true }
  if word.is_lead_in { return false }

  // "I said no, uh, people left", "if you like it, uh, it is yours" and "Well, uh, we left"
  word.is_negation or word.key == next.key or starts_clause(tokens, at)
}

// Reports whether the two words after a gap were also said just before it. That's a false start
// which this strength has left in, as in "we went to, uh, we went home".
fn starts_over(tokens: [Token], at: Size, next_at: Size) -> Bool {
  if not continues_turn(tokens, next_at + 1) { return false }
  for second in reverse max(at - short_phrase_size + 2, 0)..at + 1 {
    if tokens[second].starts_passage { return false }
    if tokens[second - 1].key == tokens[next_at].key
        and tokens[next_at + 1].is_echoed_by(tokens[second]) {
      return true
    }
  }

  false
}

fn continues_turn(tokens: [Token], at: Size) -> Bool {
  at < tokens.size and not tokens[at].starts_turn
}
