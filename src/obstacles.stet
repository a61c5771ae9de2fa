// Finds the words that an editor may not strike.

import ../tidier { Objection }
import ./draft { Removal }
import ./pieces { is_piece_before }
import ./tokens { Token }
import ./written { has_quote_or_bracket }

pub data Obstacle { index: Size, objection: Objection }

// Returns, for each position, the first word from there on that's still kept and has to stay.
pub fn next_obstacles(tokens: [Token], removals: [Removal?]) -> List<Obstacle?> {
  require removals.size == tokens.size
  claim result.size == tokens.size
  claim every from, next in result {
    is_clear(tokens, removals, from, next?.index else tokens.size)
  }

  is_joining = find_joiners_in_numbers(tokens, removals)
  var nexts = List<Obstacle?>.filled(tokens.size, none), next: Obstacle? = none
  for index, token in reverse tokens {
    invariant is_clear(tokens, removals, index, next?.index else tokens.size)

    if removals[index] is none
        and objection_to_losing(token, is_joining[index]) is some(objection) {
      next = Obstacle { index, objection }
    }

    nexts[index] = next
  }

  nexts
}

fn objection_to_losing(token: Token, is_joining: Bool) -> Objection? {
  if token.is_in_note { return :note }
  if token.is_negation or token.is_in_split_negation { return :negation }
  if token.is_number or is_joining { return :number }
  if token.is_in_double { return :double }
  if has_quote_or_bracket(token.written.text()) { return :quote_or_bracket }
  none
}

// Reports which tokens join two parts of a number, as "and" and "a" do in "two and, uh, a h- half".
fn find_joiners_in_numbers(tokens: [Token], removals: [Removal?]) -> List<Bool> {
  require removals.size == tokens.size
  claim result.size == tokens.size

  var is_joining = List.filled(tokens.size, false)
  for at, token in tokens {
    if not token.is_number or removals[at] is not none { continue }
    previous = previous_part(tokens, removals, at) else continue
    for between in previous + 1..at { is_joining[between] = tokens[between].is_joiner }
  }

  is_joining
}

// Returns the position of the kept number word before this one, if they're in one number.
fn previous_part(tokens: [Token], removals: [Removal?], from: Size) -> Size? {
  require from < tokens.size == removals.size

  var next = from
  for at in reverse 0..from {
    token = tokens[at]
    if tokens[at + 1].starts_passage { break }
    if removals[at] is not none or token.is_filler { continue }
    if token.is_number { return at }
    if is_piece_before(tokens, at, next, :hyphen_or_dash) { continue }
    if not token.is_joiner { break }
    next = at
  }

  none
}

pub spec fn may_be_struck(token: Token) -> Bool {
  not (token.is_essential() or token.must_stay() or token.is_in_note)
}

spec fn is_clear(tokens: [Token], removals: [Removal?], from: Int, end: Int) -> Bool {
  0 <= from
    and end <= tokens.size == removals.size
    and every at in from..end { removals[at] is not none or may_be_struck(tokens[at]) }
}
