// Finds where a speaker is spelling something out, as in "H A W A I I".

import unicode
import ./tokens { Token, is_one_passage }

// "A" and "I" are words too, so it takes another letter to show that a run of them is a spelling.
pub fn mark(edit tokens: [Token]) {
  proved require every token in tokens { not token.is_spelled }
  claim are_spellings_borne_out(tokens)

  for at in 0..tokens.size {
    token = tokens[at]
    goes_on = at > 0 and tokens[at - 1].is_spelled and not token.starts_passage
    if shows_spelling(token) or (goes_on and fits_spelling(token)) { tokens[at].is_spelled = true }
  }

  for at in reverse 1..tokens.size {
    invariant are_spellings_borne_out(tokens)

    if tokens[at].is_spelled and not tokens[at].starts_passage and fits_spelling(tokens[at - 1]) {
      tokens[at - 1].is_spelled = true
    }
  }
}

// Any letter but "I" and the article "a" is taken for a spelled one, even when it stands alone.
pub fn is_spelled_letter(token: Token) -> Bool {
  token.is_spelled
    or (is_letter(token)
      and token.key != "i"
      and (token.spelling.is_capitalized() or not token.is_lead_in))
}

// A small letter before a dash doesn't show it, as in "I I w— went".
fn shows_spelling(token: Token) -> Bool {
  is_whole_letter(token)
    and token.key != "i"
    and not token.is_lead_in
    and (not token.spelling.touches_dash() or token.spelling.is_capitalized())
}

fn fits_spelling(token: Token) -> Bool { not token.spelling.has_word() or is_whole_letter(token) }

fn is_whole_letter(token: Token) -> Bool { is_letter(token) and not token.spelling.is_cut_off() }

// In a script with no capitals, one character is often a whole word.
fn is_letter(token: Token) -> Bool {
  token.key.char_count() == 1 and token.key.chars.all(unicode.is_lower)
}

// No word that's marked is longer than a letter, and each shares its passage with a letter that's
// no word by itself.
pub spec fn are_spellings_borne_out(tokens: [Token]) -> Bool {
  every index, token in tokens {
    if token.is_spelled {
      (token.key.char_count() == 1 or not token.spelling.has_word()) and any at, other in tokens {
        other.key.char_count() == 1
          and other.key != "i"
          and not other.is_lead_in
          and is_one_passage(tokens, min(at, index), max(at, index))
      }
    }
  }
}
