// Decides whether a word is a piece, which is the start of a word that the speaker broke off.
//
// A hyphen is the transcriber's own sign of one ("th- the"), but a dash may be ordinary punctuation
// ("Thank you— your help"). How much else is asked for depends on what the answer is used for. It
// takes the most to delete a word as a piece, and less to look past one or to distrust one.

import ./tokens { Token }

// Which marks after a word can show that it was broken off.
pub type PieceMarks = hyphen | hyphen_or_dash

// Reports whether a word may be deleted as a piece of `whole`, which has to finish it.
pub fn is_piece_of(word: Token, whole: Token, marks: PieceMarks) -> Bool {
  rest = whole.key.strip_prefix(word.key) else return false
  if rest.is_empty() { return false }

  // The dash is only punctuation in "try it— it's good" and "I do— don't you?".
  word.written.is_cut_off()
    or (marks == :hyphen_or_dash
      and word.written.touches_dash()
      and not rest.starts_with("'")
      and not whole.is_negation)
}

// Reports whether to look past a word, as in the double "had h- had". `next` is the position of the
// next whole word. A hyphen is enough here, even if that word doesn't finish the piece.
pub fn is_piece_before(tokens: [Token], at: Size, next: Size?, marks: PieceMarks) -> Bool {
  require at < tokens.size, (next else at) < tokens.size

  tokens[at].written.is_cut_off()
    or (next is some(whole) and is_piece_of(tokens[at], tokens[whole], marks))
}

// Reports whether to look past a word that the search has kept so far, as in "twenty f— five". It
// doesn't go by a hyphen, since the search has already judged those. A whole word before a dash
// counts too, if it's said again.
pub fn is_stumble_before_dash(word: Token, next: Token) -> Bool {
  word.written.touches_dash() and word.is_echoed_by(next, :hyphen_or_dash)
}

// Reports whether a letter before a dash is likelier to be a piece than spelled, as in "I I w—
// went". This deletes nothing, so any word that it begins will do, even a negation. So will a
// capital letter beside it, since one spelling is written in one case.
pub fn is_letter_a_piece(letter: Token, next_word: Str, is_beside_capital: Bool) -> Bool {
  letter.written.touches_dash()
    and not letter.written.is_capitalized()
    and (is_beside_capital or next_word.starts_with(letter.key))
}

// Reports whether a word has either mark. One that has neither was surely said whole.
pub fn has_piece_mark(word: Token) -> Bool {
  word.written.is_cut_off() or word.written.touches_dash()
}
