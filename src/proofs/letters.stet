part of letters

proof fn spelling_spreads(tokens: [Token], words: [Word], first: Int, last: Int) {
  require is_one_run_of_letters(tokens, words, first, last)
  claim is_in_spelling(tokens, words, first) == is_in_spelling(tokens, words, last)
}

// Marking tokens makes no difference to where the spellings are.
pub proof fn spellings_last(tokens: [Token], earlier: [Token], words: [Word]) {
  require tokens.size == earlier.size
  require every i, token in tokens {
    token.written == earlier[i].written
      and token.key == earlier[i].key
      and token.ending == earlier[i].ending
      and token.is_lead_in == earlier[i].is_lead_in
      and token.is_in_note == earlier[i].is_in_note
      and token.may_be_filler == earlier[i].may_be_filler
  }

  claim every at in 0..tokens.size {
    if is_in_spelling(earlier, words, at) { is_in_spelling(tokens, words, at) }
  }
}
