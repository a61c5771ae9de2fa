part of negations

// Marking phrases makes no difference to where the split negations are.
pub proof fn halves_last(tokens: [Token], earlier: [Token], lexicon: Lexicon) {
  require tokens.size == earlier.size
  require every i, token in tokens {
    token.written == earlier[i].written
      and token.key == earlier[i].key
      and token.ending == earlier[i].ending
      and token.starts_turn == earlier[i].starts_turn
      and token.starts_passage == earlier[i].starts_passage
      and token.is_in_note == earlier[i].is_in_note
      and token.ends_note == earlier[i].ends_note
  }

  claim every at in 0..tokens.size {
    is_half_of_negation(tokens, at, lexicon) == is_half_of_negation(earlier, at, lexicon)
  }

  prove every first in 0..tokens.size {
    every second in 0..tokens.size {
      is_split_negation(earlier, first, second, lexicon)
        == is_split_negation(tokens, first, second, lexicon)
    }
  } by {
    prove are_neighbors(tokens, first, second) == are_neighbors(earlier, first, second)
    prove lexicon.is_split_negation(tokens[first].key, tokens[second].key)
      == lexicon.is_split_negation(earlier[first].key, earlier[second].key)
    prove follows_break(tokens, first) == follows_break(earlier, first)
    prove precedes_break(tokens, second) == precedes_break(earlier, second)
  }
}
