part of negations

// Marking phrases makes no difference to where the split negations are.
pub proof fn halves_last(tokens: [Token], earlier: [Token], lexicon: Lexicon) {
  require tokens.size == earlier.size
  require every i, token in tokens {
    token.spelling == earlier[i].spelling
      and token.key == earlier[i].key
      and token.ending == earlier[i].ending
      and token.starts_turn == earlier[i].starts_turn
      and token.starts_passage == earlier[i].starts_passage
      and token.is_in_note == earlier[i].is_in_note
      and token.ends_note == earlier[i].ends_note
  }

  claim every at in 0..tokens.size {
    is_half_of_negation(tokens, at, lexicon) == is_half_of_negation(earlier, at, lexicon)
  }

  prove every edge in 0..tokens.size + 1 { is_break(tokens, edge) == is_break(earlier, edge) }
  prove every at in 0..tokens.size { follows_break(tokens, at) == follows_break(earlier, at) }
  prove every at in 0..tokens.size { precedes_break(tokens, at) == precedes_break(earlier, at) }
  prove every first in 0..tokens.size {
    every second in 0..tokens.size {
      is_split_negation(earlier, first, second, lexicon)
        == is_split_negation(tokens, first, second, lexicon)
    }
  } by {
    prove are_neighbors(tokens, first, second) == are_neighbors(earlier, first, second)
    prove lexicon.is_split_negation(tokens[first].key, tokens[second].key)
      == lexicon.is_split_negation(earlier[first].key, earlier[second].key)
    prove follows_break(tokens, first) == follows_break(earlier, first)
    prove precedes_break(tokens, second) == precedes_break(earlier, second)
    unfold is_split_negation(earlier, first, second, lexicon)
    unfold is_split_negation(tokens, first, second, lexicon)
  }
}
