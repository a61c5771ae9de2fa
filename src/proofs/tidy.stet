part of tidier

// Dropping turns keeps the search's removals safe, and each reason still fits its word.
proof fn automatic_is_sound(
  tokens: [Token],
  searched: [Removal?],
  is_dropped: [Bool],
  automatic: [Removal?],
  strength: Strength,
) {
  require tokens.size == searched.size == is_dropped.size == automatic.size
  require are_sound(searched, tokens), have_grounds(searched, tokens, strength)
  require every at, token in tokens {
    if is_dropped[at] { not (token.is_essential() or token.must_stay()) }
  }

  require every index, entry in searched {
    if entry is none and is_dropped[index] {
      automatic[index] == Removal { index, reason: :acknowledgment }
    } else {
      automatic[index] == entry
    }
  }

  claim are_sound(automatic, tokens)
  claim every at, entry in automatic {
    (entry?.reason != :filler or tokens[at].is_filler)
      and (entry?.reason != :correction_phrase or tokens[at].is_correction)
      and (entry?.reason != :punctuation or not tokens[at].written.has_word())
      and (entry?.reason != :acknowledgment or (is_dropped[at] and searched[at] is none))
      and entry?.reason != :struck
  }

  // The search never gives the reason `acknowledgment`, so only a dropped turn can.
  reasons_are_automatic(searched, tokens, strength)
}

proof fn turns_go_whole(words: [Word], tokens: [Token], is_dropped: [Bool]) {
  require words.size == tokens.size == is_dropped.size, has_turns_marked(tokens, words)
  require every last in 0..tokens.size {
    every first in 0..last {
      if stays_in_turn(tokens, first, last + 1) { is_dropped[first] == is_dropped[last] }
    }
  }

  claim every first in 0..words.size {
    every last in 0..words.size {
      if is_one_turn(words, first, last) { is_dropped[first] == is_dropped[last] }
    }
  }
}

// However often the speaker restarts, the last copy of a negation or a number is kept.
proof fn copies_are_kept(words: [Word], tokens: [Token], removals: [Removal?], kept: [KeptWord]) {
  require words.size == tokens.size == removals.size, has_turns_marked(tokens, words)
  require are_sound(removals, tokens), every word in kept { word.index < tokens.size }
  require every token in tokens {
    every other in tokens {
      if token.key == other.key { token.is_essential() == other.is_essential() }
    }
  }

  require every index in 0..words.size {
    if removals[index] is none { kept.any(word => word.index == index) }
  }

  claim every index in 0..words.size {
    if tokens[index].is_essential() { keeps_copy(kept, words, tokens, index) }
  } by {
    spec last = last_copy(removals, tokens, index)
    prove is_one_turn(words, index, last)
    prove if tokens[index].is_essential() { removals[last] is none }
    prove if tokens[index].is_essential() { kept.any(word => word.index == last) }
  }
}

// A new speaker starts a turn, and so a passage.
spec fn has_turns_marked(tokens: [Token], words: [Word]) -> Bool {
  tokens.size == words.size and every at in 1..words.size {
    tokens[at].starts_turn == (words[at - 1].speaker != words[at].speaker)
      and (tokens[at].starts_passage or not tokens[at].starts_turn)
  }
}
