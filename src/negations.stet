// Finds a listed negation that's written with a space for its hyphen, as in "Uh uh, he fell."

part proofs/negations

import ./lexicon { Lexicon }
import ./tokens { Token, is_one_passage }

pub fn mark(edit tokens: [Token], lexicon: Lexicon) {
  claim has_split_negations_marked(tokens, lexicon)

  is_half = find_halves(tokens, lexicon)
  for at, edit token in tokens { token.is_in_split_negation = is_half[at] }
  proof halves_last(tokens, old tokens, lexicon)
}

fn find_halves(tokens: [Token], lexicon: Lexicon) -> List<Bool> {
  claim result.size == tokens.size
  claim every at, is_found in result { is_found == is_half_of_negation(tokens, at, lexicon) }

  var is_half = List.filled(tokens.size, false)
  for first, token in tokens {
    invariant every earlier in 0..first {
      every next in 0..tokens.size {
        if is_split_negation(tokens, earlier, next, lexicon) { is_half[earlier] and is_half[next] }
      }
    }

    invariant every at, is_found in is_half {
      if is_found { is_half_of_negation(tokens, at, lexicon) }
    }

    if not token.is_spoken() or token.is_paused() { continue }
    second = next_word(tokens, first) else continue
    if is_set_off_before(tokens, first)
        and is_set_off_after(tokens, second)
        and lexicon.is_split_negation(token.key, tokens[second].key) {
      prove is_split_negation(tokens, first, second, lexicon)
      is_half[first] = true
      is_half[second] = true
    }
  }

  is_half
}

// Returns the position of the next word in this passage.
fn next_word(tokens: [Token], at: Size) -> Size? {
  require at < tokens.size
  claim every next in 0..tokens.size { (result == next) == are_neighbors(tokens, at, next) }
  claim (result else at) < tokens.size

  for next in at + 1..tokens.size {
    if tokens[next].starts_passage { return none }
    if tokens[next].written.has_word() { return next }
  }

  none
}

fn is_set_off_before(tokens: [Token], at: Size) -> Bool {
  require at < tokens.size
  claim result == follows_break(tokens, at)

  for next in reverse 1..at + 1 {
    if has_break(tokens[next - 1], tokens[next]) { return true }
    if tokens[next - 1].is_spoken() { return false }
  }

  true
}

fn is_set_off_after(tokens: [Token], at: Size) -> Bool {
  require at < tokens.size
  claim result == precedes_break(tokens, at)

  for next in at + 1..tokens.size {
    if has_break(tokens[next - 1], tokens[next]) { return true }
    if tokens[next].is_spoken() { return false }
  }

  true
}

// Reports whether a turn's edge, or a mark that's no part of a note, lies between two tokens.
fn has_break(token: Token, next: Token) -> Bool {
  next.starts_turn
    or token.pauses_speech()
    or (not token.is_in_note and token.written.may_end_in_quote())
    or (not next.is_in_note and next.written.may_begin_with_quote())
}

// The words of each split negation are marked, and no others are.
pub spec fn has_split_negations_marked(tokens: [Token], lexicon: Lexicon) -> Bool {
  every at, token in tokens {
    token.is_in_split_negation == is_half_of_negation(tokens, at, lexicon)
  }
}

spec fn is_half_of_negation(tokens: [Token], at: Int, lexicon: Lexicon) -> Bool {
  any other in 0..tokens.size {
    is_split_negation(tokens, at, other, lexicon) or is_split_negation(tokens, other, at, lexicon)
  }
}

spec fn is_split_negation(tokens: [Token], first: Int, second: Int, lexicon: Lexicon) -> Bool {
  opaque

  are_neighbors(tokens, first, second)
    and tokens[first].is_spoken()
    and not tokens[first].is_paused()
    and lexicon.is_split_negation(tokens[first].key, tokens[second].key)
    and follows_break(tokens, first)
    and precedes_break(tokens, second)
}

spec fn are_neighbors(tokens: [Token], first: Int, second: Int) -> Bool {
  first < second
    and is_one_passage(tokens, first, second)
    and every at in first + 1..second + 1 { tokens[at].written.has_word() == (at == second) }
}

spec fn follows_break(tokens: [Token], at: Int) -> Bool {
  any edge in 0..at + 1 { is_break(tokens, edge) and is_unspoken(tokens, edge, at) }
}

spec fn precedes_break(tokens: [Token], at: Int) -> Bool {
  any edge in at + 1..tokens.size + 1 {
    is_break(tokens, edge) and is_unspoken(tokens, at + 1, edge)
  }
}

spec fn is_break(tokens: [Token], edge: Int) -> Bool {
  not (0 < edge < tokens.size) or has_break(tokens[edge - 1], tokens[edge])
}

spec fn is_unspoken(tokens: [Token], first: Int, end: Int) -> Bool {
  0 <= first and end <= tokens.size and every at in first..end { not tokens[at].is_spoken() }
}
