// Finds the listed doubles in a passage, such as "had had".

import ./fillers { Finding }
import ./lexicon { Lexicon, Phrase, Phrases }
import ./phrases { keys_in }
import ./pieces { PieceMarks, is_piece_before }
import ./tokens { Token, is_one_passage, lie_in }

// Marks the doubles whose words are said in a row, even if one is a filler too, as in "uh huh".
pub fn mark_unbroken_doubles(edit passage: [Token], doubles: Phrases) {
  claim keys_in(passage) == keys_in(old passage)
  claim has_doubles_marked(passage, passage.size, doubles.listed)
  claim if are_doubles_listed(old passage, doubles.listed) {
    are_doubles_listed(passage, doubles.listed)
  }

  positions = List.filled_by(passage.size, index => Size(index))
  mark_doubles(edit passage, positions, doubles)
}

// Marks the doubles that both hold a filler and are spread out, as "uh, um, huh" is. Reports
// whether one of them took a word that was found to be a filler.
pub fn mark_doubles_with_fillers(
  edit passage: [Token],
  fillers: [Finding],
  lexicon: Lexicon,
  marks: PieceMarks,
) -> Bool {
  require fillers.size == passage.size
  claim keys_in(passage) == keys_in(old passage)
  claim keeps_doubles(passage, old passage)
  claim if are_doubles_listed(old passage, lexicon.doubles.listed) {
    are_doubles_listed(passage, lexicon.doubles.listed)
  }

  if not fillers.any(finding => finding.is_filler) { return false }
  positions = fluent_positions(
    passage,
    marks,
    (at, next_key) => not fillers[at].is_filler or lexicon.fits_double(passage[at].key, next_key),
  )
  if positions.size == passage.size or not positions.any(at => fillers[at].is_filler) {
    return false
  }

  mark_doubles(edit passage, positions, lexicon.doubles)
  for at, token in passage {
    if fillers[at].is_filler and token.is_in_double { return true }
  }

  false
}

// Marks the doubles that have a filler, a piece or a stutter inside them, as "had, uh, h- had"
// does.
pub fn mark_spread_doubles(edit passage: [Token], doubles: Phrases, marks: PieceMarks) {
  claim keys_in(passage) == keys_in(old passage)
  claim keeps_doubles(passage, old passage)
  claim if are_doubles_listed(old passage, doubles.listed) {
    are_doubles_listed(passage, doubles.listed)
  }

  fluent = fluent_positions(passage, marks, (at, _) => not passage[at].is_filler)
  mark_doubles(edit passage, fluent, doubles)

  // Removing a stutter can uncover a double too, as in "on and, and on".
  unstuttered = without_stutters(passage, fluent)
  if unstuttered.size < fluent.size { mark_doubles(edit passage, unstuttered, doubles) }
}

fn mark_doubles(edit passage: [Token], positions: [Size], doubles: Phrases) {
  require lie_in(positions, passage)
  claim keys_in(passage) == keys_in(old passage)
  claim keeps_doubles(passage, old passage)
  claim if are_doubles_listed(old passage, doubles.listed) {
    are_doubles_listed(passage, doubles.listed)
  }

  claim every at in 0..positions.size {
    every keys in doubles.listed {
      if is_said_along(old passage, positions, at, keys) {
        are_in_double(passage, positions, at, keys.size)
      }
    }
  }

  for at, first in positions {
    // Marks are only added, and every double that begins before `at` has them.
    invariant keeps_doubles(passage, old passage)
    invariant if are_doubles_listed(old passage, doubles.listed) {
      are_doubles_listed(passage, doubles.listed)
    }

    invariant every done in 0..at {
      every keys in doubles.listed {
        if is_said_along(old passage, positions, done, keys) {
          are_in_double(passage, positions, done, keys.size)
        }
      }
    }

    size =
      doubles.longest(passage[first].key, phrase => is_said_whole(passage, positions, at, phrase))
    prove every phrase in doubles.starting_with(passage[first].key) {
      if is_said_along(old passage, positions, at, phrase.keys) { phrase.keys.size <= size }
    }

    prove every keys in doubles.listed {
      if is_said_along(old passage, positions, at, keys) { keys.size <= size }
    }

    prove every i in at..at + size {
      is_word_of_said(passage[positions[i]].key, keys_in(old passage), doubles.listed)
    }

    spec earlier = passage
    for i in at..at + size {
      invariant keeps_doubles(passage, earlier) and are_in_double(passage, positions, at, i - at)
      invariant if are_doubles_listed(earlier, doubles.listed) {
        are_doubles_listed(passage, doubles.listed)
      }

      passage[positions[i]].is_in_double = true
    }
  }
}

// The transcriber's hyphen in "that- that" says that it's a stutter and not a double.
inline fn is_said_whole(passage: [Token], positions: [Size], at: Size, phrase: Phrase) -> Bool {
  claim if result { at + phrase.keys.size <= positions.size }
  claim result == is_said_along(passage, positions, at, phrase.keys)

  if positions.size < at + phrase.keys.size { return false }
  for i, key in phrase.keys {
    token = passage[positions[at + i]]
    if token.key != key or token.written.is_cut_off() { return false }
  }

  true
}

// Returns the positions of the words that aren't pieces, and that `counts` accepts. That's given a
// word's position, and the key of the next one that counts.
inline fn fluent_positions(
  passage: [Token],
  marks: PieceMarks,
  counts: fn(Size, Str) -> Bool,
) -> List<Size> {
  claim lie_in(result, passage)

  var fluent = List<Size>()
  for index, token in reverse passage {
    next_key = if fluent.last() is some(next) { passage[next].key[..] } else { "" }
    is_word = token.written.has_word() and counts(index, next_key)
    if is_word and not is_piece_before(passage, index, fluent.last(), marks) { fluent.push(index) }
  }

  fluent.reverse()
  fluent
}

// Returns these positions, with only the last of any run that holds the same word.
fn without_stutters(passage: [Token], positions: [Size]) -> List<Size> {
  require lie_in(positions, passage)
  claim lie_in(result, passage)

  var last_copies = List<Size>()
  for at, index in positions {
    is_repeated = positions.get(at + 1) is some(next) and passage[next].key == passage[index].key
    if not is_repeated { last_copies.push(index) }
  }

  last_copies
}

// The words from `at` on are these, within one passage, and none is cut off.
pub spec fn is_said_at(tokens: [Token], at: Int, keys: [Text]) -> Bool {
  0 <= at <= tokens.size - keys.size and every i in at..at + keys.size {
    is_whole_word(tokens[i], keys[i - at]) and (i == at or not tokens[i].starts_passage)
  }
}

// Each listed double that begins before `end` is marked.
pub spec fn has_doubles_marked(tokens: [Token], end: Int, listed: [List<Text>]) -> Bool {
  every at in 0..end {
    every keys in listed {
      if is_said_at(tokens, at, keys) {
        every i in at..at + keys.size { tokens[i].is_in_double }
      }
    }
  }
}

spec fn is_said_along(passage: [Token], positions: [Size], at: Int, keys: [Text]) -> Bool {
  0 <= at <= positions.size - keys.size and every i in at..at + keys.size {
    positions[i] < passage.size and is_whole_word(passage[positions[i]], keys[i - at])
  }
}

spec fn is_whole_word(token: Token, key: Str) -> Bool {
  token.key == key and not token.written.is_cut_off()
}

spec fn are_in_double(passage: [Token], positions: [Size], at: Int, size: Int) -> Bool {
  every i in at..at + size {
    0 <= i < positions.size and positions[i] < passage.size and passage[positions[i]].is_in_double
  }
}

pub spec fn keeps_doubles(passage: [Token], earlier: [Token]) -> Bool {
  passage.size == earlier.size
    and every i in 0..passage.size { passage[i].is_in_double or not earlier[i].is_in_double }
}

// This is a word of an entry, all of whose words were said.
pub spec fn is_word_of_said(key: Text, said: [Text], listed: [List<Text>]) -> Bool {
  any keys in listed {
    keys.has(key) and every other in keys { said.has(other) }
  }
}

pub spec fn are_doubles_listed(passage: [Token], listed: [List<Text>]) -> Bool {
  every token in passage {
    if token.is_in_double { is_word_of_said(token.key, keys_in(passage), listed) }
  }
}

// This word is in a listed double, all of whose words are somewhere in its passage.
pub spec fn may_be_in_double(tokens: [Token], index: Int, doubles: [List<Text>]) -> Bool {
  opaque

  any first in 0..index + 1 {
    any end in index + 1..tokens.size + 1 {
      is_one_passage(tokens, first, end - 1)
        and is_word_of_said(tokens[index].key, keys_in(tokens[first..end]), doubles)
    }
  }
}
