// Finds the listed doubles in a passage, such as "had had".

import ./fillers { are_fillers_listed, mark_fillers, misses_no_filler }
import ./lexicon { Lexicon, Phrase, Phrases }
import ./phrases { Context, keys_in }
import ./pieces { PieceMarks, is_piece_before }
import ./tokens { Token, is_one_passage, lie_in }

// A double can both hold a filler and be spread out, as "uh, um, huh" is. Its own is then no
// filler, but another double's still is.
pub fn reclaim_fillers(
  edit passage: [Token],
  lexicon: Lexicon,
  context: Context,
  marks: PieceMarks,
) {
  proved require are_fillers_listed(passage, keys_in(passage), lexicon.fillers.listed)
  claim keys_in(passage) == keys_in(old passage)
  claim are_fillers_listed(passage, keys_in(passage), lexicon.fillers.listed)
  claim keeps_doubles(passage, old passage)
  claim if are_doubles_listed(old passage, lexicon.doubles.listed) {
    are_doubles_listed(passage, lexicon.doubles.listed)
  }

  claim if misses_no_filler(old passage, lexicon.fillers) {
    misses_no_filler(passage, lexicon.fillers)
  }

  if not passage.any(token => token.is_filler) { return }
  positions =
    fluent_positions(passage, marks, (filler, next) => lexicon.fits_double(filler.key, next))
  if positions.size == passage.size or not positions.any(at => passage[at].is_filler) { return }

  mark_doubles(edit passage, positions, lexicon.doubles)
  if passage.any(token => token.is_filler and token.is_in_double) {
    for edit token in passage { token.is_filler = false }
    mark_fillers(edit passage, lexicon.fillers, context)
  }
}

pub fn mark_spread_doubles(edit passage: [Token], doubles: Phrases, marks: PieceMarks) {
  claim keys_in(passage) == keys_in(old passage)
  claim keeps_doubles(passage, old passage)
  claim if are_doubles_listed(old passage, doubles.listed) {
    are_doubles_listed(passage, doubles.listed)
  }

  fluent = fluent_positions(passage, marks, (_, _) => false)
  mark_doubles(edit passage, fluent, doubles)

  // Removing a stutter can uncover a double too, as in "on and, and on".
  unstuttered = without_stutters(passage, fluent)
  if unstuttered.size < fluent.size { mark_doubles(edit passage, unstuttered, doubles) }
}

pub fn mark_doubles(edit passage: [Token], positions: [Size], doubles: Phrases) {
  require lie_in(positions, passage)
  claim keys_in(passage) == keys_in(old passage)
  claim keeps_doubles(passage, old passage)
  claim if are_doubles_listed(old passage, doubles.listed) {
    are_doubles_listed(passage, doubles.listed)
  }

  claim every at in 0..positions.size {
    every keys in doubles.listed {
      if is_said_along(old passage, positions, at, keys) {
        are_in_double(passage, positions, at, keys.size)
      }
    }
  }

  for at, first in positions {
    // Marks are only added, and every double that begins before `at` has them.
    invariant keeps_doubles(passage, old passage)
    invariant if are_doubles_listed(old passage, doubles.listed) {
      are_doubles_listed(passage, doubles.listed)
    }

    invariant every done in 0..at {
      every keys in doubles.listed {
        if is_said_along(old passage, positions, done, keys) {
          are_in_double(passage, positions, done, keys.size)
        }
      }
    }

    size =
      doubles.longest(passage[first].key, phrase => is_said_whole(passage, positions, at, phrase))
    prove every phrase in doubles.starting_with(passage[first].key) {
      if is_said_along(old passage, positions, at, phrase.keys) { phrase.keys.size <= size }
    }

    prove every keys in doubles.listed {
      if is_said_along(old passage, positions, at, keys) { keys.size <= size }
    }

    prove every i in at..at + size {
      is_word_of_said(passage[positions[i]].key, keys_in(old passage), doubles.listed)
    }

    spec earlier = passage
    for i in at..at + size {
      invariant keeps_doubles(passage, earlier) and are_in_double(passage, positions, at, i - at)
      invariant if are_doubles_listed(earlier, doubles.listed) {
        are_doubles_listed(passage, doubles.listed)
      }

      passage[positions[i]].is_in_double = true
    }
  }
}

// The transcriber's hyphen in "that- that" says that it's a stutter and not a double.
inline fn is_said_whole(passage: [Token], positions: [Size], at: Size, phrase: Phrase) -> Bool {
  claim if result { at + phrase.keys.size <= positions.size }
  claim result == is_said_along(passage, positions, at, phrase.keys)

  if positions.size < at + phrase.keys.size { return false }
  for i, key in phrase.keys {
    token = passage[positions[at + i]]
    if token.key != key or token.spelling.is_cut_off() { return false }
  }

  true
}

// Returns the positions of the words that aren't pieces, without the fillers that don't count.
// `counts` is given a filler and the key of the next word that does.
fn fluent_positions(
  passage: [Token],
  marks: PieceMarks,
  counts: fn(Token, Str) -> Bool,
) -> List<Size> {
  claim lie_in(result, passage)

  var fluent = List<Size>()
  for index, token in reverse passage {
    next_key = if fluent.last() is some(next) { passage[next].key[..] } else { "" }
    is_word = not token.is_noise() or (token.is_filler and counts(token, next_key))
    if is_word and not is_piece_before(passage, index, fluent.last(), marks) { fluent.push(index) }
  }

  fluent.reversed()
}

// Returns these positions, with only the last of any run that holds the same word.
fn without_stutters(passage: [Token], positions: [Size]) -> List<Size> {
  require lie_in(positions, passage)
  claim lie_in(result, passage)

  var last_copies = List<Size>()
  for at, index in positions {
    is_repeated = positions.get(at + 1) is some(next) and passage[next].key == passage[index].key
    if not is_repeated { last_copies.push(index) }
  }

  last_copies
}

// The words from `at` on are these, within one passage, and none is cut off.
pub spec fn is_said_at(tokens: [Token], at: Int, keys: [Text]) -> Bool {
  0 <= at <= tokens.size - keys.size and every i in at..at + keys.size {
    is_whole_word(tokens[i], keys[i - at]) and (i == at or not tokens[i].starts_passage)
  }
}

// Each listed double that begins before `end` is marked.
pub spec fn has_doubles_marked(tokens: [Token], end: Int, listed: [List<Text>]) -> Bool {
  every at in 0..end {
    every keys in listed {
      if is_said_at(tokens, at, keys) {
        every i in at..at + keys.size { tokens[i].is_in_double }
      }
    }
  }
}

pub spec fn is_said_along(passage: [Token], positions: [Size], at: Int, keys: [Text]) -> Bool {
  0 <= at <= positions.size - keys.size and every i in at..at + keys.size {
    positions[i] < passage.size and is_whole_word(passage[positions[i]], keys[i - at])
  }
}

spec fn is_whole_word(token: Token, key: Str) -> Bool {
  token.key == key and not token.spelling.is_cut_off()
}

spec fn are_in_double(passage: [Token], positions: [Size], at: Int, size: Int) -> Bool {
  every i in at..at + size {
    0 <= i < positions.size and positions[i] < passage.size and passage[positions[i]].is_in_double
  }
}

pub spec fn keeps_doubles(passage: [Token], earlier: [Token]) -> Bool {
  passage.size == earlier.size
    and every i in 0..passage.size { passage[i].is_in_double or not earlier[i].is_in_double }
}

// This is a word of an entry, all of whose words were said.
pub spec fn is_word_of_said(key: Text, said: [Text], listed: [List<Text>]) -> Bool {
  any keys in listed {
    keys.has(key) and every other in keys { said.has(other) }
  }
}

pub spec fn are_doubles_listed(passage: [Token], listed: [List<Text>]) -> Bool {
  every token in passage {
    if token.is_in_double { is_word_of_said(token.key, keys_in(passage), listed) }
  }
}

// This word is in a listed double, all of whose words are somewhere in its passage.
pub spec fn may_be_in_double(tokens: [Token], index: Int, doubles: [List<Text>]) -> Bool {
  opaque

  any first in 0..index + 1 {
    any end in index + 1..tokens.size + 1 {
      is_one_passage(tokens, first, end - 1)
        and is_word_of_said(tokens[index].key, keys_in(tokens[first..end]), doubles)
    }
  }
}
