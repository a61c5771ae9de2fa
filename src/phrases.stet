// Finds the vocabulary's phrases in a passage.

import ./lexicon { Lexicon, Phrase, Phrases }
import ./pieces { PieceMarks, is_piece_before }
import ./tokens { Token, follows_pause, lie_in }

// What the rest of the transcript says about a passage.
pub data Context {
  // Most of the transcript is written in capitals.
  is_in_capitals: Bool,
  // Its speaker's earlier words ended with a mark, or there were none.
  follows_mark: Bool,
  // The turn goes on with a quotation mark or a bracket that's listed as a word.
  precedes_lone_quote: Bool,
}

pub fn mark(edit passage: [Token], lexicon: Lexicon, context: Context) {
  proved require every token in passage { token.is_unmarked() }
  claim misses_no_filler(passage, lexicon.fillers)
  claim are_doubles_listed(passage, lexicon.doubles.listed)
  claim has_doubles_marked(passage, passage.size, lexicon.doubles.listed)
  claim are_fillers_listed(passage, keys_in(passage), lexicon.fillers.listed)
  claim are_corrections_listed(passage, keys_in(passage), lexicon.corrections.listed)

  measure_corrections(edit passage, lexicon.corrections, context)

  // A double can hold a filler, as "uh huh" does, or be spread around one, as "had, uh, h- had" is.
  positions = List.filled_by(passage.size, index => Size(index))
  prove every at in 0..passage.size {
    every keys in lexicon.doubles.listed {
      if is_said_at(passage, at, keys) { is_said_along(passage, positions, at, keys) }
    }
  }

  mark_doubles(edit passage, positions, lexicon.doubles)
  prove has_doubles_marked(passage, passage.size, lexicon.doubles.listed)
  spec earlier = passage
  mark_fillers(edit passage, lexicon.fillers, context)

  // The strengths differ on whether a word before a dash is whole. A double that either reading
  // shows is kept by all of them, so that each removes all that a lesser one does.
  has_dash = passage.any(token => token.spelling.touches_dash())
  reclaim_fillers(edit passage, lexicon, context, :hyphen_or_dash)
  if has_dash { reclaim_fillers(edit passage, lexicon, context, :hyphen) }
  mark_corrections(edit passage, lexicon.corrections)
  prove misses_no_filler(passage, lexicon.fillers)
  mark_spread_doubles(edit passage, lexicon.doubles, :hyphen_or_dash)
  if has_dash { mark_spread_doubles(edit passage, lexicon.doubles, :hyphen) }

  // The doubles that were marked first are still marked.
  prove keeps_doubles(passage, earlier)
}

// This is given the whole transcript, before any passage is marked. An ambiguous filler that runs
// on from an ordinary word is left out, as in "I like".
pub fn mark_possible_fillers(edit tokens: [Token], fillers: Phrases) {
  proved require every token in tokens { not token.may_be_filler }
  claim has_possible_fillers_marked(tokens, tokens.size, fillers)

  for at in 0..tokens.size {
    invariant has_possible_fillers_marked(tokens, at, fillers)

    size = fillers.longest(
      tokens[at].key,
      phrase => begins_with(tokens[at..], phrase)
        and not (phrase.is_ambiguous and runs_on(tokens, at)),
    )
    prove every i in at..at + size { is_word_of(tokens[i].key, fillers.listed) }
    for edit token in tokens[at..at + size] { token.may_be_filler = true }
  }
}

fn runs_on(tokens: [Token], at: Size) -> Bool {
  require at < tokens.size

  not (follows_pause(tokens, at) or tokens[at].starts_passage or tokens[at - 1].may_be_filler)
}

fn begins_with(tokens: [Token], phrase: Phrase) -> Bool {
  claim if result { phrase.keys.size <= tokens.size }
  claim if result {
    every i, key in phrase.keys { tokens[i].key == key }
  }

  claim if tokens.size > 0 and phrase.keys == [tokens[0].key] { result }

  if tokens.size < phrase.keys.size { return false }
  for i, key in phrase.keys {
    if tokens[i].key != key or (i > 0 and tokens[i].starts_passage) { return false }
  }

  true
}

fn mark_spread_doubles(edit passage: [Token], doubles: Phrases, marks: PieceMarks) {
  claim keys_in(passage) == keys_in(old passage)
  claim keeps_doubles(passage, old passage)
  claim if are_doubles_listed(old passage, doubles.listed) {
    are_doubles_listed(passage, doubles.listed)
  }

  fluent = fluent_positions(passage, marks, (_, _) => false)
  mark_doubles(edit passage, fluent, doubles)

  // Removing a stutter can uncover a double too, as in "on and, and on".
  unstuttered = without_stutters(passage, fluent)
  if unstuttered.size < fluent.size { mark_doubles(edit passage, unstuttered, doubles) }
}

// A double can both hold a filler and be spread out, as "uh, um, huh" is. Its own is then no
// filler, but another double's still is.
fn reclaim_fillers(edit passage: [Token], lexicon: Lexicon, context: Context, marks: PieceMarks) {
  proved require are_fillers_listed(passage, keys_in(passage), lexicon.fillers.listed)
  claim keys_in(passage) == keys_in(old passage)
  claim are_fillers_listed(passage, keys_in(passage), lexicon.fillers.listed)
  claim keeps_doubles(passage, old passage)
  claim if are_doubles_listed(old passage, lexicon.doubles.listed) {
    are_doubles_listed(passage, lexicon.doubles.listed)
  }

  claim if misses_no_filler(old passage, lexicon.fillers) {
    misses_no_filler(passage, lexicon.fillers)
  }

  if not passage.any(token => token.is_filler) { return }
  positions =
    fluent_positions(passage, marks, (filler, next) => lexicon.fits_double(filler.key, next))
  if positions.size == passage.size or not positions.any(at => passage[at].is_filler) { return }

  mark_doubles(edit passage, positions, lexicon.doubles)
  if passage.any(token => token.is_filler and token.is_in_double) {
    for edit token in passage { token.is_filler = false }
    mark_fillers(edit passage, lexicon.fillers, context)
  }
}

fn mark_fillers(edit passage: [Token], fillers: Phrases, context: Context) {
  proved require are_fillers_listed(passage, keys_in(passage), fillers.listed)
  claim keys_in(passage) == keys_in(old passage)
  claim are_fillers_listed(passage, keys_in(old passage), fillers.listed)
  claim misses_no_filler(passage, fillers)

  ambiguous_from: Size = if is_set_off(passage, context) { 0 } else { 1 }
  mark_asides(edit passage, fillers, context, ambiguous_from)
  if not passage.all(token => token.is_noise()) { return }

  // An ambiguous filler may be a whole answer, as in "Uh, yeah." And with all of its words gone, a
  // passage would have nowhere to keep its quotation marks, unless the quotation goes on.
  for edit token in passage { token.is_filler = false }
  is_quoted = passage.any(token => token.spelling.opens_quote() or token.spelling.closes_quote())
    or (context.precedes_lone_quote and passage.any(token => token.follows_lone_quote))
  goes_on = passage.first()?.begins_longer_quote else false
  if goes_on or not is_quoted { mark_asides(edit passage, fillers, context, passage.size) }
}

// A silence or a note begins a passage, but doesn't set off the words after it.
fn is_set_off(passage: [Token], context: Context) -> Bool {
  context.follows_mark or (passage.first()?.spelling.opens_quote() else false)
}

// Marks the fillers, but no ambiguous one that begins before the position `ambiguous_from`.
fn mark_asides(edit passage: [Token], fillers: Phrases, context: Context, ambiguous_from: Size) {
  proved require are_fillers_listed(passage, keys_in(passage), fillers.listed)
  claim keys_in(passage) == keys_in(old passage)
  claim are_fillers_listed(passage, keys_in(old passage), fillers.listed)
  claim misses_no_filler(passage, fillers)

  has_lower_case = not context.is_in_capitals or passage.any(token => token.has_lower_case())
  for at in 0..passage.size {
    invariant (any token in passage { token.may_spare_fillers() })
      or every i in 0..at { not is_missed_filler(passage[i], fillers) }

    size = fillers.longest(
      passage[at].key,
      phrase => is_interjected(passage, at, phrase)
        and (at >= ambiguous_from or not phrase.is_ambiguous),
    )
    prove keys_in(passage) == keys_in(old passage)
    prove size == 0 or is_phrase(keys_in(old passage), at, at + size, fillers.listed)

    // "ER" is a place and not a filler, unless the transcript is in capitals.
    if has_lower_case and passage[at..at + size].any(token => token.is_in_capitals()) { continue }
    for edit token in passage[at..at + size] { token.is_filler = true }
    passage[at].filler_size = size
  }
}

// A phrase that's listed as a filler too is only a filler where there's nothing before it to
// correct. Anywhere else it may be all that explains "at three, I mean, at four".
fn mark_corrections(edit passage: [Token], corrections: Phrases) {
  proved require every token in passage { not token.is_correction }
  claim keys_in(passage) == keys_in(old passage)
  claim are_corrections_listed(passage, keys_in(old passage), corrections.listed)
  claim every i, token in passage { (old passage)[i].is_filler or not token.is_filler }
  claim every i, token in passage {
    token.is_filler or token.is_correction or not (old passage)[i].is_filler
  }

  first_word = passage.find_where(token => not token.is_noise()) else return
  for at in first_word + 1..passage.size {
    size = corrections.longest(passage[at].key, phrase => is_correcting(passage, at, phrase))
    prove keys_in(passage) == keys_in(old passage)
    prove size == 0 or is_phrase(keys_in(old passage), at, at + size, corrections.listed)
    for edit token in passage[at..at + size] {
      token.is_correction = true
      token.is_filler = false
    }
  }
}

// A phrase with a pause only after it is the end of a clause, as in "you know what I mean, you do".
fn is_correcting(passage: [Token], at: Size, phrase: Phrase) -> Bool {
  require 0 < at < passage.size
  claim if result { at + phrase.keys.size <= passage.size }

  if not is_interjected(passage, at, phrase) { return false }
  previous = passage[at - 1]
  last = passage[at + phrase.keys.size - 1]
  previous.is_paused() or previous.is_filler or previous.is_lead_in or last.ending == :open
}

// An editor should also see the phrases that the search can't use, such as one that opens a passage
// or holds a negation.
fn measure_corrections(edit passage: [Token], corrections: Phrases, context: Context) {
  for at in 0..passage.size {
    size = corrections.longest(passage[at].key, phrase => may_correct(passage, at, phrase, context))
    passage[at].correction_size = size
  }
}

fn may_correct(passage: [Token], at: Size, phrase: Phrase, context: Context) -> Bool {
  require at < passage.size

  said = passage[at..].first_items(phrase.keys.size)
  if said.size < phrase.keys.size { return false }
  for i, token in said {
    if token.key != phrase.keys[i] or token.is_in_note { return false }

    // "No, wait" is one phrase, but "I, mean" isn't.
    if i > 0 and said[i - 1].ending != :open and not said[i - 1].is_essential() { return false }
  }

  not phrase.is_ambiguous
    or (lies_between_marks(passage, at, at + said.size - 1)
      and (at > 0 or is_set_off(passage, context)))
}

fn mark_doubles(edit passage: [Token], positions: [Size], doubles: Phrases) {
  require lie_in(positions, passage)
  claim keys_in(passage) == keys_in(old passage)
  claim keeps_doubles(passage, old passage)
  claim if are_doubles_listed(old passage, doubles.listed) {
    are_doubles_listed(passage, doubles.listed)
  }

  claim every at in 0..positions.size {
    every keys in doubles.listed {
      if is_said_along(old passage, positions, at, keys) {
        are_in_double(passage, positions, at, keys.size)
      }
    }
  }

  for at, first in positions {
    // Marks are only added, and every double that begins before `at` has them.
    invariant keeps_doubles(passage, old passage)
    invariant if are_doubles_listed(old passage, doubles.listed) {
      are_doubles_listed(passage, doubles.listed)
    }

    invariant every done in 0..at {
      every keys in doubles.listed {
        if is_said_along(old passage, positions, done, keys) {
          are_in_double(passage, positions, done, keys.size)
        }
      }
    }

    size =
      doubles.longest(passage[first].key, phrase => is_said_whole(passage, positions, at, phrase))
    prove every phrase in doubles.starting_with(passage[first].key) {
      if is_said_along(old passage, positions, at, phrase.keys) { phrase.keys.size <= size }
    }

    prove every keys in doubles.listed {
      if is_said_along(old passage, positions, at, keys) { keys.size <= size }
    }

    prove every i in at..at + size {
      is_word_of_said(passage[positions[i]].key, keys_in(old passage), doubles.listed)
    }

    spec earlier = passage
    for i in at..at + size {
      invariant keeps_doubles(passage, earlier) and are_in_double(passage, positions, at, i - at)
      invariant if are_doubles_listed(earlier, doubles.listed) {
        are_doubles_listed(passage, doubles.listed)
      }

      passage[positions[i]].is_in_double = true
    }
  }
}

// The transcriber's hyphen in "that- that" says that it's a stutter and not a double.
inline fn is_said_whole(passage: [Token], positions: [Size], at: Size, phrase: Phrase) -> Bool {
  claim if result { at + phrase.keys.size <= positions.size }
  claim result == is_said_along(passage, positions, at, phrase.keys)

  if positions.size < at + phrase.keys.size { return false }
  for i, key in phrase.keys {
    token = passage[positions[at + i]]
    if token.key != key or token.spelling.is_cut_off() { return false }
  }

  true
}

// Returns the positions of the words that aren't pieces, without the fillers that don't count.
// `counts` is given a filler and the key of the next word that does.
fn fluent_positions(
  passage: [Token],
  marks: PieceMarks,
  counts: fn(Token, Str) -> Bool,
) -> List<Size> {
  claim lie_in(result, passage)

  var fluent = List<Size>()
  for index, token in reverse passage {
    next_key = if fluent.last() is some(next) { passage[next].key[..] } else { "" }
    is_word = not token.is_noise() or (token.is_filler and counts(token, next_key))
    if is_word and not is_piece_before(passage, index, fluent.last(), marks) { fluent.push(index) }
  }

  fluent.reversed()
}

// Returns these positions, with only the last of any run that holds the same word.
fn without_stutters(passage: [Token], positions: [Size]) -> List<Size> {
  require lie_in(positions, passage)
  claim lie_in(result, passage)

  var last_copies = List<Size>()
  for at, index in positions {
    is_repeated = positions.get(at + 1) is some(next) and passage[next].key == passage[index].key
    if not is_repeated { last_copies.push(index) }
  }

  last_copies
}

// Reports whether the phrase is said at this position as an aside, which the sentence can do
// without.
fn is_interjected(passage: [Token], at: Size, phrase: Phrase) -> Bool {
  require at < passage.size
  claim if result { at + phrase.keys.size <= passage.size }
  claim if result { keys_in(passage)[at..at + phrase.keys.size] == phrase.keys }
  claim if phrase.keys == [passage[at].key] and not phrase.is_ambiguous {
    result or passage[at].is_essential() or passage[at].must_stay()
  }

  said = passage[at..].first_items(phrase.keys.size)
  if said.size < phrase.keys.size { return false }
  for i, token in said {
    if token.key != phrase.keys[i] or token.is_essential() or token.must_stay() { return false }
    if i > 0 and said[i - 1].ending != :open { return false }
  }

  not phrase.is_ambiguous or lies_between_marks(passage, at, at + said.size - 1)
}

fn lies_between_marks(passage: [Token], first: Size, last: Size) -> Bool {
  require first <= last < passage.size

  // Without its "you know", "It was big, you know?" would turn into a question.
  follows_pause(passage, first) and passage[last].ending is not (:open | :question)
}

// The words from `at` on are these, within one passage, and none is cut off.
pub spec fn is_said_at(tokens: [Token], at: Int, keys: [Text]) -> Bool {
  0 <= at <= tokens.size - keys.size and every i in at..at + keys.size {
    is_whole_word(tokens[i], keys[i - at]) and (i == at or not tokens[i].starts_passage)
  }
}

// Each listed double that begins before `end` is marked.
pub spec fn has_doubles_marked(tokens: [Token], end: Int, listed: [List<Text>]) -> Bool {
  every at in 0..end {
    every keys in listed {
      if is_said_at(tokens, at, keys) {
        every i in at..at + keys.size { tokens[i].is_in_double }
      }
    }
  }
}

spec fn is_said_along(passage: [Token], positions: [Size], at: Int, keys: [Text]) -> Bool {
  0 <= at <= positions.size - keys.size and every i in at..at + keys.size {
    positions[i] < passage.size and is_whole_word(passage[positions[i]], keys[i - at])
  }
}

spec fn is_whole_word(token: Token, key: Str) -> Bool {
  token.key == key and not token.spelling.is_cut_off()
}

spec fn are_in_double(passage: [Token], positions: [Size], at: Int, size: Int) -> Bool {
  every i in at..at + size {
    0 <= i < positions.size and positions[i] < passage.size and passage[positions[i]].is_in_double
  }
}

spec fn keeps_doubles(passage: [Token], earlier: [Token]) -> Bool {
  passage.size == earlier.size
    and every i in 0..passage.size { passage[i].is_in_double or not earlier[i].is_in_double }
}

pub spec fn keys_in(tokens: [Token]) -> [Text] { tokens.map(token => token.key) }

// Of the words that were said, those from `first` up to `end` make a listed phrase.
pub spec fn is_phrase(said: [Text], first: Int, end: Int, listed: [List<Text>]) -> Bool {
  0 <= first < end <= said.size and listed.has(said[first..end])
}

pub spec fn is_in_phrase(said: [Text], index: Int, listed: [List<Text>]) -> Bool {
  any first in 0..index + 1 {
    any end in index + 1..said.size + 1 { is_phrase(said, first, end, listed) }
  }
}

pub spec fn are_fillers_listed(passage: [Token], said: [Text], listed: [List<Text>]) -> Bool {
  every i, token in passage {
    if token.is_filler { is_in_phrase(said, i, listed) }
  }
}

pub spec fn are_corrections_listed(passage: [Token], said: [Text], listed: [List<Text>]) -> Bool {
  every i, token in passage {
    if token.is_correction { is_in_phrase(said, i, listed) }
  }
}

pub spec fn is_word_of(key: Text, listed: [List<Text>]) -> Bool {
  any keys in listed { keys.has(key) }
}

// This is a word of an entry, all of whose words were said.
pub spec fn is_word_of_said(key: Text, said: [Text], listed: [List<Text>]) -> Bool {
  any keys in listed {
    keys.has(key) and every other in keys { said.has(other) }
  }
}

pub spec fn are_doubles_listed(passage: [Token], listed: [List<Text>]) -> Bool {
  every token in passage {
    if token.is_in_double { is_word_of_said(token.key, keys_in(passage), listed) }
  }
}

// Only words of listed fillers are marked, and each plain one before `end` is.
pub spec fn has_possible_fillers_marked(tokens: [Token], end: Int, fillers: Phrases) -> Bool {
  every at, token in tokens {
    if token.may_be_filler {
      is_word_of(token.key, fillers.listed)
    } else {
      at >= end or not fillers.has_plain_word(token.key)
    }
  }
}

pub spec fn misses_no_filler(passage: [Token], fillers: Phrases) -> Bool {
  (any token in passage { token.may_spare_fillers() })
    or every token in passage { not is_missed_filler(token, fillers) }
}

pub spec fn is_missed_filler(token: Token, fillers: Phrases) -> Bool {
  fillers.has_plain_word(token.key)
    and token.is_unmarked()
    and not (token.is_essential() or token.must_stay())
}
