// Finds the turns in which a listener only acknowledges, in the middle of someone else's sentence.
// Each is judged by the transcript as it was given, whichever others are dropped.

import unicode
import ../tidier { Word }
import ./draft { Removal }
import ./lexicon { Phrases }
import ./notes { is_letter_or_digit, without_notes }
import ./phrases { is_word_of }
import ./tokens { Token }
import ./written { Written, has_quote_or_bracket }

// Reports, for each word, whether its turn is dropped.
pub fn find_dropped_turns(words: [Word], tokens: [Token], acknowledgments: Phrases) -> List<Bool> {
  require words.size == tokens.size
  claim result.size == tokens.size
  claim every last in 0..tokens.size {
    every first in 0..last {
      if stays_in_turn(tokens, first, last + 1) { result[first] == result[last] }
    }
  }

  claim every at, token in tokens {
    if result[at] {
      (token.is_noise() or is_word_of(token.key, acknowledgments.listed))
        and not (token.is_essential() or token.must_stay())
    }
  }

  claim every at in 0..tokens.size {
    if result[at] { is_in_listeners_turn(words, tokens, at) }
  }

  claim every at in 0..tokens.size {
    if result[at] { not is_in_reply(tokens, at) }
  }

  var is_dropped = List.filled(tokens.size, false)
  if acknowledgments.listed.is_empty() { return is_dropped }

  // The turn before begins at `previous`, the listener's at `start`, and the one after at `end`.
  var previous: Size = 0, start: Size = 0
  for end, token in tokens {
    invariant previous <= start <= end
      and (start == 0 or (start < end and tokens[start].starts_turn))
    invariant previous == 0 or tokens[previous].starts_turn
    invariant stays_in_turn(tokens, previous, start) and stays_in_turn(tokens, start, end)
    invariant every at in start..tokens.size { not is_dropped[at] }

    if not token.starts_turn { continue }
    if previous < start
        and words[previous].speaker == words[end].speaker
        and only_acknowledges(tokens[start..end], acknowledgments)
        and not tokens[start..end].any(keeps_its_turn)
        and ends_mid_sentence(tokens[previous..start]) {
      prove is_listeners_turn(words, tokens, previous, start, end)
      prove every at in start..end { not is_in_reply(tokens, at) }
      for at in start..end { is_dropped[at] = true }
    }

    previous = start
    start = end
  }

  is_dropped
}

// Removes what's left of the dropped turns. A word that's already removed keeps its reason.
pub fn drop_turns(take removals: List<Removal?>, is_dropped: [Bool]) -> List<Removal?> {
  require removals.size == is_dropped.size
  claim result.size == is_dropped.size
  claim every index, entry in old removals {
    if entry is none and is_dropped[index] {
      result[index] == Removal { index, reason: :acknowledgment }
    } else {
      result[index] == entry
    }
  }

  for index, edit entry in removals {
    if entry is none and is_dropped[index] { entry = Removal { index, reason: :acknowledgment } }
  }

  removals
}

// One entry may begin another, and a filler may or may not be a word of one, as in "ah, yes". So
// every way to read the turn is followed at once.
fn only_acknowledges(turn: [Token], acknowledgments: Phrases) -> Bool {
  claim if result {
    every token in turn {
      token.is_noise() or is_word_of(token.key, acknowledgments.listed)
    }
  }

  // For each reading, these are the keys that its acknowledgment still lacks.
  var readings: List<List<Text>> = [[]]
  for token in turn {
    if token.starts_passage { readings.retain(lacking => lacking.is_empty()) }
    readings = read_on(readings, token, acknowledgments)
    if readings.is_empty() { return false }
  }

  readings.any(lacking => lacking.is_empty())
}

fn read_on(readings: [List<Text>], token: Token, acknowledgments: Phrases) -> List<List<Text>> {
  proved require are_on_list(readings, acknowledgments.listed)
  claim are_on_list(result, acknowledgments.listed)
  claim result.is_empty() or token.is_noise() or is_word_of(token.key, acknowledgments.listed)

  var next = List<List<Text>>()
  if token.is_noise() { next.extend(readings) }
  if token.written.is_cut_off() { return next }

  for lacking in readings {
    if lacking.is_empty() {
      for phrase in acknowledgments.starting_with(token.key) { next.push_unique(phrase.keys[1..]) }
    } else if lacking[0] == token.key {
      next.push_unique(lacking[1..])
    }
  }

  next
}

// The rules on negations, numbers, doubles and notes outrank the list. And with all of its words
// gone, a turn would have nowhere to keep a quotation mark.
fn keeps_its_turn(token: Token) -> Bool {
  written = token.written
  written.has_question_mark()
    or token.is_essential()
    or token.must_stay()
    or written.is_lone_quote()
    or has_quote_or_bracket(written.opening + written.closing)
}

// Reports whether the turn has a spoken word, and no sentence end follows its last one. That also
// has to hold as each filler and each aside in round brackets is taken off its end.
fn ends_mid_sentence(turn: [Token]) -> Bool {
  claim if result {
    any token in turn { token.is_spoken() }
  }

  claim every at in 0..turn.size {
    if finishes_turn(turn, at, turn.size) { not result }
  }

  aside_starts = find_asides(turn)
  var end = turn.size
  loop {
    invariant end == turn.size
      or every at in 0..turn.size { not finishes_turn(turn, at, turn.size) }
    decreases end

    last = last_open_word(turn[..end]) else return false
    aside = aside_around(last, aside_starts[..end]) else return true
    if word_before_bracket(turn[aside]) is some(word) { return not word.ends_sentence() }
    end = aside
  }
}

// Returns the position of the last spoken word that's no filler. It's none if there isn't one, or
// if a sentence end follows it or any of those fillers.
fn last_open_word(said: [Token]) -> Size? {
  claim if result is some(last) { last < said.size and said[last].is_spoken() }
  claim every at in 0..said.size {
    if finishes_turn(said, at, said.size) { result is none }
  }

  var end = said.size
  for at, token in reverse said {
    if not is_spoken_word(token) { continue }
    if ends_sentence(said[at..end]) { return none }
    if not (token.is_filler or token.may_be_filler) { return at }
    end = at
  }

  none
}

// Returns where the outermost aside that holds this position begins, if it's in one.
fn aside_around(at: Size, aside_starts: [Size?]) -> Size? {
  require at < aside_starts.size
  claim (result else at) <= at

  var first = at + 1
  for start in aside_starts[at..] { first = min(first, start else first) }
  if first <= at { first } else { none }
}

// An aside may be joined to the word before it, as in "there?(pause)".
fn word_before_bracket(token: Token) -> Written? {
  (joined, _) = token.written.text().cut('(')
  if joined.chars.any(is_letter_or_digit) { Written(joined) } else { none }
}

// Returns, for each token that ends an aside in round brackets, the position at which that began.
fn find_asides(turn: [Token]) -> List<Size?> {
  claim result.size == turn.size

  var starts = List<Size?>.filled(turn.size, none), unclosed = List<Size>()
  if not turn.any(token => token.written.closing.has(')') or token.written.core.has(')')) {
    return starts
  }

  for at, token in turn {
    for c in token.written.text().chars {
      if c == '(' { unclosed.push(at) }
      if c == ')' and unclosed.pop() is some(start) { starts[at] = start }
      if starts[at] is not none and is_letter_or_digit(c) { starts[at] = none }  // "(un)happy"
    }
  }

  starts
}

// Reports whether a sentence end follows the first of these tokens, which is the only spoken word.
fn ends_sentence(said: [Token]) -> Bool {
  require said.size > 0
  claim result or not said[0].written.ends_sentence() or said[0].written.text().has('[')

  // A word that has a note in it has to be read again, as in "left.[laughs]" and "left[laughs.]".
  holds_note = said[0].written.text().has('[')
  if not holds_note and said[0].written.ends_sentence() { return true }

  speech = without_notes(if holds_note { said } else { said[1..] })
  (_, marks) = unicode.split_suffix_where(speech, c => not is_letter_or_digit(c))
  marks.words().any(mark => Written(mark).ends_sentence())
}

fn is_spoken_word(token: Token) -> Bool {
  token.is_spoken() and token.written.core.chars.any(is_letter_or_digit)
}

pub spec fn is_in_listeners_turn(words: [Word], tokens: [Token], index: Int) -> Bool {
  any start in 0..index + 1 {
    any previous in 0..start {
      any end in index + 1..tokens.size { is_listeners_turn(words, tokens, previous, start, end) }
    }
  }
}

// The turn at `start` has no question mark. One speaker has those at `previous` and `end`, and the
// first of them has a spoken word.
spec fn is_listeners_turn(
  words: [Word],
  tokens: [Token],
  previous: Int,
  start: Int,
  end: Int,
) -> Bool {
  0 <= previous < start < end < tokens.size == words.size
    and (every at in previous + 1..end + 1 { tokens[at].starts_turn == (at == start or at == end) })
    and words[previous].speaker == words[end].speaker
    and (any at in previous..start { tokens[at].is_spoken() })
    and every at in start..end { not tokens[at].written.has_question_mark() }
}

// This word's turn comes just after a finished question or statement.
pub spec fn is_in_reply(tokens: [Token], index: Int) -> Bool {
  any start in 0..index + 1 {
    stays_in_turn(tokens, start, index + 1) and tokens[start].starts_turn and any last in 0..start {
      stays_in_turn(tokens, last, start) and finishes_turn(tokens, last, start)
    }
  }
}

// This spoken word ends a sentence, and has no note in it. Any others before `end` are fillers.
spec fn finishes_turn(tokens: [Token], last: Int, end: Int) -> Bool {
  0 <= last < end <= tokens.size
    and tokens[last].written.ends_sentence()
    and not tokens[last].written.text().has('[')
    and is_spoken_word(tokens[last])
    and every at in last + 1..end {
      tokens[at].is_filler or tokens[at].may_be_filler or not is_spoken_word(tokens[at])
    }
}

pub spec fn stays_in_turn(tokens: [Token], first: Int, end: Int) -> Bool {
  0 <= first and end <= tokens.size and every at in first + 1..end { not tokens[at].starts_turn }
}

spec fn are_on_list(readings: [List<Text>], listed: [List<Text>]) -> Bool {
  every lacking in readings {
    every key in lacking { is_word_of(key, listed) }
  }
}
