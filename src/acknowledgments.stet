// Finds the turns in which a listener only acknowledges, in the middle of someone else's sentence.
// Each is judged by the transcript as it was given, whichever others are dropped.

import unicode
import ../tidier { Word }
import ./draft { Removal }
import ./lexicon { Phrases }
import ./notes { is_letter_or_digit, without_notes }
import ./spelling { Spelling, has_quote_or_bracket }
import ./tokens { Token }

// Reports, for each word, whether its turn is dropped.
pub fn find_dropped_turns(words: [Word], tokens: [Token], acknowledgments: Phrases) -> List<Bool> {
  require words.size == tokens.size
  claim result.size == tokens.size

  var is_dropped = List.filled(tokens.size, false)
  if acknowledgments.listed.is_empty() { return is_dropped }

  // The turn before begins at `previous`, the listener's at `start`, and the one after at `end`.
  var previous: Size = 0, start: Size = 0
  for end, token in tokens {
    if not token.starts_turn { continue }
    if previous < start
        and words[previous].speaker == words[end].speaker
        and only_acknowledges(tokens[start..end], acknowledgments)
        and not tokens[start..end].any(keeps_its_turn)
        and is_unfinished(tokens[previous..start]) {
      for at in start..end { is_dropped[at] = true }
    }

    previous = start
    start = end
  }

  is_dropped
}

// Removes what's left of the dropped turns. A word that's already removed keeps its reason.
pub fn drop_turns(take removals: List<Removal?>, is_dropped: [Bool]) -> List<Removal?> {
  require removals.size == is_dropped.size
  claim result.size == is_dropped.size

  for index, edit entry in removals {
    if entry is none and is_dropped[index] { entry = Removal { index, reason: :acknowledgment } }
  }

  removals
}

// One entry may begin another, and a filler may or may not be a word of one, as in "ah, yes". So
// every way to read the turn is followed at once.
fn only_acknowledges(turn: [Token], acknowledgments: Phrases) -> Bool {
  // For each reading, these are the keys that its acknowledgment still lacks.
  var readings: List<List<Text>> = [[]]
  for token in turn {
    if token.starts_passage { readings.retain(lacking => lacking.is_empty()) }
    readings = read_on(readings, token, acknowledgments)
    if readings.is_empty() { return false }
  }

  readings.any(lacking => lacking.is_empty())
}

fn read_on(readings: [List<Text>], token: Token, acknowledgments: Phrases) -> List<List<Text>> {
  var next = List<List<Text>>()
  if token.is_noise() { next.extend(readings) }
  if token.spelling.is_cut_off() { return next }

  for lacking in readings {
    if lacking.is_empty() {
      for phrase in acknowledgments.starting_with(token.key) { next.push_unique(phrase.keys[1..]) }
    } else if lacking[0] == token.key {
      next.push_unique(lacking[1..])
    }
  }

  next
}

// The rules on negations, numbers, doubles and notes outrank the list. And with all of its words
// gone, a turn would have nowhere to keep a quotation mark.
fn keeps_its_turn(token: Token) -> Bool {
  spelling = token.spelling
  spelling.has_question_mark()
    or token.is_essential()
    or token.must_stay()
    or spelling.is_lone_quote()
    or has_quote_or_bracket(spelling.opening + spelling.closing)
}

// Reports whether the turn has a spoken word, and no sentence end follows its last one.
fn is_unfinished(turn: [Token]) -> Bool {
  last = turn.find_last_where(is_spoken_word) else return false

  // A word that has a note in it has to be read again, as in "left.[laughs]" and "left[laughs.]".
  holds_note = turn[last].spelling.text().has('[')
  if not holds_note and turn[last].spelling.ends_sentence() { return false }

  speech = without_notes(if holds_note { turn[last..] } else { turn[last + 1..] })
  (_, marks) = unicode.split_suffix_where(speech, c => not is_letter_or_digit(c))
  not marks.words().any(mark => Spelling(mark).ends_sentence())
}

fn is_spoken_word(token: Token) -> Bool {
  token.is_spoken() and token.spelling.core.chars.any(is_letter_or_digit)
}
