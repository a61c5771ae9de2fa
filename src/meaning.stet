// Refuses cuts that would change what the speaker said, though each word of theirs is safe to
// remove. `before` and `after` hold the positions of the nearest kept words on each side of the
// restart.

import ./cuts { has_colon_after, keeps_clauses_apart, takes_end_of }
import ./draft { Removal }
import ./pieces { has_piece_mark, is_stumble_before_dash }
import ./tokens { Token, ends_clause, is_followed_by_filler, lie_in }

// "Two and a half" has two joiners in a row.
const most_joiners = 2

// How many words later a negation is still felt, as in "I don't believe at all that he did".
pub const negation_reach = 12

// How close to a start the last negation and the last number in its clause are. The restart would
// join them, though the speaker may have been taking them back.
pub data Protection { negation: Distance = :far, number: Distance = :far }

pub type Distance = adjacent | near | far

// `earlier` holds the positions of the last few kept words before the start.
pub fn Protection.new(tokens: [Token], earlier: [Size]) -> Protection {
  require earlier.size <= negation_reach, lie_in(earlier, tokens)

  Protection {
    negation: negation_distance(tokens, earlier),
    number: number_distance(tokens, earlier),
  }
}

// Returns the protection that the two give together.
pub fn Protection.joined_with(self, other: Protection) -> Protection {
  Protection { negation: nearer(@negation, other.negation), number: nearer(@number, other.number) }
}

fn nearer(first: Distance, second: Distance) -> Distance {
  if first == :adjacent or second == :far { first } else { second }
}

// How many words on each side of the restart can bear on a cut of this size.
pub fn reach(size: Size) -> Int { 2 * size + negation_reach }

// `carried` has the protection that reaches each token from before an interruption.
pub fn keeps_meaning(
  tokens: [Token],
  carried: [Protection],
  cut: [Removal],
  before: [Size],
  after: [Size],
) -> Bool {
  require carried.size == tokens.size
  require 0 < cut.size <= before.size, after.size > 0, lie_in(before, tokens), lie_in(after, tokens)
  claim if result and takes_end_of(cut, before) { keeps_clauses_apart(cut, tokens, after) }

  // A plain stutter is never refused.
  claim result
    or cut.size > 1
    or cut[0].reason != :stutter
    or cut[0].repeated_at is none
    or tokens[before[before.size - 1]].is_number
    or has_colon_after(tokens, before[before.size - 1], after[0])

  first = before.size - cut.size
  removed = before[first..]
  earlier = before[..first].last_items(negation_reach)
  is_corrected = cut[cut.size - 1].reason == :correction_phrase
  is_piece = cut[0].reason == :stutter and cut[0].repeated_at is none
  repeats_whole_numbers(tokens, removed, after)
    and not Protection(tokens, earlier).stops(tokens, cut, removed)
    and not carried[removed[0]].stops(tokens, cut, removed)
    and not may_lose_quote(tokens, cut, removed)
    and not (is_piece and was_said_whole(tokens, earlier.last(), removed[0]))
    and (is_corrected
      or not (precedes_colon(tokens, before[before.size - 1], after[0])
        or may_span_clauses(tokens, cut, removed, first == 0)))
}

fn Protection.stops(self, tokens: [Token], cut: [Removal], removed: [Size]) -> Bool {
  require 0 < cut.size == removed.size, lie_in(removed, tokens)

  is_corrected = cut[cut.size - 1].reason == :correction_phrase

  // The start may begin inside a number, as in "twenty two cars, I mean, two cars".
  may_be_one_number = @number == :adjacent or (is_corrected and @number == :near)
  (may_be_one_number and begins_with_number(tokens, removed))
    or (is_corrected and may_revive_negation(cut, @negation))
}

// Reports whether the words after a cut go on to give its numbers, in order and in full. "Twenty
// five" repeats the word "twenty", but it doesn't repeat the number.
fn repeats_whole_numbers(tokens: [Token], cut: [Size], after: [Size]) -> Bool {
  require lie_in(cut, tokens), lie_in(after, tokens)

  lost = numbers_in(tokens, cut)
  lost == numbers_in(tokens, after).first_items(lost.size)
}

fn begins_with_number(tokens: [Token], positions: [Size]) -> Bool {
  require lie_in(positions, tokens)

  for index in positions {
    if tokens[index].is_number { return true }
    if not tokens[index].is_joiner { break }
  }

  false
}

// Joiners don't part a number from a start. Any one other word leaves it near, as in "two by four".
fn number_distance(tokens: [Token], earlier: [Size]) -> Distance {
  require lie_in(earlier, tokens)

  last = earlier.find_last_where(index => tokens[index].is_number) else return :far
  between = earlier[last + 1..]
  if between.size > most_joiners or earlier[last..].any(index => ends_protection(tokens, index)) {
    return :far
  }

  if between.all(index => tokens[index].is_joiner) { return :adjacent }
  if between.size == 1 { :near } else { :far }
}

// Returns the keys of each run of number words, with any joiners that stand inside it. A stumble
// before a dash doesn't end a run.
fn numbers_in(tokens: [Token], positions: [Size]) -> List<List<Text>> {
  require lie_in(positions, tokens)
  claim result.is_empty() or any index in positions { tokens[index].is_number }

  var numbers = List<List<Text>>(), run = List<Text>(), joiners = List<Text>()
  for at, index in positions {
    token = tokens[index]
    if token.is_number {
      run += replace(edit joiners, [])
      run.push(token.key)
    } else if token.is_joiner and not run.is_empty() {
      joiners.push(token.key)
    } else if not run.is_empty() {
      if positions.get(at + 1) is some(next) and is_stumble_before_dash(token, tokens[next]) {
        continue
      }

      numbers.push(replace(edit run, []))
      joiners.clear()
    }
  }

  if not run.is_empty() { numbers.push(run) }
  numbers
}

fn negation_distance(tokens: [Token], earlier: [Size]) -> Distance {
  require lie_in(earlier, tokens)

  last = earlier.find_last_where(index => tokens[index].is_negation) else return :far
  if earlier[last..].any(index => ends_protection(tokens, index)) { return :far }
  if last + 1 == earlier.size { :adjacent } else { :near }
}

// The speaker may only have paused at a dash or an ellipsis, so it takes some other mark.
fn ends_protection(tokens: [Token], index: Size) -> Bool {
  require index < tokens.size

  token = tokens[index]
  ends_clause(tokens, index) and (token.ending != :dash or token.written.has_comma_or_colon())
}

// Reports whether a correction may be taking back a negation that comes before its start, as in
// "not guilty, I mean, guilty". The restart would join that negation, and say the opposite.
fn may_revive_negation(cut: [Removal], distance: Distance) -> Bool {
  if distance != :near { return distance == :adjacent }

  // A restart that changes none of its start's words may be correcting an earlier one.
  cut.all(removal => removal.reason != :abandoned_start or removal.repeated_at is not none)
}

// A passage doesn't end at a mark that could be an apostrophe, as in "‘I like red’, I mean, I like
// blue". So a start that holds one goes only if the restart has it too.
fn may_lose_quote(tokens: [Token], cut: [Removal], removed: [Size]) -> Bool {
  require cut.size == removed.size, lie_in(removed, tokens)
  claim if result { cut.any(removal => removal.reason == :abandoned_start) }

  for i, removal in cut {
    is_lost = removal.reason == :abandoned_start and removal.repeated_at is none
    if is_lost and tokens[removed[i]].written.may_bear_quote() { return true }
  }

  false
}

// Reports whether a word with no hyphen is the copy that was kept of a whole one, as the second is
// in "to to— Toronto". `previous` is the position of the kept word before it.
fn was_said_whole(tokens: [Token], previous: Size?, index: Size) -> Bool {
  require index < tokens.size

  if tokens[index].written.is_cut_off() { return false }
  for at in (previous else -1) + 1..index {
    if tokens[at].key == tokens[index].key and not has_piece_mark(tokens[at]) { return true }
  }

  false
}

// Reports whether a semicolon or a colon is on a word, or on the fillers between it and `end`.
fn precedes_colon(tokens: [Token], index: Size, end: Size) -> Bool {
  require end <= tokens.size
  claim result == has_colon_after(tokens, index, end)

  for at in index..end {
    if at > index and not tokens[at].is_noise() { break }
    if tokens[at].has_colon() { return true }
  }

  false
}

// A start with a semicolon or a colon inside it may be the end of one clause and the beginning of
// the next, as in "they fell; we fell; we rose". It isn't if the speaker broke off and began the
// whole passage again, as in "he said: go, he said: go home".
fn may_span_clauses(tokens: [Token], cut: [Removal], removed: [Size], opens_passage: Bool) -> Bool {
  require 0 < cut.size == removed.size, lie_in(removed, tokens)
  claim if result { cut.size > 1 }

  last = removed[removed.size - 1]
  for i in 0..cut.size - 1 {
    if not precedes_colon(tokens, removed[i], removed[i + 1]) { continue }
    is_repeated = cut[i].repeated_at is some(echo) and (tokens.get(echo)?.has_colon() else false)
    is_broken_off = tokens[last].is_paused() or is_followed_by_filler(tokens, last)
    if not (opens_passage and is_broken_off and is_repeated) { return true }
  }

  false
}
