// Decides what to remove from a transcript, one passage at a time.

import ../tidier { Limits, Strength }
import ./draft { Draft, Removal }
import ./repeats
import ./revisions { Scope }
import ./tokens { Token, ends_clause, passage_end }

// Returns an entry for each token, which is none if that token is kept.
pub fn find_removals(tokens: [Token], strength: Strength, limits: Limits) -> List<Removal?> {
  claim result.size == tokens.size and are_sound(result, tokens)

  var removals = List<Removal?>()
  while removals.size < tokens.size {
    invariant removals.size <= tokens.size and are_sound(removals, tokens)

    start = removals.size
    draft = tidy_passage(tokens[start..passage_end(tokens, start)], strength, limits)
    for entry in draft.removals { removals.push(entry.map(removal => removal.shifted(start))) }
  }

  removals
}

pub spec fn are_sound(removals: [Removal?], tokens: [Token]) -> Bool {
  every index in 0..removals.size {
    if removals[index] is some(removal) {
      removal.index == index and removal.is_safe(tokens) and stays_in_passage(removal, tokens)
    }
  }
}

spec fn stays_in_passage(removal: Removal, tokens: [Token]) -> Bool {
  last = removal.repeated_at else removal.restart else removal.index
  every at in removal.index + 1..last + 1 { at < tokens.size and not tokens[at].starts_passage }
}

// Follows a word through each restart that repeats it, and returns the position of the last copy.
pub spec fn last_copy(removals: [Removal?], tokens: [Token], index: Size) -> Size {
  require removals.size == tokens.size and are_sound(removals, tokens) and index < tokens.size
  claim index <= result < tokens.size and tokens[result].key == tokens[index].key
  claim removals[result]?.repeated_at is none
  claim every at in index + 1..result + 1 { not tokens[at].starts_passage }
  decreases tokens.size - index

  echo = removals[index]?.repeated_at else return index
  last_copy(removals, tokens, echo)
}

// Each strength carries on from where the one before it stops, so it can only remove more.
fn tidy_passage(tokens: [Token], strength: Strength, limits: Limits) -> Draft {
  claim result.tokens == tokens

  var draft = Draft(tokens)
  remove_noise(edit draft)
  remove_repeats(edit draft, 1, :light)
  if strength == :light { return draft }

  remove_restarts(edit draft, limits.longest_start, :medium, :clear_corrections)
  if strength == :medium { return draft }

  // The remaining corrections go first, while their restarts still have the words that match, as in
  // "she sold the car, I mean, she sold th- she bought a van".
  remove_revisions(edit draft, limits.longest_start, :all_corrections)
  remove_restarts(edit draft, limits.longest_start, :strong, :all_breaks)
  draft
}

fn remove_noise(edit draft: Draft) {
  tokens = draft.tokens
  for index, token in tokens {
    if token.is_filler { _ = draft.remove([Removal { index, reason: :filler }]) }
    if not token.spelling.has_word() { _ = draft.remove([Removal { index, reason: :punctuation }]) }
  }
}

// Removing a revised start can both spoil an exact repeat and uncover one, so those are looked for
// before and after.
fn remove_restarts(edit draft: Draft, longest: Size, strength: Strength, scope: Scope) {
  remove_repeats(edit draft, longest, strength)
  remove_revisions(edit draft, longest, scope)
  remove_repeats(edit draft, longest, strength)
}

fn remove_revisions(edit draft: Draft, longest: Size, scope: Scope) {
  tokens = draft.tokens
  sweep(edit draft, (before, after) => revisions.propose(tokens, before, after, longest, scope))
}

// Short repeats go first, since they can hide a longer one: "we went went to, we went to".
fn remove_repeats(edit draft: Draft, longest: Size, strength: Strength) {
  tokens = draft.tokens
  for size in 1..=min(longest, tokens.size / 2) {
    sweep(edit draft, (before, after) => {
      if before.size < size or after.size < size { return [] }
      repeats.propose(tokens, before.last_items(size), after.first_items(size), strength)
    })
  }
}

// Visits each point between two kept words. `propose` is given the kept words on each side of it,
// and returns removals for the last few before it, or none. Going from right to left means that a
// restart has been tidied by the time it's compared with anything.
fn sweep(edit draft: Draft, propose: fn([Size], [Size]) -> List<Removal>) {
  // The words before the point are kept[..left], and those after it are kept[right..].
  var kept = draft.kept(), left = kept.size, right = kept.size
  while left > 0 {
    cut = if right < kept.size { propose(kept[..left], kept[right..]) } else { [] }
    if not cut.is_empty()
        and repeats_whole_numbers(draft.tokens, kept[left - cut.size..left], kept[right..])
        and not splits_number(draft.tokens, kept[..left - cut.size], cut)
        and draft.remove(cut) {
      left -= cut.size
    } else {
      left -= 1
      right -= 1
      kept[right] = kept[left]
    }
  }
}

// Reports whether the words after a cut go on to give its numbers, in order and in full. "Twenty
// five" repeats the word "twenty", but it doesn't repeat the number.
fn repeats_whole_numbers(tokens: [Token], cut: [Size], after: [Size]) -> Bool {
  lost = numbers_in(tokens, cut)
  lost == numbers_in(tokens, after.first_items(2 * cut.size + 2)).first_items(lost.size)
}

// Reports whether a cut may begin inside a number, as in "twenty two cars, I mean, two cars". The
// restart would join what's left of that number, and bring it back. Before a correction phrase, a
// word such as "and" or "point" may stand between the parts.
fn splits_number(tokens: [Token], earlier: [Size], cut: [Removal]) -> Bool {
  if not tokens[cut[0].index].is_number { return false }

  reach = if cut[cut.size - 1].reason == :correction_phrase { 2 } else { 1 }
  for index in reverse earlier.last_items(reach) {
    if ends_clause(tokens, index) { return false }
    if tokens[index].is_number { return true }
  }

  false
}

// Returns the keys of each run of number words.
fn numbers_in(tokens: [Token], positions: [Size]) -> List<List<Text>> {
  var numbers = List<List<Text>>()
  for run in positions.chunks_by(index => tokens[index].is_number) {
    if tokens[run[0]].is_number { numbers.push(run.map(index => tokens[index].key)) }
  }

  numbers
}
