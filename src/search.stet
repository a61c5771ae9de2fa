// Decides what to remove from a transcript, one passage at a time.

part proofs/search

import ../tidier { Limits, Strength, WordCount }
import ./cuts { is_allowed, takes_end_of }
import ./draft { Draft, Point, Removal, has_no_noise, lists_kept, removes_as_much }
import ./grounds { grounds_last, has_grounds, have_grounds, kept_flags }
import ./meaning { Protection, keeps_meaning, reach }
import ./repeats { must_go }
import ./revisions { most_added_words }
import ./tokens { Token, is_one_passage, is_rising, lie_in, passage_end }

// What one sweep over a passage looks for.
type Pass =
  // Repeats of exactly this many words.
  | repeats(WordCount, repeats.Scope)
  // Revised starts of at most this many words.
  | revisions(WordCount, revisions.Scope)

// Returns an entry for each token, which is none if that token is kept.
pub fn find_removals(
  tokens: [Token],
  carried: [Protection],
  strength: Strength,
  limits: Limits,
) -> List<Removal?> {
  require carried.size == tokens.size
  claim result.size == tokens.size
  claim are_sound(result, tokens) and have_grounds(result, tokens, strength)
  claim has_no_noise(result, tokens) and has_no_stutter(result, tokens, 0)

  var removals = List<Removal?>()
  while removals.size < tokens.size {
    // The claims hold of the passages so far, and the next one begins where they end.
    invariant removals.size <= tokens.size and are_sound(removals, tokens)
    invariant removals.is_empty()
      or removals.size == tokens.size
      or tokens[removals.size].starts_passage
    decreases tokens.size - removals.size

    start = removals.size
    end = passage_end(tokens, start)
    draft = tidy_passage(tokens[start..end], carried[start..end], strength, limits)
    spec earlier = removals
    for at, entry in draft.removals {
      invariant removals.size == start + at and is_joined(removals, earlier, draft.removals)

      removals.push(if entry is some(removal) { removal.shifted(start) } else { none })
    }

    proof joining_keeps_grounds(removals, earlier, draft.removals, tokens, strength)
  }

  removals
}

pub spec fn are_sound(removals: [Removal?], tokens: [Token]) -> Bool {
  every index in 0..removals.size {
    if removals[index] is some(removal) {
      removal.index == index and removal.is_safe(tokens) and stays_in_passage(removal, tokens)
    }
  }
}

// From this position on, no plain stutter has both of its words left.
pub spec fn has_no_stutter(removals: [Removal?], tokens: [Token], from: Int) -> Bool {
  removals.size <= tokens.size and every at in max(from, 0)..removals.size - 1 {
    if removals[at] is none and removals[at + 1] is none { not must_go(tokens[at], tokens[at + 1]) }
  }
}

spec fn stays_in_passage(removal: Removal, tokens: [Token]) -> Bool {
  last = removal.repeated_at else removal.restart else removal.index
  every at in removal.index + 1..last + 1 { at < tokens.size and not tokens[at].starts_passage }
}

// Follows a word through each restart that repeats it, and returns the position of the last copy.
pub spec fn last_copy(removals: [Removal?], tokens: [Token], index: Size) -> Size {
  require removals.size == tokens.size and are_sound(removals, tokens) and index < tokens.size
  claim index <= result < tokens.size and tokens[result].key == tokens[index].key
  claim removals[result]?.repeated_at is none
  claim every at in index + 1..result + 1 { not tokens[at].starts_passage }
  decreases tokens.size - index

  echo = removals[index]?.repeated_at else return index
  last_copy(removals, tokens, echo)
}

// Each strength carries on from where the one before it stops, so it can only remove more.
fn tidy_passage(
  tokens: [Token],
  carried: [Protection],
  strength: Strength,
  limits: Limits,
) -> Draft {
  require carried.size == tokens.size
  proved require is_one_passage(tokens, 0, tokens.size - 1)
  claim result.tokens == tokens and result.removals.size == tokens.size
  claim result.strength == strength and has_no_stutter(result.removals, tokens, 0)

  var draft = Draft(tokens, strength)
  remove_repeats(edit draft, carried, 1, :clear_repeats)
  if strength == :light { return draft }

  remove_restarts(edit draft, carried, limits.longest_start, :clear_repeats, :clear_corrections)
  if strength == :medium { return draft }

  remove_dashed_pieces(edit draft, carried, limits.longest_start)

  // The remaining corrections go next, while their restarts still have the words that match, as in
  // "she sold the car, I mean, she sold th- she bought a van".
  sweep(edit draft, carried, :revisions(limits.longest_start, :all_corrections))
  remove_restarts(edit draft, carried, limits.longest_start, :all_repeats, :all_breaks)
  draft
}

// Returns a passage without its fillers, its clear repeats, or what may be pieces before a dash.
pub fn without_repeats(tokens: [Token], limits: Limits) -> Draft {
  proved require is_one_passage(tokens, 0, tokens.size - 1)
  claim result.tokens == tokens

  var draft = Draft(tokens, :strong)
  carried = List.filled(tokens.size, Protection {})
  remove_repeats(edit draft, carried, limits.longest_start, :clear_repeats)
  remove_dashed_pieces(edit draft, carried, limits.longest_start)
  draft
}

// Removing a revised start can both spoil an exact repeat and uncover one, so those are looked for
// before and after.
fn remove_restarts(
  edit draft: Draft,
  carried: [Protection],
  longest: WordCount,
  repeat_scope: repeats.Scope,
  scope: revisions.Scope,
) {
  require carried.size == draft.tokens.size
  proved require Pass.revisions(longest, scope).suits(draft.strength)
  proved require Pass.repeats(longest, repeat_scope).suits(draft.strength)
  claim removes_as_much(draft.removals, old draft.removals)

  remove_repeats(edit draft, carried, longest, repeat_scope)
  sweep(edit draft, carried, :revisions(longest, scope))
  remove_repeats(edit draft, carried, longest, repeat_scope)
}

fn remove_dashed_pieces(edit draft: Draft, carried: [Protection], longest: WordCount) {
  require carried.size == draft.tokens.size
  proved require draft.strength == :strong
  claim removes_as_much(draft.removals, old draft.removals)

  if draft.tokens.any(token => token.written.touches_dash()) {
    remove_repeats(edit draft, carried, longest, :dashed_pieces)
  }
}

// Short repeats go first, since they can hide a longer one: "we went went to, we went to".
fn remove_repeats(edit draft: Draft, carried: [Protection], longest: Size, scope: repeats.Scope) {
  require carried.size == draft.tokens.size
  proved require longest == 1 or draft.strength != :light
  proved require scope == :clear_repeats or draft.strength == :strong
  claim removes_as_much(draft.removals, old draft.removals)
  claim if longest > 0 { has_no_stutter(draft.removals, draft.tokens, 0) }

  for size in 1..=min(longest, draft.tokens.size / 2) {
    invariant size == 1 or has_no_stutter(draft.removals, draft.tokens, 0)

    sweep(edit draft, carried, :repeats(size, scope))
  }
}

// Visits each point between two kept words. Going from right to left means that a restart has been
// tidied by the time it's compared with anything.
fn sweep(edit draft: Draft, carried: [Protection], pass: Pass) {
  require carried.size == draft.tokens.size
  proved require pass.suits(draft.strength)
  claim removes_as_much(draft.removals, old draft.removals)
  claim if pass is :repeats(1, _) { has_no_stutter(draft.removals, draft.tokens, 0) }

  // The words before the point are kept[..left], and those after it are kept[right..].
  var kept = draft.kept(), left = kept.size, right = kept.size
  while left > 0 {
    invariant left <= right <= kept.size and lie_in(kept, draft.tokens)
    invariant lists_kept(kept[..left] + kept[right..], draft.removals)
    invariant if pass is :repeats(1, _) {
      has_no_stutter(
        draft.removals,
        draft.tokens,
        if right < kept.size { kept[right] } else { draft.tokens.size },
      )
    }

    before = kept[..left]
    after = kept[right..]
    spec last = before[left - 1]
    prove every at in last + 1..draft.tokens.size {
      if draft.removals[at] is none { after.size > 0 and after[0] <= at }
    }

    cut = if right < kept.size { pass.propose(draft.tokens, before, after) } else { [] }
    if not cut.is_empty()
        and keeps_meaning(
          draft.tokens,
          carried,
          cut,
          before.last_items(reach(cut.size)),
          after.first_items(reach(cut.size)),
        )
        and draft.remove(cut, proof_only(Point { before, after })) {
      left -= cut.size
    } else {
      left -= 1
      right -= 1
      kept[right] = kept[left]
    }
  }
}

spec fn Pass.suits(self, strength: Strength) -> Bool {
  match self {
    :repeats(size, scope) =>
      strength == :strong or (scope == :clear_repeats and (size == 1 or strength == :medium))
    :revisions(_, scope) =>
      strength == :strong or (strength == :medium and scope == :clear_corrections)
  }
}

// Given the kept words on each side of a point, returns removals for the last few before it, or
// none.
inline fn Pass.propose(self, tokens: [Token], before: [Size], after: [Size]) -> List<Removal> {
  require after.size > 0
  proved require lie_in(before, tokens), lie_in(after, tokens), is_rising(after)
  claim result.size <= before.size
  claim takes_end_of(result, before)
  claim if self is :repeats(1, _)
      and before.last() is some(last)
      and must_go(tokens[last], tokens[after[0]]) {
    result.size == 1 and result[0].restart == after[0] and result[0].repeated_at == after[0]
  }

  claim every strength: Strength {
    if @suits(strength) and not result.is_empty() { is_allowed(result, tokens, after, strength) }
  }

  match self {
    :repeats(size, _) if before.size < size or after.size < size => []
    :repeats(size, scope) =>
      repeats.propose(tokens, before[before.size - size..], after[..size], scope)
    :revisions(longest, scope) => {
      if tokens[after[0]].is_correction { return [] }
      last = before.find_last_where(index => not tokens[index].is_correction) else return []
      said = before[..last + 1].last_items(longest)
      restart = after.first_items(said.size + most_added_words)
      revisions.propose(tokens, said, before[last + 1..], restart, scope)
    }
  }
}
