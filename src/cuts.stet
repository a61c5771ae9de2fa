// Says which cuts the search may propose. A cut is the removals for one abandoned start, followed
// by those for its correction phrase. `Draft.remove` has every caller prove these rules.

import ../tidier { Strength }
import ./draft { Removal }
import ./tokens { Token, ends_clause }

// `after` has the positions of the words after the cut that haven't been removed.
pub spec fn is_allowed(cut: [Removal], tokens: [Token], after: [Size], strength: Strength) -> Bool {
  restart = after.first_items(start_size(cut) + 2)
  (is_repeat(cut, tokens, after.first_items(cut.size), strength)
      and (cut.size == 1 or strength != :light))
    or (is_revision(cut, tokens, restart, strength)
      and strength != :light
      and (strength == :strong or is_clear_correction(cut, tokens, restart)))
}

pub spec fn start_size(cut: [Removal]) -> Int {
  cut.find_where(removal => removal.reason == :correction_phrase) else cut.size
}

// The cut takes the last few of these words, and leaves none between them.
pub spec fn takes_end_of(cut: [Removal], before: [Size]) -> Bool {
  cut.size <= before.size
    and every i, removal in cut { removal.index == before[before.size - cut.size + i] }
}

// Unless the cut ends with a correction phrase, no semicolon or colon parts it from the restart.
pub spec fn keeps_clauses_apart(cut: [Removal], tokens: [Token], after: [Size]) -> Bool {
  last = cut.last() else return true
  restart = after.first() else return true
  last.reason == :correction_phrase or not has_colon_after(tokens, last.index, restart)
}

// The mark is on this word, or on the fillers and punctuation that follow it before `end`.
pub spec fn has_colon_after(tokens: [Token], index: Size, end: Size) -> Bool {
  any at in index..min(end, tokens.size) {
    tokens[at].has_colon() and every i in index + 1..at + 1 { tokens[i].is_noise() }
  }
}

// The restart says the cut's words again, one for one.
pub spec fn is_repeat(
  cut: [Removal],
  tokens: [Token],
  restart: [Size],
  strength: Strength,
) -> Bool {
  0 < cut.size == restart.size and every i, removal in cut {
    removal.reason == (if cut.size == 1 { :stutter } else { :repetition })
      and removal.restart == restart[0]
      and comes_again(tokens, removal.index, restart[i], strength)
      and (removal.repeated_at is none or removal.repeated_at == restart[i])
  }
}

// The restart begins as the start did, and only a correction phrase stands between them.
pub spec fn is_revision(
  cut: [Removal],
  tokens: [Token],
  restart: [Size],
  strength: Strength,
) -> Bool {
  start_size(cut) > 0
    and restart.size > 0
    and comes_again(tokens, cut[0].index, restart[0], strength)
    and has_own_copies(cut, tokens, restart)
    and every i, removal in cut {
      removal.restart == restart[0]
        and removal.reason
          == (if i < start_size(cut) { :abandoned_start } else { :correction_phrase })
        and (i < start_size(cut)
          or (removal.index < tokens.size and tokens[removal.index].is_correction))
    }
}

// Each word that's said to be repeated has a copy of its own in the restart, and they're in order.
// So one "not" can't stand for two.
pub spec fn has_own_copies(cut: [Removal], tokens: [Token], restart: [Size]) -> Bool {
  every j, removal in cut {
    if removal.repeated_at is some(echo) {
      restart.has(echo)
        and is_same_word(tokens, removal.index, echo)
        and every i in 0..j { (cut[i].repeated_at else -1) < echo }
    }
  }
}

// There's a correction phrase, and the start before it is unfinished or is said again, whole or
// with one word changed.
pub spec fn is_clear_correction(cut: [Removal], tokens: [Token], restart: [Size]) -> Bool {
  start = cut[..start_size(cut)]
  if start.is_empty() or start.size == cut.size { return false }
  last = tokens.get(start[start.size - 1].index) else return false
  last.is_lead_in
    or last.written.is_cut_off()
    or (every removal in start { removal.repeated_at is not none })
    or has_one_word_changed(start, tokens, restart)
}

// The restart has to end where the start did, with its clause or with the speech.
pub spec fn has_one_word_changed(start: [Removal], tokens: [Token], restart: [Size]) -> Bool {
  if not (0 < start.size <= restart.size) { return false }
  end = restart[start.size - 1]
  (any changed in 0..start.size {
    every i, removal in start {
      i == changed or is_same_word(tokens, removal.index, restart[i])
    }
  })
    and end < tokens.size
    and (ends_clause(tokens, end)
      or (restart.size == start.size and tokens[tokens.size - 1].ends_speech))
}

pub spec fn is_same_word(tokens: [Token], index: Int, later: Int) -> Bool {
  tokens.get(index) is some(word) and tokens.get(later) is some(again) and word.key == again.key
}

// The later word is the same one, or finishes one that was broken off. A dash may be ordinary
// punctuation, so only strong goes by one, and never to put a negation in a word's place.
pub spec fn comes_again(tokens: [Token], index: Int, later: Int, strength: Strength) -> Bool {
  word = tokens.get(index) else return false
  again = tokens.get(later) else return false
  is_broken_off = word.written.is_cut_off()
    or (strength == :strong and word.written.touches_dash() and not again.is_negation)
  word.key == again.key or (is_broken_off and again.key.starts_with(word.key))
}
