// Restores the removed words that an editor has ruled to keep.

import ./coverage { Coverage }
import ./draft { Removal }
import ./runs { find_runs }
import ./tokens { Token }

pub fn restored(tokens: [Token], automatic: [Removal?], keeps: Coverage) -> List<Removal?> {
  require tokens.size == automatic.size == keeps.next.size
  claim result.size == tokens.size

  var removals = copy automatic
  restore_fillers(edit removals, tokens, keeps)

  // Part of an abandoned start could say something that the speaker never meant.
  for run in find_runs(tokens, automatic) {
    var is_touched = false
    for at in run.first..run.last + 1 {
      if is_of_start(automatic[at]) and keeps.overlaps(at, at) { is_touched = true }
    }

    if not is_touched { continue }
    for at in run.first..run.last + 1 {
      if is_of_start(automatic[at]) { removals[at] = none }
    }
  }

  removals
}

fn restore_fillers(edit removals: [Removal?], tokens: [Token], keeps: Coverage) {
  require tokens.size == removals.size == keeps.next.size

  var end = 0
  for at, token in tokens {
    if removals[at]?.reason != :filler { continue }
    last = max(at, at + token.filler_size - 1)
    if keeps.overlaps(at, last) { end = max(end, last + 1) }
    if at < end { removals[at] = none }
  }
}

fn is_of_start(entry: Removal?) -> Bool {
  entry?.reason is some(:stutter | :repetition | :abandoned_start | :correction_phrase)
}
