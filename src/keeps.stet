// Restores the removed words that an editor has ruled to keep.

import ./coverage { Coverage }
import ./draft { Removal }
import ./runs { Span, find_runs }
import ./tokens { Token }

pub fn restored(tokens: [Token], automatic: [Removal?], keeps: Coverage) -> List<Removal?> {
  require tokens.size == automatic.size == keeps.next.size
  claim result.size == tokens.size and only_restores(result, automatic)
  claim every at, entry in result {
    if keeps.has(at) { entry?.reason != :filler and not returns_with_run(entry) }
  }

  var removals = copy automatic
  restore_fillers(edit removals, tokens, keeps)
  runs = find_runs(tokens, automatic)
  for done, run in runs {
    invariant only_restores(removals, automatic)
    invariant every at, entry in removals { entry?.reason != :filler or not keeps.has(at) }
    invariant every i in 0..done {
      every at in runs[i].first..runs[i].last + 1 {
        not (returns_with_run(removals[at]) and keeps.has(at))
      }
    }

    restore_run(edit removals, run, keeps)
  }

  removals
}

// Part of an abandoned start could say something that the speaker never meant.
fn restore_run(edit removals: [Removal?], run: Span, keeps: Coverage) {
  require run.last < removals.size == keeps.next.size
  claim only_restores(removals, old removals)
  claim every at in run.first..run.last + 1 {
    not (returns_with_run(removals[at]) and keeps.has(at))
  }

  var is_touched = false
  for at in run.first..run.last + 1 {
    if returns_with_run(removals[at]) and keeps.has(at) { is_touched = true }
  }

  if not is_touched { return }
  for at in run.first..run.last + 1 {
    if returns_with_run(removals[at]) { removals[at] = none }
  }
}

fn restore_fillers(edit removals: [Removal?], tokens: [Token], keeps: Coverage) {
  require tokens.size == removals.size == keeps.next.size
  claim only_restores(removals, old removals)
  claim every at, entry in removals { entry?.reason != :filler or not keeps.has(at) }

  var end = 0
  for at, token in tokens {
    if removals[at]?.reason != :filler { continue }
    last = max(at, at + token.filler_size - 1)
    if keeps.overlaps(at, last) { end = max(end, last + 1) }
    if at < end { removals[at] = none }
  }
}

fn returns_with_run(entry: Removal?) -> Bool {
  entry?.reason
    is some(:stutter | :repetition | :abandoned_start | :correction_phrase | :acknowledgment)
}

spec fn only_restores(removals: [Removal?], earlier: [Removal?]) -> Bool {
  removals.size == earlier.size
    and every at, entry in removals { entry is none or entry == earlier[at] }
}
