// Finds the runs, which are the longest unbroken stretches of removed words in one turn.

import ./draft { Removal }
import ./tokens { Token }

// A stretch of the transcript, which includes both of its ends.
pub data Span { first: Size, last: Size } where first <= last

pub fn find_runs(tokens: [Token], removals: [Removal?]) -> List<Span> {
  require removals.size == tokens.size
  claim every run in result { is_one_run(tokens, removals, run.first, run.last) }
  claim every at, entry in removals {
    entry is none or any run in result { run.first <= at <= run.last }
  }

  var runs = List<Span>(), first: Size = 0
  for at, entry in removals {
    invariant first == at or (first < at and is_one_run(tokens, removals, first, at))
    invariant every done in 0..first {
      removals[done] is none or any run in runs { run.first <= done <= run.last }
    }

    if entry is none {
      first = at + 1
    } else if at + 1 == tokens.size or tokens[at + 1].starts_turn or removals[at + 1] is none {
      runs.push(Span { first, last: at })
      first = at + 1
    }
  }

  runs
}

pub spec fn is_one_run(tokens: [Token], removals: [Removal?], first: Int, last: Int) -> Bool {
  0 <= first <= last < removals.size == tokens.size and every at in first..last + 1 {
    removals[at] is not none and (at == first or not tokens[at].starts_turn)
  }
}
