// Finds the runs, which are the longest unbroken stretches of removed words in one turn.

import ./draft { Removal }
import ./tokens { Token }

// A stretch of the transcript, which includes both of its ends.
pub data Span { first: Size, last: Size } where first <= last

pub fn find_runs(tokens: [Token], removals: [Removal?]) -> List<Span> {
  require removals.size == tokens.size
  claim every run in result { run.last < tokens.size }

  var runs = List<Span>(), first: Size = 0
  for at, entry in removals {
    invariant first <= at

    if entry is none {
      first = at + 1
    } else if at + 1 == tokens.size or tokens[at + 1].starts_turn or removals[at + 1] is none {
      runs.push(Span { first, last: at })
      first = at + 1
    }
  }

  runs
}
