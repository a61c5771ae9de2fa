// Finds the places that an editor should check, from what the automatic tidying removed and kept.

import ../tidier { Query, QueryKind, Word }
import ./draft { Removal }
import ./runs { Span, find_runs }
import ./tokens { Token }

// `exceeds_medium` is true for each removed word that medium would keep.
pub fn find_queries(
  words: [Word],
  tokens: [Token],
  removals: [Removal?],
  exceeds_medium: [Bool],
) -> List<Query> {
  require words.size == tokens.size == removals.size == exceeds_medium.size

  guesses(tokens, removals, exceeds_medium).map(span => query_at(words, span, :guess))
}

fn query_at(words: [Word], span: Span, kind: QueryKind) -> Query {
  require span.last < words.size

  Span { first, last } = span
  Word { speaker, start, .. } = words[first]
  Query { kind, speaker, first, last, start, end: words[last].end }
}

fn guesses(tokens: [Token], removals: [Removal?], exceeds_medium: [Bool]) -> List<Span> {
  require tokens.size == removals.size == exceeds_medium.size

  find_runs(tokens, removals).filter(
    run => removals[run.first..=run.last].any(is_unrepeated)
      or exceeds_medium[run.first..=run.last].has(true)
  )
}

fn is_unrepeated(entry: Removal?) -> Bool {
  entry is some(removal) and removal.reason == :abandoned_start and removal.repeated_at is none
}
