// Finds the places that an editor should check, from what the automatic tidying removed and kept.

import ../tidier { Query, QueryKind, Ruling, Word }
import ./coverage { Coverage, is_valid }
import ./draft { Removal }
import ./runs { Span, find_runs }
import ./tokens { Token }

// `exceeds_medium` is true for each removed word that medium would keep.
pub fn find_queries(
  words: [Word],
  tokens: [Token],
  removals: [Removal?],
  exceeds_medium: [Bool],
) -> List<Query> {
  require words.size == tokens.size == removals.size == exceeds_medium.size
  claim every query in result { query.first <= query.last < words.size }

  var queries = guesses(tokens, removals, exceeds_medium).map(span => query_at(words, span, :guess))
  queries += corrections_left_in(tokens, removals)
    .map(span => query_at(words, span, :correction_left_in))
  queries += repeats_left_in(tokens, removals).map(span => query_at(words, span, :repeat_left_in))
  queries.sort_by(query => (query.first, query.last))
  queries
}

// Returns the queries that none of the accepted rulings overlaps.
pub fn unsettled(take queries: List<Query>, accepted: [Ruling], size: Size) -> List<Query> {
  proved require every query in queries { query.first <= query.last < size }
  proved require every ruling in accepted { is_valid(ruling, size) }

  if accepted.is_empty() { return queries }
  settled = Coverage(accepted, size)
  queries.filter(query => not settled.overlaps(query.first, query.last))
}

fn query_at(words: [Word], span: Span, kind: QueryKind) -> Query {
  require span.last < words.size

  Span { first, last } = span
  Word { speaker, start, .. } = words[first]
  Query { kind, speaker, first, last, start, end: words[last].end }
}

fn guesses(tokens: [Token], removals: [Removal?], exceeds_medium: [Bool]) -> List<Span> {
  require tokens.size == removals.size == exceeds_medium.size

  find_runs(tokens, removals).filter(
    run => removals[run.first..=run.last].any(is_unrepeated)
      or exceeds_medium[run.first..=run.last].has(true)
  )
}

fn is_unrepeated(entry: Removal?) -> Bool {
  entry is some(removal) and removal.reason == :abandoned_start and removal.repeated_at is none
}

fn corrections_left_in(tokens: [Token], removals: [Removal?]) -> List<Span> {
  require removals.size == tokens.size
  claim every span in result { span.last < tokens.size }

  var phrases = List<Span>()
  for first, token in tokens {
    entries = removals[first..].first_items(token.correction_size)
    if entries.is_empty() or entries.any(entry => entry is not none) { continue }
    last = first + entries.size - 1
    is_inside_another = phrases.last() is some(previous) and last <= previous.last
    if not is_inside_another { phrases.push(Span { first, last }) }
  }

  phrases
}

fn repeats_left_in(tokens: [Token], removals: [Removal?]) -> List<Span> {
  require removals.size == tokens.size
  claim every span in result { span.last < tokens.size }

  var repeats = List<Span>(), next: Size = 0
  for first, token in tokens {
    if first < next or removals[first] is not none or token.is_in_note { continue }
    var last = first, is_meant = is_meant_to_repeat(token)
    for at in first + 1..tokens.size {
      if tokens[at].starts_passage { break }
      if removals[at] is not none { continue }
      if tokens[at].key != token.key or tokens[at].is_in_note { break }
      last = at
      is_meant = is_meant and is_meant_to_repeat(tokens[at])
    }

    if last > first and not is_meant { repeats.push(Span { first, last }) }
    next = last + 1
  }

  repeats
}

fn is_meant_to_repeat(token: Token) -> Bool { token.is_in_double or token.is_in_split_negation }
