// Finds the places that an editor should check, from what the automatic tidying removed and kept.

part proofs/queries

import ../tidier { Query, QueryKind, Refusal, Ruling, Word }
import ./coverage { Coverage, covers, is_valid }
import ./draft { Removal }
import ./rulings { is_refused }
import ./runs { Span, find_runs, is_one_run }
import ./tokens { Token }

// `exceeds_medium` is true for each removed word that medium would keep.
pub fn find_queries(
  words: [Word],
  tokens: [Token],
  removals: [Removal?],
  exceeds_medium: [Bool],
) -> List<Query> {
  require words.size == tokens.size == removals.size == exceeds_medium.size
  claim every query in result { query.first <= query.last < words.size }
  claim every at, entry in removals {
    if entry is not none and exceeds_medium[at] { is_in_guessed_run(result, tokens, removals, at) }
  }

  var queries = guesses(tokens, removals, exceeds_medium).map(span => query_at(words, span, :guess))
  queries += corrections_left_in(tokens, removals)
    .map(span => query_at(words, span, :correction_left_in))
  queries += repeats_left_in(tokens, removals).map(span => query_at(words, span, :repeat_left_in))
  queries.sort_by(query => (query.first, query.last))
  queries
}

// Returns the queries that none of the accepted rulings overlaps.
pub fn unsettled(queries: [Query], accepted: [Ruling], size: Size) -> List<Query> {
  proved require every query in queries { query.first <= query.last < size }
  proved require every ruling in accepted { is_valid(ruling, size) }
  claim every query in queries {
    result.has(query) or any at in query.first..query.last + 1 { covers(accepted, at) }
  }

  if accepted.is_empty() { return queries }
  settled = Coverage(accepted, size)
  queries.filter(query => not settled.overlaps(query.first, query.last))
}

fn query_at(words: [Word], span: Span, kind: QueryKind) -> Query {
  require span.last < words.size

  Span { first, last } = span
  Word { speaker, start, .. } = words[first]
  Query { kind, speaker, first, last, start, end: words[last].end }
}

fn guesses(tokens: [Token], removals: [Removal?], exceeds_medium: [Bool]) -> List<Span> {
  require tokens.size == removals.size == exceeds_medium.size
  claim every run in result { is_one_run(tokens, removals, run.first, run.last) }
  claim every at, entry in removals {
    if entry is not none and exceeds_medium[at] {
      any run in result { run.first <= at <= run.last }
    }
  }

  find_runs(tokens, removals).filter(
    run => removals[run.first..=run.last].any(is_unrepeated)
      or exceeds_medium[run.first..=run.last].has(true)
  )
}

fn is_unrepeated(entry: Removal?) -> Bool {
  entry is some(removal) and removal.reason == :abandoned_start and removal.repeated_at is none
}

fn corrections_left_in(tokens: [Token], removals: [Removal?]) -> List<Span> {
  require removals.size == tokens.size
  claim every span in result { span.last < tokens.size }

  var phrases = List<Span>()
  for first, token in tokens {
    entries = removals[first..].first_items(token.correction_size)
    if entries.is_empty() or entries.any(entry => entry is not none) { continue }
    last = first + entries.size - 1
    is_inside_another = phrases.last() is some(previous) and last <= previous.last
    if not is_inside_another { phrases.push(Span { first, last }) }
  }

  phrases
}

fn repeats_left_in(tokens: [Token], removals: [Removal?]) -> List<Span> {
  require removals.size == tokens.size
  claim every span in result { span.last < tokens.size }

  var repeats = List<Span>(), next: Size = 0
  for first, token in tokens {
    if first < next or removals[first] is not none or token.is_in_note { continue }
    var last = first, is_meant = is_meant_to_repeat(token)
    for at in first + 1..tokens.size {
      if tokens[at].starts_passage { break }
      if removals[at] is not none { continue }
      if tokens[at].key != token.key or tokens[at].is_in_note { break }
      last = at
      is_meant = is_meant and is_meant_to_repeat(tokens[at])
    }

    if last > first and not is_meant { repeats.push(Span { first, last }) }
    next = last + 1
  }

  repeats
}

fn is_meant_to_repeat(token: Token) -> Bool { token.is_in_double or token.is_in_split_negation }

spec fn is_in_guessed_run(
  queries: [Query],
  tokens: [Token],
  removals: [Removal?],
  index: Int,
) -> Bool {
  any query in queries {
    query.kind == :guess
      and query.first <= index <= query.last
      and is_one_run(tokens, removals, query.first, query.last)
  }
}

pub spec fn is_guess(queries: [Query], index: Int) -> Bool {
  any query in queries { query.kind == :guess and query.first <= index <= query.last }
}

// A ruling that wasn't refused covers this word, or another in its run.
pub spec fn is_run_ruled_on(
  tokens: [Token],
  removals: [Removal?],
  index: Int,
  rulings: [Ruling],
  refusals: [Refusal],
) -> Bool {
  any at in 0..tokens.size {
    is_one_run(tokens, removals, min(at, index), max(at, index)) and any ruling in rulings {
      ruling.first <= at <= ruling.last and not is_refused(ruling, refusals)
    }
  }
}
