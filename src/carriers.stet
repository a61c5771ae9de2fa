// A removed word's quotation mark or bracket moves to a kept word of its passage, as in "“Um, go,
// uh”", or else of the next that has one. Those words are its carriers. This module stops strikes
// from taking all of them, which would lose the mark.

import ../tidier { Ruling }
import ./coverage { Coverage, is_valid }
import ./draft { Removal }
import ./runs { Span }
import ./tokens { Token, passage_end }
import ./written { has_quote_or_bracket }

// Returns, for each position, the first one that a strike from there may not reach. `strikes` has
// those that nothing else stands against.
pub fn strike_limits(tokens: [Token], removals: [Removal?], strikes: [Ruling]) -> List<Size> {
  require removals.size == tokens.size
  proved require every strike in strikes { is_valid(strike, tokens.size) }
  claim result.size == tokens.size

  var carriers = find_carriers(tokens, removals)
  limits = limits_for(carriers, tokens.size)
  if carriers.is_empty() { return limits }

  // Where several strikes would take the words between them, the last word has to stay.
  struck = Coverage(strikes.filter(strike => strike.last < limits[strike.first]), tokens.size)
  for edit span in carriers {
    if is_all_struck(span, removals, struck) { span.first = span.last }
  }

  limits_for(carriers, tokens.size)
}

// Returns the first and last kept words of each passage that carries such a mark.
fn find_carriers(tokens: [Token], removals: [Removal?]) -> List<Span> {
  require removals.size == tokens.size
  claim every span in result { span.last < tokens.size }

  var carriers = List<Span>(), start: Size = 0, has_moved_mark = false
  while start < tokens.size {
    end = passage_end(tokens, start)
    var kept: Span? = none
    for at in start..end {
      written = tokens[at].written
      if removals[at] is none {
        kept = Span { first: kept?.first else at, last: at }
      } else if has_quote_or_bracket(written.opening) or has_quote_or_bracket(written.closing) {
        has_moved_mark = true
      }
    }

    if has_moved_mark and kept is some(span) {
      carriers.push(span)
      has_moved_mark = false
    }

    start = end
  }

  carriers
}

// The limits keep a strike from covering the whole of any span.
fn limits_for(spans: [Span], size: Size) -> List<Size> {
  proved require every span in spans { span.last < size }
  claim result.size == size

  var limits = List<Size>()
  for span in spans { limits.grow_to(span.first + 1, span.last) }
  limits.grow_to(size, size)
  limits
}

fn is_all_struck(span: Span, removals: [Removal?], struck: Coverage) -> Bool {
  require span.last < removals.size == struck.next.size

  for at in span.first..span.last + 1 {
    if removals[at] is none and not struck.has(at) { return false }
  }

  true
}
