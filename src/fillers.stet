// Finds the fillers, such as "uh" and "you know".

import ./lexicon { Lexicon, Phrases }
import ./phrases {
  Context, begins_with, is_in_phrase, is_interjected, is_phrase, is_set_off, is_word_of, keys_in,
}
import ./tokens { Token, follows_pause, is_one_passage }

// What was found at one word of a passage. `size` is that of the filler which begins there.
pub data Finding { is_filler: Bool = false, size: Size = 0 }

// Where in a passage an ambiguous filler may begin.
type AmbiguousPlaces = anywhere | after_first_word | nowhere

fn AmbiguousPlaces.has(self, at: Size) -> Bool {
  match self {
    :anywhere => true
    :after_first_word => at > 0
    :nowhere => false
  }
}

// This is given the whole transcript, before any passage is marked. An ambiguous filler that runs
// on from an ordinary word is left out, as in "I like".
pub fn mark_possible_fillers(edit tokens: [Token], fillers: Phrases) {
  proved require every token in tokens { not token.may_be_filler }
  claim has_possible_fillers_marked(tokens, tokens.size, fillers)

  for at in 0..tokens.size {
    invariant has_possible_fillers_marked(tokens, at, fillers)

    size = fillers.longest(
      tokens[at].key,
      phrase => begins_with(tokens[at..], phrase)
        and not (phrase.is_ambiguous and runs_on(tokens, at)),
    )
    prove every i in at..at + size { is_word_of(tokens[i].key, fillers.listed) }
    for edit token in tokens[at..at + size] { token.may_be_filler = true }
  }
}

fn runs_on(tokens: [Token], at: Size) -> Bool {
  require at < tokens.size

  not (follows_pause(tokens, at) or tokens[at].starts_passage or tokens[at - 1].may_be_filler)
}

// Returns an entry for each word. The fillers aren't marked yet, since a double may still take one.
pub fn find_fillers(passage: [Token], lexicon: Lexicon, context: Context) -> List<Finding> {
  claim are_findings_sound(result, passage, lexicon.fillers)

  usual = find_with(
    passage,
    lexicon,
    if is_set_off(passage, context) { :anywhere } else { :after_first_word },
  )
  for at, token in passage {
    if token.written.has_word() and not usual[at].is_filler { return usual }
  }

  // There's nothing but fillers, so an ambiguous one may be the whole answer, as in "Uh, yeah."
  if is_quoted_alone(passage, context) { return List.filled(passage.size, Finding {}) }
  find_with(passage, lexicon, :nowhere)
}

pub fn mark_fillers(edit passage: [Token], found: [Finding]) {
  require found.size == passage.size
  claim every at, token in passage { token.is_filler == found[at].is_filler }

  for at, edit token in passage {
    token.is_filler = found[at].is_filler
    token.filler_size = found[at].size
  }
}

// With all of its words gone, such a passage would have nowhere to keep its quotation marks.
fn is_quoted_alone(passage: [Token], context: Context) -> Bool {
  is_quoted = passage.any(token => token.written.opens_quote() or token.written.closes_quote())
    or (context.precedes_lone_quote and passage.any(token => token.follows_lone_quote))
  goes_on = passage.first()?.begins_longer_quote else false
  is_quoted and not goes_on
}

fn find_with(passage: [Token], lexicon: Lexicon, ambiguous: AmbiguousPlaces) -> List<Finding> {
  claim are_findings_sound(result, passage, lexicon.fillers)

  has_lower_case = not lexicon.is_for_capitals or passage.any(token => token.has_lower_case())
  var found = List.filled(passage.size, Finding {})
  for at in 0..passage.size {
    invariant found.size == passage.size
    invariant every i, finding in found {
      if finding.is_filler { is_in_phrase(keys_in(passage), i, lexicon.fillers.listed) }
    }

    invariant (any token in passage { token.may_spare_fillers() }) or every i in 0..at {
      found[i].is_filler or not is_plain_filler(passage[i], lexicon.fillers)
    }

    size = lexicon.fillers.longest(
      passage[at].key,
      phrase => is_interjected(passage, at, phrase)
        and (ambiguous.has(at) or not phrase.is_ambiguous),
    )
    prove size == 0 or is_phrase(keys_in(passage), at, at + size, lexicon.fillers.listed)

    // "ER" is a place and not a filler, unless the transcript is in capitals.
    if has_lower_case and passage[at..at + size].any(token => token.is_in_capitals()) { continue }
    for edit finding in found[at..at + size] { finding.is_filler = true }
    found[at].size = size
  }

  found
}

// Only listed fillers are found, and every plain one is, unless the passage may spare it.
pub spec fn are_findings_sound(found: [Finding], passage: [Token], fillers: Phrases) -> Bool {
  found.size == passage.size
    and (every i, finding in found {
      if finding.is_filler { is_in_phrase(keys_in(passage), i, fillers.listed) }
    })
    and ((any token in passage { token.may_spare_fillers() })
      or every i, token in passage { found[i].is_filler or not is_plain_filler(token, fillers) })
}

spec fn is_plain_filler(token: Token, fillers: Phrases) -> Bool {
  fillers.has_plain_word(token.key) and not (token.is_essential() or token.must_stay())
}

pub spec fn are_fillers_listed(passage: [Token], said: [Text], listed: [List<Text>]) -> Bool {
  every i, token in passage {
    if token.is_filler { is_in_phrase(said, i, listed) }
  }
}

// Only words of listed fillers are marked, and each plain one before `end` is.
pub spec fn has_possible_fillers_marked(tokens: [Token], end: Int, fillers: Phrases) -> Bool {
  every at, token in tokens {
    if token.may_be_filler {
      is_word_of(token.key, fillers.listed)
    } else {
      at >= end or not fillers.has_plain_word(token.key)
    }
  }
}

pub spec fn misses_no_filler(passage: [Token], fillers: Phrases) -> Bool {
  (any token in passage { token.may_spare_fillers() })
    or every token in passage { not is_missed_filler(token, fillers) }
}

pub spec fn is_missed_filler(token: Token, fillers: Phrases) -> Bool {
  fillers.has_plain_word(token.key)
    and token.is_unmarked()
    and not (token.is_essential() or token.must_stay())
}

pub spec fn may_be_spared(tokens: [Token], index: Int) -> Bool {
  any at, token in tokens {
    token.may_spare_fillers() and is_one_passage(tokens, min(at, index), max(at, index))
  }
}
