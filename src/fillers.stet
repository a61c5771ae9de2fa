// Finds the fillers, such as "uh" and "you know".

import ./lexicon { Phrases }
import ./phrases {
  Context, begins_with, is_in_phrase, is_interjected, is_phrase, is_set_off, is_word_of, keys_in,
}
import ./tokens { Token, follows_pause, is_one_passage }

// This is given the whole transcript, before any passage is marked. An ambiguous filler that runs
// on from an ordinary word is left out, as in "I like".
pub fn mark_possible_fillers(edit tokens: [Token], fillers: Phrases) {
  proved require every token in tokens { not token.may_be_filler }
  claim has_possible_fillers_marked(tokens, tokens.size, fillers)

  for at in 0..tokens.size {
    invariant has_possible_fillers_marked(tokens, at, fillers)

    size = fillers.longest(
      tokens[at].key,
      phrase => begins_with(tokens[at..], phrase)
        and not (phrase.is_ambiguous and runs_on(tokens, at)),
    )
    prove every i in at..at + size { is_word_of(tokens[i].key, fillers.listed) }
    for edit token in tokens[at..at + size] { token.may_be_filler = true }
  }
}

fn runs_on(tokens: [Token], at: Size) -> Bool {
  require at < tokens.size

  not (follows_pause(tokens, at) or tokens[at].starts_passage or tokens[at - 1].may_be_filler)
}

pub fn mark_fillers(edit passage: [Token], fillers: Phrases, context: Context) {
  proved require are_fillers_listed(passage, keys_in(passage), fillers.listed)
  claim keys_in(passage) == keys_in(old passage)
  claim are_fillers_listed(passage, keys_in(old passage), fillers.listed)
  claim misses_no_filler(passage, fillers)

  ambiguous_from: Size = if is_set_off(passage, context) { 0 } else { 1 }
  mark_asides(edit passage, fillers, context, ambiguous_from)
  if not passage.all(token => token.is_noise()) { return }

  // An ambiguous filler may be a whole answer, as in "Uh, yeah." And with all of its words gone, a
  // passage would have nowhere to keep its quotation marks, unless the quotation goes on.
  for edit token in passage { token.is_filler = false }
  is_quoted = passage.any(token => token.spelling.opens_quote() or token.spelling.closes_quote())
    or (context.precedes_lone_quote and passage.any(token => token.follows_lone_quote))
  goes_on = passage.first()?.begins_longer_quote else false
  if goes_on or not is_quoted { mark_asides(edit passage, fillers, context, passage.size) }
}

// Marks the fillers, but no ambiguous one that begins before the position `ambiguous_from`.
fn mark_asides(edit passage: [Token], fillers: Phrases, context: Context, ambiguous_from: Size) {
  proved require are_fillers_listed(passage, keys_in(passage), fillers.listed)
  claim keys_in(passage) == keys_in(old passage)
  claim are_fillers_listed(passage, keys_in(old passage), fillers.listed)
  claim misses_no_filler(passage, fillers)

  has_lower_case = not context.is_in_capitals or passage.any(token => token.has_lower_case())
  for at in 0..passage.size {
    invariant (any token in passage { token.may_spare_fillers() })
      or every i in 0..at { not is_missed_filler(passage[i], fillers) }

    size = fillers.longest(
      passage[at].key,
      phrase => is_interjected(passage, at, phrase)
        and (at >= ambiguous_from or not phrase.is_ambiguous),
    )
    prove keys_in(passage) == keys_in(old passage)
    prove size == 0 or is_phrase(keys_in(old passage), at, at + size, fillers.listed)

    // "ER" is a place and not a filler, unless the transcript is in capitals.
    if has_lower_case and passage[at..at + size].any(token => token.is_in_capitals()) { continue }
    for edit token in passage[at..at + size] { token.is_filler = true }
    passage[at].filler_size = size
  }
}

pub spec fn are_fillers_listed(passage: [Token], said: [Text], listed: [List<Text>]) -> Bool {
  every i, token in passage {
    if token.is_filler { is_in_phrase(said, i, listed) }
  }
}

// Only words of listed fillers are marked, and each plain one before `end` is.
pub spec fn has_possible_fillers_marked(tokens: [Token], end: Int, fillers: Phrases) -> Bool {
  every at, token in tokens {
    if token.may_be_filler {
      is_word_of(token.key, fillers.listed)
    } else {
      at >= end or not fillers.has_plain_word(token.key)
    }
  }
}

pub spec fn misses_no_filler(passage: [Token], fillers: Phrases) -> Bool {
  (any token in passage { token.may_spare_fillers() })
    or every token in passage { not is_missed_filler(token, fillers) }
}

pub spec fn is_missed_filler(token: Token, fillers: Phrases) -> Bool {
  fillers.has_plain_word(token.key)
    and token.is_unmarked()
    and not (token.is_essential() or token.must_stay())
}

pub spec fn may_be_spared(tokens: [Token], index: Int) -> Bool {
  any at, token in tokens {
    token.may_spare_fillers() and is_one_passage(tokens, min(at, index), max(at, index))
  }
}
