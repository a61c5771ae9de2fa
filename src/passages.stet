// Marks the fillers, correction phrases and doubles, one passage at a time. They compete for the
// same words, so the order in which they're found matters.

part proofs/passages

import ../tidier { Word }
import ./corrections { are_corrections_listed, mark_corrections, measure_corrections }
import ./doubles {
  are_doubles_listed, has_doubles_marked, is_said_at, keeps_doubles, mark_doubles_with_fillers,
  mark_spread_doubles, mark_unbroken_doubles, may_be_in_double,
}
import ./fillers {
  are_fillers_listed, are_findings_sound, find_fillers, is_missed_filler, mark_fillers,
  may_be_spared, misses_no_filler,
}
import ./lexicon { Lexicon }
import ./phrases { Context, is_in_phrase, is_listed, is_phrase, is_word_of, keys_in }
import ./pieces { PieceMarks }
import ./tokens { Token, is_one_passage, passage_end }

pub fn mark_phrases(edit tokens: [Token], words: [Word], lexicon: Lexicon) {
  require tokens.size == words.size
  proved require every token in tokens { token.is_unmarked() }
  claim has_doubles_marked(tokens, tokens.size, lexicon.doubles.listed)
  claim every at, token in tokens {
    if token.is_in_double { may_be_in_double(tokens, at, lexicon.doubles.listed) }
  }

  claim every at, token in tokens {
    if is_missed_filler(token, lexicon.fillers) { may_be_spared(tokens, at) }
  }

  claim every at, token in tokens {
    if token.is_filler { is_listed(tokens, at, lexicon.fillers.listed) }
  }

  claim every at, token in tokens {
    if token.is_correction { is_listed(tokens, at, lexicon.corrections.listed) }
  }

  var start: Size = 0
  var has_paused = Map<Text, Bool>()  // Whether each speaker's words so far end with a mark.
  while start < tokens.size {
    // The claims hold of the passages so far, and the later ones have no marks yet.
    invariant start == 0 or start >= tokens.size or tokens[start].starts_passage
    invariant has_doubles_marked(tokens, start, lexicon.doubles.listed)
    invariant every at, token in tokens {
      if token.is_in_double { may_be_in_double(tokens, at, lexicon.doubles.listed) }
    }

    invariant every at in 0..start {
      if is_missed_filler(tokens[at], lexicon.fillers) { may_be_spared(tokens, at) }
    }

    invariant every at in start..tokens.size { tokens[at].is_unmarked() }

    invariant every at, token in tokens {
      if token.is_filler { is_listed(tokens, at, lexicon.fillers.listed) }
    }

    invariant every at, token in tokens {
      if token.is_correction { is_listed(tokens, at, lexicon.corrections.listed) }
    }

    end = passage_end(tokens, start)
    speaker = words[start].speaker
    context = Context {
      follows_mark: has_paused.get(speaker) else true,
      precedes_lone_quote: continues_with_lone_quote(tokens, end),
    }

    spec earlier = tokens
    mark_passage(edit tokens[start..end], lexicon, context)
    proof doubles_extend(tokens, earlier, start, end, lexicon.doubles.listed)
    proof listings_extend(tokens, earlier, start, end, lexicon.fillers.listed)
    proof listings_extend(tokens, earlier, start, end, lexicon.corrections.listed)
    proof double_words_extend(tokens, earlier, start, end, lexicon.doubles.listed)
    proof sparing_extends(tokens, earlier, start, end)
    has_paused[speaker] = ends_with_mark(tokens[start..end]) else context.follows_mark
    start = end
  }
}

fn mark_passage(edit passage: [Token], lexicon: Lexicon, context: Context) {
  proved require every token in passage { token.is_unmarked() }
  claim misses_no_filler(passage, lexicon.fillers)
  claim are_doubles_listed(passage, lexicon.doubles.listed)
  claim has_doubles_marked(passage, passage.size, lexicon.doubles.listed)
  claim are_fillers_listed(passage, keys_in(passage), lexicon.fillers.listed)
  claim are_corrections_listed(passage, keys_in(passage), lexicon.corrections.listed)

  // The strengths differ on whether a word before a dash is whole. A double that either reading
  // shows is kept by all of them, so that each removes all that a lesser one does.
  has_dash = passage.any(token => token.written.touches_dash())
  readings: [PieceMarks] = if has_dash { [:hyphen_or_dash, :hyphen] } else { [:hyphen] }

  // A word of a double is no filler, so the doubles that can hold one come first.
  mark_unbroken_doubles(edit passage, lexicon.doubles)
  spec earlier = passage
  var fillers = find_fillers(passage, lexicon, context)
  for marks in readings {
    invariant are_findings_sound(fillers, passage, lexicon.fillers)
    invariant keeps_doubles(passage, earlier) and keys_in(passage) == keys_in(earlier)

    took_filler = mark_doubles_with_fillers(edit passage, fillers, lexicon, marks)
    if took_filler { fillers = find_fillers(passage, lexicon, context) }
  }

  mark_fillers(edit passage, fillers)

  // A correction phrase needs a word before it that's no filler.
  mark_corrections(edit passage, lexicon.corrections)
  measure_corrections(edit passage, lexicon.corrections, context)
  prove misses_no_filler(passage, lexicon.fillers)

  // Any other double is found by looking past the fillers, but not past a correction phrase.
  for marks in readings {
    invariant keeps_doubles(passage, earlier) and keys_in(passage) == keys_in(earlier)

    mark_spread_doubles(edit passage, lexicon.doubles, marks)
  }

  // The doubles that were marked first are still marked.
  prove keeps_doubles(passage, earlier)
}

fn continues_with_lone_quote(tokens: [Token], at: Size) -> Bool {
  tokens.get(at) is some(next) and not next.starts_turn and next.written.is_lone_quote()
}

// Reports whether a mark follows the last spoken word. It's none if there's neither.
fn ends_with_mark(passage: [Token]) -> Bool? {
  for token in reverse passage {
    if token.pauses_speech() { return true }
    if token.is_spoken() and not token.written.is_lone_quote() { return false }
  }

  none
}
