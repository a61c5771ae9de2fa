// Repairs the punctuation on each side of a gap, which is a run of removed words in one turn.
// An omission is a word that goes with no restart in its place: a filler, an acknowledgment or a
// struck word. What's said here of fillers holds of all three.

import ./draft { Removal }
import ./grounds { kept_flags }
import ./tokens { Token }
import ./written { Written, can_open, is_inverted_mark, is_same_but_for_capital }

// How many words back a reader would still notice an echo.
const short_phrase_size = 5

// What a word inherits from the notes and removed words that come just before it.
pub data Lead {
  // No spoken word of its sentence or quotation has been kept yet.
  opens_sentence: Bool,
  // A removed word had the sentence's capital.
  has_capital: Bool = false,
  // An abandoned start or a strike has begun, so any later capital is a word's own, as in "I" and
  // "Boston".
  is_under_way: Bool = false,
}

fn Lead.open_sentence(edit self) {
  @opens_sentence = true
  @is_under_way = false
}

// Returns an entry for each token. Looking back from each word instead would be slow on a long run
// of notes.
pub fn find_leads(tokens: [Token], removals: [Removal?]) -> List<Lead> {
  require removals.size == tokens.size
  claim result.size == tokens.size
  claim every at, lead in result {
    if opens_sentence(tokens, kept_flags(removals), at) { lead.opens_sentence }
  }

  var leads = List<Lead>(), lead = Lead { opens_sentence: true }
  for at, token in tokens {
    invariant if at < tokens.size and opens_sentence(tokens, kept_flags(removals), at) {
      lead.opens_sentence or tokens[at].starts_turn
    }

    written = token.written
    if token.starts_turn { lead = Lead { opens_sentence: true } }
    if at > 0 and token.is_in_note and not lead.opens_sentence {
      starts_note = not tokens[at - 1].is_in_note or tokens[at - 1].ends_note
      lead = Lead { opens_sentence: starts_note and written.opens_quote_before_note() }
    }

    leads.push(lead)
    if token.is_in_note {
      // A capital passes over "[Door slams.]", but not over "[laughs].", whose stop is the
      // speaker's.
      if token.ends_note and written.ends_sentence() {
        lead.open_sentence()
        if not written.closing.ends_with("]") { lead.has_capital = false }
      }
    } else if removals[at] is none {
      if token.is_lone_opener and not lead.opens_sentence { lead = Lead { opens_sentence: true } }
      if written.is_lone_quote() and not written.ends_sentence() { continue }
      lead = Lead { opens_sentence: written.ends_sentence() }
    } else {
      if written.opens_quote() { lead.open_sentence() }
      if written.is_capitalized() and not lead.is_under_way { lead.has_capital = true }
      if not token.is_noise() { lead.is_under_way = true }
      if written.ends_sentence() { lead.open_sentence() }
    }
  }

  leads
}

// Returns a kept word as it should now be written.
pub fn repaired(tokens: [Token], removals: [Removal?], at: Size, lead: Lead) -> Written {
  require at < tokens.size == removals.size
  claim is_same_but_for_capital(
    result.core.chars.remaining(),
    tokens[at].written.core.chars.remaining(),
  )
  claim if tokens[at].is_in_note {
    result.core == tokens[at].written.core
      and (not lead.opens_sentence or result.has_no_new_mark(tokens[at].written))
  }

  var start = at, end = at + 1
  while start > 0 and not tokens[start].starts_turn and removals[start - 1] is not none {
    start -= 1
  }

  while continues_turn(tokens, end) and removals[end] is not none { end += 1 }

  var written = copy tokens[at].written
  if start < at {
    // A struck sentence takes its "¿" with it.
    gap = tokens[start..at]
    last_stop = gap.find_last_where(token => token.ending is :stop | :question) else -1
    var marks = ""
    for i, token in gap {
      for c in token.written.opening.chars {
        invariant can_open(marks) and can_open(_rest)

        if i > last_stop or not is_inverted_mark(c) { marks.push_char(c) }
      }
    }

    written.open_with(marks)
  }

  is_note = tokens[at].is_in_note
  if lead.opens_sentence and lead.has_capital and not is_note { written.capitalize() }
  if end > at + 1 {
    is_opening = if is_note { lead.opens_sentence } else { tokens[at].is_lone_opener }
    repair_closing(edit written, tokens, removals, at, end, is_opening)
  }

  written
}

// Gives a word the marks in the gap after it that the sentence still needs, and drops those that
// only set a filler off. `is_opening` says that it's an opening mark, or a note that opens a
// sentence.
fn repair_closing(
  edit written: Written,
  tokens: [Token],
  removals: [Removal?],
  at: Size,
  end: Size,
  is_opening: Bool,
) {
  require at < end <= tokens.size == removals.size
  claim if is_opening { written.has_no_new_mark(old written) }

  if written.ends_sentence() { return }

  // The marks in "[trails off...]" are the note's own, and no filler's.
  if is_opening and written.closing.ends_with("]") { return }

  stop = end_of_omissions(tokens, removals, at + 1, end)
  var omissions = List<Size>()
  for index in at + 1..stop {
    if is_omission(tokens[index], removals[index]) { omissions.push(index) }
  }

  last = tokens[omissions.last() else return]
  closers = omissions.filter(index => closes_clause(tokens[index].written))

  if not closers.is_empty() {
    for i, index in closers {
      closer = tokens[index]

      // Each colon would only replace the one before it.
      is_replaced = closer.ending == :colon and i + 1 < closers.size
      if is_replaced and not closer.written.closes_quote() { continue }
      written.replace_pause(marks_left_by(closer, is_opening))
      if closer.written.ends_sentence() { break }
    }
  } else if not continues_turn(tokens, end) {
    written.replace_pause(marks_left_by(last, is_opening))
  } else if written.ending() != :colon
      and omissions.first_where(index => trails_off(tokens[index], tokens[index + 1..stop + 1]))
        is some(trailing) {
    written.replace_pause(marks_left_by(tokens[trailing], is_opening))
  } else if not is_opening and needs_pause(tokens, removals, at, end) {
    if written.ending() == :open { written.replace_pause(last.written.closing) }
  } else if only_sets_off(tokens[at], last) {
    written.replace_pause("")
  }
}

// Returns where the part of a gap ends whose marks may pass to the word before it. Those in a
// quotation stay inside it, and those in an abandoned start go with it unless its restart is
// struck.
fn end_of_omissions(tokens: [Token], removals: [Removal?], start: Size, end: Size) -> Size {
  require start <= end <= tokens.size == removals.size
  claim start <= result <= end

  struck_size = (removals[start..end].find_last_where(is_struck_or_dropped) else -1) + 1
  for at in start..end {
    if is_struck_or_dropped(removals[at]) { continue }
    if tokens[at].written.opens_quote() { return at }
    if not tokens[at].is_noise() and at - start >= struck_size { return at }
  }

  end
}

// Reports whether an omission's dash or ellipsis may end a sentence, since a capital comes next.
fn trails_off(omission: Token, later: [Token]) -> Bool {
  omission.ending == :dash
    and later.first_where(token => token.written.has_word()) is some(next)
    and next.written.is_capitalized()
    and not next.is_in_capitals()
}

fn is_omission(token: Token, entry: Removal?) -> Bool {
  token.is_filler or is_struck_or_dropped(entry)
}

// A word of a dropped turn goes just as if an editor had struck it.
fn is_struck_or_dropped(entry: Removal?) -> Bool {
  entry?.reason is some(:struck | :acknowledgment)
}

// An opening mark or note has no speech before it for a comma or a stop to end.
fn marks_left_by(filler: Token, is_opening: Bool) -> Text {
  if is_opening { filler.written.closing_quotes() } else { filler.written.closing }
}

fn closes_clause(written: Written) -> Bool {
  written.ends_sentence() or written.closes_quote() or written.ending() == :colon
}

// Reports whether the mark after a word is there for the filler's sake, as in "to, uh, the".
fn only_sets_off(word: Token, filler: Token) -> Bool {
  word.ending is (:comma | :dash) and (word.is_lead_in or word.ending == filler.ending)
}

// Reports whether two words would be misread if the pause between them were closed up.
fn needs_pause(tokens: [Token], removals: [Removal?], at: Size, next_at: Size) -> Bool {
  require at < next_at < tokens.size == removals.size

  word = tokens[at]
  next = tokens[next_at]
  if word.is_number and next.is_number { return true }  // "twenty, uh, one"
  if word.is_filler or next.is_filler { return true }   // An editor restored one.
  if word.is_correction or next.is_correction or starts_over(tokens, at, next_at) { return true }
  if word.is_lead_in { return false }

  // "I said no, uh, people left", "if you like it, uh, it is yours" and "Well, uh, we left"
  word.is_negation
    or word.is_in_split_negation
    or word.key == next.key
    or starts_clause(tokens, removals, at)
}

// Reports whether a word is the first of its passage or follows a break in the sentence. Omissions
// don't count, and nor do the marks around them or a start whose restart was struck.
fn starts_clause(tokens: [Token], removals: [Removal?], at: Size) -> Bool {
  require at < tokens.size == removals.size

  var follows_omission = false, follows_strike = false
  for earlier in reverse 0..at {
    token = tokens[earlier]
    if tokens[earlier + 1].starts_passage { break }
    if is_omission(token, removals[earlier]) {
      follows_omission = true
      follows_strike = follows_strike or is_struck_or_dropped(removals[earlier])
    } else if token.written.has_word() and (removals[earlier] is none or not follows_strike) {
      return token.ending != :open and not follows_omission
    }
  }

  true
}

// Reports whether the two words after a gap were also said just before it. That's a false start
// which this strength has left in, as in "we went to, uh, we went home".
fn starts_over(tokens: [Token], at: Size, next_at: Size) -> Bool {
  require at < next_at < tokens.size

  if not continues_turn(tokens, next_at + 1) { return false }
  for second in reverse max(at - short_phrase_size + 2, 1)..at + 1 {
    if tokens[second].starts_passage { return false }
    if tokens[second - 1].key == tokens[next_at].key
        and tokens[next_at + 1].is_echoed_by(tokens[second], :hyphen_or_dash) {
      return true
    }
  }

  false
}

fn continues_turn(tokens: [Token], at: Size) -> Bool {
  at < tokens.size and not tokens[at].starts_turn
}

// Only notes, quotation marks and removed words come before this one in its sentence.
pub spec fn opens_sentence(tokens: [Token], is_kept: [Bool], at: Int) -> Bool {
  decreases at

  if not (0 < at < tokens.size) or tokens[at].starts_turn { return true }
  previous = tokens[at - 1]
  if previous.written.ends_sentence() and (previous.ends_note or not previous.is_in_note) {
    return true
  }

  is_passed_over =
    previous.is_in_note or previous.written.is_lone_quote() or is_kept.get(at - 1) == false
  is_passed_over and opens_sentence(tokens, is_kept, at - 1)
}
