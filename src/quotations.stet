// Finds where quotations open. A bracket counts as a quotation mark.

import ../tidier { Word }
import ./tokens { Token }
import ./written { is_inverted_mark, is_opener }

pub fn mark(edit tokens: [Token], words: [Word]) {
  require tokens.size == words.size

  mark_lone_openers(edit tokens, words)
  mark_longer_quotes(edit tokens)
}

// A mark that's listed as a word may face either way. It closes its speaker's quotation if one of
// its kind is open. It also does at the end of a turn or a clause, so a stray one isn't felt for
// long.
fn mark_lone_openers(edit tokens: [Token], words: [Word]) {
  require tokens.size == words.size

  var unclosed = Map<Text, List<Char>>()
  for at in 0..tokens.size {
    written = tokens[at].written
    is_lone = written.is_lone_quote()
    if not (is_lone or written.opens_quote() or written.closes_quote()) { continue }

    edit open = unclosed.get_or_insert(words[at].speaker, [])
    may_open = tokens[at].ending is (:open | :dash) and tokens.get(at + 1)?.starts_turn == false
    var opens = false
    for c in written.opening.chars { open.push_unique(c) }
    for c in (if is_lone { written.core[..] } else { written.closing[..] }).chars {
      opens = not close(edit open, c) and is_lone and may_open and can_open_alone(c)
      if opens { open.push_unique(c) }
    }

    tokens[at].is_lone_opener = opens
  }
}

// Takes out the mark that this one closes, and reports whether there was one.
fn close(edit open: List<Char>, closing: Char) -> Bool {
  at = open.find_last_where(opening => is_pair(opening, closing)) else return false
  _ = open.remove(at)
  true
}

// Marks that only ever face one way aren't needed here.
table is_pair(opening: Char, closing: Char) -> Bool {
  '"'  | '"'        => true
  '„'  | '“' or '”' => true
  '«'  | '»'        => true
  '»'  | '«'        => true
  '\'' | '\''       => true
  _    | _          => false
}

fn can_open_alone(c: Char) -> Bool { c == '\'' or (is_opener(c) and c != '”') }

// Marks the first word of each quotation that has more than fillers in its turn. A "¿" reaches no
// further than its sentence.
fn mark_longer_quotes(edit tokens: [Token]) {
  var leads_to_word = false, passes_stop = false
  for at in reverse 0..tokens.size {
    token = tokens[at]
    written = token.written
    if token.may_be_filler and not token.is_in_note {
      leads_to_word = leads_to_word and not written.closes_quote()
      passes_stop = passes_stop or token.ending is (:stop | :question)
    } else if written.has_word() and not token.is_lone_opener {
      leads_to_word = not written.is_lone_quote()
      passes_stop = false
    }

    is_first = written.opens_quote() or (at > 0 and tokens[at - 1].is_lone_opener)
    is_closed = passes_stop and written.opening.chars.any(is_inverted_mark)
    tokens[at].begins_longer_quote = is_first and leads_to_word and not is_closed
    if tokens[at].starts_turn { leads_to_word = false }
  }
}
