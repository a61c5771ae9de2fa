// Takes a written word apart, into the word itself and the punctuation around it.

part proofs/written

import unicode

// What the punctuation after a word says about the speech. A semicolon counts as a colon, an
// ellipsis as a dash, and an exclamation mark as a stop.
pub type Ending = open | comma | dash | colon | stop | question

// A word as it's written, with its marks.
pub type Written {
  // The quotation marks and brackets before the word.
  pub readonly opening: Text,
  // The word, with any marks that belong to it, as in "$5", "goin'" and the cut-off "th-". It's
  // empty if the text was only punctuation, such as "--".
  pub readonly core: Text,
  pub readonly closing: Text,
}
  claim can_open(@opening) and can_close(@closing)

pub fn Written.new(text: Str) -> Written {
  claim result.has_text(unicode.trim(text))
  claim result.has_word() == not is_only_punctuation(text)

  trimmed = unicode.trim(text)
  if is_only_punctuation(text) { return Written { opening: "", core: "", closing: trimmed } }

  var opening = "", word = "", closing = ""
  for c in trimmed.chars {
    invariant opening + word + closing + _rest == trimmed
    invariant can_open(opening) and can_close(closing)

    if word.is_empty() and closing.is_empty() and is_opener(c) {
      opening.push_char(c)
    } else if is_closing_mark(c) {
      closing.push_char(c)
    } else {
      // Any marks since the last letter were inside the word.
      if not closing.is_empty() { word += replace(edit closing, "") }
      word.push_char(c)
    }
  }

  if word.is_empty() { return Written { opening: "", core: trimmed, closing: "" } }

  for mark in ["-", "'", "’"] {
    if closing.strip_prefix(mark) is some(others) and not closing.starts_with("--") {
      return Written { opening, core: word + mark, closing: others }
    }
  }

  Written { opening, core: word, closing }
}

pub fn Written.text(self) -> Text { @opening + @core + @closing }

// Returns the form in which words are compared, which ignores case, punctuation and characters
// that can't be seen.
pub fn Written.key(self) -> Text {
  word = @core.trim_suffix("-")
  if word.is_ascii() and not word.has('`') { return word.lower_ascii() }

  var key = ""
  for c in unicode.name_key(word).chars {
    if unicode.is_default_ignorable(c) { continue }
    match c {
      _ if is_apostrophe(c) => key.push('\'')
      // These are the full-width forms. Normalizing any more would make "10²" equal "102".
      '！'..='～' => key += unicode.nfkc("{c}")
      else => key.push_char(c)
    }
  }

  key
}

pub fn key_of(text: Str) -> Text { Written(text).key() }

pub fn Written.ending(self) -> Ending {
  closing = if @closing.is_empty() and @is_lone_quote() { @core[..] } else { @closing[..] }
  (marks, _) = unicode.split_suffix_where(closing, is_closer)
  last = last_ending(marks)
  if last != :dash { return last }

  // A dash or an ellipsis doesn't undo a stop before it, as in "Why?—".
  for part in reverse unicode.split_where(marks, c => ending_of(c) is :dash | :open) {
    earlier = last_ending(if part.ends_with("..") { part.trim_chars(".") } else { part })
    if earlier is :stop | :question { return earlier }
    if earlier != :open { break }
  }

  :dash
}

fn last_ending(marks: Str) -> Ending {
  if marks.ends_with("..") { return :dash }
  ending_of(marks.chars.last() else return :open)
}

pub fn Written.ends_sentence(self) -> Bool { @ending() is :stop | :question }

pub fn Written.has_question_mark(self) -> Bool {
  @text().chars.any(c => ending_of(c) == :question or c == '¿')
}

pub fn Written.has_comma_or_colon(self) -> Bool {
  @closing.chars.any(c => ending_of(c) is :comma | :colon)
}

// These two marks open a sentence, and not a quotation.
pub fn is_inverted_mark(c: Char) -> Bool { c is '¿' | '¡' }

// A bracket counts as a quotation mark.
pub fn Written.closes_quote(self) -> Bool { @closing.chars.any(is_closer) }

pub fn Written.opens_quote(self) -> Bool { not @opening.is_empty() }

// Reports whether this is a quotation mark or a bracket that was listed as a word of its own.
pub fn Written.is_lone_quote(self) -> Bool { @has_word() and @core.chars.all(is_mark) }

// Reports whether the word begins or ends with an apostrophe, which could be a quotation mark.
pub fn Written.may_bear_quote(self) -> Bool {
  @core.starts_with("'") or @core.ends_with("'") or @core.ends_with("’")
}

pub fn Written.may_begin_with_quote(self) -> Bool {
  @opens_quote() or @is_lone_quote() or @core.starts_with("'")
}

pub fn Written.may_end_in_quote(self) -> Bool {
  @closes_quote() or @is_lone_quote() or @core.ends_with("'") or @core.ends_with("’")
}

// Reports whether something else opens before a square bracket does, as in "“[laughs]".
pub fn Written.opens_quote_before_note(self) -> Bool {
  @opens_quote() and not @opening.starts_with("[")
}

// Returns the quotation marks and brackets after the word, without the other marks.
pub fn Written.closing_quotes(self) -> Text {
  claim are_closers(result)

  var quotes = ""
  for c in @closing.chars {
    if is_closer(c) { quotes.push_char(c) }
  }

  quotes
}

pub fn Written.is_cut_off(self) -> Bool { @core.ends_with("-") }

pub fn Written.touches_dash(self) -> Bool { @closing.chars.first() is some('-' | '–' | '—') }

// An ellipsis counts, and so does one that's before the word or inside it.
pub fn Written.has_dash(self) -> Bool {
  [@core[..], @closing[..]].any(
    text => text.chars.any(c => ending_of(c) == :dash) or text.contains("..")
  )
}

pub fn Written.has_word(self) -> Bool { not @core.is_empty() }

pub fn Written.is_capitalized(self) -> Bool {
  @core.chars.first() is some(first) and unicode.is_upper(first)
}

// Makes a period after the word a part of it, as in "Dr.".
pub fn Written.absorb_period(edit self) {
  claim @core == old @core or @core == old @core + "."

  if @closing.strip_prefix(".") is some(others) and not others.starts_with(".") {
    @closing = copy others
    @core += "."
  }
}

// Adds punctuation that was listed as a word of its own.
pub fn Written.attach(edit self, text: Str) {
  proved require is_only_punctuation(text)

  marks = unicode.trim(text)

  // Without its space, a dash could make the word look cut off, and an ellipsis could hide a
  // period.
  hides_period = marks.starts_with("..") and @closing.ends_with(".")
  if hides_period or marks.chars.first() is some('-' | '–' | '—') { @closing += " " }
  @closing += marks
}

// Takes over the quotation marks and brackets of the removed words before this one.
pub fn Written.open_with(edit self, marks: Str) {
  proved require can_open(marks)

  @opening = marks + @opening
}

// A word that already has a capital, such as "iPhone", is left as it is. So is one whose first
// letter the transcriber supplied, such as "[un]believable" or the last in "[long pause]—we".
pub fn Written.capitalize(edit self) {
  claim is_same_but_for_capital(@core.chars.remaining(), (old @core).chars.remaining())

  first = @core.chars.first() else return
  starts_in_brackets = @opening.contains("[") or @core.cut('[').0.contains("]")
  if @core.chars.any(unicode.is_upper) or starts_in_brackets { return }
  @core = "{unicode.title_char(first)}{@core.trim_prefix("{first}")}"
}

// Drops the commas, dashes and colons after the word, and adds `marks` in their place. A closing
// quote stays, and so does the period of an abbreviation, which also serves to end a sentence.
pub fn Written.replace_pause(edit self, marks: Str) {
  proved require can_close(marks)
  claim if are_closers(marks) { @has_no_new_mark(old self) }

  var closing = ""
  others = without_periods(without_periods(@closing, "..."), "..")
  for c in others.chars {
    invariant can_close(closing) and is_drawn_from(closing, others) and is_drawn_from(_rest, others)

    if is_closer(c) or ending_of(c) is (:stop | :question) { closing.push_char(c) }
  }

  has_period = closing.ends_with(".") or (closing.is_empty() and @core.ends_with("."))
  @closing = closing + if has_period { marks.trim_prefix(".") } else { marks }
}

fn without_periods(marks: Str, periods: Str) -> Text {
  proved require periods == ".." or periods == "..."
  claim is_drawn_from(result, marks)

  others = marks.replace(periods, "")
  proof dropping_periods_adds_nothing(marks, periods, others)
  others
}

pub fn is_only_punctuation(text: Str) -> Bool {
  unicode.trim(text).chars.all(c => ending_of(c) != :open)
}

// Returns the commas, dashes, colons and stops after a word's last square bracket.
pub fn marks_after_note(text: Str) -> Text {
  var marks = ""
  for c in (text.cut_last(']').1 else "").chars {
    if ending_of(c) != :open { marks.push_char(c) }
  }

  marks
}

// Returns the parts of a text between its dashes, ellipses and spaces.
pub fn split_at_dashes(text: Str) -> List<Text> {
  typeset = text.replace("..", "…").replace("….", "…").replace("--", "—").replace("—-", "—")
  unicode
    .split_where(typeset, c => c is '–' | '—' | '…' | ' ')
    .filter(part => part is not ("" | "-"))
    .map(part => copy part)
}

// An apostrophe counts unless it's inside a word, since it could be a quotation mark.
pub fn has_quote_or_bracket(text: Str) -> Bool {
  var is_in_word = false, follows_apostrophe = false
  for c in text.chars {
    is_letter = c is 'a'..='z' or unicode.is_letter(c) or unicode.is_digit(c)
    if follows_apostrophe and not is_letter { return true }
    follows_apostrophe = is_in_word and is_apostrophe(c)
    if not (is_letter or follows_apostrophe) and is_quote_or_bracket(c) { return true }
    is_in_word = is_letter or (is_in_word and c == '.')
  }

  follows_apostrophe
}

fn is_quote_or_bracket(c: Char) -> Bool {
  c is ('"' | '\'')
    or unicode.category(c) is (:open_punctuation | :close_punctuation | :initial_punctuation
      | :final_punctuation)
}

table ending_of(mark: Char) -> Ending {
  ',' or '，' or '、' or '،'        => :comma
  '-' or '–' or '—' or '…'          => :dash
  ':' or ';' or '：' or '；'        => :colon
  '.' or '!' or '。' or '！' or '।' => :stop
  '?' or '？' or '؟'                => :question
  else                              => :open
}

pub fn is_colon(c: Char) -> Bool { ending_of(c) == :colon }

fn is_mark(c: Char) -> Bool { is_opener(c) or is_closing_mark(c) }

fn is_closing_mark(c: Char) -> Bool { is_closer(c) or ending_of(c) != :open }

// Keyboards and editors put all of these in "didn't".
fn is_apostrophe(c: Char) -> Bool { c is '\'' | '’' | '‘' | 'ʼ' | '`' | '´' | '′' | '＇' }

// Languages disagree on which way a quotation mark faces, so each may stand on either side.
fn is_quotation_mark(c: Char) -> Bool { c is '"' | '“' | '”' | '„' | '‘' | '«' | '»' }

pub fn is_opener(c: Char) -> Bool { is_quotation_mark(c) or c is '(' | '[' | '「' | '¿' | '¡' }

fn is_closer(c: Char) -> Bool { is_quotation_mark(c) or c is ')' | ']' | '」' | '\'' | '’' }

pub spec fn can_open(marks: Str) -> Bool {
  every c in marks.chars { is_opener(c) }
}

pub spec fn can_close(marks: Str) -> Bool {
  every c in marks.chars { is_closing_mark(c) or c == ' ' }
}

pub spec fn Written.has_text(self, text: Str) -> Bool { @opening + @core + @closing == text }

// This is the word that was said, though it may have gained a first capital or a title's period.
pub spec fn Written.has_word_of(self, said: Written) -> Bool {
  word = said.core.chars.remaining()
  is_same_but_for_capital(@core.chars.remaining(), word)
    or is_same_but_for_capital(@core.chars.remaining(), word + ['.'])
}

pub spec fn is_same_but_for_capital(word: [Char], said: [Char]) -> Bool {
  word == said or (said.size > 0 and word == [unicode.title_char(said[0])] + said[1..])
}

// Any comma, dash, colon or stop after the word was there already.
pub spec fn Written.has_no_new_mark(self, said: Written) -> Bool {
  every c in @closing.chars { is_closer(c) or said.closing.chars.remaining().has(c) }
}

pub spec fn are_closers(marks: Str) -> Bool {
  every c in marks.chars { is_closer(c) }
}

spec fn is_drawn_from(marks: Str, source: Str) -> Bool {
  every c in marks.chars { source.chars.remaining().has(c) }
}
