// Takes a written word apart, into the word itself and the punctuation around it.

import unicode

// What the punctuation after a word says about the speech. A semicolon counts as a colon, an
// ellipsis as a dash, and an exclamation mark as a stop.
pub type Ending = open | comma | dash | colon | stop | question

pub data Spelling {
  // The quotation marks and brackets before the word.
  opening: Text,
  // The word, with any marks that belong to it, as in "$5", "goin'" and the cut-off "th-". It's
  // empty if the text was only punctuation, such as "--".
  core: Text,
  closing: Text,
}

pub fn Spelling.new(text: Str) -> Spelling {
  trimmed = unicode.trim(text)
  if is_only_punctuation(trimmed) { return Spelling { opening: "", core: "", closing: trimmed } }

  (opening, rest) = unicode.split_prefix_where(trimmed, is_opener)
  (word, closing) = unicode.split_suffix_where(rest, c => is_closer(c) or ending_of(c) != :open)
  if word.is_empty() { return Spelling { opening: "", core: trimmed, closing: "" } }

  for mark in ["-", "'", "’"] {
    if closing.strip_prefix(mark) is some(others) and not closing.starts_with("--") {
      return Spelling { opening, core: word + mark, closing: others }
    }
  }

  Spelling { opening, core: word, closing }
}

// Returns the form in which words are compared, which ignores case and punctuation.
pub fn Spelling.key(self) -> Text {
  word = @core.trim_suffix("-")
  if word.is_ascii() and not word.has('`') { return word.lower_ascii() }

  var key = ""
  for c in unicode.name_key(word).chars {
    key.push_char(if is_apostrophe(c) { '\'' } else { c })
  }

  key
}

pub fn key_of(text: Str) -> Text { Spelling(text).key() }

pub fn Spelling.ending(self) -> Ending {
  closing = if @closing.is_empty() and @is_lone_quote() { @core[..] } else { @closing[..] }
  (marks, _) = unicode.split_suffix_where(closing, is_closer)
  if marks.ends_with("..") { return :dash }
  ending_of(marks.chars.last() else return :open)
}

pub fn Spelling.ends_sentence(self) -> Bool { @ending() is :stop | :question }

// A bracket counts as a quotation mark.
pub fn Spelling.closes_quote(self) -> Bool { @closing.chars.any(is_closer) }

pub fn Spelling.opens_quote(self) -> Bool { not @opening.is_empty() }

// Reports whether this is a quotation mark or a bracket that was listed as a word of its own.
pub fn Spelling.is_lone_quote(self) -> Bool { @has_word() and @core.chars.all(is_mark) }

// Reports whether something else opens before a square bracket does, as in "“[laughs]".
pub fn Spelling.opens_quote_before_note(self) -> Bool {
  @opens_quote() and not @opening.starts_with("[")
}

// Returns the quotation marks and brackets after the word, without the other marks.
pub fn Spelling.closing_quotes(self) -> Text {
  @closing.chars.filter(is_closer).map(c => "{c}").join("")
}

pub fn Spelling.is_cut_off(self) -> Bool { @core.ends_with("-") }

pub fn Spelling.touches_dash(self) -> Bool { @closing.chars.first() is some('-' | '–' | '—') }

pub fn Spelling.has_word(self) -> Bool { not @core.is_empty() }

pub fn Spelling.is_capitalized(self) -> Bool {
  @core.chars.first() is some(first) and unicode.is_upper(first)
}

// Makes a period after the word a part of it, as in "Dr.".
pub fn Spelling.absorb_period(edit self) {
  if @closing.starts_with(".") and not @closing.starts_with("..") {
    @core += "."
    @closing = copy @closing[1..]
  }
}

// A word that already has a capital, such as "iPhone", is left as it is. So is one whose first
// letter the transcriber supplied, such as "[un]believable" or the last in "[long pause]—we".
pub fn Spelling.capitalize(edit self) {
  first = @core.chars.first() else return
  starts_in_brackets = @opening.contains("[") or @core.cut('[').0.contains("]")
  if @core.chars.any(unicode.is_upper) or starts_in_brackets { return }
  @core = "{unicode.title_char(first)}{@core.trim_prefix("{first}")}"
}

// Drops the commas, dashes and colons after the word, and adds `marks` in their place. A closing
// quote stays, and so does the period of an abbreviation, which also serves to end a sentence.
pub fn Spelling.replace_pause(edit self, marks: Str) {
  var closing = ""
  for c in @closing.replace("...", "").replace("..", "").chars {
    if not c.is_space() and ending_of(c) is (:open | :stop | :question) { closing.push_char(c) }
  }

  @closing = closing + if closing.ends_with(".") { marks.trim_prefix(".") } else { marks }
}

pub fn is_only_punctuation(text: Str) -> Bool {
  unicode.trim(text).chars.all(c => ending_of(c) != :open)
}

table ending_of(mark: Char) -> Ending {
  ',' or '，' or '、' or '،'        => :comma
  '-' or '–' or '—' or '…'          => :dash
  ':' or ';' or '：' or '；'        => :colon
  '.' or '!' or '。' or '！' or '।' => :stop
  '?' or '？' or '؟'                => :question
  else                              => :open
}

fn is_mark(c: Char) -> Bool { is_opener(c) or is_closer(c) or ending_of(c) != :open }

// Keyboards and editors put all of these in "didn't".
fn is_apostrophe(c: Char) -> Bool { c is '\'' | '’' | '‘' | 'ʼ' | '`' | '´' | '′' | '＇' }

// Languages disagree on which way a quotation mark faces, so each may stand on either side.
fn is_quotation_mark(c: Char) -> Bool { c is '"' | '“' | '”' | '„' | '‘' | '«' | '»' }

fn is_opener(c: Char) -> Bool { is_quotation_mark(c) or c is '(' | '[' | '「' | '¿' | '¡' }

fn is_closer(c: Char) -> Bool { is_quotation_mark(c) or c is ')' | ']' | '」' | '\'' | '’' }
