fn parts(text: Str) -> Text {
  spelling = Spelling(text)
  "{spelling.opening}|{spelling.core}|{spelling.closing}"
}

test "punctuation is split from the word" {
  expect parts("(“Well,”") == "(“|Well|,”"
  expect parts(" went--") == "|went|--"
  expect parts("U.S.,") == "|U.S|.,"
}

test "marks that belong to the word stay in it" {
  word = each("$5", "-5", ".5", "5%", "1,000", "C++", "goin'", "'cause", "th-", "&")
  expect parts("{word},") == "|{word}|,"
}

test "punctuation alone has no word, unless it is a quotation mark or a bracket" {
  expect not Spelling(each("--", ",", "...", "", " ")).has_word()
  expect parts("(") == "|(|"
}

test "keys ignore case, punctuation and how a letter was typed" {
  expect Spelling("“DON’T!”").key() == "don't"
  expect Spelling("Th-").key() == "th"
  expect Spelling("CAFE\u{301}").key() == "café"
}

test "the last mark that isn't a quote gives the ending" {
  expect Spelling(each("so", "so-", "so)")).ending() == :open
  expect Spelling(each("so,", "p.m.,", "so,”")).ending() == :comma
  expect Spelling(each("so--", "so—", "so...", "so…")).ending() == :dash
  expect Spelling(each("so.", "so!)")).ending() == :stop
  expect Spelling("so?").ending() == :question
}

test "no character is lost" (text: Text) {
  spelling = Spelling(text)
  expect spelling.opening + spelling.core + spelling.closing == unicode.trim(text)
}

test "only punctuation counts as a mark" {
  for point in 0..0x11_0000 {
    if Char.of(u32(point)) is some(c) and is_mark(c) { expect unicode.is_punctuation_or_symbol(c) }
  }
}
