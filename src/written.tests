fn parts(text: Str) -> Text {
  written = Written(text)
  "{written.opening}|{written.core}|{written.closing}"
}

test "punctuation is split from the word" {
  expect parts("(“Well,”") == "(“|Well|,”"
  expect parts(" went--") == "|went|--"
  expect parts("U.S.,") == "|U.S|.,"
}

test "marks that belong to the word stay in it" {
  word = each("$5", "-5", ".5", "5%", "1,000", "C++", "goin'", "'cause", "th-", "&")
  expect parts("{word},") == "|{word}|,"
}

test "punctuation alone has no word, unless it is a quotation mark or a bracket" {
  expect not Written(each("--", ",", "...", "", " ")).has_word()
  expect parts("(") == "|(|"
}

test "keys ignore case, punctuation and how a letter was typed" {
  expect Written("“DON’T!”").key() == "don't"
  expect Written("Th-").key() == "th"
  expect Written("CAFE\u{301}").key() == "café"
}

test "the last mark that isn't a quote gives the ending" {
  expect Written(each("so", "so-", "so)")).ending() == :open
  expect Written(each("so,", "p.m.,", "so,”")).ending() == :comma
  expect Written(each("so--", "so—", "so...", "so…")).ending() == :dash
  expect Written(each("so.", "so!)")).ending() == :stop
  expect Written("so?").ending() == :question
}

test "no character is lost" (text: Text) {
  written = Written(text)
  expect written.opening + written.core + written.closing == unicode.trim(text)
}

test "only punctuation counts as a mark" {
  for point in 0..0x11_0000 {
    if Char.of(u32(point)) is some(c) and is_mark(c) { expect unicode.is_punctuation_or_symbol(c) }
  }
}
