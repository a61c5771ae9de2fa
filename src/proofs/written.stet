part of written

proof fn dropping_periods_adds_nothing(marks: Str, periods: Str, others: Str) {
  require periods == ".." or periods == "...", others == marks.replace(periods, "")
  claim is_drawn_from(others, marks)

  chars_are_code_points(others)
  if marks.bytes.find_bytes(periods) is some(at) {
    utf8_chars_cut(marks, at)
    prove utf8_chars(marks).has('.')
    utf8_chars_replaced(marks, periods, "", point => point != '.')
  }
}

proof fn chars_are_code_points(text: Str) {
  claim text.chars.remaining().map(c => Int(u32(c))) == utf8_chars(text)
}
