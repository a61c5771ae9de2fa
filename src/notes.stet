// Finds the transcriber's notes, which are the text in square brackets, as in "[long pause]".

import unicode
import ../tidier { Word }
import ./tokens { Token }

// A note lies within one turn, so a bracket that isn't closed there doesn't make one.
pub fn mark(edit tokens: [Token], words: [Word]) {
  require tokens.size == words.size

  // For each word that opens a note, `ends` has the position just past that note.
  var unclosed = List<Size>(), ends = List.filled(words.size, Size(0))
  for at, word in words {
    invariant every start in unclosed { start < words.size }

    if tokens[at].starts_turn { unclosed.clear() }

    // A word that's only partly in brackets, such as "[un]believable", was spoken.
    var is_spoken = false
    for c in word.text.chars {
      invariant every start in unclosed { start < words.size }

      if c == '[' { unclosed.push(at) }
      if c == ']' and unclosed.pop() is some(start) { ends[start] = at + 1 }
      if not is_spoken and unclosed.is_empty() {
        is_spoken = unicode.is_letter(c) or unicode.is_digit(c)
      }
    }

    tokens[at].is_in_note = not is_spoken
  }

  var end: Size = 0
  for at, edit token in tokens {
    end = max(end, ends[at])
    token.is_in_note = token.is_in_note and at < end
    token.ends_note = token.is_in_note and at + 1 == end
  }
}
