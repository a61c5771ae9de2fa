// Finds the transcriber's notes, which are the text in square brackets, as in "[long pause]".

import unicode
import ../tidier { Word }
import ./tokens { Token }

// A note lies within one turn, so a bracket that isn't closed there doesn't make one.
pub fn mark(edit tokens: [Token], words: [Word]) {
  require tokens.size == words.size
  proved require every at in 1..words.size {
    tokens[at].starts_turn == (words[at - 1].speaker != words[at].speaker)
  }

  claim has_notes_marked(tokens, words)

  // For each word that opens a note, `ends` has the position just past that note.
  var unclosed = List<Size>(), ends = List.filled(words.size, Size(0))
  for at, word in words {
    invariant every first in 0..at {
      every last in first..at {
        if is_in_brackets(words, first, last) {
          (every i in first..last + 1 { tokens[i].is_in_note })
            and if closes(words[last].text) {
              last < ends[first]
            } else {
              last + 1 < at or unclosed.last() == first
            }
        }
      }
    }

    if tokens[at].starts_turn { unclosed.clear() }

    is_spoken = read_brackets(word.text, at, edit unclosed, edit ends)
    tokens[at].is_in_note = not is_spoken
  }

  var end: Size = 0
  for at, edit token in tokens {
    invariant every first in 0..at { ends[first] <= end }

    end = max(end, ends[at])
    token.is_in_note = token.is_in_note and at < end
    token.ends_note = token.is_in_note and at + 1 == end
  }
}

// Opens and closes the notes in the word at this position, and reports whether it was spoken. One
// that's only partly in brackets, such as "[un]believable", was.
inline fn read_brackets(text: Str, at: Size, edit unclosed: List<Size>, edit ends: [Size]) -> Bool {
  require at < ends.size
  proved require every start in unclosed { start < ends.size }
  claim every start in unclosed { start < ends.size }
  claim every i, end in ends { end == (old ends)[i] or end == at + 1 }

  spec note = if opens(text) { some(at) } else { (old unclosed).last() }
  claim if has_no_inner_bracket(text) and note is some(first) {
    not result and if closes(text) { ends.get(first) == at + 1 } else { unclosed.last() == first }
  }

  var is_spoken = false
  spec chars = text.chars.remaining()
  spec var done = 0
  for c in text.chars {
    invariant every start in unclosed { start < ends.size }
    invariant 0 <= done <= chars.size and _rest.chars.remaining() == chars[done..]
    invariant if has_no_inner_bracket(text) and note is some(first) {
      not is_spoken
        and if done == 0 {
          unclosed == old unclosed
        } else if chars[done - 1] == ']' {
          ends.get(first) == at + 1
        } else {
          unclosed.last() == first
        }
    }

    spec done += 1
    if c == '[' { unclosed.push(at) }
    if c == ']' and unclosed.pop() is some(start) { ends[start] = at + 1 }
    if not is_spoken and unclosed.is_empty() { is_spoken = is_letter_or_digit(c) }
  }

  is_spoken
}

pub fn is_letter_or_digit(c: Char) -> Bool { unicode.is_letter(c) or unicode.is_digit(c) }

// Returns the text of some tokens of one turn, with a space in place of each note.
pub fn without_notes(tokens: [Token]) -> Text {
  // For each bracket that's still open, `earlier_texts` has the text before it.
  var text = "", earlier_texts = List<Text>()
  for token in tokens {
    // Punctuation that's listed as a word is already attached to the word before it.
    if not token.written.has_word() { continue }
    for c in " {token.written.text()}".chars {
      if c == '[' { earlier_texts.push(replace(edit text, "")) }
      text.push_char(c)
      if c == ']' and earlier_texts.pop() is some(before) { text = before + " " }
    }
  }

  earlier_texts.join("") + text
}

// Each note that's made of whole words, and has no other inside it, is marked.
pub spec fn has_notes_marked(tokens: [Token], words: [Word]) -> Bool {
  tokens.size == words.size and every first in 0..words.size {
    every last in first..words.size {
      if is_in_brackets(words, first, last) and closes(words[last].text) {
        every at in first..last + 1 { tokens[at].is_in_note }
      }
    }
  }
}

// One speaker has all of these words. The first opens a bracket, which only the last may close.
spec fn is_in_brackets(words: [Word], first: Int, last: Int) -> Bool {
  0 <= first <= last < words.size and every at in first..last + 1 {
    has_no_inner_bracket(words[at].text)
      and opens(words[at].text) == (at == first)
      and (at == last or not closes(words[at].text))
      and words[at].speaker == words[first].speaker
  }
}

spec fn opens(text: Str) -> Bool { text.chars.remaining().first() == '[' }

spec fn closes(text: Str) -> Bool { text.chars.remaining().last() == ']' }

spec fn has_no_inner_bracket(text: Str) -> Bool {
  chars = text.chars.remaining()
  every i, c in chars { (c != '[' or i == 0) and (c != ']' or i == chars.size - 1) }
}
