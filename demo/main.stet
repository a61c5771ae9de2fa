// Tidies a short interview at each strength, and explains the deletions. To try a sentence of your
// own, give it as the program's arguments.

import tidier { Strength, Word, tidy }

const interview = [
  ("Ann", "Um, so where, where did you go?"),
  ("Bob", "We went to, uh, we went to the, I mean, to a meeting."),
  ("Bob", "She had had en- enough, you know, of the delays."),
  ("Ann", "Delays? Did it start at three, sorry, at four?"),
  ("Bob", "I don't, I don't know. I was sit- I sat at the back, um."),
]

fn main() {
  var words = List<Word>()
  for argument in Env.args() { say(edit words, "You", argument.utf8_lossy()) }
  if words.is_empty() {
    for (speaker, line) in interview { say(edit words, speaker, line) }
  }

  for strength in Strength.all {
    Console.print("== {strength.name}\n{tidy(words, strength).text()}\n")
  }

  Console.print("== deleted at strong")
  for deletion in tidy(words, :strong).deletions {
    word = deletion.word
    time = word.start.float_seconds().to_fixed(1).pad_start(5)
    Console.print("{time}s {word.speaker} {word.text.pad_end(8)} {deletion.reason.description}")
  }
}

// A real program would take the times from its speech recognizer.
fn say(edit words: List<Word>, speaker: Str, line: Str) {
  for text in line.words() {
    start = 300ms * words.size
    words.push(Word { text, speaker, start, end: start + 250ms })
  }
}
