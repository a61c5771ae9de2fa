# tidier
Removes fillers, stutters and abandoned starts from a verbatim transcript. Each word that's kept
stays tied to its speaker and its time, and each that's deleted comes with a reason.

    We went to, uh, we went to the, I mean, to a meeting.
    We went to a meeting.

## Using it
Add the package to a Stet program with `stet add PATH/TO/tidier speech/tidier`.

```stet
import speech/tidier { Vocabulary, Word, tidy }

fn main() {
  var words = List<Word>()
  for text in "We went to, uh, we went to the, I mean, to a meeting.".words() {
    start = 300ms * words.size  // Real times would come from a recognizer.
    words.push(Word { text, speaker: "Ann", start, end: start + 250ms })
  }

  tidied = tidy(words, :medium, Vocabulary { fillers: ["uh", "um"], corrections: ["I mean"] })
  Console.print(tidied.text())  // Ann: We went to a meeting.
  for word in tidied.kept { Console.print("{word.start} {word.speaker} {word.text}") }
  for deletion in tidied.deletions {
    Console.print("{deletion.word.text} was {deletion.reason.description}")
  }
}
```

`stet build demo/main.stet -o tmp/demo` builds a demo. It tidies a short interview at each strength,
or a sentence of yours, as in `tmp/demo "I, uh, I agree."` For Python,
`stet build --lib python tidier.stet -o dist/python` builds a wheel, which demo/demo.py uses.

| Strength | What it adds | Before | After |
|-|-|-|-|
| `light` | Fillers and stutters | Um, I, I saw th- the dog. | I saw the dog. |
| `medium` | Repeated phrases, and starts taken back by a correction phrase | We flew, we flew to Boston, sorry, to Reno. | We flew to Reno. |
| `strong` | Starts broken off with no such phrase, and repeats and corrected starts that might have been meant | I was go- I went to New York, New York. | I went to New York. |

A `Vocabulary` holds the fillers, correction phrases, doubles, negations and numbers, and a few
lists that tell hesitation from grammar. A list that you leave out is English (english.stet), so for
another language give them all. If a filler of yours is also an ordinary word, as "like" is, see
that it's in `ambiguous` too. `Limits` says how long an abandoned start may be (12 words), and how
long a silence a match may cross (3 s). tidier.stet documents each field.

It matches words and doesn't parse sentences, so it can take a meant repeat for a slip, most often at
`strong`. When in doubt it leaves the words in: "at three, I mean, at four" comes back as it was
said. NOTES.md has the details. A day of speech (240,000 words) takes about 0.15 s.

Text in square brackets is the transcriber's note. It never gains a capital, and one that opens a
sentence never gains a mark, so "Um, [laughs] we left" becomes "[laughs] We left".

People say "I mean" and "sorry" to add something as well as to correct it, and words alone can't
always tell which. That sets a limit on each of two strengths:
- `medium` removes a finished start only if it's said again, whole or with one word changed. So it
  leaves some true corrections in, such as "Fly to Boston, sorry, to Denver on Friday", and it still
  shortens "I was scared, I mean, I was shaking" to "I was shaking".
- `strong` guesses more boldly, so **its result needs reading over**. It can drop a finished
  statement: "I quit, I mean, I had to" becomes "I had to". It can also garble a sentence: "I love
  the city, I mean, the food is great" becomes "I love the food is great".

## What's proved
For every transcript, vocabulary and strength:
- `tidy` returns. It never panics or loops forever, though it could run out of memory.
- Each word is either kept or deleted with a reason, and only once. The kept words are in their
  original order, with their own speakers and times.
- A kept word is the word that was said. Only its first capital and the punctuation around it change.
- A word that's recognized as a negation or a number is deleted only if the same word comes again,
  early in the restart. However often the speaker restarts, a copy is kept in that turn.
- Each reason is borne out by the speaker's own words in the same sentence and turn. A filler or a
  correction phrase is on its list, and any other deleted word names a restart.
- A listed double survives if one speaker says its words in a row, with none cut off and no sentence
  end, quotation mark, bracket or long silence between them.
- `medium` revises a start only before a correction phrase. Unless the start ends on a lead-in or is
  cut off, the restart says all of it again in order, or changes just one word and ends there.
- A plain filler is always deleted, and a plain stutter is never left in.
- A note's words gain no capital, and no comma, dash, colon or stop if the note opens a sentence.

The rules on negations, numbers and doubles hold because every cut that the search proposes is
checked against them as it runs, and a cut that would break one isn't made.

## What's only tested
- Recognizing negations and numbers, and deciding that two spellings are the same word.
- Finding a double that has a filler, a fragment or punctuation listed as a word inside it.
- That any other filler, stutter or false start is removed, and that it's the right words.
- That a number of several words is repeated in full.
- That the repaired punctuation reads well, and what `text()` prints.
- Finding a note that's nested, or has a mark or a spoken word joined to its outside.
- That a greater strength removes all that a lesser one does.
