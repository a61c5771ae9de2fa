// Tidies about a day of speech in each of several shapes. Most are one endless sentence, on which
// work that grew with the square of the length would take minutes.

import tidier { Ruling, RulingKind, Word, tidy }

const size = 240_000

// The slowest shape takes a few seconds in a development build.
const time_limit = 1m

data WrongCount { shape: Text, kept: Int }
data TooSlow { shape: Text }

fn main() {
  check(
    "We went to, uh, we went to the, I mean, to a meeting. She had had enough of it, um.",
    size / 20 * 11,
  )
  check("the", 1)
  check("uh,", 0)
  check("--", 0)
  check("had", size)
  check("five,", size)
  check("I mean,", 4)
  check("we went,", 2)
  check("to Boston, sorry, to Denver, sorry,", 3)
  check("a b c d e f g h i j k l m n o", size)
  check("[laughs] Um,", size / 2)
  check("[a [b] c", size)
  check("to a- to b- to c- to d- to e- to f- to g- to h-", 2)
  check("not [coughs] guilty, I mean, guilty", size)
  check("[coughs] the", size, first: "not")
  check("[coughs],", size, first: "not")
  check("uh; uh;", 1, first: "so")
  check("um!:", 1, first: "so")

  check("the", size, rulings: many(:keep))
  check("uh,", size, rulings: many(:keep))
  check("a b c d e f g h i j k l m n o", 0, rulings: many(:strike))
  check("so: then— we: left—", 1, first: "well", rulings: many(:strike, from: 1))
  check("“Um, go, uh.”", size / 3, rulings: many(:strike))
  check("and a half", size, rulings: many(:keep) + many(:strike))
}

// Each of these rulings covers most of the transcript.
fn many(kind: RulingKind, from: Int = 0) -> List<Ruling> {
  List.filled_by(10_000, at => Ruling { kind, first: from + at, last: size - 1 })
}

// Says `shape` over and over, and fails unless the expected number of words is kept, in time. If
// `first` is given, it replaces the first word.
fn check(shape: Str, expected: Int, first: Str? = none, rulings: [Ruling] = []) {
  texts = shape.words().list()
  var words = List.filled_by(size, at => Word {
    text: texts[at % texts.size],
    speaker: "Ann",
    start: 300ms * at,
    end: 300ms * at + 250ms,
  })

  if first is some(text) { words[0].text = text }

  started = Clock.monotonic()
  kept = tidy(words, :strong, rulings: rulings).kept.size
  elapsed = Clock.monotonic() - started
  Console.print("{elapsed.ms()} ms, {rulings.size} rulings: {shape}")
  if elapsed > time_limit { fail TooSlow { shape } }
  if kept != expected { fail WrongCount { shape, kept } }
}
