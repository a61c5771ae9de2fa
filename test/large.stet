// Tidies about a day of speech in each of several shapes. Most are one endless sentence, on which
// work that grew with the square of the length would take minutes.

import tidier { Ruling, RulingKind, Vocabulary, Word, tidy }

const size = 240_000

// The slowest shape takes a few seconds in a development build.
const time_limit = 1m

data WrongCount { shape: Text, kept: Int }
data TooSlow { shape: Text }

fn main() {
  check(
    "We went to, uh, we went to the, I mean, to a meeting. She had had enough of it, um.",
    size / 20 * 11,
  )
  check("the", 1)
  check("uh,", 0)
  check("--", 0)
  check("had", size)
  check("five,", size)
  check("I mean,", 4)
  check("we went,", 2)
  check("to Boston, sorry, to Denver, sorry,", 3)
  check("a b c d e f g h i j k l m n o", size)
  check("[laughs] Um,", size / 2)
  check("[a [b] c", size)
  check("to a- to b- to c- to d- to e- to f- to g- to h-", 2)
  check("not [coughs] guilty, I mean, guilty", size)
  check("[coughs] the", size, first: "not")
  check("[coughs],", size, first: "not")
  check("uh; uh;", 1, first: "so")
  check("um!:", 1, first: "so")
  check("not... “yet” so—uh, go, I mean, go", size)
  check("I, uh, I [coughs] W—", size / 5 * 4)
  check("“Um.", 1, last: "go")
  check("( uh,", size / 2 + 1, last: "go")

  check("the", size, rulings: many(:keep))
  check("uh,", size, rulings: many(:keep))
  check("a b c d e f g h i j k l m n o", 0, rulings: many(:strike))
  check("so: then— we: left—", 1, first: "well", rulings: many(:strike, from: 1))
  check("“Um, go, uh.”", size / 3, rulings: many(:strike))
  check("and a half", size, rulings: many(:keep) + many(:strike))

  listed: List<Text> = ["right", "I", "I see", "see I", "uh uh yes"]
  check("my father |Um, |right, |I |see.", size / 3 + 3, listed: listed)
  check("so |right", size, rulings: many(:keep), listed: listed)
  check("|I |see", 2, first: "we", last: "left", listed: listed)
  check(
    "we {"(a uh, ".repeat(size / 4 - 1)}{"b) um ".repeat(size / 4 - 1)}|I |see left",
    size / 2,
    listed: listed,
  )
  check("|uh,", 2, first: "we", last: "left", listed: listed)
  check(
    "we {"[a ".repeat(size / 2 - 2)}{"b] ".repeat(size / 2 - 2)}|I |see left",
    size - 2,
    listed: listed,
  )
}

// Each of these rulings covers most of the transcript.
fn many(kind: RulingKind, from: Int = 0) -> List<Ruling> {
  List.filled_by(10_000, at => Ruling { kind, first: from + at, last: size - 1 })
}

// Says `shape` over and over, and fails unless the expected number of words is kept, in time. If
// `first` or `last` is given, Ann says that at the start or the end. She has every other word too,
// unless it begins with "|". `listed` has the acknowledgments.
fn check(
  shape: Str,
  expected: Int,
  first: Str? = none,
  last: Str? = none,
  rulings: [Ruling] = [],
  listed: [Text] = [],
) {
  texts = shape.words().list()
  var words = List.filled_by(size, at => Word {
    text: texts[at % texts.size].trim_prefix("|"),
    speaker: if texts[at % texts.size].starts_with("|") { "Bob" } else { "Ann" },
    start: 300ms * at,
    end: 300ms * at + 250ms,
  })

  if first is some(text) { words[0] = Word { ..words[0], text, speaker: "Ann" } }
  if last is some(text) {
    words[size - 1] = Word { ..words[size - 1], text, speaker: "Ann" }
  }

  started = Clock.monotonic()
  kept = tidy(words, :strong, Vocabulary { acknowledgments: listed }, rulings: rulings).kept.size
  elapsed = Clock.monotonic() - started
  Console.print("{elapsed.ms()} ms, {rulings.size} rulings: {shape.first_bytes(100)}")
  if elapsed > time_limit { fail TooSlow { shape } }
  if kept != expected { fail WrongCount { shape, kept } }
}
