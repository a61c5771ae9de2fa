import tidier { Limits, Ruling, Strength, Tidied, Vocabulary, Word, tidy }

// What can come between two words of a script without adding to what their speaker said.
pub const interruptions: List<Text> = [
  "~",
  "[coughs]",
  "[long pause]",
  "[ sighs ] ~ [door slams.]",
  "[?]",
  "[no, one [very] big sigh...]",
  "| Mm-hm. |",
  "| not that one |",
  "[coughs] | Go on, | ~ [sighs]",
  "| Yes. | [nods] | Well? |",
]

// Ways to write a dash or an ellipsis after a word.
pub const pauses: List<Text> = ["—", "–", "--", " --", " -", "...", "....", "…", " ...", " . . ."]

// Makes a transcript with a word every 300 ms. In the script, "|" passes the turn between Ann and
// Bob, and "~" is a minute of silence.
pub fn spoken(script: Str) -> List<Word> {
  var words = List<Word>(), is_ann = true, now = 0s
  for text in script.words() {
    match text {
      "|" => is_ann = not is_ann
      "~" => now += 1m
      else => {
        speaker = if is_ann { "Ann" } else { "Bob" }
        words.push(Word { text, speaker, start: now, end: now + 250ms })
        now += 300ms
      }
    }
  }

  words
}

// Tidies a script. The other arguments are those of `tidy`.
pub fn outcome_of(
  script: Str,
  strength: Strength = :medium,
  vocabulary: Vocabulary = Vocabulary {},
  limits: Limits = Limits {},
  rulings: [Ruling] = [],
) -> Tidied {
  tidy(spoken(script), strength, vocabulary, limits, rulings)
}

// Returns just the kept words of that outcome.
pub fn tidied(
  script: Str,
  strength: Strength = :medium,
  vocabulary: Vocabulary = Vocabulary {},
  limits: Limits = Limits {},
  rulings: [Ruling] = [],
) -> Text {
  words_in(outcome_of(script, strength, vocabulary, limits, rulings))
}

pub const usual: List<Text> = ["mm-hm", "right", "yes", "I see"]

// Returns the English vocabulary with a list of acknowledgments.
pub fn listening(listed: [Text] = usual) -> Vocabulary { Vocabulary { acknowledgments: listed } }

pub fn expect_as_said(script: Str, outcome: Tidied) {
  expect outcome.kept.map(word => word.text) == spoken(script).map(word => word.text)
}

// `queries` is written as `queries_in` lists them.
pub fn expect_outcome(outcome: Tidied, words: Str, queries: Str = "") {
  expect words_in(outcome) == words and queries_in(outcome) == queries
}

// Puts the kept words on one line, without their speakers.
pub fn words_in(outcome: Tidied) -> Text { outcome.kept.map(word => word.text).join(" ") }

// Lists the queries, as in "guess 0-4, guess 7-8".
pub fn queries_in(outcome: Tidied) -> Text {
  outcome.queries.map(query => "{query.kind.name} {query.first}-{query.last}").join(", ")
}

pub fn keep(first: Int, last: Int) -> Ruling { Ruling { kind: :keep, first, last } }

pub fn strike(first: Int, last: Int) -> Ruling { Ruling { kind: :strike, first, last } }

// Returns a word's letters and digits, in lower case.
pub fn bare(text: Str) -> Text {
  text.lower_ascii().bytes.filter(byte => byte.is_letter() or byte.is_digit()).utf8_lossy()
}
