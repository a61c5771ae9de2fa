import tidier { Query, Strength, Vocabulary }
import ./helpers { interruptions, outcome_of, queries_in }

test "a start that isn't all said again is a guess, with its speaker and times" {
  outcome = outcome_of("He gave in, I mean, he was tired.", :medium)
  expect outcome.text() == "Ann: He was tired."
  expect outcome.queries
    == [Query { kind: :guess, speaker: "Ann", first: 0, last: 4, start: 0ms, end: 1450ms }]
}

test "sure deletions, ordinary speech, doubles and notes raise no query" {
  script = each(
    "Um, I, I saw th- the dog.",
    "We flew, we flew to Reno.",
    "I felt sorry for him.",
    "She had had enough.",
    "[knock knock] Come in.",
    "",
  )

  expect queries_in(outcome_of(script, each(Strength.all))) == ""
}

test "a start that's all said again is no guess" {
  expect queries_in(outcome_of("I don't, I mean, I really don't.")) == ""
}

test "what only strong deletes is a guess" {
  script = "I went to New York, New York."
  expect queries_in(outcome_of(script)) == ""
  expect queries_in(outcome_of(script, :strong)) == "guess 3-4"
}

test "a guess covers its whole run, within one turn" {
  expect queries_in(outcome_of("We went to, uh, we went to the, I mean, to a meeting."))
    == "guess 6-9"
  expect queries_in(outcome_of("Yes, um. Uh, he gave in, I mean, he was tired.")) == "guess 1-7"
  expect queries_in(outcome_of("Yes, um. | Uh, he gave in, I mean, he was tired.")) == "guess 2-7"
}

test "a word that's kept twice or more in a row is one query" {
  expect queries_in(outcome_of("Where were you on, on the night?")) == "repeat_left_in 3-4"
  expect queries_in(outcome_of("Dial five, uh, five , Five, one.")) == "repeat_left_in 1-5"
  expect queries_in(outcome_of("A N N A")) == "repeat_left_in 1-2"
  expect queries_in(outcome_of("Then it went on, on and on.")) == "repeat_left_in 3-4"
}

test "a repeat isn't queried across passages, in a double or in a no" {
  script = each(
    "Go. Go.",
    "go | go",
    "go ~ go",
    "go [coughs] go",
    "go “go”",
    "( ( go ) )",
    "It was very, uh, very, very bad.",
    "Uh uh, he fell.",
    "Uh uh, uh uh.",
  )

  expect queries_in(outcome_of(script, each(Strength.all))) == ""
}

test "each correction phrase that's kept is queried" {
  expect queries_in(outcome_of("We left on Tuesday, I mean, Wednesday."))
    == "correction_left_in 4-5"
  expect queries_in(outcome_of("We flew to Boston, sorry, to Reno.", :light))
    == "correction_left_in 4-4"
  expect queries_in(outcome_of("Tuesday, sorry, I mean, Wednesday."))
    == "correction_left_in 1-1, correction_left_in 2-3"

  vocabulary = Vocabulary { corrections: ["I mean", "mean"] }
  expect queries_in(outcome_of("Tuesday I mean Wednesday", :medium, vocabulary))
    == "correction_left_in 1-2"
}

test "a correction phrase is queried even where no start could go with it" {
  expect queries_in(outcome_of("We left on Tuesday. I mean, Wednesday."))
    == "correction_left_in 4-5"
  expect queries_in(outcome_of("You know what I mean, Bob.")) == "correction_left_in 3-4"

  vocabulary = Vocabulary { corrections: ["no, wait"] }
  expect queries_in(outcome_of("Tuesday, no, wait, Wednesday.", :medium, vocabulary))
    == "correction_left_in 1-2"
}

test "an ambiguous correction phrase has to be set off, and an interruption doesn't do that" {
  gap = each([""] + interruptions)
  expect queries_in(outcome_of("I felt {gap} sorry, Bob.")) == ""
  expect queries_in(outcome_of("Well, {gap} wait for me.")) == ""
  expect outcome_of("Tuesday, {gap} sorry, Wednesday.", :medium).queries.size == 1
}

test "a correction phrase isn't queried in a note, or with a mark or a turn inside it" {
  script = each("We left [Ann, I mean, Bob] early.", "Am I, mean?", "I | mean")
  expect queries_in(outcome_of(script)) == ""
}

test "queries are ordered by first position, and then by last" {
  expect queries_in(outcome_of("Go, wait; wait, stop. He gave in, I mean, he was tired."))
    == "correction_left_in 1-1, repeat_left_in 1-2, correction_left_in 2-2, guess 4-8"
}

test "a known limit: a meant repeat that's taken for a stutter raises no query" {
  expect queries_in(outcome_of("Who did you talk to to get it?", each(Strength.all))) == ""
}
