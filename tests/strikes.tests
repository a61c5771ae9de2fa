import tidier { Objection, Refusal, Ruling, Strength }
import ./helpers { keep, outcome_of, queries_in, strike, tidied, words_in }

fn expect_refusal(script: Str, ruling: Ruling, reason: Objection, others: List<Ruling> = []) {
  var expected = outcome_of(script, rulings: others)
  expected.refusals = [Refusal { ruling, reason }]
  expect outcome_of(script, rulings: others + [ruling]) == expected
}

test "a strike deletes its words with its own reason, and drops the query" {
  outcome = outcome_of("We left on Tuesday, I mean, Wednesday.", rulings: [strike(3, 5)])
  expect words_in(outcome) == "We left on Wednesday." and outcome.queries.is_empty()
  expect outcome.deletions.map(deletion => deletion.reason) == [:struck, :struck, :struck]
  expect outcome.deletions[0].reason.description == "struck by the editor"

  repeat = outcome_of("Where were you on, on the night?", rulings: [strike(3, 3)])
  expect words_in(repeat) == "Where were you on the night?" and repeat.queries.is_empty()
}

test "words that are already deleted keep their reasons, and can't get a strike refused" {
  (script, ruling) = each(
    ("He gave in, I mean, he was tired.", strike(0, 4)),
    ("I did not, I did not go.", strike(0, 2)),
    ("“Um, go.”", strike(0, 0)),
  )

  var expected = outcome_of(script)
  expected.queries = []
  expect outcome_of(script, rulings: [ruling]) == expected
}

test "a strike causes no further matching, and raises no query" {
  script = "I never talked to, | Okay. | I never talked to anybody."
  expect tidied(script, each(Strength.all), rulings: [strike(4, 4)])
    == "I never talked to, I never talked to anybody."

  outcome = outcome_of("We saw the big the dog.", :light, rulings: [strike(3, 3)])
  expect words_in(outcome) == "We saw the the dog." and outcome.queries.is_empty()
}

test "a refused ruling doesn't stop the others" {
  rulings = [strike(0, 0), strike(3, 3), keep(3, 9), strike(2, 1)]
  outcome = outcome_of("Basically, we left, honestly.", rulings: rulings)
  expect words_in(outcome) == "We left."
  expect outcome.refusals == [
    Refusal { ruling: strike(2, 1), reason: :backward },
    Refusal { ruling: keep(3, 9), reason: :outside_transcript },
  ]
}

test "a keep beats a strike that overlaps it, in any order" {
  var rulings: List<Ruling> = [strike(0, 0)]
  rulings.insert(each(0..2), strike(3, 3))
  rulings.insert(each(0..3), keep(2, 3))
  outcome = outcome_of("Basically, we left, honestly.", rulings: rulings)
  expect words_in(outcome) == "We left, honestly."
  expect outcome.refusals == [Refusal { ruling: strike(3, 3), reason: :overlaps_keep }]
}

test "a strike applies to the words that a keep restored from outside its range" {
  expect tidied("He gave in, I mean, he was tired.", rulings: [strike(3, 4), keep(1, 1)])
    == "He gave in he was tired."
  expect_refusal("I did not, I did not go.", strike(2, 2), :negation, [keep(0, 0)])
}

test "a negation, a double, a note, a quotation mark or a bracket can't be struck" {
  expect_refusal("I did not, I did not go.", strike(3, 6), :negation)
  expect_refusal("Uh uh, he fell.", each(strike(0, 1), strike(1, 1)), :negation)
  expect_refusal("She had had enough.", strike(0, 1), :double)
  expect_refusal("[long pause] We left.", strike(0, 1), :note)
  expect_refusal("[a long pause] We left.", strike(1, 1), :note)
  expect_refusal(`"Well, we left."`, strike(0, 1), :quote_or_bracket)

  word = each("“", ")", "(so", "so,”", "'so", "so'", "so’.", "so—'we", "th[e]", "so（we")
  expect_refusal("Then {word} left.", strike(1, 1), :quote_or_bracket)
}

test "a word with an apostrophe inside it can be struck" {
  word = each("it's", "it’s", "it‘s", "U.S.'s")
  expect tidied("So then {word} we left.", rulings: [strike(2, 2)]) == "So then we left."
}

test "a corrected number can't be struck, and its query stays" {
  script = "We met at three, I mean, at four."
  expect_refusal(script, strike(2, 5), :number)
  expect queries_in(outcome_of(script, rulings: [strike(2, 5)])) == "correction_left_in 4-5"
}

test "a joiner can't be struck from inside a number" {
  script = "Add two and {each("a", "uh, a", ", a", "a h-", "a h— h—")} half cups."
  expect_refusal(script, strike(2, 2), :number, each([], [keep(3, 3)]))

  outside = each("Add two and stir five times.", "Add two and ~ five.", "Add two. And five.")
  expect outcome_of(outside, rulings: [strike(2, 2)]).refusals.is_empty()
}

test "punctuation and capitals are repaired around struck words" {
  (script, ruling, expected) = each(
    ("We bought, honestly, a car.", strike(2, 2), "We bought a car."),
    ("I said no, honestly, people left.", strike(3, 3), "I said no, people left."),
    ("We left early. Then we ate.", strike(2, 3), "We left. We ate."),
    ("We left, honestly. Um, we ate.", strike(2, 2), "We left. We ate."),
    ("We left, the the end. Um, we ate.", strike(3, 4), "We left. We ate."),
    ("Okay [laughs]. Um, we ate.", strike(0, 0), "[laughs]. We ate."),
    ("Okay, [laughs] we ate.", strike(0, 0), "[laughs] We ate."),
    ("He said then “Um, go.”", strike(2, 2), "He said “Go.”"),
    ("In the U.S. and Canada we vote.", strike(3, 4), "In the U.S. we vote."),
    ("¿Qué tal? Vamos.", strike(0, 1), "Vamos."),
  )

  expect tidied(script, rulings: [ruling]) == expected
}

test "a quotation keeps a word to carry the marks of its deleted words" {
  script = "He said, “Um, go home, uh,” and left."
  expect tidied(script, rulings: [strike(3, 3)]) == "He said, “Home,” and left."
  expect tidied(script, rulings: [strike(4, 4)]) == "He said, “Go,” and left."

  expect_refusal(
    script,
    each(strike(3, 4), strike(0, 7)),
    :quote_or_bracket,
    each([], [strike(4, 4)]),
  )
  expect_refusal(script, strike(4, 4), :quote_or_bracket, [strike(3, 3)])
}

test "a word stays to carry the opening mark of a filler in an earlier passage" {
  expect_refusal(each("“Um, ~ go. Now.”", "“Um. Go. Now.”"), strike(1, 1), :quote_or_bracket)
}
