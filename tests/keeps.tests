import tidier { Objection, Refusal }
import ./helpers { keep, outcome_of, queries_in, tidied, words_in }

test "a keep restores a whole start with its correction phrase, and raises no query" {
  script = "He gave in, I mean, he was tired."
  at = each(0..5)
  outcome = outcome_of(script, rulings: [keep(at, at)])
  expect words_in(outcome) == script
  expect outcome.deletions.is_empty() and outcome.queries.is_empty() and outcome.refusals.is_empty()
}

test "a filler in a restored start comes back only if the keep touches it" {
  script = "I was, uh, scared, I mean, I was shaking."
  (ruling, expected) = each(
    (keep(3, 3), "I was scared, I mean, I was shaking."),
    (keep(0, 8), script),
    (keep(2, 2), "Uh, I was shaking."),
  )

  outcome = outcome_of(script, rulings: [ruling])
  expect words_in(outcome) == expected and outcome.queries.is_empty()
}

test "a filler is restored whole, and without the one beside it" {
  expect tidied("We left, you know.", rulings: [each(keep(2, 2), keep(3, 3))])
    == "We left, you know."
  expect tidied("Um uh er we left.", rulings: [keep(1, 1)]) == "Uh we left."
}

test "a restored filler is still set off when those beside it go" {
  expect tidied("It was, uh, like, um, big.", rulings: [keep(3, 3)]) == "It was, like, big."
}

test "a keep restores every start in its run, and none in another" {
  outcome = outcome_of("I, I saw th- the, uh, the dog.", rulings: [keep(3, 3)])
  expect words_in(outcome) == "I saw th- the the dog."
}

test "punctuation that's listed as a word stays deleted, and restores nothing" {
  script = "We flew , we flew to Reno ."
  expect outcome_of(script, rulings: [keep(2, 2)]) == outcome_of(script)

  outcome = outcome_of(script, rulings: [keep(0, 7)])
  expect words_in(outcome) == "We flew, we flew to Reno."
  expect outcome.deletions.map(deletion => deletion.reason) == [:punctuation, :punctuation]
}

test "a keep of kept words only drops the queries that it overlaps" {
  script = "Where were you on, on the night? Tuesday, I mean, Wednesday."
  outcome = outcome_of(script, rulings: [keep(3, 3)])
  expect words_in(outcome) == script and queries_in(outcome) == "correction_left_in 8-9"
}

test "a keep that's backward or reaches outside the transcript is refused, and does nothing" {
  (ruling, reason) = each(
    (keep(2, 1), Objection.backward),
    (keep(-1, 1), Objection.outside_transcript),
    (keep(0, 8), Objection.outside_transcript),
    (keep(Int.min_value(), Int.max_value()), Objection.outside_transcript),
  )

  script = each("He gave in, I mean, he was tired.", "")
  var expected = outcome_of(script)
  expected.refusals = [Refusal { ruling, reason }]
  expect outcome_of(script, rulings: [ruling]) == expected
}
