// What a caller changes by giving a list or a limit of their own.

import tidier { Limits, Strength, Vocabulary, tidy }
import ./helpers { expect_outcome, outcome_of, spoken }

test "the caller sets how long a silence a match may cross" {
  strength = each(Strength.medium, Strength.strong)
  script = "We went, we went home."
  var words = spoken(script)
  for edit word in words[2..] {
    word.start += 4950ms
    word.end += 4950ms
  }

  expect words[2].start - words[1].end == 5s
  expect_outcome(tidy(words, strength), script)
  expect_outcome(tidy(words, strength, limits: Limits { longest_pause: 10s }), "We went home.")
}

test "the caller's titles are used" {
  strength = each(Strength.medium, Strength.strong)
  script = "Ask Hr. Berg, I mean, Hr. Lund."
  expect_outcome(outcome_of(script, strength), script, "correction_left_in 3-4")

  outcome = outcome_of(script, strength, Vocabulary { titles: ["Hr"] })
  expect_outcome(outcome, "Ask Hr. Lund.", "guess 1-4")
}

test "the caller's hinges are used" {
  strength = each(Strength.all)
  script = "I told you you would win."
  expect_outcome(outcome_of(script, strength), script, "repeat_left_in 2-3")
  expect_outcome(outcome_of(script, strength, Vocabulary { hinges: [] }), "I told you would win.")
}

test "the caller's lead-ins are used" {
  script = "We walked to, I mean, we drove home."
  outcome = outcome_of(script, :medium, Vocabulary { lead_ins: [] })
  expect_outcome(outcome, script, "correction_left_in 3-4")
}

test "a caller's filler has to be set off only if it's listed as ambiguous" {
  strength = each(Strength.all)
  script = "It was so big."
  expect_outcome(outcome_of(script, strength, Vocabulary { fillers: ["so"] }), script)

  outcome = outcome_of(script, strength, Vocabulary { fillers: ["so"], ambiguous: [] })
  expect_outcome(outcome, "It was big.")
}

test "a filler stays in a double only while that double is listed" {
  strength = each(Strength.all)
  script = "Um, hmm, maybe."
  expect_outcome(outcome_of(script, strength), script)
  expect_outcome(outcome_of(script, strength, Vocabulary { doubles: [] }), "Hmm, maybe.")
}

test "the caller sets how long a start may be" {
  words = spoken("we all went, we all went home")
  expect tidy(words, :medium, limits: Limits { longest_start: 2 }).deletions.is_empty()
  expect tidy(words, :medium, limits: Limits { longest_start: each(3, 1 << 56) }).deletions.size
    == 3
}
