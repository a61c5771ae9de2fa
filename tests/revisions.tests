import tidier { Strength, Vocabulary }
import ./helpers { outcome_of, tidied }

const meeting = "we went to, uh, we went to the, I mean, to a meeting."

test "the spec's example" {
  expect tidied(meeting, :light) == "we went to, we went to the, I mean, to a meeting."
  expect tidied(meeting, each(:medium, :strong)) == "we went to a meeting."
  expect outcome_of(meeting, :medium).deletions.map(word => (word.index, word.reason)) == [
    (0, :repetition),
    (1, :repetition),
    (2, :repetition),
    (3, :filler),
    (6, :abandoned_start),
    (7, :abandoned_start),
    (8, :correction_phrase),
    (9, :correction_phrase),
  ]
}

test "a corrected start goes, with its correction phrase" {
  expect tidied("Fly to Boston, sorry, to Denver, uh, I mean, to Reno.") == "Fly to Reno."
  expect tidied("We walked to, I mean, we drove home.") == "We drove home."
  expect tidied("we went to uh we went to the i mean to a meeting") == "we went to a meeting"
  expect tidied("We went to a, we went to the, I mean, to a show.") == "We went to a show."
}

test "a finished statement isn't taken for a false start at medium" {
  script = each(
    "I love the city, I mean, the food is great.",
    "He got the job, I mean, the interview went well.",
    "I quit, I mean, I had to.",
    "The service was bad, I mean, the food was cold.",
  )

  expect tidied(script) == script
  expect outcome_of(script, :medium).deletions.is_empty()
}

test "only the filler goes between a finished statement and a correction phrase" {
  script = "I love the city, uh, I mean, the food is great."
  expect tidied(script) == "I love the city, I mean, the food is great."
  expect outcome_of(script, :medium).deletions.map(word => (word.index, word.reason))
    == [(4, :filler)]
}

test "a finished start goes at medium if it's said again, whole or with one word changed" {
  expect tidied("She called the doctor, I mean, she called the new doctor today.")
    == "She called the new doctor today."
  expect tidied("Fly to Boston, sorry, to Denver, and call me.") == "Fly to Denver, and call me."
  expect tidied("I was scared, I mean, I was shaking") == "I was shaking"
}

test "a finished start that's reworded further goes only at strong" {
  (script, expected) = each(
    ("Fly to Boston, sorry, to Denver on Friday.", "Fly to Denver on Friday."),
    ("I don't think, I mean, I really don't know.", "I really don't know."),
    ("I quit, I mean, I had to.", "I had to."),
    ("I love the city, I mean, the food is great.", "I love the food is great."),
    ("We said that we won, I mean, we said we won it.", "We said we won it."),
    ("She sold the car, I mean, she sold th- she bought a van.", "She bought a van."),
  )

  expect tidied(script, :medium) == script
  expect tidied(script, :strong) == expected
}

test "a restart can end on a lead-in with its sentence, but not at a comma" {
  expect tidied("I know I won, I mean, I might. Ask her.") == "I know I might. Ask her."

  script = "I quit, I mean, I had, frankly, no choice."
  expect tidied(script) == script
}

test "a start that's cut off doesn't have to be said again" {
  expect tidied("We were wal- I mean, we drove all the way.") == "We drove all the way."
}

test "the start that fits best is chosen, and not just the nearest or the longest" {
  expect tidied("We ran to the park to the, I mean, to the lake.")
    == "We ran to the park to the lake."
  expect tidied("The cat sat on the rug, I mean, the cat sat on the mat.")
    == "The cat sat on the mat."
}

test "a phrase that corrects nothing stays" {
  script = each(
    "I love this town, I mean, I grew up here.",
    "I was sorry I was late.",
    "That's what I mean, that's the problem.",
    "It hurts, I mean it.",
    "I mean, it works.",
    "On Tuesday, I mean, Wednesday.",
    "We ate, then, I mean, we ate well.",
  )

  expect tidied(script, each(:medium, :strong)) == script
}

test "a phrase in both lists is a filler only where it has nothing to correct" {
  vocabulary = Vocabulary { fillers: ["I mean"] }
  expect tidied("I mean, at three, I mean, at four.", :medium, vocabulary)
    == "At three, I mean, at four."
}

test "one speaker can't correct another" {
  script = each("to the, | I mean, to a show", "to the, I mean, | to a show")
  expect outcome_of(script, :strong).deletions.is_empty()
}

test "a correction phrase doesn't make a stutter of the word before it" {
  expect tidied("It's for you and I, I mean, us.") == "It's for you and I, I mean, us."
}

test "a start that's broken off with no correction phrase goes only at strong" {
  (script, expected) = each(
    ("I was go- I went home.", "I went home."),
    ("Well, we need a— we want help.", "Well, we want help."),
    ("We went to the, we went to a show.", "We went to a show."),
    ("We went to the— we went to a show.", "We went to a show."),
    ("Did you see -- did you hear it?", "Did you hear it?"),
  )

  expect tidied(script, :medium) == script
  expect tidied(script, :strong) == expected
}

test "fluent speech that partly repeats itself stays at strong" {
  script = each(
    "I came, I saw, I conquered.",
    "We like red, we like blue.",
    "We said we would and we said we would not.",
    "Come right on in— in here.",
    "We went to the shop and, we went to the bank.",
    "The plan failed— the money ran out.",
    "As it is, it works.",
    "Try it— it is good.",
    "Of the people, by the people, for the people.",
  )

  expect tidied(script, :strong) == script
  expect tidied("At the end of, uh, the day.", :strong) == "At the end of the day."
}

test "a filler or a lead-in shows a break as a comma does" {
  expect tidied("fly to Boston uh I mean, to Denver") == "fly to Denver"
  expect tidied("we went to the I mean, to a show") == "we went to a show"
  expect tidied("we went to the uh we went to a show", :strong) == "we went to a show"
}

test "a corrected start can be one word" {
  expect tidied("Take the, I mean, the bus.") == "Take the bus."
  expect tidied("Go, I mean, go.") == "Go."
}

test "a quotation mark that's listed as a word is no part of a start or a restart" {
  script = each("We saw ” I mean, we saw it.", "We saw it, I mean, we saw “")
  expect tidied(script, :medium) == script
}

test "the limits that README.md gives" {
  (script, strength, expected) = each(
    ("Who did you talk to to get it?", Strength.light, "Who did you talk to get it?"),
    ("When I say now, I mean now", Strength.medium, "When I say now"),
    ("I had to, I mean, I quit", Strength.medium, "I quit"),
    ("I said uh uh to him", Strength.light, "I said to him"),
    ("(knock knock) <laughs> <laughs>", Strength.light, "(knock) <laughs>"),
  )

  expect tidied(script, strength) == expected
}
