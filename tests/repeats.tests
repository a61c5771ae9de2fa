import tidier { Strength }
import ./helpers { outcome_of, tidied }

test "stutters go at every strength" {
  strength = each(Strength.all)
  expect tidied("I, I, I saw the the dog dog.", strength) == "I saw the dog."
  expect tidied("The th- th- the, uh, the end.", strength) == "The end."
  expect tidied("We left yester- yesterday.", strength) == "We left yesterday."
  expect tidied("And it, it was red.", strength) == "And it was red."
}

test "a repeated phrase goes from medium up, even with stutters inside it" {
  script = "We went went to, uh, we we wen- we went to the shop."
  expect tidied(script, :light) == "We went to, we wen- we went to the shop."
  expect tidied(script, each(:medium, :strong)) == "We went to the shop."
}

test "a deletion says where the speaker restarted and which word repeats it" {
  deletions = outcome_of("Hi. | we went, we went h- home", :medium).deletions
  expect deletions.map(word => (word.index, word.reason, word.restart, word.repeated_at)) == [
    (1, :repetition, some(3), some(3)),
    (2, :repetition, some(3), some(4)),
    (5, :stutter, some(6), none),
  ]
}

test "nothing is matched across speakers, sentences, quotes or a long pause" {
  script = each(
    "ready | ready",
    "we went | yes | we went",
    "th- | the",
    "Go. Go.",
    "say “say”",
    `say " yes " " no "`,
    "( go ) ( go )",
    "okay ~ okay",
  )
  expect outcome_of(script, :strong).deletions.is_empty()
}

test "words that only look repeated stay" {
  script = each(
    "If you like it, it is yours.",
    "I told you you would win.",
    "Thank you, you are kind.",
    "Tell us US law.",
    "Try it— it's good.",
    "The theory of pre- and post-war art.",
  )

  expect tidied(script, :strong) == script
}

test "a repeat that could join two clauses goes only at strong" {
  script = "I want the red, the red one."
  expect tidied(script, :medium) == script
  expect tidied(script, :strong) == "I want the red one."
  expect tidied("I want the red, uh, the red one.", :medium) == "I want the red one."
}

test "a repeat near the start of a clause goes at medium" {
  expect tidied("So, um, I think, I think we won.") == "So, I think we won."
  expect tidied("So where, where is it?") == "So where is it?"
}

test "a repeat in the middle of a clause goes at medium unless just a comma marks it" {
  expect tidied("I want the red— the red one.") == "I want the red one."
  expect tidied("We all went to the, to the shop.") == "We all went to the shop."
  expect tidied("We all saw it- it there.") == "We all saw it there."
  expect tidied("We know he did it he did it.") == "We know he did it."
  expect tidied("We sold two cars uh two cars.") == "We sold two cars."
}
