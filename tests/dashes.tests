// Below strong, a word before a dash is whole.

import tidier { Strength }
import ./helpers { tidied }

test "only strong takes a word before a dash for a broken-off piece" {
  script = each(
    "Thank you— your help mattered.",
    "I found the car— I found the carpet.",
    "It was yester— yesterday.",
  )

  expect tidied(script, each(:light, :medium)) == script
  expect tidied("It was yester— yesterday.", :strong) == "It was yesterday."
}

test "a word before a dash still goes if it's said again" {
  expect tidied("I— I saw th- the dog.", :light) == "I saw the dog."
}

test "below strong, no kind of cut takes a word before any dash for a piece" {
  (script, shortened) = each(
    ("Take car_ carpets.", "Take carpets."),
    ("Take car_ take carpets.", "Take carpets."),
    ("Take the_ red ones, I mean, these red ones.", "Take these red ones."),
  )

  dashed = script.replace("_", each("—", "–", "--", "---"))
  expect tidied(dashed, each(:light, :medium)) == dashed
  expect tidied(dashed, :strong) == shortened
  expect tidied(script.replace("_", "-"), :medium) == shortened
}

test "what may be a piece before a dash doesn't cut a negation or a number short" {
  script = each(
    "He is not g— guilty, I mean, guilty.",
    "He is not g— [coughs] guilty, I mean, guilty.",
    "It was twenty t— two cars, I mean, two cars.",
    "It's twenty, it's twenty f— five.",
  )

  expect tidied(script, :medium) == script
  expect tidied(script, :strong)
    == script.replace("g— g", "g").replace("t— ", "").replace("f— ", "")
}

test "strong doesn't take the last copy of a whole word for a piece" {
  expect tidied("I went to to— Toronto.", each(:light, :strong)) == "I went to— Toronto."
  expect tidied("I saw To— To— Toronto.", :strong) == "I saw Toronto."
}

test "a word before a dash isn't the broken-off start of its own negation" {
  script = each("I do— don't you?", "It was-- wasn't it?", "I said I could— couldn't I?")
  expect tidied(script, each(Strength.all)) == script
  expect tidied("I di- didn't go.", :light) == "I didn't go."
}
