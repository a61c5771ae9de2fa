// A word that's spelled out keeps all of its letters.

import random
import tidier { Strength, tidy }
import ./drawing { pick, picks }
import ./helpers {
  expect_as_said, expect_outcome, interruptions, listening, outcome_of, pauses, spoken, tidied,
}

test "letters that are spelled out stay" {
  script = each("It's spelled A N N A.", "it's a n n a", "Flight A, A, 7.", "It's B A N A N A.")
  expect tidied(script, :strong) == script
  expect tidied("A, a b- b- bus and a a car.", :light) == "A bus and a car."
}

test "a spelled letter stays though it's also a word, or isn't in the English alphabet" {
  script = each(
    "It's H A W A I I.",
    "it's spelled a a r o n",
    "It's M, I, S, S, I, S, S, I, P, P, I.",
    "Пишется А Н Н А.",
  )

  expect tidied(script, :strong) == script
}

// "A" and "I" are words too, so each name has another letter to show that it's being spelled.
test "any name that's spelled out keeps all of its letters" (seed: u64, strength: Strength) {
  var rng = random.new(seed)
  for _ in 0..20 {
    alphabet = pick(edit rng, ["A I S", "a i s", "A I Ä", "a i ж"]).words().list()
    var letters = picks(edit rng, alphabet, rng.below(10))
    letters.insert(rng.below(letters.size + 1), copy alphabet[alphabet.size - 1])
    separator = pick(edit rng, [" ", ", ", " , "])
    script = "it's spelled {letters.join(separator)} here"
    expect tidied(script, strength) == script.replace(" ,", ",")
  }
}

test "a spelling goes on past a filler, a note, a silence or a listener" {
  strength = each(Strength.all)
  (script, expected) = each(
    ("It's H A W, uh, A I I.", "It's H A W A I I."),
    ("It's S K, um, I I, uh, N G.", "It's S K I I N G."),
    ("it's a a uh r o n", "it's a a r o n"),
    ("It's H A W | Mm-hm. | A I I.", "It's H A W A I I."),
    ("It's H A W [coughs] A I I.", "It's H A W [coughs] A I I."),
    ("Um, I, uh, I think so.", "I think so."),
  )

  expect outcome_of(script, strength, listening()).text() == "Ann: {expected}"

  var words = spoken("It's H A W A I I.")
  for edit word in words[4..] {
    word.start += 5s
    word.end += 5s
  }

  expect_as_said("It's H A W A I I.", tidy(words, strength))
}

const hesitations: List<Text> = pauses + interruptions.map(gap => " {gap}") + [
  ",",
  " uh",
  ", um,",
  ", you know,",
  ", uh uh,",
  " u- um",
  " (um)",
  " ( um )",
  ", ~ like, ~",
  " ~ Um.",
  " | B? | Um. | Go on. |",
  ", UM,",
]

test "no hesitation or interruption costs a spelling a letter" (seed: u64, strength: Strength) {
  var rng = random.new(seed)
  for _ in 0..20 {
    alphabet = pick(edit rng, ["A I S", "a i s"]).words().list()
    var letters = picks(edit rng, alphabet, rng.below(10))
    letters.insert(rng.below(letters.size + 1), copy alphabet[alphabet.size - 1])

    var script = "so that name is then spelled"
    for letter in letters {
      script += " {letter}"
      if rng.below(3) == 0 { script += pick(edit rng, hesitations) }
    }

    lost = outcome_of(script, strength, listening()).deletions
      .map(deletion => deletion.word.text)
      .filter(text => alphabet.has(text.first_bytes(1)))
    expect "{script} loses {lost.join(" ")}" == "{script} loses "
  }
}

test "a letter before a dash can be part of a spelling" {
  script = each("It's H A W A I I— yes.", "It's H— A— W— A— I— I.", "I was at I I T— yes.")
  expect tidied(script, each(:light, :medium, :strong)) == script
}

test "a small letter before a dash shows a spelling, unless it's likelier to be a piece" {
  expect tidied("it's h— a w— a i i", each(Strength.all)) == "it's h— a w— a i i"
  expect tidied("i i w— i went", :light) == "i w— i went"
  expect tidied("I I w— never mind.", :light) == "I w— never mind."
}

test "a pause or a filler that stays doesn't make a false start of a spelling" {
  script = each("It's B A N A... N A.", "It's I u- S, UM, S I.")
  expect tidied(script, :strong) == script
}

test "a spelling doesn't go on past a word, a sentence end or a quotation mark, or to a listener" {
  before = each(
    "Plan B, uh, then",
    "Plan B like",
    "Plan B, um.",
    "Plan B. Um,",
    "Plan B [sighs].",
    "Plan B? | Yes. |",
    "Plan “B”",
    "Plan B “",
    "Plan [B]",
    "Plan B |",
  )

  expect tidied("{before} I I would.", :light).count("I") == 1
}

test "a start that ends in a letter can still be broken off" {
  expect tidied("I got a B— I got a C.", :strong) == "I got a C."
}

test "a stutter on a word of one letter goes unless it's part of a spelling" {
  expect tidied("Am I I a a fool?", :light) == "Am I a fool?"
  expect tidied("I I w— went to a a b- bank.", :light) == "I w— went to a bank."
  expect tidied("I I w— went to a a b- bank.", :strong) == "I went to a bank."
  expect tidied("Take plan B. I I would.", :light) == "Take plan B. I would."
  expect tidied("I I like plan B.", :light) == "I like plan B."
  expect tidied("我 我 去", :light) == "我 去"
}

test "a known limit: a stop on a filler ends a spelling" {
  expect_outcome(outcome_of("It's H A W, uh. A I I.", each(Strength.all)), "It's H A W. A I.")
}

test "a known limit: a stutter after a letter and a filler is taken for a spelling" {
  outcome = outcome_of("We took plan B, um, I, I think.", each(Strength.all))
  expect_outcome(outcome, "We took plan B I, I think.", "repeat_left_in 5-6")
}
