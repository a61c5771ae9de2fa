import random
import tidier { Limits, Strength, tidy }
import ./drawing { pick, picks }
import ./helpers {
  expect_as_said, expect_outcome, interruptions, listening, outcome_of, pauses, spoken, tidied,
}

test "stutters go at every strength" {
  strength = each(Strength.all)
  expect tidied("I, I, I saw the the dog dog.", strength) == "I saw the dog."
  expect tidied("The th- th- the, uh, the end.", strength) == "The end."
  expect tidied("We left yester- yesterday.", strength) == "We left yesterday."
  expect tidied("And it, it was red.", strength) == "And it was red."
}

test "a repeated phrase goes from medium up, even with stutters inside it" {
  script = "We went went to, uh, we we wen- we went to the shop."
  expect tidied(script, :light) == "We went to, we wen- we went to the shop."
  expect tidied(script, each(:medium, :strong)) == "We went to the shop."
}

test "a deletion says where the speaker restarted and which word repeats it" {
  deletions = outcome_of("Hi. | we went, we went h- home", :medium).deletions
  expect deletions.map(word => (word.index, word.reason, word.restart, word.repeated_at)) == [
    (1, :repetition, some(3), some(3)),
    (2, :repetition, some(3), some(4)),
    (5, :stutter, some(6), none),
  ]
}

test "nothing is matched across speakers, sentences, quotes or a long pause" {
  script = each(
    "ready | ready",
    "we went | yes | we went",
    "th- | the",
    "Go. Go.",
    "say “say”",
    `say " yes " " no "`,
    "( go ) ( go )",
    "okay ~ okay",
  )
  expect outcome_of(script, :strong).deletions.is_empty()
}

test "words that only look repeated stay" {
  script = each(
    "If you like it, it is yours.",
    "I told you you would win.",
    "Thank you, you are kind.",
    "Tell us US law.",
    "Try it— it's good.",
    "The theory of pre- and post-war art.",
  )

  expect tidied(script, :strong) == script
}

test "a repeat that could join two clauses goes only at strong" {
  script = "I want the red, the red one."
  expect tidied(script, :medium) == script
  expect tidied(script, :strong) == "I want the red one."
  expect tidied("I want the red, uh, the red one.", :medium) == "I want the red one."
}

test "a repeat near the start of a clause goes at medium" {
  expect tidied("So, um, I think, I think we won.") == "So, I think we won."
  expect tidied("So where, where is it?") == "So where is it?"
}

test "a negation or a number goes when the restart repeats it" {
  expect tidied("I don't, I don't have two, have two cars.", :strong) == "I don't have two cars."
}

test "numbers that may be dictated, or that change, stay" {
  script = each(
    "Dial five, five, five, one.",
    "Dial 555- 555- 1212.",
    "In twenty twenty.",
    "Two by two by four.",
    "Six- sixteen.",
    "It costs twenty, it costs twenty five.",
  )
  expect tidied(script, :strong) == script
}

test "letters that are spelled out stay" {
  script = each("It's spelled A N N A.", "it's a n n a", "Flight A, A, 7.", "It's B A N A N A.")
  expect tidied(script, :strong) == script
  expect tidied("A, a b- b- bus and a a car.", :light) == "A bus and a car."
}

test "the caller sets how long a start may be" {
  words = spoken("we all went, we all went home")
  expect tidy(words, :medium, limits: Limits { longest_start: 2 }).deletions.is_empty()
  expect tidy(words, :medium, limits: Limits { longest_start: each(3, 1 << 56) }).deletions.size
    == 3
}

test "a repeat in the middle of a clause goes at medium unless just a comma marks it" {
  expect tidied("I want the red— the red one.") == "I want the red one."
  expect tidied("We all went to the, to the shop.") == "We all went to the shop."
  expect tidied("We all saw it- it there.") == "We all saw it there."
  expect tidied("We know he did it he did it.") == "We know he did it."
  expect tidied("We sold two cars uh two cars.") == "We sold two cars."
}

test "a word before a dash isn't the broken-off start of its own negation" {
  script = each("I do— don't you?", "It was-- wasn't it?", "I said I could— couldn't I?")
  expect tidied(script, each(Strength.all)) == script
  expect tidied("I di- didn't go.", :light) == "I didn't go."
}

test "a spelled letter stays though it's also a word, or isn't in the English alphabet" {
  script = each(
    "It's H A W A I I.",
    "it's spelled a a r o n",
    "It's M, I, S, S, I, S, S, I, P, P, I.",
    "Пишется А Н Н А.",
  )

  expect tidied(script, :strong) == script
}

// "A" and "I" are words too, so each name has another letter to show that it's being spelled.
test "any name that's spelled out keeps all of its letters" (seed: u64, strength: Strength) {
  var rng = random.new(seed)
  for _ in 0..20 {
    alphabet = pick(edit rng, ["A I S", "a i s", "A I Ä", "a i ж"]).words().list()
    var letters = picks(edit rng, alphabet, rng.below(10))
    letters.insert(rng.below(letters.size + 1), copy alphabet[alphabet.size - 1])
    separator = pick(edit rng, [" ", ", ", " , "])
    script = "it's spelled {letters.join(separator)} here"
    expect tidied(script, strength) == script.replace(" ,", ",")
  }
}

test "a spelling goes on past a filler, a note, a silence or a listener" {
  strength = each(Strength.all)
  (script, expected) = each(
    ("It's H A W, uh, A I I.", "It's H A W A I I."),
    ("It's S K, um, I I, uh, N G.", "It's S K I I N G."),
    ("it's a a uh r o n", "it's a a r o n"),
    ("It's H A W | Mm-hm. | A I I.", "It's H A W A I I."),
    ("It's H A W [coughs] A I I.", "It's H A W [coughs] A I I."),
    ("Um, I, uh, I think so.", "I think so."),
  )

  expect outcome_of(script, strength, listening()).text() == "Ann: {expected}"

  var words = spoken("It's H A W A I I.")
  for edit word in words[4..] {
    word.start += 5s
    word.end += 5s
  }

  expect_as_said("It's H A W A I I.", tidy(words, strength))
}

const hesitations: List<Text> = pauses + interruptions.map(gap => " {gap}") + [
  ",",
  " uh",
  ", um,",
  ", you know,",
  ", uh uh,",
  " u- um",
  " (um)",
  " ( um )",
  ", ~ like, ~",
  " ~ Um.",
  " | B? | Um. | Go on. |",
  ", UM,",
]

test "no hesitation or interruption costs a spelling a letter" (seed: u64, strength: Strength) {
  var rng = random.new(seed)
  for _ in 0..20 {
    alphabet = pick(edit rng, ["A I S", "a i s"]).words().list()
    var letters = picks(edit rng, alphabet, rng.below(10))
    letters.insert(rng.below(letters.size + 1), copy alphabet[alphabet.size - 1])

    var script = "so that name is then spelled"
    for letter in letters {
      script += " {letter}"
      if rng.below(3) == 0 { script += pick(edit rng, hesitations) }
    }

    lost = outcome_of(script, strength, listening()).deletions
      .map(deletion => deletion.word.text)
      .filter(text => alphabet.has(text.first_bytes(1)))
    expect "{script} loses {lost.join(" ")}" == "{script} loses "
  }
}

test "a small letter before a dash shows a spelling, unless it's likelier to be a piece" {
  expect tidied("it's h— a w— a i i", each(Strength.all)) == "it's h— a w— a i i"
  expect tidied("i i w— i went", :light) == "i w— i went"
  expect tidied("I I w— never mind.", :light) == "I w— never mind."
}

test "a pause or a filler that stays doesn't make a false start of a spelling" {
  script = each("It's B A N A... N A.", "It's I u- S, UM, S I.")
  expect tidied(script, :strong) == script
}

test "a spelling doesn't go on past a word, a sentence end or a quotation mark, or to a listener" {
  before = each(
    "Plan B, uh, then",
    "Plan B like",
    "Plan B, um.",
    "Plan B. Um,",
    "Plan B [sighs].",
    "Plan B? | Yes. |",
    "Plan “B”",
    "Plan B “",
    "Plan [B]",
    "Plan B |",
  )

  expect tidied("{before} I I would.", :light).count("I") == 1
}

test "a start that ends in a letter can still be broken off" {
  expect tidied("I got a B— I got a C.", :strong) == "I got a C."
}

test "a stutter on a word of one letter goes unless it's part of a spelling" {
  expect tidied("Am I I a a fool?", :light) == "Am I a fool?"
  expect tidied("I I w— went to a a b- bank.", :light) == "I w— went to a bank."
  expect tidied("I I w— went to a a b- bank.", :strong) == "I went to a bank."
  expect tidied("Take plan B. I I would.", :light) == "Take plan B. I would."
  expect tidied("I I like plan B.", :light) == "I like plan B."
  expect tidied("我 我 去", :light) == "我 去"
}

test "a known limit: a stop on a filler ends a spelling" {
  expect_outcome(outcome_of("It's H A W, uh. A I I.", each(Strength.all)), "It's H A W. A I.")
}

test "a known limit: a stutter after a letter and a filler is taken for a spelling" {
  outcome = outcome_of("We took plan B, um, I, I think.", each(Strength.all))
  expect_outcome(outcome, "We took plan B I, I think.", "repeat_left_in 5-6")
}

test "a dash after a sentence's end doesn't join it to the next" {
  script = each("We won. -- We won.", "Why?— Why not?", "Go!... Go.")
  expect tidied(script, :strong) == script
  expect tidied("We left. -- Um, then we ate.") == "We left. -- Then we ate."
}

test "a sentence ends whatever dashes or ellipses follow its stop" {
  stop = each(".", "?", "!", " .", "?!", "。", ".”", "?)")
  trail = each("—", "--", "…", " --", " -", " – —", " ...", " … --", " ... ...")
  words = spoken("We won{stop}{trail} We won{stop}{trail} Um, then we ate.")
  tidy_version = tidy(words, :strong)
  expect tidy_version.deletions.all(deletion => deletion.reason is :filler | :punctuation)
  expect tidy_version.text().ends_with(" Then we ate.")
}

test "a dash or an ellipsis alone doesn't end a sentence" {
  trail = each("...", "....", "... --", " -- ...", "... ...")
  expect tidied("We went{trail} we went home.") == "We went home."
}
