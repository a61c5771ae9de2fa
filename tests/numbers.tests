// A number goes only if the restart says all of it again. The first few tests correct each of many
// numbers to each other one, and only ask whether they're the same.

import random
import tidier { Strength, Vocabulary }
import ./drawing { pick }
import ./helpers { outcome_of, queries_in, tidied, words_in }

// No two are equal, and most share words.
const amounts: List<Text> = [
  "two",
  "five",
  "twenty",
  "twenty five",
  "minus five",
  "negative five",
  "point five",
  "two point five",
  "two dot five",
  "two or five",
  "five point two",
  "one hundred",
  "two hundred",
  "one hundred and five",
  "one hundred or five",
  "two hundred and five",
  "half",
  "two and a half",
  "2",
  "2.5",
  "-2",
]

// What's said between the first number and the second.
const breaks: List<Text> = [
  " percent, I mean, it rose",
  " percent, uh, it rose",
  ", I mean, it rose",
  " uh it rose",
]

test "a number stays when the restart gives another" {
  between = each(breaks)
  said = each(amounts)
  for other in amounts {
    // "Two or five" holds two numbers, and so repeats "two".
    if other == said or other.starts_with("{said} or") { continue }

    script = "It rose {said}{between} {other} percent."
    expect tidied(script, :strong) == tidied(script, :light)
  }
}

test "a number stays when the restart takes up only the end of it" {
  said = each(amounts.filter(amount => not amount.contains(" or ")))
  parts = said.words().list()
  for at in 1..parts.size {
    script = "It rose {said} percent, I mean, {parts[at..].join(" ")} percent."
    expect tidied(script, :strong) == script
  }
}

test "a number goes when the restart gives it again" {
  between = each(breaks)
  said = each(amounts)
  script = "It rose {said}{between} {said} percent."
  expect tidied(script, each(Strength.medium, Strength.strong)) == "It rose {said} percent."
}

test "the caller's joiners are used" {
  script = "son treinta, son treinta y dos"
  spanish = Vocabulary { numbers: ["treinta", "dos"], joiners: ["y"] }
  expect tidied(script, :strong, spanish) == script
  expect tidied(script, :strong, Vocabulary { ..spanish, joiners: [] }) == "son treinta y dos"
}

test "a number nearby doesn't keep a false start in, unless it could be part of the same one" {
  expect tidied("Two cats and two dogs, I mean, two pups.") == "Two cats and two pups."
  expect tidied("It's a hundred and and five.") == "It's a hundred and five."

  script = "It's a two by four plank, I mean, four planks."
  expect tidied(script, :strong) == script
}

test "a known limit: a number in a restart ends at a note" {
  expect tidied("It's twenty, it's twenty [coughs] five") == "It's twenty [coughs] five"
}

test "a measurement that repeats itself goes only at strong, with a query" {
  script = "The room was ten feet by ten feet by eight feet."
  expect tidied(script, each(:light, :medium)) == script
  expect tidied("The room was ten feet by ten feet, uh, ten feet by eight feet.") == script

  outcome = outcome_of(script, :strong)
  expect words_in(outcome) == "The room was ten feet by eight feet."
  expect queries_in(outcome) == "guess 3-5"
}

test "at medium, only a repeat with a number in it needs a sign of a break" {
  expect tidied("we had two we had two cars") == "we had two we had two cars"
  expect tidied("we had two uh we had two cars") == "we had two cars"
  expect tidied("We had two, we had two cars.") == "We had two cars."
  expect tidied("we went to we went to town") == "we went to town"
}

const partings: List<Text> = [
  "—", " --", "...", "…", ",", " ,", "-", " uh", ", you know,", " ro-", " I mean",
]

test "a repeat that holds a number goes unqueried only if something parts it from its restart" (
  seed: u64,
) {
  var rng = random.new(seed)
  for _ in 0..10 {
    var words: List<Text> = ["rooms", "were", "built", "some", "feet", "by"]
    words.insert(1 + rng.below(words.size - 2), pick(edit rng, amounts))
    phrase = words.join(" ")
    parting = pick(edit rng, partings)
    expect tidied("{phrase}{parting} {phrase} hand") == "{phrase} hand"

    // A stumble anywhere else is no sign that the first copy was abandoned.
    stumble = pick(edit rng, ["", "uh ", "f- ", "feet by, uh, "])
    stumbling = phrase.replace("feet", "{stumble}feet")
    script = if rng.below(2) == 0 {
      "{stumbling} {phrase} hand"
    } else {
      "{phrase} {stumbling} hand"
    }

    expect (script, tidied(script)) == (script, "{phrase} {phrase} hand")

    outcome = outcome_of(script, :strong)
    expect words_in(outcome) == "{phrase} hand" and queries_in(outcome).starts_with("guess 0-")
  }
}

test "a number stays if the restart repeats only the end of it" {
  number = each("twenty", "minus", "two point", "a hundred and")
  script = "It rose {number} five percent, I mean, five percent."
  expect tidied(script, each(:medium, :strong)) == script
  expect tidied("I sold twenty two cars, two cars.", :strong) == "I sold twenty two cars, two cars."
}

test "another number nearby doesn't keep a false start in" {
  expect tidied("In 2020, two men, I mean, two boys.") == "In 2020, two boys."
  expect tidied("It's one of two things, uh, two things.") == "It's one of two things."
}

test "a number of several words stays unless the restart repeats all of it" {
  script = each(
    "It was one point five, I mean, it was one to five.",
    "It was negative five, I mean, it was positive five.",
    "It costs a hundred, it costs a hundred and five.",
    "It took two and a half hours, I mean, half an hour.",
  )

  expect tidied(script, :strong) == script
}

test "numbers that may be dictated, or that change, stay" {
  script = each(
    "Dial five, five, five, one.",
    "Dial 555- 555- 1212.",
    "In twenty twenty.",
    "Two by two by four.",
    "Six- sixteen.",
    "It costs twenty, it costs twenty five.",
  )
  expect tidied(script, :strong) == script
}
