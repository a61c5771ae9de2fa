// A note, a silence, a listener, a dash or a quotation mark never lets through a cut that a
// negation or a number would stop.

import random
import tidier { Strength, tidy }
import ./drawing { pick }
import ./helpers { interruptions, outcome_of, pauses, spoken, tidied }

test "a negation or a number that's taken back past an interruption doesn't return" {
  gap = each("[coughs]", "[Door slams.]", "~", "| Mm-hm. |")
  script = each(
    "He is not {gap} guilty, I mean, guilty.",
    "It was twenty {gap} two cars, I mean, two cars.",
  )

  expect outcome_of(script, each(Strength.all)).deletions.is_empty()
}

test "a silence of 5 seconds doesn't end the protection" {
  var words = spoken("He is not guilty, I mean, guilty.")
  for edit word in words[3..] {
    word.start += 5s
    word.end += 5s
  }

  expect tidy(words, each(Strength.all)).deletions.is_empty()
}

test "the end of a sentence or a clause still ends the protection" {
  expect tidied("I did not drive. We flew [coughs] to Boston, I mean, to Reno.")
    == "I did not drive. We flew [coughs] to Reno."

  gap = each(", [coughs]", ". [coughs]", " [coughs],", " [Door slams].", " [?].")
  expect tidied("No{gap} we left, I mean, we left early.") == "No{gap} we left early."
}

test "a note that's joined to a negation doesn't end its protection" {
  script = "He is not{each("[coughs]", "[coughs.]", "[long pause]")} guilty, I mean, guilty."
  expect tidied(script, :strong) == script
}

test "a bracket that's never matched doesn't end the protection" {
  script = each("He was not] guilty, I mean, guilty.", "He was [not ~ guilty, I mean, guilty.")
  expect outcome_of(script, :strong).deletions.is_empty()
}

test "a note doesn't make a sentence end of an abbreviation's period" {
  expect tidied("It is not U.S. [coughs], uh, made, I mean, made.").ends_with("made, I mean, made.")
  expect tidied("It is twenty then. [?] , um [long pause] , two cars, I mean, two cars.")
    .ends_with("two cars, I mean, two cars.")
}

// The last one protects nothing.
const openings: List<Text> = [
  "It is not", "It isn't", "It is twenty", "It is a hundred", "It is so",
]

// What the speaker says between the opening and the start.
const middles: List<Text> = [
  " quite", " all", " and", " by", " of,", " then,", " then.", " uh", ", uh,", " , um ,",
  ", you know,", ", like,", " so so", " re- really", " as yet as yet",
]

// Each is a stumble on the way into a start, and that start with its restart.
const starts: List<(Text, Text)> = [
  (" g-", "guilty, I mean, guilty."),
  (" the", "the red, I mean, the blue."),
  (" in the", "in the red, sorry, in the black today."),
  (" to my to my", "to my, I mean, to your house."),
  (" t- tw-", "two cars, I mean, two cars."),
  (" uh", "two big cars uh two big cars."),
]

fn random_middle(edit rng: random.Rng) -> Text {
  var said = ""
  for _ in 0..rng.below(6) {
    middle = pick(edit rng, middles)
    if middle.starts_with(" ") or not said.ends_with(",") { said += middle }
  }

  said
}

// Counts the deletions among the script's last few words.
fn losses(script: Str, size: Size, strength: Strength) -> Size {
  words = spoken(script)
  tidy(words, strength).deletions.count(deletion => deletion.index >= words.size - size)
}

test "interruptions after a negation or a number make no difference to whether a start goes" (
  seed: u64,
  strength: Strength,
) {
  var rng = random.new(seed)
  for _ in 0..10 {
    opening = pick(edit rng, openings)
    (stumble, start) = pick(edit rng, starts)
    var fluent = opening + random_middle(edit rng)
    if rng.below(3) == 0 { fluent += stumble }

    var interrupted = ""
    for word in fluent.words() {
      interrupted += "{word} "
      if interrupted.size > opening.size and rng.below(3) == 0 {
        interrupted += "{pick(edit rng, interruptions)} "
      }
    }

    size = start.words().count()
    script = "{interrupted}{start}"
    expect "{script} loses {losses(script, size, strength)}"
      == "{script} loses {losses("{fluent} {start}", size, strength)}"
  }
}

// A dash may touch the word before it, the one after it, both or neither.
test "a dash or an ellipsis never lets a corrected start go" (seed: u64, strength: Strength) {
  var rng = random.new(seed)
  for _ in 0..20 {
    opening = pick(edit rng, openings[..openings.size - 1])
    (stumble, start) = pick(edit rng, starts[..starts.size - 1])
    middle = random_middle(edit rng) + if rng.below(3) == 0 { stumble } else { "" }
    size = start.words().count()
    if losses("{opening}{middle} {start}", size, strength) > 0 { continue }

    var script = copy opening
    parts = middle.split(' ').list()
    for at, part in parts {
      pause = if rng.below(2) == 0 { pick(edit rng, pauses) } else { "" }
      is_joined = pause is not ("" | " -" | " . . .") and at + 1 < parts.size and rng.below(3) == 0
      script += "{part}{pause}{if is_joined { "" } else { " " }}"
      if not is_joined and rng.below(5) == 0 { script += "{pick(edit rng, interruptions)} " }
    }

    script += start
    expect "{script} loses {losses(script, size, strength)}" == "{script} loses 0"
  }
}

const quotes: List<(Text, Text)> = [
  (`"`, `"`),
  ("“", "”"),
  ("«", "»"),
  ("(", ")"),
  (`" `, ` "`),
  ("( ", " )"),
]

// Ways to end a clause or a sentence at the word "_".
const clause_ends: List<Text> = [
  "_,", "_ ,", "_;", "_:", "_.", "_?", "_, --", "_...,", "_. ...", "“_,”", "“ _ ” ,", "( _. ) .",
  "¿_",
]

test "a start that's all said again stays just if its clause has a negation twelve words back" (
  seed: u64,
) {
  var rng = random.new(seed)
  adjectives = "old red big hot wet dry bad sad mad new raw low shy".words().list()
  for _ in 0..20 {
    between = adjectives.first_items(rng.below(14))
    end = rng.below(30)
    var script = copy pick(edit rng, ["He is not", "He isn't", "He is[n't]", "He is “not”"])
    for at, word in between {
      (opening, closing) = pick(edit rng, quotes)
      script += match rng.below(8) {
        _ if at == end => " {pick(edit rng, clause_ends).replace("_", word)}"
        0 => " {word}{pick(edit rng, pauses)}"
        1 => " {opening}{word}{closing}"
        2 => " {word} {opening}{word}"
        3 => " {word}, uh,"
        4 => " {word} {pick(edit rng, interruptions)}"
        else => " {word}"
      }
    }

    start = pick(edit rng, ["guilty", "he did it", "he was", "the", "in the"])
    script += " {start}, I mean, {start} then."
    size = start.words().count() + 2
    expected = if between.size < 12 and end >= between.size { 0 } else { size }
    for strength in [Strength.medium, Strength.strong] {
      expect "{script} loses {losses(script, 2 * size - 1, strength)}"
        == "{script} loses {expected}"
    }
  }
}

test "a filler that a dash or a quotation mark sets off doesn't part a negation from a start" {
  between = each("— you know— [coughs]", " “like,", ", “uh,", " , “ uh ,")
  expect tidied("It is not{between} the red, I mean, the blue.").contains("the red, I mean,")
}
