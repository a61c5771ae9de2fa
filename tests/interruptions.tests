// A note, a silence or a listener never lets through a cut that a negation or a number would stop.

import random
import tidier { Strength, tidy }
import ./helpers { interruptions, spoken, tidied }

test "a negation or a number that's taken back past an interruption doesn't return" {
  gap = each("[coughs]", "[Door slams.]", "~", "| Mm-hm. |")
  script = each(
    "He is not {gap} guilty, I mean, guilty.",
    "It was twenty {gap} two cars, I mean, two cars.",
  )

  expect tidy(spoken(script), each(Strength.all)).deletions.is_empty()
}

test "a silence of 5 seconds doesn't end the protection" {
  var words = spoken("He is not guilty, I mean, guilty.")
  for edit word in words[3..] {
    word.start += 5s
    word.end += 5s
  }

  expect tidy(words, each(Strength.all)).deletions.is_empty()
}

test "the end of a sentence or a clause still ends the protection" {
  expect tidied("I did not drive. We flew [coughs] to Boston, I mean, to Reno.")
    == "I did not drive. We flew [coughs] to Reno."

  gap = each(", [coughs]", ". [coughs]", " [coughs],", " [Door slams].", " [?].")
  expect tidied("No{gap} we left, I mean, we left early.") == "No{gap} we left early."
}

test "a note that's joined to a negation doesn't end its protection" {
  script = "He is not{each("[coughs]", "[coughs.]", "[long pause]")} guilty, I mean, guilty."
  expect tidied(script, :strong) == script
}

test "a note doesn't make a sentence end of an abbreviation's period" {
  expect tidied("It is not U.S. [coughs], uh, made, I mean, made.").ends_with("made, I mean, made.")
  expect tidied("It is twenty then. [?] , um [long pause] , two cars, I mean, two cars.")
    .ends_with("two cars, I mean, two cars.")
}

// The last one protects nothing.
const openings: List<Text> = [
  "It is not", "It isn't", "It is twenty", "It is a hundred", "It is so",
]

// What the speaker says between the opening and the start.
const middles: List<Text> = [
  " quite", " all", " and", " by", " of,", " then,", " then.", " uh", ", uh,", " , um ,",
  ", you know,", ", like,", " so so", " re- really", " as yet as yet",
]

// Each is a stumble on the way into a start, and that start with its restart.
const starts: List<(Text, Text)> = [
  (" g-", "guilty, I mean, guilty."),
  (" the", "the red, I mean, the blue."),
  (" in the", "in the red, sorry, in the black today."),
  (" to my to my", "to my, I mean, to your house."),
  (" t- tw-", "two cars, I mean, two cars."),
  (" uh", "two big cars uh two big cars."),
]

// Counts the deletions among the script's last few words.
fn losses(script: Str, size: Size, strength: Strength) -> Size {
  words = spoken(script)
  tidy(words, strength).deletions.count(deletion => deletion.index >= words.size - size)
}

test "interruptions after a negation or a number make no difference to whether a start goes" (
  seed: u64,
  strength: Strength,
) {
  var rng = random.new(seed)
  for _ in 0..10 {
    opening = openings[rng.below(openings.size)]
    (stumble, start) = starts[rng.below(starts.size)]
    var fluent = copy opening
    for _ in 0..rng.below(6) {
      middle = middles[rng.below(middles.size)]
      if middle.starts_with(" ") or not fluent.ends_with(",") { fluent += middle }
    }

    if rng.below(3) == 0 { fluent += stumble }

    var interrupted = ""
    for word in fluent.words() {
      interrupted += "{word} "
      if interrupted.size > opening.size and rng.below(3) == 0 {
        interrupted += "{interruptions[rng.below(interruptions.size)]} "
      }
    }

    size = start.words().count()
    script = "{interrupted}{start}"
    expect "{script} loses {losses(script, size, strength)}"
      == "{script} loses {losses("{fluent} {start}", size, strength)}"
  }
}
