import random
import tidier { Strength, Vocabulary }
import ./drawing { pick }
import ./helpers { expect_as_said, listening, outcome_of, tidied }

test "a listed double survives at every strength" {
  script = each(
    "She had had enough.",
    "I know that that is very, very, very bad.",
    "It grew more and more and more.",
    "Uh huh, yes.",
  )
  expect tidied(script, each(Strength.all)) == script
}

test "a double survives a stumble in its middle" {
  script = each(
    "She had, uh, had enough.",
    "She had h- had enough.",
    "She had h— had enough.",
    "She had— uh— had enough.",
  )
  expect tidied(script, :strong) == "She had had enough."
}

test "a double that holds a filler survives a stumble too" {
  stumble = each(",", "--", "h-", "um", ", um, h-")
  kept = outcome_of("uh {stumble} huh", each(Strength.all)).kept
  expect kept.map(word => word.index) == [0, stumble.words().count() + 1]
}

const stumbles: List<Text> = [",", " ,", " --", "...", " um", ", er,", " x-", " , you know ,"]

test "every English double survives any stumbles inside it" (seed: u64, strength: Strength) {
  var rng = random.new(seed)
  for double in Vocabulary {}.doubles {
    parts = double.words().list()
    filler = if parts.has("um") { "uh" } else { "um" }
    var script = "yes"
    for part in parts {
      for _ in 0..rng.below(3) { script += pick(edit rng, stumbles).replace("um", filler) }

      script += " {part}"
    }

    deleted = outcome_of(script, strength).deletions.map(deletion => deletion.word.text)
    lost = deleted.filter(text => parts.has(text.trim_chars(ascii_set(",."))))
    expect "{script} loses {lost.join(" ")}" == "{script} loses "
  }
}

test "a word that was cut off isn't half of a double" {
  expect tidied("That- that is mine.") == "That is mine."
}

test "only the doubles that the caller lists survive" {
  vocabulary = Vocabulary { doubles: ["Bora Bora"] }
  expect tidied("I had had Bora Bora in mind.", :light, vocabulary) == "I had Bora Bora in mind."
}

test "a start that holds a double is left whole" {
  script = "She had had, she had had enough."
  expect tidied(script, :strong) == script
}

test "a double survives a stutter in its middle" {
  expect tidied("We tried again and, and again and it broke.", each(Strength.all))
    == "We tried again and again and it broke."
}

// Saying the double's second word after it makes a repeat of one like "on and on".
test "every English double survives a stutter on any of its words" (seed: u64, strength: Strength) {
  var rng = random.new(seed)
  for double in Vocabulary {}.doubles {
    parts = double.words().list()
    var script = "yes"
    for part in parts {
      for _ in 0..rng.below(3) { script += " {part}{pick(edit rng, ["", ",", "-", ", um,"])}" }
      script += " {part}"
    }

    script += " {parts[1]} so"
    var unseen = parts[..]
    for word in tidied(script, strength).words() {
      if unseen.first() == word.trim_suffix(",") { unseen = unseen[1..] }
    }

    expect "{script} loses {unseen.join(" ")}" == "{script} loses "
  }
}

test "a double survives though its last word could be a piece before a dash" {
  strength = each(Strength.all)
  expect tidied("It was far, uh, far— farther.", strength) == "It was far, far— farther."
  expect tidied("So ah um ha— have one.", strength, Vocabulary { doubles: ["ah ha"] })
    == "So ah ha— have one."
}

test "a yes that begins with “um” stays whole" {
  script = "Were you there? | {each("Um hum.", "Um hmm.")}"
  expect_as_said(script, outcome_of(script, each(Strength.all), listening()))
}

const yeses: List<(Text, Text)> = [("uh", "huh"), ("um", "hum"), ("um", "hmm")]

test "each yes keeps both of its words, and the fillers around it go" (
  seed: u64,
  strength: Strength,
) {
  var rng = random.new(seed), script = "so", expected = "so"
  for _ in 0..rng.below(5) {
    (first, second) = pick(edit rng, yeses)
    for word in [first, second] {
      for _ in 0..rng.below(3) { script += pick(edit rng, [" uh", " um", " er", " --"]) }
      script += " {word}"
      expected += " {word}"
    }
  }

  // Two fillers that are set off like this are a no, which stays.
  if script.contains("-- uh uh --") { return }
  expect (script, tidied("{script} um uh", strength).replace(" --", "")) == (script, expected)
}
