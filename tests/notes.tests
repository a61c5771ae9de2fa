import random
import tidier { Strength, tidy }
import ./drawing { pick, picks, punctuated }
import ./helpers { spoken, tidied }

test "a note that opens a sentence takes nothing from a filler" {
  (script, expected) = each(
    ("That was it. [laughs] Um, we left.", "That was it. [laughs] We left."),
    ("Um, [laughs] we left.", "[laughs] We left."),
    ("We left. [laughs] Um.", "We left. [laughs]"),
    ("[long pause] Uh, so we left.", "[long pause] So we left."),
    ("[laughs] um, we left", "[laughs] we left"),
  )

  expect tidied(script, each(Strength.all)) == expected
}

test "both of a filler's commas go with it after a note that opens a sentence" {
  note = each("[laughs]", "[long pause]")
  expect tidied("{note}{each(",", " ,")} um, we left.") == "{note} we left."
}

test "a note can open a quotation" {
  expect tidied("He said, “[laughs] Um, we left.”") == "He said, “[laughs] We left.”"
  expect tidied("Um, “[laughs] we left.”") == "“[laughs] We left.”"
}

test "a note still opens its sentence after a quotation mark that's listed as a word" {
  before = each("“", "(", "He said “ go. ”", "He said “ go .”")
  expect tidied("{before} [laughs] Um, we left.") == "{before} [laughs] We left."
  expect tidied("“ Go ” . [laughs] Um, we left.") == "“ Go ”. [laughs] We left."
}

test "a note later in a sentence takes the marks that the sentence needs" {
  expect tidied("We left [laughs] um. Uh, then we ate.") == "We left [laughs]. Then we ate."
  expect tidied("We left [door slams. dog barks] um.") == "We left [door slams. dog barks]."
  expect tidied("We saw, Um, [laughs] a dog.") == "We saw [laughs] a dog."
  expect tidied("We saw [long pause] Um, a dog.") == "We saw [long pause] a dog."
}

test "a stutter's capital passes to the copy that's kept after a note" {
  expect tidied("[laughs] The the dog left.") == "[laughs] The dog left."
}

test "a capital doesn't pass over a note into another sentence or turn" {
  expect tidied("Um, [laughs]. we left") == "[laughs]. we left"
  expect tidied("Um, [laughs] | we left") == "[laughs] we left"
}

test "a note keeps its own marks and fillers" {
  expect tidied("[trails off...] Um.") == "[trails off...]"
  expect tidied("[laughs], um.") == "[laughs]"
  expect tidied("[Um, laughs] we left.") == "[Um, laughs] we left."
  expect tidied("[laughs, um] Uh. We left.") == "[laughs, um] We left."
}

test "a bracket that's inside a word or never closed doesn't make a note" {
  expect tidied("Um, [un]believable things.") == "[un]believable things."
  expect tidied("Um, [19]84 was good.") == "[19]84 was good."
  expect tidied("Um, th[e] dog left.") == "Th[e] dog left."
  expect tidied("[laughs we left. Um, then we ate. | So] um, yes.")
    == "[laughs we left. Then we ate. So], yes."
}

test "the end of a note takes no capital when a spoken word is joined to it" {
  expect tidied("Um, [long pause]—we left.") == "[long pause]—we left."
}

test "round brackets don't make a note" {
  strength = each(Strength.all)
  expect tidied("It was (uh, mostly, um) fine.", strength) == "It was (mostly) fine."
  expect tidied("Um, (laughs) we left.", strength) == "(Laughs) we left."
}

const notes: List<Text> = [
  "[laughs]",
  "[long pause]",
  "[Door slams.]",
  "[phone rings. dog barks, twice]",
  "[a [very] big sigh]",
]

const fillers: List<Text> = ["um", "um,", "uh.", "uh?", "er—", "er...", "ah:", "um ,"]

// What can come before a sentence, and what's kept of it.
const earlier: List<(Text, Text)> = [
  ("", ""),
  ("That was it. ", "That was it. "),
  ("Was it, uh? ", "Was it? "),
  ("That was it [sighs]. ", "That was it [sighs]. "),
  ("and so | ", "and so "),
]

test "where notes and fillers open a sentence, the notes stay as written and the capital moves on" (
  seed: u64,
  strength: Strength,
) {
  var rng = random.new(seed)
  for _ in 0..20 {
    (before, kept_before) = pick(edit rng, earlier)
    var script = copy before, expected = copy kept_before, has_capital = false
    for _ in 0..1 + rng.below(5) {
      if rng.below(2) == 0 {
        note = pick(edit rng, notes)
        script += "{note} "
        expected += "{note} "
      } else {
        filler = pick(edit rng, fillers)
        is_capitalized = rng.below(3) == 0
        has_capital = has_capital or is_capitalized
        script += if is_capitalized {
          "{filler[..1].upper_ascii()}{filler[1..]} "
        } else {
          "{filler} "
        }
      }
    }

    if rng.below(4) > 0 {
      script += "we left."
      expected += if has_capital { "We left." } else { "we left." }
    }

    expect "{script} gives {tidied(script, strength)}" == "{script} gives {expected.trim()}"
  }
}

// "Laughs", "long" and "pause" only come inside notes.
const sayings: List<Text> = [
  "We", "we", "go", "Th-", "the", "Um", "uh", "I mean", "[laughs]", "[long pause]", "[Um, laughs]",
  "[long. Uh, pause]", "[Long long pause]", "[ laughs ]", "“[laughs]", "([long pause]",
  "[long pause]—we", "go[long pause]",
]

const marks: List<Text> = [",", ",", ".", "?", "—", " ,", " |", " ~", ")", ".”"]

test "a note never gains a capital, wherever it stands" (seed: u64, strength: Strength) {
  var rng = random.new(seed)
  for _ in 0..20 {
    said = picks(edit rng, sayings, rng.below(12))
    words = spoken(punctuated(edit rng, said, marks))
    for word in tidy(words, strength).kept {
      for noted in ["laughs", "long", "pause"] {
        if words[word.index].text.contains(noted) { expect word.text.contains(noted) }
      }
    }
  }
}

test "a note keeps its repeats and its fillers" {
  (script, expected) = each(
    ("Um, [knock knock] come in.", "[knock knock] Come in."),
    ("[Speaker says um twice] We, uh, left.", "[Speaker says um twice] We left."),
  )

  expect tidied(script, each(Strength.all)) == expected
}

test "a note of any shape keeps all that would go from speech" {
  inside = each(
    "um go",
    "go, you know, now",
    "go go",
    "g- go",
    "we go, we go",
    "to Boston, I mean, to Reno",
    "we need a— we want help",
    "go. Um. ~ Go go",
  )

  note = each("[{inside}]", "[{inside}],", "[ {inside} ]", "([{inside}])", "[a [b] {inside}]")
  expect tidied("We, uh, left {note} early.", each(Strength.all))
    == "We left {note.replace(" ~", "")} early."
}

test "punctuation that's listed as a word in a note joins the word before it" {
  expect tidied("[knock , knock] Hello.") == "[knock, knock] Hello."
}

test "a known limit: a note inside a word goes with an abandoned start" {
  expect tidied("We flew to Bos[inaudible]ton, I mean, to Reno.") == "We flew to Reno."
}
