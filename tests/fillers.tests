import tidier { Deletion, KeptWord, Strength, Vocabulary, Word, tidy }
import ./helpers { interruptions, outcome_of, spoken, tidied }

test "a filler is deleted with its reason, and the other words keep their speakers and times" {
  words = spoken("we um left | good")
  tidy_version = tidy(words, :light)
  expect tidy_version.kept == [
    KeptWord { index: 0, text: "we", speaker: "Ann", start: 0ms, end: 250ms },
    KeptWord { index: 2, text: "left", speaker: "Ann", start: 600ms, end: 850ms },
    KeptWord { index: 3, text: "good", speaker: "Bob", start: 900ms, end: 1150ms },
  ]

  expect tidy_version.deletions
    == [Deletion { index: 1, word: words[1], reason: :filler, restart: none, repeated_at: none }]
}

test "the text has a line for each turn that has words left" {
  expect outcome_of("We left. | Um. | At noon. | Good.", :light).text()
    == "Ann: We left. At noon.\nBob: Good."
  expect tidy([Word { text: "Hi.", speaker: "", start: 0s, end: 1s }], :light).text() == "Hi."
  expect outcome_of(each("", "uh, um"), :light).text() == ""
}

test "a filler that is also ordinary speech has to be set off" {
  expect outcome_of("It was, you know, like, big.", :light).deletions.map(word => word.index)
    == [2, 3, 4]

  script = each(
    "Do you know him?",
    "As you know, I do.",
    "Like cats, I nap.",
    "Big, you know?",
    "You know.",
  )
  expect tidied(script) == script
}

test "an acronym or a quoted word isn't a filler" {
  script = each("She's in the ER now.", "He said “um” a lot.")
  expect tidied(script) == script
  expect tidied("SHE IS ER HERE") == "SHE IS HERE"
}

test "the caller's fillers are used, in any language" {
  expect tidied("wir Ähm gehen um acht", vocabulary: Vocabulary { fillers: ["ähm"] })
    == "wir gehen um acht"
}

test "a negation or a number stays even if it's listed as a filler" {
  script = "it is not one sec 5"
  expect tidied(script, vocabulary: Vocabulary { fillers: ["not", "one sec", "5"] }) == script
}

test "a filler of several words has no mark inside it, and shares no word with a double" {
  expect tidied("Ann, you, know, him.") == "Ann, you, know, him."

  vocabulary = Vocabulary { fillers: ["well then"], doubles: ["well well"] }
  expect tidied("well well then go", :light, vocabulary) == "well well then go"
}

test "an acronym stays when it's the whole of an answer" {
  expect tidied("Where did you take her? | ER.") == "Where did you take her? ER."
  expect tidied("She is in the [inaudible] ER.") == "She is in the [inaudible] ER."
}

// Each way that a passage can begin or end.
const dividers: List<Text> = [". ", "? ", " | ", " ~ ", " [coughs] ", " (so) ", " “so” "]

test "a filler in capitals goes only from a transcript that's in capitals" {
  acronyms = each("ER", "UM, ER", "ER, ICU")
  script = "we took her in{each(dividers)}{acronyms}{each(dividers)}they let her go"
  expect outcome_of(script, :light).deletions.is_empty()

  // Notes and names can have lower case even there.
  capitals = script.upper_ascii().replace("COUGHS", "coughs").replace("HER GO", "McCOY GO")
  expect outcome_of(capitals, :light).deletions.size == acronyms.count("ER") + acronyms.count("UM")
}

test "an ambiguous filler stays if only a note or a silence comes between it and its clause" {
  expect tidied("Tell me what [coughs] you know, please.")
    == "Tell me what [coughs] you know, please."
  expect tidied("Which do you ~ like, John?") == "Which do you like, John?"
}

test "an ambiguous filler stays if the rest of its sentence is fillers" {
  vocabulary = Vocabulary { fillers: ["uh", "yeah"] }
  expect tidied("Did you sign it? | Uh, yeah.", :light, vocabulary) == "Did you sign it? Yeah."
}

test "an interruption makes no difference to whether an ambiguous filler goes" {
  (before, goes) = each(
    ("", true),
    ("We left.", true),
    ("we left |", true),
    ("It was,", true),
    ("It was ,", true),
    ("It was—", true),
    ("Say what", false),
    ("Say what um", false),
    ("Say what “they”", false),
    ("Say what “ they ”", false),
  )

  gap = each([""] + interruptions)
  deletions = outcome_of("{before} {gap} you know, today.", :light).deletions
  expect deletions.any(deletion => deletion.word.text == "know,") == goes
}

test "plain fillers make no difference to an ambiguous one that's a whole sentence" {
  (before, after) =
    each(("", "."), ("um,", "."), ("um , er ,", " ."), ("", ", um."), ("er,", ", um."))
  filler = each("like", "you know")
  expect tidied("Why? | {before} {filler}{after} | Oh.") == "Why? {filler}. Oh."
}

test "a mark after a note, or an opening quote, sets off an ambiguous filler" {
  expect tidied("It was [laughs], like, big.") == "It was [laughs], big."
  expect tidied("He said “like, go”.") == "He said “go”."
}

test "a filler stays between quotation marks that are listed as words" {
  expect tidied("He said “ um ” a lot.") == "He said “ um ” a lot."
}

test "the same fillers go whether quotation marks are attached or listed as words" {
  (opening, closing) = each(("“", "”"), (`"`, `"`), ("(", ")"), ("[", "]"), ("«", "»"))
  inside = each("um", "um, er", "um,", "um, go", "go, um")
  (before, after) = each(("said", "then"), ("said, uh,", "uh, then"), ("", ""), ("", "uh."))
  attached = spoken("{before} {opening}{inside}{closing} {after}")
  listed = spoken("{before} {opening} {inside} {closing} {after}")
  expect tidy(listed, :light).deletions.size == tidy(attached, :light).deletions.size
}

test "a listener's turn doesn't set off an ambiguous filler" {
  strength = each(Strength.all)
  expect tidied("Tell me what | Mm-hm. | you know, please.", strength)
    == "Tell me what Mm-hm. you know, please."
  expect tidied("We went there, | Mm-hm. | you know, to see him.", strength)
    == "We went there, Mm-hm. to see him."
}
