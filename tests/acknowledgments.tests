import tidier { Strength, Tidied, tidy }
import ./helpers { expect_as_said, keep, listening, outcome_of, queries_in, spoken, strike, usual }

// Lists the deletions, as in "5 filler, 6 acknowledgment".
fn deletions_in(outcome: Tidied) -> Text {
  outcome.deletions.map(deletion => "{deletion.index} {deletion.reason.name}").join(", ")
}

test "an acknowledgment in mid-sentence goes, and the halves share a line" {
  outcome = outcome_of("My father | Mm-hm. | had worked there.", each(Strength.all), listening())
  expect outcome.text() == "Ann: My father had worked there."
  expect deletions_in(outcome) == "2 acknowledgment" and outcome.queries.is_empty()
  expect outcome.deletions[0].restart is none and outcome.deletions[0].repeated_at is none
}

test "the list is empty unless it's given" {
  script = "My father | Mm-hm. | had worked there."
  expect_as_said(script, tidy(spoken(script), each(Strength.all)))
}

test "a turn may have several acknowledgments, and its fillers keep their reason" {
  script = "We lived on Mill Road, | Um, right, I see. | near the river."
  outcome = outcome_of(script, each(Strength.all), listening())
  expect outcome.text() == "Ann: We lived on Mill Road, near the river."
  expect deletions_in(outcome) == "5 filler, 6 acknowledgment, 7 acknowledgment, 8 acknowledgment"
}

test "a sentence may be broken more than once" {
  script = "My, my father | Mm-hm. | worked there— | Right. | for years."
  expect outcome_of(script, each(Strength.all), listening()).text()
    == "Ann: My father worked there— for years."
}

test "a known limit: a repeat across the join stays, with no query" {
  outcome =
    outcome_of("We went to the | Right, right. | the mill.", each(Strength.all), listening())
  expect outcome.text() == "Ann: We went to the the mill."
  expect deletions_in(outcome) == "4 stutter, 5 acknowledgment" and outcome.queries.is_empty()
}

test "a known limit: a real answer goes in mid-sentence, or where there's no punctuation" {
  strength = each(Strength.all)
  expect outcome_of("You signed it, | Right. | and left?", strength, listening()).text()
    == "Ann: You signed it, and left?"
  expect outcome_of("were you there | mm-hm | go on", strength, listening()).text()
    == "Ann: were you there go on"
}

test "a sentence is unfinished whatever else follows its last spoken word" {
  before = each(
    "We left [laughs]",
    "We left [Door slams.]",
    "We left [who? [Bob]. Yes]",
    "We left [ sighs . ]",
    "We left[laughs.]",
    "We left[Door. Slam.]",
    "We left [laughs]...",
    "We left...",
    "We left . . .",
    "We left:",
    "We left with Dr.",
    "We left with Dr . [coughs]",
    "It rained. We left",
    "We “left”",
  )

  words = spoken("{before} | Right. | in a hurry.")
  strength = each(Strength.all)
  outcome = tidy(words, strength, listening())
  expect outcome.text() == "Ann: {before.replace(" .", ".")} in a hurry."
}

test "a reply to a finished question or statement stays" {
  script = each(
    "We left. [laughs] | Right. | Then it rained.",
    "Were you there? | Mm-hm. | Go on.",
    "He said \"go.\" | Right. | We left.",
  )

  expect_as_said(script, outcome_of(script, each(Strength.all), listening()))
}

test "a reply stays though a filler or an aside follows the finished sentence" {
  strength = each(Strength.all)
  expect outcome_of("Did you sign it? Uh -- | Yes. | Thank you.", strength, listening()).text()
    == "Ann: Did you sign it?\nBob: Yes.\nAnn: Thank you."

  script = "Were you there? (pause) | Yes. | Go on."
  expect_as_said(script, outcome_of(script, strength, listening()))
  expect outcome_of("My father (pause) | Mm-hm. | had worked there.", strength, listening()).text()
    == "Ann: My father (pause) had worked there."
}

test "fillers and asides at the end of a turn make no difference to its reply" {
  (said, stays) = each(("You left?", true), ("We left.", true), ("", true), ("My father", false))
  extra = each(
    " Um,",
    " uh uh",
    " UH --",
    " ~ er... [sighs] um",
    " You know,",
    " like",
    " “um”",
    " (00:12:03)",
    "(pause)",
    " (Door slams. Dog barks) uh, (sighs [twice])",
  )

  outcome = outcome_of("{said}{extra} | Yes. | Go on.", each(Strength.all), listening())
  expect outcome.text().contains("Yes.") == stays
}

test "a round bracket that's unmatched or inside a word doesn't make an aside" {
  last = each("(and then", "then)", "friend(s)", "(un)happily", "(pause) then")
  outcome = outcome_of("We left. {last} | Right. | came.", :light, listening())
  expect not outcome.text().contains("Right")
}

test "a sentence end is found past notes, quotation marks and other punctuation" {
  ending = each(
    "!",
    " ?",
    "?—",
    ". ...",
    ". ”",
    " ” .",
    " .”",
    ".’",
    ". ♪",
    " [laughs].",
    " [laughs] .",
    " [laughs]. ...",
    " [laughs].[coughs]",
    " [long pause]? [coughs]",
    ". [laughs],",
    ".[laughs]",
    "?[long pause]",
    "[laughs].",
    ".[laughs].",
    ".]",
    " [unclosed.",
    " [un]believably.",
    ", um.",
  )

  script = "You left{ending} | Right. | Go on."
  strength = each(Strength.all)
  expect outcome_of(script, strength, listening()) == outcome_of(script, strength)
}

test "a turn stays if the one before it has no spoken word" {
  script = "{each("[laughs]", "[long pause]", "“", "♪")} | Right. | We left."
  expect_as_said(script, outcome_of(script, each(Strength.all), listening()))
}

test "a turn with a question mark stays" {
  script = "We turned, | Right? | and there it was."
  strength = each(Strength.all)
  expect_as_said(script, outcome_of(script, strength, listening()))

  reply = each("Right?!", "Right ?", "? Right", "Right? I see.", "Um? Right.", "¿Right", "Right？")
  other = "We turned, | {reply} | and there it was."
  expect outcome_of(other, strength, listening()) == outcome_of(other, strength)
}

test "a turn stays unless one speaker has the turns on both sides" {
  strength = each(Strength.all)
  for script in ["My father | Mm-hm.", "| Mm-hm. | We turned, right, at the mill."] {
    expect_as_said(script, outcome_of(script, strength, listening()))
  }

  three = "My father | Mm-hm. | He worked there."
  var words = spoken(three)
  for edit word in words[3..] { word.speaker = "Cal" }
  expect_as_said(three, tidy(words, strength, listening()))
}

test "a turn stays if it says more, or doesn't say an acknowledgment in full" {
  script = "My father | I see him. | had worked there."
  strength = each(Strength.all)
  expect_as_said(script, outcome_of(script, strength, listening()))

  reply = each("I", "Right, I", "See.", "I, I see.", "Ri- right.", "Right-", "I. See.", "I ~ see.")
  other = "My father | {reply} | had worked there."
  expect outcome_of(other, strength, listening()) == outcome_of(other, strength)
}

test "entries ignore case and punctuation, and may overlap or hold a filler" {
  listed: List<Text> = [
    "", "...", "Ah, YES!", "I see", "I", "see you", "I like it", "’kay", "claro",
  ]
  reply = each(
    "Ah yes.",
    "Ah, ah, um, yes.",
    "I see you.",
    "I, uh, see.",
    "-- I see . I SEE",
    "'Kay.",
    "I, like, like it.",
    "¡Claro!",
  )

  expect outcome_of("My father | {reply} | left.", each(Strength.all), listening(listed)).text()
    == "Ann: My father left."
}

test "a negation, a number, a double, a note or a quotation keeps its turn, though it's listed" {
  reply = each(
    "No.",
    "Mm-mm.",
    "You don't say.",
    "Uh uh.",
    "Oh, I see.",
    "100%.",
    "Uh huh.",
    "[nods]",
    "Right. [nods]",
    "“Right.”",
    "(Right.)",
    "“ Right ”",
  )

  script = "My father | {reply} | had worked there."
  expect_as_said(script, outcome_of(script, each(Strength.all), listening(usual + [reply])))
}

test "a dropped turn loses the queries on words that medium would have kept" {
  script = "My father | I see right, right, sorry. | left."
  strength = each(Strength.all)
  expect outcome_of(script, strength).queries.size == 2
  expect queries_in(outcome_of(script, strength, listening(usual + ["sorry"]))) == ""
}

test "an abandoned start in a dropped turn is still a guess" {
  script = "My father | I see, sorry, I know. | left."
  expect queries_in(outcome_of(script, :medium, listening(["I see", "I know", "sorry"])))
    == "guess 2-6"
}

test "a strike of an acknowledgment changes nothing, and a keep restores it" {
  script = "My father | Mm-hm. | had worked there."
  strength = each(Strength.all)
  expect outcome_of(script, strength, listening(), rulings: [strike(2, 2)])
    == outcome_of(script, strength, listening())
  expect outcome_of(script, strength, listening(), rulings: [keep(2, 2)]).text()
    == "Ann: My father\nBob: Mm-hm.\nAnn: had worked there."
}

test "a keep restores all of a turn's acknowledgments, but not its fillers" {
  script = "We lived on Mill Road, | Um, right, I see. | near the river."
  expect outcome_of(script, each(Strength.all), listening(), rulings: [keep(7, 7)]).text()
    == "Ann: We lived on Mill Road,\nBob: Right, I see.\nAnn: near the river."
}

test "a stutter and an acknowledgment are restored together, and only in their own turn" {
  script = "We went to the | Right, right. | the mill, | Mm-hm. | on foot."
  at = each(4, 5)
  outcome = outcome_of(script, each(Strength.all), listening(), rulings: [keep(at, at)])
  expect outcome.text() == "Ann: We went to the\nBob: Right, right.\nAnn: the mill, on foot."
  expect outcome.queries.is_empty()
}

test "a filler that's restored alone takes the capital and the stop of its turn" {
  script = "My father | Right, um, I see. | left."
  expect outcome_of(script, each(Strength.all), listening(), rulings: [keep(3, 3)]).text()
    == "Ann: My father\nBob: Um.\nAnn: left."
}
