// A tidy version mustn't affirm what the speaker denied, or deny what they affirmed.

import tidier { Strength, Vocabulary, tidy }
import ./helpers {
  expect_as_said, expect_outcome, listening, outcome_of, queries_in, spoken, tidied,
}

test "a correction that leaves out the negation before its start is left in" {
  denial = each("It is not", "It isn't", "It was never", "It is, uh, hardly")
  phrase = each(", I mean,", ", sorry,", "— uh, I mean,", " I mean")
  (said, restart) = each(
    ("good", "good"),
    ("very good", "very good"),
    ("very good", "good"),
    ("at all in doubt", "in doubt"),
    ("a fault", "a feature"),
    ("in the red", "in the black today"),
  )

  script = "{denial} {said}{phrase} {restart}."
  expect tidied(script, :strong) == tidied(script, :light)
}

test "a statement isn't reversed by a start that's unfinished, far off or past a mark" {
  script = each(
    "I don't think he was, I mean, he was pretty drunk.",
    "I don't really believe at all that he did it, I mean, he did it.",
    "He was not... guilty, I mean, guilty.",
    `He was not "guilty, I mean, guilty."`,
    "He was[n't] guilty, I mean, guilty.",
    "He is not (coughs) guilty, I mean, guilty.",
    "It was twenty... two cars, I mean, two cars.",
  )

  outcome = outcome_of(script, each(Strength.all))
  expect_as_said(script, outcome)

  at = script.cut_text("I mean").0.words().count()
  expect queries_in(outcome) == "correction_left_in {at}-{at + 1}"
}

test "a negation protects past a dash and a listener" {
  script = "He was not— | Mm-hm. | guilty, I mean, guilty."
  expect outcome_of(script, each(Strength.all), listening()).text()
    == "Ann: He was not— guilty, I mean, guilty."
}

test "a start that's all said again goes if its clause has no negation" {
  opening = each("I think", "No,")
  expect tidied("{opening} he was, I mean, he was pretty drunk.")
    == "{opening} he was pretty drunk."
}

test "a negation doesn't hold up a correction that's about something else" {
  expect tidied("I didn't fly to Boston, sorry, to Reno.") == "I didn't fly to Reno."
  expect queries_in(outcome_of("I didn't fly to Boston, sorry, to Reno.", :medium)) == "guess 3-5"
  expect tidied("I don't go to a, I mean, to the bar.") == "I don't go to the bar."
  expect tidied("No, we left, I mean, we left early.") == "No, we left early."
  expect tidied("It's not my fault, uh, my fault.") == "It's not my fault."
}

test "a negation or a number stays though it's informal, plural or Roman" {
  script = each(
    "I dunno, I mean, I know.",
    "I said naw, I mean, I said yes.",
    "They came in twos, I mean, they came in threes.",
    "It was Henry VIII, I mean, Henry VII.",
  )

  expect tidied(script, :strong) == script
}

test "a negation or a number stays with an invisible character in it" {
  unseen = each("\u{ad}", "\u{200b}", "\u{200f}", "\u{2060}", "\u{feff}")
  word = each("never{unseen}", "{unseen}never", "nev{unseen}er", "twen{unseen}ty")
  script = "It was {word} here, I mean, it was over here."
  expect tidied(script, :strong) == script
}

test "a negation or a number stays though it's typed in full-width letters" {
  script = "It was {each("ｎｅｖｅｒ", "ｔｗｏ", "ｉｓｎ＇ｔ")} here, I mean, it was over here."
  expect tidied(script, :strong) == script
}

test "a no that's written as two words stays" {
  strength = each(Strength.all)
  script = "Did you hit him? | {each("Uh uh.", "Huh uh.", "uh uh", "Uh uh, he fell.")}"
  expect tidied(script, strength) == script.replace(" |", "")
  expect tidied("Did you hit him? | Um, uh uh, he fell.", strength)
    == "Did you hit him? Uh uh, he fell."
}

test "“uh uh” is two fillers where it's divided, or isn't set off" {
  strength = each(Strength.all)
  expect tidied("Uh, uh, he fell.", strength) == "He fell."
  expect tidied("We went uh uh to town.", strength) == "We went to town."
}

// What can come before and after two words, and whether it sets them off.
const befores: List<(Text, Bool)> = [
  ("", true),
  ("so | ", true),
  ("So. ", true),
  ("so, ", true),
  ("so -- ", true),
  ("um, ", true),
  ("so “", true),
  ("so “ ", true),
  ("(so) ", true),
  ("[sighs] ", true),
  ("so, [long pause] ~ ", true),
  ("so [sighs], ", true),
  ("so ", false),
  ("um ", false),
  ("so ~ ", false),
  ("so [sighs] ", false),
  ("so [Door slams.] ", false),
  ("so [ sighs ] ", false),
]

const afters: List<(Text, Bool)> = [
  ("", true),
  (" | so", true),
  (". So", true),
  ("? So", true),
  (", so", true),
  (" ; so", true),
  ("— so", true),
  ("” so", true),
  (" ” so", true),
  (" [shakes head]", true),
  (" [sighs], so", true),
  (" so", false),
  (" um.", false),
  (" ~ so", false),
  (" [Door slams.] so", false),
]

test "two words that make a listed negation stay just where they're set off" {
  strength = each(Strength.all)
  pair = each("uh uh", "huh uh", "nuh uh", "mm mm")
  (before, is_opened) = each(befores)
  for (after, is_closed) in afters {
    script = "{before}{pair}{after}"
    stays = tidied(script, strength).contains(pair)
    expect (script, stays) == (script, is_opened and is_closed)
  }
}

test "two words don't make a negation across a mark, a silence, a note or a turn" {
  between = each(",", "-", "—", "...", " ,", " ~", " [sighs]", " |")
  expect not tidied("Well, uh{between} uh, he fell.", each(Strength.all)).contains("uh")
}

test "a negation of two words stays in single quotes" {
  script = "He said {each("‘uh uh’", "'uh uh'", "'uh uh,'")} and left."
  expect tidied(script, :strong) == script
}

test "a blank word doesn't divide a negation" {
  var words = spoken("Uh _ uh.")
  words[1].text = " "
  expect tidy(words, :light).text() == "Ann: Uh uh."
}

test "a negation of two words keeps its comma, and stays though it's said again" {
  expect tidied("Uh uh, um, he fell.") == "Uh uh, he fell."

  script = each("Uh uh, uh uh, he fell.", "Mm mm, mm.", "It was, uh uh, I mean, it was yes.")
  expect tidied(script, :strong) == script
}

test "only the caller's negations are found as two words, and only whole ones" {
  vocabulary = Vocabulary { negations: ["not", "Ah-ah"] }
  expect tidied("Ah ah. Uh uh. Not uh.", :light, vocabulary) == "Ah ah. Not."
}

test "an “uh uh” that stays doesn't end an earlier negation's protection" {
  script = "He is not, uh uh, guilty, I mean, guilty."
  expect tidied(script, :strong) == script
}

test "a known limit: a true slip stays in after a negation" {
  script = "I don't want the, I mean, the bus."
  expect tidied(script, each(Strength.all)) == script
}

test "a known limit: a negation before a comma isn't seen" {
  expect tidied("I don't think, frankly, he was, I mean, he was")
    == "I don't think, frankly, he was"
}

test "a known limit: a negation isn't seen from a start that has a piece" {
  script = "I don't think he wa-, I mean, he was drunk."
  outcome = outcome_of(script, each(:medium, :strong))
  expect_outcome(outcome, "I don't think he was drunk.", "guess 3-6")
}

test "a known limit: a comma inside an aside hides a negation" {
  script = "He was not (coughs, sighs) guilty, I mean, guilty."
  outcome = outcome_of(script, each(:medium, :strong))
  expect_outcome(outcome, "He was not (coughs, sighs) guilty.")
}

test "a correction that drops or changes a negation or a number is left whole" {
  script = each(
    "I did not go, I mean, I did go.",
    "I can't come, I mean, I won't come.",
    "I don't mind, I mean, I mind, don't you?",
    "It is not fair not to, I mean, it is not fair to ask.",
    "Meet at three, I mean, at four.",
    "We sold 20 cars, I mean, we sold 20 thousand cars.",
    "It went from two to six, I mean, it went from six to two.",
  )

  expect tidied(script, :strong) == script
  expect tidied("At three, uh, I mean, uh, at four.") == "At three, I mean, at four."
}

test "a correction that repeats a negation or a number is made" {
  expect tidied("I don't think, I mean, I really don't know.", :strong) == "I really don't know."
  expect tidied("We sold two cars, I mean, we bought two cars.") == "We bought two cars."
}

test "a negation stays however its apostrophe was typed" {
  mark = each("'", "’", "‘", "ʼ", "`", "´", "′", "＇")
  script = each("I didn{mark}t go, I mean, I did go.", "It is nobody{mark}s, I mean, it is ours.")
  expect tidied(script, :strong) == script
}

test "a correction phrase with a negation in it is never removed" {
  script = "Fly to Boston, no wait, to Denver."
  expect tidied(script, :strong, Vocabulary { corrections: ["no wait"] }) == script
}

test "a correction that may take back a negation is left whole" {
  script = each(
    "We find him not guilty, I mean, guilty.",
    "It is not a problem, sorry, a feature.",
    "I don't really like it, I mean, like it.",
  )

  expect tidied(script, each(:medium, :strong)) == script
}

test "a negation or a number goes when the restart repeats it" {
  expect tidied("I don't, I don't have two, have two cars.", :strong) == "I don't have two cars."
}
