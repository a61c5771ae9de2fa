import tidier { Strength }
import ./helpers { outcome_of, tidied }

test "the marks that set a filler off go with it" {
  expect tidied("We bought, uh, a car.") == "We bought a car."
  expect tidied("We bought— um— a car.") == "We bought a car."
  expect tidied("We went to... uh, um the shop.") == "We went to the shop."
  expect tidied("We bought uh, a car.") == "We bought a car."
  expect tidied("We, uh, bought, uh, a car.") == "We bought a car."
}

test "a pause that the sentence needs is kept" {
  expect tidied("Um, well, uh, we left.") == "Well, we left."
  expect tidied("No uh, thanks.") == "No, thanks."
  expect tidied("I said no, uh, people left.") == "I said no, people left."
  expect tidied("If it rains, uh we stay.") == "If it rains, we stay."
  expect tidied("It was twenty, uh, one of them said.") == "It was twenty, one of them said."
  expect tidied("Here it is: uh, a map.") == "Here it is: a map."
  expect tidied("Here it is: uh... Boston.") == "Here it is: Boston."
}

test "the end of a sentence moves to the last word that's kept" {
  expect tidied("Did you go, uh? Tell me.") == "Did you go? Tell me."
  expect tidied("We left, ~ um. Uh? Then we ate.") == "We left. Then we ate."
  expect tidied("We left. Um? Then we ate.") == "We left. Then we ate."
  expect tidied("I need, uh: milk.") == "I need: milk."
  expect tidied("I was going to, uh— | Stop.") == "I was going to— Stop."
}

test "a capital moves to the first word that's kept" {
  expect tidied("Um, we left. Uh, élan helped.") == "We left. Élan helped."
  expect tidied("Um, iPhones broke.") == "iPhones broke."
  expect tidied("um, we left") == "we left"
}

test "quotes and brackets stay balanced" {
  expect tidied("He said, “Um, go home, uh,” and left.") == "He said, “Go home,” and left."
  expect tidied("It was (uh, mostly, um) fine.") == "It was (mostly) fine."
  expect tidied("He said “go, uh”, um.") == "He said “go”."
}

test "a filler after an opening mark goes, with its comma" {
  (script, expected) = each(
    (`He said " uh, we left " today.`, `He said " we left " today.`),
    ("“Um, [laughs] we left.”", "“[laughs] We left.”"),
    ("( Um, we left. )", "( We left. )"),
    ("(Um, we left.)", "(We left.)"),
  )

  expect tidied(script, each(Strength.all)) == expected
}

const quotes: List<(Text, Text)> = [
  (`"`, `"`),
  ("“", "”"),
  ("„", "“"),
  ("«", "»"),
  ("»", "«"),
  ("(", ")"),
  ("(“", "”)"),
]

test "a quotation that opens with fillers reads as it would without them" {
  (opening, closing) = each(quotes)
  space = each("", " ")
  before = each("", "He said ", "I said {opening}{space}go{space}{closing} and ")
  for fillers in ["uh", "uh,", "Um ,", "Um, er...", "Um.", "uh:"] {
    for gap in ["", "~ ", "[laughs] ", "[ long pause ] "] {
      first = if fillers.starts_with("U") { "We" } else { "we" }
      rest = "left{space}{closing} today."
      script = "{before}{opening}{space}{fillers} {gap}we {rest}"
      expect "{script} gives {tidied(script)}"
        == "{script} gives {before}{opening}{space}{gap.trim_prefix("~ ")}{first} {rest}"
    }
  }
}

test "a closing mark that's listed as a word takes a filler's stop" {
  (opening, closing) = each(quotes)
  said = "He said {opening} we {each("", "| Yes? | ")}left {closing}"
  expect tidied("{said} uh? Go on.") == "{said.replace("| ", "")}? Go on."
}

test "fillers stay if no word is left to take their opening mark" {
  script = each("“Um, ~ er,” he said.", "So “um, ~ er | yes", "“Um ” he said.", "¿Um? Vamos.")
  expect tidied(script).lower_ascii().contains("um")
}

test "an abbreviation keeps its period" {
  expect tidied("In the U.S., uh, we vote.") == "In the U.S. we vote."
  expect tidied("In the U.S., uh.") == "In the U.S."
  expect tidied("In the U.S., uh?") == "In the U.S.?"
}

test "punctuation never moves to another speaker's word" {
  expect tidied("we left | Uh? Um, | and ate") == "we left and ate"
}

test "punctuation that's listed as a word joins the word before it" {
  expect tidied("We bought , uh , a car -- a red one .") == "We bought a car -- a red one."
  expect outcome_of("Yes .", :light).deletions.map(deletion => deletion.reason) == [:punctuation]
}

test "one number, or an echo from another sentence, doesn't hold a filler's comma" {
  expect tidied("We sold, uh, two, uh, cars.") == "We sold two cars."
  expect tidied("We left. So then, uh, we left.") == "We left. So then we left."
}

test "a comma stays between two clauses, and after any sentence's first word" {
  expect tidied("If you like it, uh, it is yours.") == "If you like it, it is yours."
  expect tidied("We left{each("", " um")}. Well, uh, we ate.") == "We left. Well, we ate."
  expect tidied("we left | well, uh, we ate") == "we left well, we ate"
}

test "the capital of a removed “I mean” isn't given to the restart" {
  expect tidied("We met (in Boston, I mean, in Reno).", :strong) == "We met (in Reno)."
  expect tidied("we went to the, I mean, we went to a show") == "we went to a show"
}

test "a restart begins with a capital only if its start did" {
  before = each("", "We left. ", "we left | ", "We saw (", "He said “", "[laughs] ", "um, ")
  first = each("they", "They")
  rest = each(
    " met Ann, I mean, they met Bob.",
    " met Ann, they met Ann.",
    " met the— they met a man.",
    " met Jo- they met Ann.",
    ", Um, they met Ann.",
  )

  kept = tidied("{before}{first}{rest}", :strong)
  expect kept.contains("{first} met") and kept.count(" met") == 1
}

test "a single quotation mark isn't deleted with a start" {
  script = each("He said ‘I like red’, I mean, I like blue.", "I said 'go, I mean, I said stop'.")
  expect tidied(script, :strong) == script
}

test "a quotation keeps both of its marks, wherever in a false start they stand" {
  (opening, closing) = each(("'", "'"), ("‘", "’"), (`"`, `"`), ("“", "”"), ("(", ")"))
  said = each(
    "so we sold red cars I mean we sold blue vans",
    "so we sold the uh we sold a van",
    "so we sold ca- we sold vans",
    "so we we sold we sold c- cars",
  )
    .words()
    .list()

  for first in 0..said.size {
    for last in first..said.size {
      var texts = said.map(word => copy word)
      texts[first] = "{opening}{texts[first]}"
      texts[last] += closing
      script = texts.join(" ")
      kept = tidied(script, :strong)
      expect (script, kept.count(opening), kept.count(closing))
        == (script, script.count(opening), script.count(closing))
    }
  }
}

test "a word with an apostrophe at one end goes if it's said again" {
  expect tidied("'Ca- 'cause I was goin' to, I mean, I was goin' home.")
    == "'cause I was goin' home."
}

test "a sentence that trails off on a filler isn't run into the next" {
  expect tidied("We left, uh... Then we ate.") == "We left... Then we ate."
  expect tidied("I was going to, uh— Anyway, we left.") == "I was going to— Anyway, we left."
}

test "a title's period also serves to end its sentence" {
  expect tidied("Ask the Dr., uh.") == "Ask the Dr."
}

test "a sentence that ends on fillers keeps just the mark that ended it" {
  last = each("left", "to", "no", "two", "Dr.")
  fillers = each(" uh", ", uh", "— uh", "... um, uh", ", um— uh")
  mark = each(".", "?", "...", "…", "—", " --")
  next = each("Then", "Um, Then")
  ending = if last == "Dr." { mark.trim_prefix(".") } else { mark }
  expect tidied("So we said {last}{fillers}{mark} {next} we ate.")
    == "So we said {last}{ending} Then we ate."
}
