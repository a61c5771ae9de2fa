// Two clauses aren't run together just because one ends as the next begins.

import tidier { Strength }
import ./helpers { outcome_of, tidied }

test "a repeat stays across a semicolon or a colon" {
  strength = each(Strength.all)
  script = "I know who he is{each(";", ":")} he is my brother."
  expect tidied(script, strength) == script
  expect tidied("They wanted peace; uh, peace never came.", strength)
    == "They wanted peace; peace never came."
}

test "a correction is made across a semicolon or a colon" {
  between = each("; I mean,", ": I mean,", ", I mean;", ", uh; I mean,")
  expect tidied("We flew to Boston{between} to Reno.") == "We flew to Reno."
}

test "no kind of start goes across a semicolon or a colon, wherever that's written" {
  strength = each(Strength.all)
  (start, restart) = each(
    ("Go", "go home"),
    ("Take th-", "the bus"),
    ("We went", "we went home"),
    ("We went to the", "we went to a show"),
    ("I was go-", "I went home"),
  )

  mark = each(";", ":", "；", "：")
  between = each("_", " _", " uh_", ", uh _", "_ uh,", ", um_ uh,", ", you know_", "_—", " _ --")
  deletions = outcome_of("{start}{between.replace("_", mark)} {restart}.", strength).deletions
  expect deletions.all(deletion => deletion.reason is :filler | :punctuation)
  expect tidied("{start}, {restart}.", :strong).words().count() <= restart.words().count() + 1
}

test "a stumble on either side of a semicolon goes, and both clauses stay" {
  first = each("he is", "he he is", "he i- is", "he is, he is")
  second = each("he is", "h- he is", "he he is", "he is, he is", "he was, I mean, he is")
  expect tidied("I know who {first}; {second} my brother.", each(:medium, :strong))
    == "I know who he is; he is my brother."
}

test "a clause isn't lost to a repeat that has the semicolon inside it" {
  script = each(
    "We want peace; we want peace; we want peace.",
    "Yes, sir; yes, sir; yes, sir.",
    "They fell; we fell; we rose.",
    "Stop; we stop; we go.",
  )

  expect tidied(script, each(Strength.all)) == script
}

test "a sentence that's begun again goes, though it has a colon" {
  expect tidied("He said: go, he said: go home.") == "He said: go home."
}
