// A tidy version mustn't affirm what the speaker denied, or deny what they affirmed.

import ./helpers { tidied }

test "a correction that leaves out the negation before its start is left in" {
  denial = each("It is not", "It isn't", "It was never", "It is, uh, hardly")
  phrase = each(", I mean,", ", sorry,", "— uh, I mean,", " I mean")
  (said, restart) = each(
    ("good", "good"),
    ("very good", "very good"),
    ("very good", "good"),
    ("at all in doubt", "in doubt"),
    ("a fault", "a feature"),
    ("in the red", "in the black today"),
  )

  script = "{denial} {said}{phrase} {restart}."
  expect tidied(script, :strong) == tidied(script, :light)
}

test "a negation doesn't hold up a correction that's about something else" {
  expect tidied("I didn't fly to Boston, sorry, to Reno.") == "I didn't fly to Reno."
  expect tidied("I don't want the, I mean, the bus.") == "I don't want the bus."
  expect tidied("No, we left, I mean, we left early.") == "No, we left early."
  expect tidied("It's not my fault, uh, my fault.") == "It's not my fault."
}

test "a negation or a number stays though it's informal, plural or Roman" {
  script = each(
    "I dunno, I mean, I know.",
    "I said naw, I mean, I said yes.",
    "They came in twos, I mean, they came in threes.",
    "It was Henry VIII, I mean, Henry VII.",
  )

  expect tidied(script, :strong) == script
}

test "a negation or a number stays with an invisible character in it" {
  unseen = each("\u{ad}", "\u{200b}", "\u{200f}", "\u{2060}", "\u{feff}")
  word = each("never{unseen}", "{unseen}never", "nev{unseen}er", "twen{unseen}ty")
  script = "It was {word} here, I mean, it was over here."
  expect tidied(script, :strong) == script
}

test "a negation or a number stays though it's typed in full-width letters" {
  script = "It was {each("ｎｅｖｅｒ", "ｔｗｏ", "ｉｓｎ＇ｔ")} here, I mean, it was over here."
  expect tidied(script, :strong) == script
}
