import tidier { Strength }
import ./helpers { tidied }

test "a note that opens a sentence takes nothing from a filler" {
  (script, expected) = each(
    ("That was it. [laughs] Um, we left.", "That was it. [laughs] We left."),
    ("Um, [laughs] we left.", "[laughs] We left."),
    ("We left. [laughs] Um.", "We left. [laughs]"),
    ("[long pause] Uh, so we left.", "[long pause] So we left."),
    ("[laughs] um, we left", "[laughs] we left"),
  )

  expect tidied(script, each(Strength.all)) == expected
}

test "round brackets don't make a note" {
  strength = each(Strength.all)
  expect tidied("It was (uh, mostly, um) fine.", strength) == "It was (mostly) fine."
  expect tidied("Um, (laughs) we left.", strength) == "(Laughs) we left."
}
