// Two clauses aren't run together just because one ends as the next begins.

import tidier { Strength, tidy }
import ./helpers { spoken, tidied }

test "a repeat stays across a semicolon or a colon" {
  strength = each(Strength.all)
  script = "I know who he is{each(";", ":")} he is my brother."
  expect tidied(script, strength) == script
  expect tidied("They wanted peace; uh, peace never came.", strength)
    == "They wanted peace; peace never came."
}

test "a correction is made across a semicolon or a colon" {
  between = each("; I mean,", ": I mean,", ", I mean;", ", uh; I mean,")
  expect tidied("We flew to Boston{between} to Reno.") == "We flew to Reno."
}
