// A note, a silence or a listener never lets through a cut that a negation or a number would stop.

import tidier { Strength, tidy }
import ./helpers { spoken, tidied }

test "a negation or a number that's taken back past an interruption doesn't return" {
  gap = each("[coughs]", "[Door slams.]", "~", "| Mm-hm. |")
  script = each(
    "He is not {gap} guilty, I mean, guilty.",
    "It was twenty {gap} two cars, I mean, two cars.",
  )

  expect tidy(spoken(script), each(Strength.all)).deletions.is_empty()
}

test "the end of a sentence or a clause still ends the protection" {
  expect tidied("I did not drive. We flew [coughs] to Boston, I mean, to Reno.")
    == "I did not drive. We flew [coughs] to Reno."

  gap = each(", [coughs]", ". [coughs]", " [coughs],", " [Door slams].", " [?].")
  expect tidied("No{gap} we left, I mean, we left early.") == "No{gap} we left early."
}
