// Where a sentence ends, if a dash or an ellipsis follows its last word.

import tidier { tidy }
import ./helpers { spoken, tidied }

test "a dash after a sentence's end doesn't join it to the next" {
  script = each("We won. -- We won.", "Why?— Why not?", "Go!... Go.")
  expect tidied(script, :strong) == script
  expect tidied("We left. -- Um, then we ate.") == "We left. -- Then we ate."
}

test "a sentence ends whatever dashes or ellipses follow its stop" {
  stop = each(".", "?", "!", " .", "?!", "。", ".”", "?)")
  trail = each("—", "--", "…", " --", " -", " – —", " ...", " … --", " ... ...")
  words = spoken("We won{stop}{trail} We won{stop}{trail} Um, then we ate.")
  tidy_version = tidy(words, :strong)
  expect tidy_version.deletions.all(deletion => deletion.reason is :filler | :punctuation)
  expect tidy_version.text().ends_with(" Then we ate.")
}

test "a dash or an ellipsis alone doesn't end a sentence" {
  trail = each("...", "....", "... --", " -- ...", "... ...")
  expect tidied("We went{trail} we went home.") == "We went home."
}
