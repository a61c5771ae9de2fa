// Checks, on generated sentences, when a finished start goes before a correction phrase. The check
// compares the lists of words that a sentence was made from, and calls none of the package's
// helpers.

import random
import tidier { tidy }
import ./drawing { pick }
import ./helpers { spoken }

// None of these is a lead-in, so a start that ends on one is finished.
const start_words: List<Text> = ["people", "sold", "red", "cars", "today"]

const openings: List<Text> = ["", "Well, ", "Later some "]
const phrases: List<Text> = [", I mean,", ", sorry,", "— I mean,", ", uh, I mean, um,", " I mean"]

// What can follow the restart's words, and whether the restart ends there.
const sequels: List<(Text, Bool)> = [
  ("", true),
  (". Go home now.", true),
  ("? Go home now.", true),
  (", and went home.", true),
  ("— and went home.", true),
  (" -- and went home.", true),
  (": go home now.", true),
  (", uh. Go home now.", true),
  (" | and went home.", true),
  (" ~ and went home.", true),
  (" um ~ and went home.", true),
  (" and went home.", false),
  (", uh, and went home.", false),
  ("— um— and went home.", false),
  (" [laughs] and went home.", false),
  (" (and went home).", false),
  (" “and went home”.", false),
  (") and went home.", false),
]

// Says the start again from its first word, with words changed, added, dropped or reordered.
fn reworded(edit rng: random.Rng, start: [Text]) -> List<Text> {
  var restart = copy start[..1]
  for at, word in start[1..] {
    mark = Char(u8('a' + at))
    match rng.below(10) {
      0 | 1 => restart.push("changed{mark}")
      2 | 3 => restart += ["added{mark}", word]
      4 => {}
      5 => restart.insert(max(restart.size - 1, 1), word)
      else => restart.push(word)
    }
  }

  restart
}

// Joins words, with fillers and stutters that shouldn't count.
fn stumbling(edit rng: random.Rng, words: [Text]) -> Text {
  var text = copy words[0]
  for word in words[1..] {
    text += match rng.below(12) {
      0 => ", uh, {word}"
      1 => " {word} {word}"
      2 => " {word[..2]}- {word}"
      else => " {word}"
    }
  }

  text
}

fn is_said_whole(start: [Text], restart: [Text]) -> Bool {
  restart.first_items(start.size + 2).filter(word => start.has(word)) == start
}

fn has_one_word_changed(start: [Text], restart: [Text]) -> Bool {
  start.size == restart.size
    and List.filled_by(start.size, at => start[at] != restart[at]).count(differs => differs) == 1
}

test "at medium, a finished start goes only if it's said again, whole or with one word changed" (
  seed: u64,
) {
  var rng = random.new(seed)
  for _ in 0..20 {
    start = start_words[..2 + rng.below(4)]
    restart = reworded(edit rng, start)
    (sequel, ends) = pick(edit rng, sequels)
    opening = pick(edit rng, openings)
    phrase = pick(edit rng, phrases)
    script = "{opening}{stumbling(edit rng, start)}{phrase} {stumbling(edit rng, restart)}{sequel}"

    // Light takes out just the fillers and stutters.
    words = spoken(script)
    lost = tidy(words, :light).kept.size - tidy(words, :medium).kept.size
    goes = is_said_whole(start, restart) or (has_one_word_changed(start, restart) and ends)
    phrase_size = if phrase.contains("sorry") { 1 } else { 2 }
    expected = if goes { start.size + phrase_size } else { 0 }
    expect "{script} loses {lost}" == "{script} loses {expected}"
  }
}
