// Checks which turns are dropped against a slow model, on generated conversations. The model knows
// each generated word by its letters, and calls none of the package's helpers.

import random
import tidier { Deletion, Strength, Word, tidy }
import ./drawing { pick, punctuated }
import ./helpers { bare, listening, spoken }

const listed: List<Text> = ["right", "I see", "I", "see you", "um yes", "no", "two", "ha", "nods"]

const replies: List<Text> = ["right", "Right", "I see", "um", "see you"]

const sayings: List<Text> = [
  "I", "see", "yes", "we", "we", "left", "no", "two", "so ha ha", "[nods]", "[nods.]", "“right”",
  "(pause)", "(b. Reno)", "( a (long) sigh )",
]

const marks: List<Text> = [",", ",", ",", " ,", "—", "…", ":", ".", "!", "?"]

type Turn { speaker: Text, texts: List<Text> }

fn conversation(edit rng: random.Rng) -> List<Turn> {
  var turns = List<Turn>(), speaker = 0, step = 1
  for _ in 0..rng.below(12) {
    said = List.filled_by(
      1 + rng.below(3),
      _ => pick(edit rng, if rng.below(3) == 0 { sayings } else { replies }),
    )
    script = punctuated(edit rng, said, marks, one_in: 2)

    // Of the three speakers, it's usually the last but one who speaks next.
    if rng.below(5) > 0 { step = 3 - step }
    speaker = (speaker + step) % 3
    turns.push(Turn { speaker: "{speaker}", texts: spoken(script).map(word => word.text) })
  }

  turns
}

fn has_stop(text: Str) -> Bool { text.chars.last() is some('.' | '!' | '?') }

// Apart from fillers and punctuation, this is nothing, or one acknowledgment that's allowed to go.
fn is_one_entry(texts: [Text]) -> Bool {
  if texts[..texts.size - 1].any(has_stop) { return false }
  said = texts.map(bare).filter(word => word is not ("" | "um")).join(" ")
  said is ("" | "right" | "i see" | "i" | "see you") or (said == "yes" and bare(texts[0]) == "um")
}

fn are_entries(texts: [Text]) -> Bool {
  for size in 1..=texts.size {
    if is_one_entry(texts[..size]) and are_entries(texts[size..]) { return true }
  }

  texts.is_empty()
}

// The turn also has to be unfinished without any filler or aside that ends it.
fn ends_mid_sentence(texts: [Text]) -> Bool {
  last = texts.find_last_where(text => bare(text) is not ("" | "nods")) else return false
  not texts[last..].any(has_stop) and match bare(texts[last]) {
    "um" | "pause" => ends_mid_sentence(texts[..last])
    "reno" => ends_mid_sentence(texts[..last - 1])
    "sigh" => ends_mid_sentence(texts[..last - 3])
    else => true
  }
}

fn goes(turns: [Turn], at: Int) -> Bool {
  before = turns.get(at - 1) else return false
  after = turns.get(at + 1) else return false
  are_entries(turns[at].texts)
    and not turns[at].texts.join("").chars.any(c => c is '?' | '“')
    and before.speaker == after.speaker
    and ends_mid_sentence(before.texts)
}

test "the model's turns go whole, and nothing else changes" (seed: u64, strength: Strength) {
  var rng = random.new(seed)
  for _ in 0..20 {
    turns = conversation(edit rng)
    var words = List<Word>(), is_dropped = List<Bool>()
    for at, turn in turns {
      words += turn.texts.map(text => Word { text, speaker: turn.speaker, start: 0s, end: 0s })
      is_dropped.grow_to(words.size, goes(turns, at))
    }

    var expected = tidy(words, strength)
    expected.deletions += expected.kept
      .filter(word => is_dropped[word.index])
      .map(word => Deletion {
        index: word.index,
        word: words[word.index],
        reason: :acknowledgment,
        restart: none,
        repeated_at: none,
      })

    expected.deletions.sort_by(deletion => deletion.index)
    expected.kept.retain(word => not is_dropped[word.index])
    expected.queries.retain(query => not is_dropped[query.first])

    // The model in queries_and_rulings_model.tests has the queries on a dropped turn.
    var outcome = tidy(words, strength, listening(listed))
    outcome.queries.retain(query => not is_dropped[query.first])
    expect outcome == expected
  }
}
