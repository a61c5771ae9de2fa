// Checks the rules in NOTES.md on generated transcripts. The checks know the few words that are
// generated, and call none of the package's helpers.

import random
import tidier { Ruling, Strength, Tidied, Vocabulary, Word, tidy }
import ./drawing { pick, punctuated, random_rulings }
import ./helpers { bare, keep, spoken, strike }

// There are few words, so that they often repeat.
const sayings: List<Text> = [
  "we", "We", "go", "the", "th-", "had", "had", "not", "won't", "two", "5", "uh", "Um", "I mean",
  "you know",
]

const essential: List<Text> = ["not", "wont", "two", "5"]

const marks: List<Text> = [
  ",", ",", ",", ",", ".", "?", "—", "...", ":", " --", " ,", " |", " ~", ")", ",”", ".”",
]

// The speaker often goes back a few words, and then says them again with slips.
fn rambling(edit rng: random.Rng) -> List<Word> {
  var said = List<Text>(), back = 0
  for _ in 0..rng.below(30) {
    if rng.below(4) == 0 { back = rng.below(min(said.size, 5) + 1) }
    is_repeat = back > 0 and rng.below(4) > 0
    said.push(if is_repeat { copy said[said.size - back] } else { pick(edit rng, sayings) })
  }

  for edit saying in said {
    if rng.below(30) == 0 { saying = "“{saying}" }
  }

  spoken(punctuated(edit rng, said, marks))
}

fn expect_every_word_accounted_for(words: [Word], tidied: Tidied) {
  kept = tidied.kept.map(word => Int(word.index))
  deleted = tidied.deletions.map(deletion => Int(deletion.index))
  expect kept.is_sorted() and deleted.is_sorted()
  expect (kept + deleted).sorted() == List.filled_by(words.size, index => Int(index))

  for deletion in tidied.deletions { expect deletion.word == words[deletion.index] }
  for word in tidied.kept {
    said = words[word.index]
    expect word.speaker == said.speaker and word.start == said.start and word.end == said.end
    expect bare(word.text) == bare(said.text)
  }
}

fn expect_restarts_to_repeat(words: [Word], tidied: Tidied) {
  for deletion in tidied.deletions {
    said = bare(deletion.word.text)
    if essential.has(said) { expect deletion.repeated_at is not none }
    expect (deletion.restart is none) == (deletion.reason is :filler | :punctuation)

    expect said.is_empty() == (deletion.reason == :punctuation)

    restart = deletion.restart else continue
    if deletion.repeated_at is some(echo) { expect bare(words[echo].text) == said }
    last = deletion.repeated_at else restart
    expect deletion.index < restart <= last
    expect words[deletion.index..=last].all(word => word.speaker == deletion.word.speaker)
  }
}

fn expect_doubles_to_survive(words: [Word], tidied: Tidied) {
  for at in 1..words.size {
    first = words[at - 1]
    second = words[at]
    is_together = first.speaker == second.speaker and second.start - first.end < 1s
    if is_together and first.text is "had" | "had," | "had—" and second.text.starts_with("had") {
      expect not tidied.deletions.any(deletion => at - 1 <= deletion.index <= at)
    }
  }
}

fn quotes(texts: [Text]) -> List<Char> { texts.join("").chars.filter(c => c is '“' | '”' | ')') }

test "the rules hold for rambling speech" (seed: u64, strength: Strength) {
  var rng = random.new(seed)
  for _ in 0..20 {
    words = rambling(edit rng)
    tidied = tidy(words, strength)
    expect_every_word_accounted_for(words, tidied)
    expect_restarts_to_repeat(words, tidied)
    expect_doubles_to_survive(words, tidied)
  }
}

test "no quotation mark or bracket is lost, added or reordered" (seed: u64, strength: Strength) {
  var rng = random.new(seed)
  for _ in 0..20 {
    words = rambling(edit rng)
    said = words.map(word => word.text)
    kept = tidy(words, strength).kept.map(word => word.text)
    expect (said, quotes(kept)) == (said, quotes(said))
  }
}

// A turn that carries on from an unfinished one is given a stand-in for that.
test "a turn is tidied the same whatever the other speaker says" (seed: u64, strength: Strength) {
  var rng = random.new(seed)
  for _ in 0..10 {
    words = rambling(edit rng)
    var alone = List<Text>(), lacks_final_mark = Map<Text, Bool>()
    for turn in words.chunks_by(word => word.speaker == "Ann") {
      speaker = turn[0].speaker
      before: List<Word> = if lacks_final_mark.get(speaker) == true {
        [Word { ..turn[0], text: "so" }, Word { ..turn[0], text: "Yes.", speaker: "Cal" }]
      } else {
        []
      }

      alone += tidy(before + turn, strength).kept[before.size..].map(word => word.text)
      last = turn[turn.size - 1].text.trim_suffix(")").trim_suffix("”")
      lacks_final_mark[speaker] = not bare(last.last_bytes(1)).is_empty()
    }

    expect tidy(words, strength).kept.map(word => word.text) == alone
  }
}

test "a greater strength makes every deletion that a lesser one does" (seed: u64) {
  var rng = random.new(seed)
  words = rambling(edit rng)
  (lesser, greater) = each((Strength.light, Strength.medium), (Strength.medium, Strength.strong))
  more = tidy(words, greater).deletions
  expect tidy(words, lesser).deletions.all(deletion => more.has(deletion))
}

test "a word with no deletion beside it is written as it was" (seed: u64, strength: Strength) {
  var rng = random.new(seed)
  for _ in 0..20 {
    words = rambling(edit rng)
    tidied = tidy(words, strength)
    for word in tidied.kept {
      if tidied.deletions.any(deletion => (deletion.index - word.index).abs() == 1) { continue }
      expect word.text == words[word.index].text
    }
  }
}

test "the text has each turn's kept words, under its speaker" (seed: u64, strength: Strength) {
  var rng = random.new(seed)
  tidied = tidy(rambling(edit rng), strength)
  turns = tidied.kept.chunks_by(word => word.speaker == "Ann")
  lines = turns.map(turn => "{turn[0].speaker}: {turn.map(word => word.text).join(" ")}")
  expect tidied.text() == lines.join("\n")
}

test "any words, times and lists are accepted" (
  words: List<Word>,
  strength: Strength,
  vocabulary: Vocabulary,
) {
  expect_every_word_accounted_for(words, tidy(words, strength, vocabulary))
}

test "the rules hold whatever is ruled, in any order" (seed: u64, strength: Strength) {
  var rng = random.new(seed)
  for _ in 0..20 {
    words = rambling(edit rng)
    var rulings = random_rulings(edit rng, words.size)
    if rng.below(4) == 0 { rulings += List.filled_by(words.size, at => strike(at, at)) }
    tidied = tidy(words, strength, rulings: rulings)
    expect_every_word_accounted_for(words, tidied)
    expect_doubles_to_survive(words, tidied)
    expect tidy(words, strength, rulings: rulings.reversed()) == tidied

    said = words.map(word => word.text)
    expect (said, quotes(tidied.kept.map(word => word.text))) == (said, quotes(said))
    for deletion in tidied.deletions {
      if essential.has(bare(deletion.word.text)) { expect deletion.repeated_at is not none }
    }
  }
}

test "a keep of everything leaves only punctuation deleted" (seed: u64, strength: Strength) {
  var rng = random.new(seed)
  words = rambling(edit rng)
  tidied = tidy(words, strength, rulings: [keep(0, words.size - 1)])
  expect tidied.deletions.all(deletion => bare(deletion.word.text).is_empty())
  expect tidied.queries.is_empty()
}

test "any rulings are accepted or refused" (words: List<Word>, rulings: List<Ruling>) {
  expect_every_word_accounted_for(words, tidy(words, :strong, rulings: rulings))
}
