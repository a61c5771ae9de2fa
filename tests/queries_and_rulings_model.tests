// Checks queries and rulings against a slow model, on generated transcripts. The model starts from
// the automatic deletions, and knows each generated word by its letters.

import random
import tidier { Objection, Reason, Refusal, Ruling, Strength, Tidied, Vocabulary, Word, tidy }
import ./drawing { picks, punctuated, random_rulings }
import ./helpers { bare, listening, queries_in, spoken, strike }

const sayings: List<Text> = [
  "we", "we", "go", "it", "it", "the", "th-", "we go", "um", "you know", "I mean", "I mean",
  "not so", "so, uh uh,", "two and a half", "she had had some", "[knock knock]",
]

const marks: List<Text> = [",", ",", ",", ",", ".", "—", ":", " ,", " |", " ~", ")"]

fn rambling(edit rng: random.Rng) -> List<Word> {
  said = picks(edit rng, sayings, rng.below(20))
  spoken(punctuated(edit rng, said, marks))
}

fn range(first: Int, last: Int) -> List<Int> { List.filled_by(last + 1 - first, at => first + at) }

fn reasons_in(outcome: Tidied) -> List<Reason?> {
  var reasons = List<Reason?>.filled(outcome.kept.size + outcome.deletions.size, none)
  for deletion in outcome.deletions { reasons[deletion.index] = deletion.reason }
  reasons
}

fn overlaps(rulings: [Ruling], first: Int, last: Int) -> Bool {
  rulings.any(ruling => ruling.first <= last and first <= ruling.last)
}

type Model {
  words: List<Word>,
  automatic: List<Reason?>,
  at_medium: List<Reason?>,
  keeps: List<Ruling>,
}

fn Model.is_one_run(self, first: Int, last: Int) -> Bool {
  0 <= first
    and last < @words.size
    and range(first, last)
      .all(at => @automatic[at] is not none and @words[at].speaker == @words[first].speaker)
}

fn Model.is_of_start(self, at: Int) -> Bool {
  @automatic[at] is some(reason) and reason is not (:filler | :punctuation)
}

fn Model.is_left_after_keeps(self, at: Int) -> Bool {
  match @automatic[at] else return true {
    :punctuation => false
    :filler if bare(@words[at].text) == "you" => overlaps(@keeps, at, at + 1)
    :filler if bare(@words[at].text) == "know" => overlaps(@keeps, at - 1, at)
    :filler => overlaps(@keeps, at, at)
    else => range(0, @words.size - 1).any(
      other => overlaps(@keeps, other, other)
        and @is_of_start(other)
        and @is_one_run(min(at, other), max(at, other))
    )
  }
}

fn Model.objection_to(self, ruling: Ruling) -> Objection? {
  if ruling.last < ruling.first { return :backward }
  if ruling.first < 0 or ruling.last >= @words.size { return :outside_transcript }
  if ruling.kind == :keep { return none }
  if overlaps(@keeps, ruling.first, ruling.last) { return :overlaps_keep }
  for at in range(ruling.first, ruling.last).filter(at => @is_left_after_keeps(at)) {
    match bare(@words[at].text) {
      "not" | "uh" => return :negation
      "two" | "and" | "a" | "half" => return :number
      "had" => return :double
      "knock" => return :note
      else => if @words[at].text.has(')') { return :quote_or_bracket }
    }
  }

  none
}

// Returns the last word of each passage that the strikes would empty, though a deleted word in it
// has a bracket.
fn Model.emptied_by(self, strikes: [Ruling]) -> List<Int> {
  var lasts = List<Int>()
  for end, word in @words {
    if not word.text.has(')') or @is_left_after_keeps(end) { continue }
    left = range(0, end).filter(at => @is_one_passage(at, end) and @is_left_after_keeps(at))
    if left.all(at => overlaps(strikes, at, at)) { lasts.push(left[left.size - 1]) }
  }

  lasts
}

fn Model.verdict_on(self, ruling: Ruling, rulings: [Ruling]) -> Objection? {
  if ruling.kind == :keep or @objection_to(ruling) is not none { return @objection_to(ruling) }
  harmless_alone = rulings.filter(
    other => other.kind == :strike
      and @objection_to(other) is none
      and @emptied_by([other]).is_empty()
  )

  loses_mark = not harmless_alone.has(ruling)
    or @emptied_by(harmless_alone).any(at => overlaps([ruling], at, at))
  if loses_mark { :quote_or_bracket } else { none }
}

fn Model.is_one_passage(self, first: Int, last: Int) -> Bool {
  range(first + 1, last).all(
    at => @words[at].speaker == @words[first].speaker
      and @words[at].start - @words[at - 1].end < 3s
      and not @words[at - 1].text.chars.any(c => c is '.' | ')' | ']')
      and not @words[at].text.has('[')
  )
}

// The words at both ends are kept, as the same word of one passage, and no other is kept between.
fn Model.is_repeat(self, first: Int, last: Int) -> Bool {
  @automatic[first] is none
    and @automatic[last] is none
    and range(first, last)
      .all(at => @automatic[at] is not none or bare(@words[at].text) == bare(@words[first].text))
    and @is_one_passage(first, last)
}

fn Model.query_at(self, first: Int, last: Int, unrepeated: [Int]) -> Str? {
  if @is_one_run(first, last)
      and not @is_one_run(first - 1, last)
      and not @is_one_run(first, last + 1)
      and range(first, last).any(at => unrepeated.has(at) or @at_medium[at] is none) {
    return "guess"
  }

  word = bare(@words[first].text)
  if @automatic[first] is not none or first == last or word is "had" | "uh" | "knock" {
    return none
  }

  if word == "i" and last == first + 1 { return "correction_left_in" }
  is_whole_repeat = @is_repeat(first, last)
    and not range(0, first - 1).any(earlier => @is_repeat(earlier, last))
    and not range(last + 1, @words.size - 1).any(later => @is_repeat(first, later))
  if is_whole_repeat { "repeat_left_in" } else { none }
}

fn expect_as_modeled(words: [Word], strength: Strength, vocabulary: Vocabulary, rulings: [Ruling]) {
  unruled = tidy(words, strength, vocabulary)
  outcome = tidy(words, strength, vocabulary, rulings: rulings)
  model = Model {
    words,
    automatic: reasons_in(unruled),
    at_medium: reasons_in(tidy(words, :medium, vocabulary)),
    keeps: rulings.filter(
      ruling => ruling.kind == :keep and 0 <= ruling.first <= ruling.last < words.size
    ),
  }

  expect outcome.refusals
    == rulings
      .sorted_by(ruling => (ruling.first, ruling.last, ruling.kind == :strike))
      .filter_map(ruling => model.verdict_on(ruling, rulings)
        .map(reason => Refusal { ruling, reason }))

  accepted = rulings.filter(ruling => model.verdict_on(ruling, rulings) is none)
  strikes = accepted.filter(ruling => ruling.kind == :strike)
  for at, reason in reasons_in(outcome) {
    by_editor: Reason? = if overlaps(strikes, at, at) { :struck } else { none }
    expect reason == if model.is_left_after_keeps(at) { by_editor } else { model.automatic[at] }
  }

  unrepeated = unruled.deletions
    .filter(deletion => deletion.reason == :abandoned_start and deletion.repeated_at is none)
    .map(deletion => Int(deletion.index))
  var queries = List<Text>()
  for first in 0..words.size {
    for last in first..words.size {
      if overlaps(accepted, first, last) { break }
      if model.query_at(first, last, unrepeated) is some(kind) {
        queries.push("{kind} {first}-{last}")
      }
    }
  }

  script = words.map(word => word.text).join(" ")
  expect "{script} has {queries_in(outcome)}" == "{script} has {queries.join(", ")}"
}

test "the deletions, refusals and queries are the model's" (seed: u64, strength: Strength) {
  var rng = random.new(seed)
  for _ in 0..20 {
    words = rambling(edit rng)
    expect_as_modeled(words, strength, Vocabulary {}, random_rulings(edit rng, words.size))
  }
}

test "they're the model's where a listener acknowledges too" (seed: u64, strength: Strength) {
  var rng = random.new(seed)
  listed: List<Text> = ["right", "we see", "we do", "I mean", "um"]
  for _ in 0..10 {
    replies = picks(edit rng, listed, 1 + rng.below(5))
    words = spoken("we go | {punctuated(edit rng, replies, [","], one_in: 2)}") + rambling(edit rng)
    rulings = random_rulings(edit rng, words.size)
    expect_as_modeled(words, strength, listening(listed), rulings)
  }
}

test "a struck word leaves the text that it would as a filler" (seed: u64) {
  var rng = random.new(seed)
  for _ in 0..20 {
    var said: List<Text> = ["So", "we", "left", "the", "no", "two", "[sighs]", "five", "Ann", "go"]
    for at, edit text in said {
      if rng.below(3) == 0 {
        text = if at == 0 { "Hmm" } else { "hmm" }
      }
    }

    script = punctuated(edit rng, said, marks[..marks.size - 1], one_in: 2)
    words = spoken(script)
    strikes = range(0, words.size - 1)
      .filter(at => bare(words[at].text).ends_with("mm"))
      .map(at => strike(at, at))
    as_struck = tidy(words, :light, rulings: strikes).text()
    as_fillers = tidy(words, :light, Vocabulary { fillers: ["hmm"] }).text()
    expect "{script} gives {as_struck}" == "{script} gives {as_fillers}"
  }
}
