// Removes fillers, stutters and abandoned starts from a verbatim transcript. Each word that's kept
// stays tied to its speaker and its time, and each that's deleted comes with a reason.

pub module

part src/rules, src/proofs/tidy

import ./english
import ./src/acknowledgments {
  drop_turns, find_dropped_turns, is_in_listeners_turn, is_in_reply, stays_in_turn,
}
import ./src/doubles { is_said_at, may_be_in_double }
import ./src/draft { Removal }
import ./src/fillers { has_possible_fillers_marked, may_be_spared }
import ./src/grounds { has_grounds, have_grounds, kept_flags, reasons_are_automatic }
import ./src/interruptions { carried_protections }
import ./src/letters { are_spellings_borne_out }
import ./src/lexicon { Lexicon, keys_of_each }
import ./src/meaning { Protection }
import ./src/negations { has_split_negations_marked }
import ./src/notes { has_notes_marked }
import ./src/passages { listed_words_are_on_list }
import ./src/phrases { is_listed, is_word_of }
import ./src/punctuation { find_leads, opens_sentence, repaired }
import ./src/queries { find_queries, guesses_last, is_guess, is_run_ruled_on, unsettled }
import ./src/reading { describe, describe_breaks, read_tokens }
import ./src/repeats { is_plain_stutter }
import ./src/rulings { Review, apply_rulings, is_refused }
import ./src/search { are_sound, find_removals, last_copy }
import ./src/tokens { Token, is_mostly_in_capitals }
import ./src/written { Written, is_only_punctuation, is_same_but_for_capital, key_of }

// One spoken word, with its punctuation attached, as in "to,". The times are measured from any
// point that the caller likes, such as the start of the recording.
pub data Word { text: Text, speaker: Text, start: Duration, end: Duration }

// The words and phrases that tidying has to know. Case and punctuation in an entry are ignored.
// A list that's left out is English, and one that's given replaces the English one.
pub data Vocabulary {
  // Removed wherever they stand, such as "uh", unless they're also in `ambiguous`.
  fillers: List<Text> = english.fillers,
  // What a speaker says between a mistake and its repair, such as "I mean".
  corrections: List<Text> = english.corrections,
  // Phrases that are never removed, though they look like stutters, such as "had had".
  doubles: List<Text> = english.doubles,
  // Single words. Any word with "n't" in it is a negation too.
  negations: List<Text> = english.negations,
  // Single words. Any word with a digit in it is a number too.
  numbers: List<Text> = english.numbers,
  // Phrases that are also ordinary speech, such as "you know". If one of these is listed as a
  // filler or a correction, it only counts as one where punctuation sets it off.
  ambiguous: List<Text> = english.ambiguous,
  // Single words on which a clause seldom ends, such as "the". A pause after one is a hesitation.
  lead_ins: List<Text> = english.lead_ins,
  // Single words that can end one clause and begin the next, as in "I told you you would win".
  // In the middle of a clause, two of one aren't taken for a stutter.
  hinges: List<Text> = english.hinges,
  // Single words whose period doesn't end a sentence, such as "Dr". In capitals, one is an acronym
  // instead, unless most of the transcript is in capitals.
  titles: List<Text> = english.titles,
  // Single words that can stand between the parts of a number, as in "two and a half".
  joiners: List<Text> = english.joiners,
  // What a listener says to show that they're following, such as "mm-hm" or "I see". A turn of
  // these is dropped from the middle of someone else's sentence. This has no English list, since
  // every interviewer has their own.
  acknowledgments: List<Text> = [],
}

// How much to remove. Each strength removes all that the one before it does.
pub type Strength =
  // Fillers, stutters and any listed acknowledgments.
  | light
  // Also repeated phrases, and starts that the speaker took back with a correction phrase. A start
  // that may be a finished statement has to be said again, whole or with one word changed.
  | medium
  // Also starts that were broken off with no correction phrase, and repeats and corrected starts
  // that might have been meant. The result needs reading over.
  | strong

pub type WordCount = Size where it >= 1

// How far apart an abandoned start and its restart may be.
pub data Limits {
  // The most words that one abandoned start may have, not counting fillers. Each size up to this
  // costs a few passes over any sentence that is long enough to hold it twice.
  longest_start: WordCount = 12,
  // Words with a longer silence between them aren't matched.
  longest_pause: Duration = 3s,
}

// Why a word was deleted.
pub table Reason    | description: Str {
  filler            | "a filler"
  stutter           | "a word, or the start of one, that was said again"
  repetition        | "part of a phrase that was said again"
  abandoned_start   | "part of a start that the speaker replaced"
  correction_phrase | "part of the phrase that announced a restart"
  punctuation       | "punctuation with no word"
  struck            | "struck by the editor"
  acknowledgment    | "a listener's acknowledgment"
}

// `index` is the word's position in the transcript. `text` has its repaired punctuation.
pub data KeptWord { index: Size, text: Text, speaker: Text, start: Duration, end: Duration }

pub data Deletion {
  // The word's position in the transcript.
  index: Size,
  word: Word,
  reason: Reason,
  // The position of the word with which the speaker started again. It's none for a filler,
  // punctuation, an acknowledgment or a struck word.
  restart: Size?,
  // The position of the word in the restart that repeats this one, if one does. That word may have
  // been deleted in its turn, if the speaker restarted more than once or an editor struck it.
  repeated_at: Size?,
}

// Why a place needs checking.
pub table QueryKind  | description: Str {
  guess              | "a deletion that may have lost something"
  correction_left_in | "a correction phrase that was kept"
  repeat_left_in     | "a word that was kept twice in a row"
}

// A place for an editor to check. `first` and `last` are positions in the transcript, and the times
// run from the start of the first word to the end of the last.
pub data Query {
  kind: QueryKind,
  speaker: Text,
  first: Size,
  last: Size,
  start: Duration,
  end: Duration,
}

pub type RulingKind =
  // Restores each filler that it touches. If it touches any other deleted word but punctuation, it
  // restores all such words in that run of deletions.
  | keep
  // Deletes the words that are left in its range.
  | strike

// An editor's decision about the words from `first` to `last`, which are positions in the original
// transcript. Both are included.
pub data Ruling { kind: RulingKind, first: Int, last: Int }

// Why a ruling was refused.
pub table Objection  | description: Str {
  backward           | "its first position is after its last"
  outside_transcript | "it reaches outside the transcript"
  overlaps_keep      | "it overlaps a keep"
  negation           | "it would delete part of a negation"
  number             | "it would delete part of a number"
  double             | "it would delete part of a listed double"
  note               | "it would delete part of a note"
  quote_or_bracket   | "it would delete a quotation mark or a bracket"
}

pub data Refusal { ruling: Ruling, reason: Objection }

pub data Tidied {
  // Each word of the transcript is in one of these two lists, and both are in its order.
  kept: List<KeptWord>,
  deletions: List<Deletion>,
  // These two are ordered by first position, and then by last.
  queries: List<Query> = [],
  refusals: List<Refusal> = [],
}

// Tidies a transcript, whose words are given in the order in which they're to be read. Any
// rulings apply after the automatic tidying, keeps first, and their order doesn't matter.
export fn tidy(
  words: [Word],
  strength: Strength,
  vocabulary: Vocabulary = Vocabulary {},
  limits: Limits = Limits {},
  rulings: [Ruling] = [],
) -> Tidied {
  // The claims follow "What's proved" in README.md, and use the same names as `tidy_in_steps`.
  spec lexicon = Lexicon(vocabulary, is_mostly_in_capitals(words))
  spec tokens = read_tokens(words, lexicon, limits.longest_pause)
  spec carried = carried_protections(words, tokens, lexicon, limits)
  spec searched = find_removals(tokens, carried, strength, limits)
  spec is_dropped = find_dropped_turns(words, tokens, lexicon.acknowledgments)
  spec automatic = drop_turns(searched, is_dropped)
  spec at_medium = drop_turns(find_removals(tokens, carried, :medium, limits), is_dropped)

  // What the other claims read from the tokens is true of the words.
  claim tokens.size == words.size and describe(tokens, words, lexicon, limits.longest_pause)
  claim describe_breaks(tokens, words, lexicon, limits.longest_pause)
  claim has_split_negations_marked(tokens, lexicon)
  claim has_notes_marked(tokens, words)
  claim has_possible_fillers_marked(tokens, tokens.size, lexicon.fillers)
  claim are_spellings_borne_out(tokens, words)

  // This first group holds whatever an editor rules.
  claim never panics
  claim terminates

  // Each word is either kept or deleted, in the original order, with its own speaker and times.
  claim every index in 0..words.size { result.keeps(index) != result.deletes(index) }
  claim result.is_in_order()
  claim every word in result.kept { word.is_from(words) }
  claim every deletion in result.deletions { deletion.is_from(words) }

  // A kept word's text is the word that was said, with nothing but punctuation around it.
  claim every word in result.kept { is_as_said(word.text, words[word.index].text) }

  // A negation or a number goes only if the restart repeats it, and a copy is kept in that turn.
  claim every deletion in result.deletions {
    key = key_of(deletion.word.text)
    if lexicon.is_negation(key) or lexicon.is_number(key) { deletion.is_repeated_in_restart(words) }
  }

  claim every index in 0..words.size {
    if tokens[index].is_essential() { keeps_copy(result.kept, words, tokens, index) }
  }

  // Both words of a negation such as "Uh uh." stay.
  claim every deletion in result.deletions { not tokens[deletion.index].is_in_split_negation }

  // A listed double survives, and so does any that was found around a filler or a piece.
  claim every double in keys_of_each(vocabulary.doubles) { result.spares(double, tokens) }
  claim every deletion in result.deletions { not tokens[deletion.index].is_in_double }

  // A note loses no word and gains no capital, and one that opens a sentence gains no mark.
  claim every word in result.kept { word.keeps_any_note(tokens, result.kept_flags(words.size)) }
  claim every deletion in result.deletions {
    if tokens[deletion.index].is_in_note { is_only_punctuation(deletion.word.text) }
  }

  // A valid keep leaves only punctuation deleted.
  claim every ruling in rulings {
    if ruling.kind == :keep and 0 <= ruling.first <= ruling.last < words.size {
      result.deletes_only_punctuation_in(ruling)
    }
  }

  // A strike that isn't refused leaves no word in its range, and no other word is struck.
  claim every word in result.kept { not result.strikes(rulings, word.index) }
  claim every deletion in result.deletions {
    if deletion.reason == :struck { result.strikes(rulings, deletion.index) }
  }

  // A word that strong deletes and medium would keep is queried, until its run is ruled on.
  claim every index in 0..words.size {
    if strength == :strong and automatic[index] is not none and at_medium[index] is none {
      is_guess(result.queries, index)
        or is_run_ruled_on(tokens, automatic, index, rulings, result.refusals)
    }
  }

  // The rest are about the automatic tidying. With no rulings, that's all there is.
  claim if rulings.is_empty() { result.kept_flags(words.size) == kept_flags(automatic) }

  // An acknowledgment is a listener's word that's on the list, and that wouldn't go anyway. It
  // takes its whole turn with it.
  claim every deletion in result.deletions {
    if deletion.reason == :acknowledgment {
      is_word_of(tokens[deletion.index].key, keys_of_each(vocabulary.acknowledgments))
        and is_in_listeners_turn(words, tokens, deletion.index)
        and searched[deletion.index] is none
        and (not rulings.is_empty() or result.deletes_whole_turn(words, deletion.index))
    }
  }

  // A reply to a finished question or statement is never one, even if fillers come between them.
  claim every deletion in result.deletions {
    if is_in_reply(tokens, deletion.index) { deletion.reason != :acknowledgment }
  }

  // Each other reason is borne out by the speaker's own words in that passage, at this strength.
  claim every deletion in result.deletions { deletion.stays_in_turn(words) }
  claim every deletion in result.deletions {
    if deletion.reason == :filler {
      is_listed(tokens, deletion.index, keys_of_each(vocabulary.fillers))
    } else if deletion.reason == :correction_phrase {
      is_listed(tokens, deletion.index, keys_of_each(vocabulary.corrections))
    }
  }

  claim every deletion in result.deletions {
    deletion.reason is (:struck | :acknowledgment)
      or has_grounds(deletion.removal(), tokens, kept_flags(searched), strength)
  }

  // A plain filler is always deleted.
  claim every word in result.kept {
    if rulings.is_empty()
        and is_ordinary(tokens, word.index, lexicon)
        and keys_of_each(vocabulary.fillers).has([tokens[word.index].key])
        and not keys_of_each(vocabulary.ambiguous).has([tokens[word.index].key]) {
      may_be_spared(tokens, word.index)
    }
  }

  // A plain stutter always loses a copy.
  claim every at in 1..words.size {
    if rulings.is_empty()
        and is_ordinary(tokens, at - 1, lexicon)
        and is_plain_stutter(tokens[at - 1], tokens[at]) {
      result.deletions.any(deletion => at - 1 <= deletion.index <= at)
    }
  }

  tidy_in_steps(words, strength, vocabulary, limits, rulings)
}

// This is inline so that the claims of `tidy` are proved of these steps, and needn't be repeated.
inline fn tidy_in_steps(
  words: [Word],
  strength: Strength,
  vocabulary: Vocabulary,
  limits: Limits,
  rulings: [Ruling],
) -> Tidied {
  // Read the words, and decide what goes automatically.
  lexicon = Lexicon(vocabulary, is_mostly_in_capitals(words))
  tokens = read_tokens(words, lexicon, limits.longest_pause)
  carried = carried_protections(words, tokens, lexicon, limits)
  searched = find_removals(tokens, carried, strength, limits)
  is_dropped = find_dropped_turns(words, tokens, lexicon.acknowledgments)
  spec before_dropping = searched
  automatic = drop_turns(searched, is_dropped)
  proof automatic_is_sound(tokens, before_dropping, is_dropped, automatic, strength)

  // Apply the editor's rulings, and keep the queries that they don't settle.
  Review { removals, accepted, refusals } = apply_rulings(tokens, automatic, rulings)
  exceeds_medium = compare_with_medium(tokens, carried, is_dropped, automatic, strength, limits)
  raised = find_queries(words, tokens, automatic, exceeds_medium)
  queries = unsettled(raised, accepted, words.size)

  // Write out the words that are left, and the reasons for the others.
  kept = kept_words(words, tokens, removals)
  tidied = Tidied { kept, deletions: deleted_words(words, removals), queries, refusals }

  // The rest only guides the prover.
  prove are_sound(removals, tokens)
  prove every at, word in words { tokens[at].key == key_of(word.text) }
  prove tidied.kept_flags(words.size) == kept_flags(removals)
  prove every deletion in tidied.deletions { removals[deletion.index] == deletion.removal() }
  proof turns_go_whole(words, tokens, is_dropped)
  proof copies_are_kept(words, tokens, removals, tidied.kept)
  proof listed_words_are_on_list(tokens, lexicon.corrections.listed)
  proof guesses_last(tokens, automatic, raised, tidied.queries, rulings, accepted, tidied.refusals)
  tidied
}

// Returns the kept words with a line for each turn, as in "Ann: We went to a meeting." A speaker
// whose name is empty gets no label.
export fn Tidied.text(self) -> Text {
  claim never panics

  var text = ""
  for at, word in @kept {
    if at > 0 and @kept[at - 1].speaker == word.speaker {
      text += " "
    } else {
      if at > 0 { text += "\n" }
      if not word.speaker.is_empty() { text += "{word.speaker}: " }
    }

    text += word.text
  }

  text
}

// Reports, for each word, whether it was removed though medium would keep it.
fn compare_with_medium(
  tokens: [Token],
  carried: [Protection],
  is_dropped: [Bool],
  removals: [Removal?],
  strength: Strength,
  limits: Limits,
) -> List<Bool> {
  require tokens.size == carried.size == is_dropped.size == removals.size
  claim result.size == tokens.size
  claim every at, entry in find_removals(tokens, carried, :medium, limits) {
    if strength == :strong and entry is none and not is_dropped[at] and removals[at] is not none {
      result[at]
    }
  }

  if strength != :strong { return List.filled(tokens.size, false) }
  at_medium = drop_turns(find_removals(tokens, carried, :medium, limits), is_dropped)
  List.filled_by(tokens.size, at => removals[at] is not none and at_medium[at] is none)
}

fn kept_words(words: [Word], tokens: [Token], removals: [Removal?]) -> List<KeptWord> {
  require words.size == tokens.size == removals.size
  claim every word in result { word.is_from(words) and removals[word.index] is none }
  claim every word in result { is_repair_of(word.text, tokens[word.index].written) }
  claim every word in result { word.keeps_any_note(tokens, kept_flags(removals)) }
  claim every at in 1..result.size { result[at - 1].index < result[at].index }
  claim every index in 0..words.size {
    result.any(word => word.index == index) == (removals[index] is none)
  }

  leads = find_leads(tokens, removals)
  var kept = List<KeptWord>()
  for index, word in words {
    invariant every other in kept { other.index < index and removals[other.index] is none }

    if removals[index] is not none { continue }
    written = repaired(tokens, removals, index, leads[index])
    text = written.text()
    kept.push(KeptWord { index, text, speaker: word.speaker, start: word.start, end: word.end })
  }

  kept
}

fn deleted_words(words: [Word], removals: [Removal?]) -> List<Deletion> {
  require words.size == removals.size
  claim every deletion in result {
    deletion.is_from(words) and deletion.reports(removals[deletion.index])
  }

  claim every at in 1..result.size { result[at - 1].index < result[at].index }
  claim every index in 0..words.size {
    result.any(deletion => deletion.index == index) == (removals[index] is not none)
  }

  var deletions = List<Deletion>()
  for index, word in words {
    Removal { reason, restart, repeated_at, .. } = removals[index] else continue
    deletions.push(Deletion { index, word, reason, restart, repeated_at })
  }

  deletions
}
