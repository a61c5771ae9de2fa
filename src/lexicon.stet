// A Vocabulary, indexed so that words can be looked up by their keys.

import unicode
import ../tidier { Vocabulary }
import ./written { key_of }

pub type Lexicon {
  pub readonly fillers: Phrases,
  pub readonly corrections: Phrases,
  pub readonly doubles: Phrases,
  pub readonly acknowledgments: Phrases,
  // Most of the transcript that this is used on is written in capitals.
  pub readonly is_for_capitals: Bool,
  words_of_doubles: Set<Text>,
  negations: Set<Text>,
  hyphenated_negations: List<Text>,
  numbers: Set<Text>,
  lead_ins: Set<Text>,
  hinges: Set<Text>,
  titles: Set<Text>,
  joiners: Set<Text>,
}

// `listed` has the keys of each entry in one of the vocabulary's lists.
pub type Phrases { pub readonly listed: List<List<Text>>, by_first_key: Map<Text, List<Phrase>> }
  claim every keys in @listed { is_indexed(keys, @by_first_key) }
  claim every key, phrases in @by_first_key {
    every phrase in phrases { @listed.has(phrase.keys) and phrase.keys[0] == key }
  }

pub data Phrase { keys: List<Text>, is_ambiguous: Bool } where keys.size > 0

pub fn Lexicon.new(vocabulary: Vocabulary, is_for_capitals: Bool = false) -> Lexicon {
  claim result.fillers.listed == keys_of_each(vocabulary.fillers)
  claim result.corrections.listed == keys_of_each(vocabulary.corrections)
  claim result.doubles.listed == keys_of_each(vocabulary.doubles)
  claim result.acknowledgments.listed == keys_of_each(vocabulary.acknowledgments)
  claim every keys in result.fillers.listed {
    if keys.size == 1 and not keys_of_each(vocabulary.ambiguous).has(keys) {
      result.fillers.has_plain_word(keys[0])
    }
  }

  // A listed negation or number is recognized, and no other word of plain letters is.
  spec negations = words_in(vocabulary.negations)
  spec numbers = words_in(vocabulary.numbers)
  claim every key in negations { result.is_negation(key) }
  claim every key in numbers { result.is_number(key) }
  claim every key: Text {
    if key.chars.all(c => c is 'a'..='z') {
      (negations.has(key) or key.contains("n't") or not result.is_negation(key))
        and (numbers.has(key) or not result.is_number(key))
    }
  }

  // Only listed words are hinges and lead-ins, for which the other claims make exceptions.
  claim every key: Text { result.is_hinge(key) == words_in(vocabulary.hinges).has(key) }
  claim every key: Text {
    result.is_lead_in(key) == words_in(vocabulary.lead_ins).has(key)
  }

  // A title is a lead-in too. In capitals it's an acronym, unless the transcript is in capitals.
  claim every key: Text {
    result.is_title(key, false) == words_in(vocabulary.titles).has(key)
      and result.is_title(key, true) == (is_for_capitals and words_in(vocabulary.titles).has(key))
  }

  ambiguous = Set.of(keys_of_each(vocabulary.ambiguous))
  Lexicon {
    fillers: Phrases(vocabulary.fillers, ambiguous),
    corrections: Phrases(vocabulary.corrections, ambiguous),
    doubles: Phrases(vocabulary.doubles, ambiguous),
    acknowledgments: Phrases(vocabulary.acknowledgments, ambiguous),
    is_for_capitals,
    words_of_doubles: Set.of(words_in(vocabulary.doubles)),
    negations: Set.of(words_in(vocabulary.negations)),
    hyphenated_negations: words_in(vocabulary.negations).filter(key => key.has('-')),
    numbers: Set.of(words_in(vocabulary.numbers)),
    lead_ins: Set.of(words_in(vocabulary.lead_ins)),
    hinges: Set.of(words_in(vocabulary.hinges)),
    titles: Set.of(words_in(vocabulary.titles)),
    joiners: Set.of(words_in(vocabulary.joiners)),
  }
}

pub fn Lexicon.is_negation(self, key: Str) -> Bool {
  // Looking for one character is quicker, and few words have it.
  (key.has('\'') and key.contains("n't")) or has_listed_part(key, @negations)
}

// Reports whether a hyphen would join two words into a listed negation. They may be in single
// quotes.
pub fn Lexicon.is_split_negation(self, first: Str, second: Str) -> Bool {
  @hyphenated_negations.any(
    key => key.strip_prefix(first.trim_prefix("'")) is some(rest)
      and rest.strip_prefix("-") == second.trim_suffix("'")
  )
}

pub fn Lexicon.without_split_negations(self) -> Lexicon {
  Lexicon { ..self, hyphenated_negations: [] }
}

pub fn Lexicon.is_number(self, key: Str) -> Bool {
  key.chars.any(is_numeral) or has_listed_part(key, @numbers)
}

pub fn Lexicon.is_lead_in(self, key: Str) -> Bool { @lead_ins.has(key) }

// Reports whether a word ends a listed double, or shares one with the word that follows it.
pub fn Lexicon.fits_double(self, key: Text, next: Str) -> Bool {
  @words_of_doubles.has(key)
    and @doubles.listed.any(keys => keys.last() == key or (keys.has(key) and keys.has(next)))
}

pub fn Lexicon.is_hinge(self, key: Str) -> Bool { @hinges.has(key) }

pub fn Lexicon.is_title(self, key: Str, is_in_capitals: Bool) -> Bool {
  @titles.has(key) and (@is_for_capitals or not is_in_capitals)
}

pub fn Lexicon.is_joiner(self, key: Str) -> Bool { @joiners.has(key) }

fn Phrases.new(entries: [Text], ambiguous: Set<List<Text>>) -> Phrases {
  claim result.listed == keys_of_each(entries)
  claim every keys in result.listed {
    if keys.size == 1 and not ambiguous.has(keys) { result.has_plain_word(keys[0]) }
  }

  listed = keys_of_each(entries)
  var by_first_key = Map<Text, List<Phrase>>()
  for at, keys in listed {
    invariant every i in 0..at { is_indexed(listed[i], by_first_key) }
    invariant every _, phrases in by_first_key {
      every phrase in phrases { phrase.is_ambiguous == ambiguous.has(phrase.keys) }
    }

    if keys.first() is some(first) {
      by_first_key.get_or_insert(first, []).push(Phrase { keys, is_ambiguous: ambiguous.has(keys) })
    }
  }

  Phrases { listed, by_first_key }
}

spec fn is_indexed(keys: [Text], by_first_key: Map<Text, List<Phrase>>) -> Bool {
  first = keys.first() else return true
  by_first_key.get(first) is some(phrases) and any phrase in phrases { phrase.keys == keys }
}

pub fn Phrases.starting_with(self, key: Str) -> [Phrase] {
  from self

  @by_first_key.get(key) else []
}

// The word is a listed phrase by itself, and isn't ambiguous.
pub spec fn Phrases.has_plain_word(self, key: Str) -> Bool {
  any phrase in @starting_with(key) {
    phrase.keys.size == 1 and phrase.keys[0] == key and not phrase.is_ambiguous
  }
}

// Returns the size in words of the longest phrase that begins with `key` and that `fits` accepts,
// or 0 if there is none.
pub inline fn Phrases.longest(self, key: Str, fits: fn(Phrase) -> Bool) -> Size {
  claim every phrase in @starting_with(key) { phrase.keys.size <= result or not fits(phrase) }
  claim result == 0
    or any phrase in @starting_with(key) { phrase.keys.size == result and fits(phrase) }

  phrases = @by_first_key.get(key) else return 0
  var size: Size = 0
  for at, phrase in phrases {
    invariant every i in 0..at { phrases[i].keys.size <= size or not fits(phrases[i]) }

    if phrase.keys.size > size and fits(phrase) { size = phrase.keys.size }
  }

  size
}

pub fn keys_of_each(entries: [Text]) -> List<List<Text>> { entries.map(keys_of) }

fn words_in(entries: [Text]) -> List<Text> { entries.flat_map(keys_of) }

fn keys_of(entry: Str) -> List<Text> {
  unicode.words(entry).map(key_of).filter(key => not key.is_empty())
}

// Looking at the parts finds "twenty-one", "no-one" and "nobody's".
fn has_listed_part(key: Str, listed: Set<Text>) -> Bool {
  if listed.has(key) { return true }
  key.chars.any(is_separator)
    and unicode.split_where(key, is_separator).any(part => listed.has(part))
}

// Looking a character up is slow, and most are plain letters.
fn is_separator(c: Char) -> Bool {
  c is not 'a'..='z' and (c.is_space() or unicode.is_punctuation_or_symbol(c))
}

fn is_numeral(c: Char) -> Bool {
  c is not 'a'..='z' and unicode.category(c) is (:decimal_number | :letter_number | :other_number)
}
