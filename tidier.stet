// Removes fillers, stutters and abandoned starts from a verbatim transcript. Each word that's kept
// stays tied to its speaker and its time, and each that's deleted comes with a reason.

pub module

import ./english

// One spoken word, with its punctuation attached, as in "to,". The times are measured from any
// point that the caller likes, such as the start of the recording.
pub data Word { text: Text, speaker: Text, start: Duration, end: Duration }

// The words and phrases that tidying has to know. Case and punctuation in an entry are ignored.
// A list that's left out is English, and one that's given replaces the English one.
pub data Vocabulary {
  // Removed wherever they stand, such as "uh", unless they're also in `ambiguous`.
  fillers: List<Text> = english.fillers,
  // What a speaker says between a mistake and its repair, such as "I mean".
  corrections: List<Text> = english.corrections,
  // Phrases that are never removed, though they look like stutters, such as "had had".
  doubles: List<Text> = english.doubles,
  // Single words. Any word with "n't" in it is a negation too.
  negations: List<Text> = english.negations,
  // Single words. Any word with a digit in it is a number too.
  numbers: List<Text> = english.numbers,
  // Phrases that are also ordinary speech, such as "you know". If one of these is listed as a
  // filler or a correction, it only counts as one where punctuation sets it off.
  ambiguous: List<Text> = english.ambiguous,
  // Single words on which a clause seldom ends, such as "the". A pause after one is a hesitation.
  lead_ins: List<Text> = english.lead_ins,
}
