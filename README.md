# tidier
This package makes a verbatim transcript readable, by removing its fillers, stutters and abandoned
starts. Each word that's kept stays tied to its speaker and its time, and each that's deleted comes
with a reason. It also shows an editor what to check, and lets them overrule it. It turns the first
of these lines into the second:

    We went to, uh, we went to the, I mean, to a meeting.
    We went to a meeting.

It matches words and doesn't parse sentences, so it can make mistakes, and some of those change the
meaning. Read [its limits](#limits) before you rely on it.

## Using it
Add the package to a Stet program with `stet add PATH/TO/tidier speech/tidier`. Then pass `tidy`
the words of a transcript and a strength.

```stet
import speech/tidier { Vocabulary, Word, tidy }

fn main() {
  var words = List<Word>()
  for text in "We went to, uh, we went to the, I mean, to a meeting.".words() {
    start = 300ms * words.size  // Real times would come from a recognizer.
    words.push(Word { text, speaker: "Ann", start, end: start + 250ms })
  }

  tidied = tidy(words, :medium, Vocabulary { fillers: ["uh", "um"], corrections: ["I mean"] })
  Console.print(tidied.text())
  for word in tidied.kept { Console.print("{word.start} {word.speaker} {word.text}") }
  for deletion in tidied.deletions {
    Console.print("{deletion.word.text} was {deletion.reason.description}")
  }
}
```

That prints the tidy text, the words that were kept, and the reason for each deletion:

    Ann: We went to a meeting.
    1.2s Ann We
    1.5s Ann went
    3s Ann to
    3.3s Ann a
    3.6s Ann meeting.
    We was part of a phrase that was said again
    went was part of a phrase that was said again
    to, was part of a phrase that was said again
    uh, was a filler
    to was part of a start that the speaker replaced
    the, was part of a start that the speaker replaced
    I was part of the phrase that announced a restart
    mean, was part of the phrase that announced a restart

`stet build demo/main.stet -o tmp/demo` builds a demo. It tidies a short interview at each strength,
or a sentence of yours, as in `tmp/demo "I, uh, I agree."` For Python,
`stet build --lib python tidier.stet -o dist/python` builds a wheel, which demo/demo.py uses.

A day of speech (240,000 words) takes about 0.15 s, or 0.2 s at `strong`, and twice that if it has
no punctuation and is often interrupted. 10,000 rulings add about 0.03 s, however long they are.

## What it removes
A *start* is the words that a speaker abandoned, and its *restart* is what they said instead. A
*piece* is a word that they broke off, such as "th-". Each strength removes all that the one before
it does, and more.

| Strength | What it adds | Before | After |
|-|-|-|-|
| `light` | Fillers and stutters | Um, I, I saw th- the dog. | I saw the dog. |
| `medium` | Repeated phrases, and starts taken back by a correction phrase | We flew, we flew to Boston, sorry, to Reno. | We flew to Reno. |
| `strong` | Starts broken off with no such phrase, and repeats and corrected starts that might have been meant | I was go- I went to New York, New York. | I went to New York. |

When in doubt it leaves the words in, so "at three, I mean, at four" comes back as it was said.

A `Vocabulary` has the lists below. Any that you leave out is English (english.stet), so for another
language give them all.

| List | What it holds |
|-|-|
| `fillers` | Words and phrases that add nothing, such as "uh" and "you know" |
| `corrections` | Correction phrases, which come between a mistake and its repair, such as "I mean" |
| `doubles` | Phrases that look like stutters but stay, such as "had had" |
| `negations`, `numbers` | Words that are removed only if the restart says them again |
| `ambiguous` | Fillers and correction phrases that are also ordinary speech, such as "like". These only count where punctuation sets them off |
| `lead_ins` | Words on which a clause seldom ends, such as "the" and "to" |
| `hinges` | Words that can end one clause and begin the next, as in "I told you you would win" |
| `titles` | Words whose period doesn't end a sentence, such as "Dr" |
| `joiners` | Words that can stand inside a number, as in "two and a half" |

A start is *unfinished* if it ends on a lead-in ("We went to the") or is cut off with a hyphen.
Otherwise it's *finished*, and may be a statement that the speaker meant. A title counts as a
lead-in. In capitals ("She has MS.") it's an acronym instead, so it's no lead-in and its period ends
the sentence, unless most of the transcript is in capitals.

Words are only matched within a *passage*, which is a stretch of one speaker's words with no
sentence end, quotation mark, bracket or long silence inside it. `Limits` says how long a silence a
match may cross (3 s), and how long an abandoned start may be (12 words).

Text in square brackets is the transcriber's *note*. It never loses a word or gains a capital, and
one that opens a sentence never gains a mark, so "Um, [laughs] we left" becomes "[laughs] We left".
Text in round brackets is an *aside*, and its words count as spoken.

tidier.stet documents each field, and NOTES.md has the finer rules.

## A listener's "Mm-hm"
List your interviewer's *acknowledgments* to drop them from the middle of a sentence. The list is
empty unless you give it.

```stet
import speech/tidier { Vocabulary, Word, tidy }

fn main() {
  turns = [
    ("Ann", "My father"),
    ("Bob", "Mm-hm, I see."),
    ("Ann", "had worked there. Do you know it?"),
    ("Bob", "Mm-hm."),
    ("Ann", "It's gone now."),
  ]

  var words = List<Word>()
  for (speaker, said) in turns {
    for text in said.words() {
      start = 300ms * words.size
      words.push(Word { text, speaker, start, end: start + 250ms })
    }
  }

  vocabulary = Vocabulary { acknowledgments: ["mm-hm", "right", "I see"] }
  Console.print(tidy(words, :light, vocabulary).text())
}
```

    Ann: My father had worked there. Do you know it?
    Bob: Mm-hm.
    Ann: It's gone now.

Every strength drops a turn where all of these hold of the transcript as it was given:
- It's one or more listed acknowledgments, each said in full, apart from fillers that go anyway and
  punctuation listed as a word.
- It has no question mark.
- The turns just before and after it belong to one speaker.
- The turn before it has a spoken word, and no sentence end follows its last one. Marks inside a
  note don't count. That's still so without any fillers and asides that end it.
- It has no negation, number, listed double, note, quotation mark or bracket.

Words that would go anyway keep their reasons. The rest have the reason `acknowledgment`, which
raises no query.

## A round of review
The result's `queries` are the places to check. To overrule it, tidy the same words again with
rulings. Positions are always those of the original transcript, from 0, and a range includes both
ends.

```stet
import speech/tidier { Ruling, Word, tidy }

fn main() {
  said = "He gave in, I mean, he was tired. We left on Tuesday, I mean, Wednesday, at three."
  var words = List<Word>()
  for text in said.words() {
    start = 300ms * words.size
    words.push(Word { text, speaker: "Ann", start, end: start + 250ms })
  }

  draft = tidy(words, :medium)
  Console.print(draft.text())
  for query in draft.queries {
    Console.print("Check {query.first}-{query.last}: {query.kind.description}")
  }

  rulings = [
    Ruling { kind: :keep, first: 0, last: 4 },
    Ruling { kind: :strike, first: 11, last: 13 },
    Ruling { kind: :strike, first: 15, last: 16 },
  ]

  reviewed = tidy(words, :medium, rulings: rulings)
  Console.print(reviewed.text())
  for refusal in reviewed.refusals {
    Console.print("Refused at {refusal.ruling.first}: {refusal.reason.description}")
  }
}
```

    Ann: He was tired. We left on Tuesday, I mean, Wednesday, at three.
    Check 0-4: a deletion that may have lost something
    Check 12-13: a correction phrase that was kept
    Ann: He gave in, I mean, he was tired. We left on Wednesday, at three.
    Refused at 15: it would delete part of a number

Each query also has its speaker and its start and end times. A *run* is a longest unbroken stretch
of automatically deleted words in one turn.

| Query | What it covers |
|-|-|
| `guess` | A run with an abandoned word that its restart doesn't repeat, or with any word that `medium` would keep |
| `correction_left_in` | A kept correction phrase. An ambiguous one has to be set off |
| `repeat_left_in` | A word that's kept twice or more in a row in a passage, unless it's a listed double or an "uh uh" that stays as a no |

Rulings apply after the automatic tidying, keeps first. They may overlap and come in any order, and
they cause no further matching and raise no queries. A query is dropped once an accepted ruling
overlaps any of it, so a keep of words that are already kept just marks them as checked.
- A `keep` restores each filler that it touches, whole. If it touches a deleted stutter, repetition,
  start, correction phrase or acknowledgment, it restores all of those in that run.
- A `strike` deletes the words that are left in its range, with the reason `struck`. Punctuation and
  capitals are repaired as around a filler.
- A ruling that's backward or reaches outside the transcript is refused, and does nothing. So is a
  strike that overlaps a valid keep, or would delete any part of a negation, a number, a listed
  double or a note, or a quotation mark or bracket.

## Limits
### Those that can change the meaning
People say "I mean" and "sorry" to add something as well as to correct it, and words alone can't
always tell which. So a statement can be taken for a start:
- `strong` guesses boldly, so **its result needs reading over**. It can drop a finished statement:
  "I quit, I mean, I had to" becomes "I had to". It can also garble a sentence: "I love the city, I
  mean, the food is great" becomes "I love the food is great", and "Thank you— your help mattered"
  becomes "Thank your help mattered".
- `medium` removes a finished start only if it's said again, whole or with one word changed. But
  that still shortens "I was scared, I mean, I was shaking" to "I was shaking", and "When I say now,
  I mean now" to "When I say now".
- A start that ends on a lead-in counts as unfinished, so `medium` makes "I had to, I mean, I quit"
  into "I quit".

A correction stays if it may take back a negation earlier in its clause, as in "I don't think he
was, I mean, he was". But from `medium` up, a negation that isn't seen can reverse a statement:
- It isn't seen if it's over twelve words back, in a note, or before a comma. So "I don't think,
  frankly, he was, I mean, he was" becomes "I don't think, frankly, he was", with no query.
- A comma or a stop hides it even from inside an aside. So "He was not (coughs, sighs) guilty, I
  mean, guilty" becomes "He was not (coughs, sighs) guilty", with no query.
- Unless the restart repeats all of the start, only a negation right before that start is seen. A
  piece doesn't count as repeated, so "I don't think he wa-, I mean, he was drunk" becomes "I don't
  think he was drunk". Such a cut is queried.

A word or a mark that was meant can be lost, and none of these examples raises a query:
- A meant repeat can be taken for a slip, most often at `strong`. Every strength shortens "Who did
  you talk to to get it?" to "Who did you talk to get it?". The same goes for "my great great
  grandfather", "World War I, I think", and two sentences that only a dash or an ellipsis parts ("He
  hit Tom... Tom hit him").
- A word can be taken for a piece or a filler, as in "a B- because", "Dr. Um" and "share, like, and
  subscribe".
- A filler can take a needed comma with it, as in "Let's eat, um, Grandma".
- "Uh uh" stays as a no only with a mark or the turn's edge on each side. Where it isn't set off, as
  in "I said uh uh to him", it's deleted.
- Some ways of writing yes and no lose one word or both, such as "Uh, uh.", "Unh uh." and "Uh- huh."
  And "uh-uh" or "mm-mm" isn't protected as a negation if it has a typeset hyphen or a mark in front.
- A stop on a filler ends a spelling, and so does any other word, even "(coughs)". So "It's H A W,
  uh. A I I." becomes "It's H A W. A I."
- A number in a restart ends at a note, a quotation mark, a long silence or a listener's turn, so
  `medium` makes "It's twenty, it's twenty [coughs] five" into "It's twenty [coughs] five".
- A minus sign that's listed as a word is lost at the start of a turn.

An answer can be dropped as an acknowledgment, also with no query:
- A real answer goes if it comes in mid-sentence, or in a transcript with no punctuation. Any word
  but a listed filler begins a new sentence, as in "Were you there? So,". That includes a piece, and
  a filler with a mark joined to its front ("...uh").
- A title's period never ends a sentence, so a reply to "I lived on Mulholland Dr." can be dropped.
- A sentence end is missed, so that its reply or a word can be lost, if an invisible character, a
  no-break space or a rare closing mark ("›", "*") follows the stop. So is a rare stop ("‽"), one in
  a note ("there[.]"), and one that's listed as a word after an abbreviation ("U.S. .").
- Nothing is repaired where a turn was dropped, so "I was twenty / Mm-hm. / five of us went" runs
  together. A speaker's own "right" can go too, if it's a turn by itself.

These can change the meaning too:
- Only square brackets make a note, so `(coughs)` and `<laughs>` count as spoken words. So does a
  note that's written inside a word, so "Bos[inaudible]ton" can go with an abandoned start.
- A strike can leave the question mark of "I hit him, you know?", or take the "and a" of a number
  that was interrupted.
- A ruling on part of a guess drops the whole query, so read all of it before you rule.
- A moved capital ignores Turkish rules, so "iyi" becomes "Iyi".

### Those that leave the text untidy
- `medium` leaves some true corrections in, such as "Fly to Boston, sorry, to Denver on Friday".
  Every strength leaves "I don't want the, I mean, the bus", because of its negation.
- A repeat with a number in it and no sign of a break, such as "we had two we had two cars", waits
  for `strong`, since it could be like "ten feet by ten feet by eight feet".
- Below `strong`, only a hyphen marks a piece, so "yester— yesterday" waits for `strong`.
- A stutter on "I" or "a" is taken for part of a spelling if it follows a single letter, even past a
  filler. So "We took plan B, um, I, I think" becomes "We took plan B I, I think", with a query.
- A repeat across a dropped turn stays, with no query, so "to the / Right. / the mill" gives "to the
  the mill".
- In the English lists "oh" is a number, and "uh huh", "um hum" and "um hmm" are doubles. So those
  and "Oh, I see" are only dropped as acknowledgments if you take them off those lists. The "um" of
  "Um, hmm, maybe" stays for the same reason.
- A corrected number can't be struck, so the "three" of "at three, I mean, at four" has to stay.
- A word such as "goin'" can't be struck, since its apostrophe could be a quotation mark.
- A kept correction phrase is queried even where it corrects nothing, as in "Sorry, I'm late" and
  "you know what I mean".

## What's proved
These hold for every transcript, vocabulary and strength.

The rules share two gaps:
- They go by the package's own reading of the text, which is only tested: which written forms are
  the same word, where a sentence or a clause ends, and that speech isn't taken for a note. That
  reading misses some sentence ends, such as the one in "I lived on Mulholland Dr."
- They can't tell a meant repeat from a slip. So a number counts as said again in "ten feet by ten
  feet by eight feet", which `strong` shortens.

Whatever an editor rules:
- `tidy` never panics or loops forever, though it could run out of memory.
- Each word is either kept or deleted with a reason, and only once. The kept words are in their
  original order, with their own speakers and times.
- A kept word is the word that was said. Its first letter may become a capital, and otherwise only
  the punctuation and spaces around it change.
- A negation or a number word is deleted only if the restart says it again, and a copy is always
  kept in that turn. For a start of n words, the copy is within the next n + 2 that are left, and
  one copy can't stand for two. This covers every listed word, and any other that's recognized.
- Two words that a hyphen would make a listed negation ("Uh uh.") both stay, if they're in one
  passage with no mark between them, and have a mark or the turn's edge on each side.
- A listed double survives if its words are said in a row in one passage, and none is cut off.
- A word in a note is never deleted, and gains no capital. If the note opens a sentence, it gains no
  comma, dash, colon, stop or question mark that it didn't have. Punctuation that's listed as a word
  just after it counts as its own. A note is sure to be found if it lies in one turn, and its
  brackets begin and end words, with no others between them, as in "[long pause]".
- A keep that isn't backward or outside the transcript leaves only punctuation deleted in its range.
- A strike that isn't listed as refused leaves no word in its range, and no other word is struck.
- A word that `strong` deletes and `medium` would keep lies in a `guess` query, until a ruling that
  isn't refused overlaps its run.

Of the automatic tidying, before any rulings:
- A word that's deleted as an acknowledgment is a word of an entry on that list, so with no list
  there's none. It had no other reason to go, and the rest of its turn is deleted too. That turn has
  no question mark, and lies between two turns of one speaker, the first with a spoken word.
- No word is deleted as an acknowledgment if a spoken word of the turn before ends a sentence, and
  any spoken after it are fillers. That covers each filler that's deleted, and each listed one of one
  word that isn't ambiguous. This is only tested where that word holds a "[", or where a note or a
  quotation mark listed as a word comes between it and the stop.
- Every other deletion rests on words in its own passage, and so never on another speaker's:
  - A filler or a correction phrase is on its list, and all of its words were said.
  - Any deleted word but a filler or punctuation names its restart. It's in an unbroken stretch of
    deleted words that leads up to the restart, and begins with the restart's first word or a
    broken-off piece of it.
  - A stutter or a repeated word comes again, or is a broken-off piece of a later word.
  - A piece is how that word begins, and ends in a hyphen. Only at `strong` may it end in a dash
    instead, and then that word isn't a negation.
- `light` deletes only fillers, punctuation, stutters and acknowledgments.
- Apart from repeats, `medium` removes a start only before a correction phrase. Unless that start
  ends on a lead-in or is cut off, the restart says all of it again in order, or changes at most one
  word and ends there. Words that were already removed don't count.
- No start, stutter or repeat is cut if a semicolon or a colon follows its last word or the fillers
  after that word, unless a correction phrase goes with it.
- A listed one-word filler that isn't ambiguous, such as "um", is always deleted. This leaves out a
  passage that has a word in capitals, a quotation mark or a bracket, or that follows such a mark
  listed as a word.
- A word that's said twice in a passage with no mark between, as in "the the", always loses a copy.
  This leaves out a word on the `hinges` list, one that's in capitals just once, and a single
  character.

Those last two rules don't cover a negation (or two words that stay as one), a number or a word in a
note. Nor do they cover a word of a listed double in a passage that has all of that double's words.
So with the English lists, they hold of "um" in a passage with no "hum" or "hmm". And they leave out
any word of a correction phrase, even where it's said alone, so it's only tested that "I I" is
shortened.

The rules that keep negations, numbers, doubles, notes and starts before a semicolon or a colon are
checked on every call: a cut that would break one isn't made. Each strike and each dropped turn is
checked for negations, numbers, doubles and notes in the same way.

The claims are at the top of `tidy`, in this order, and in the terms of src/rules.stet,
src/grounds.stet and src/queries.stet. The rules for `medium` and for semicolons and colons, and the
exact place of a copy, are proved of each cut as it's made (src/cuts.stet).

## What's only tested
The tests check these on examples and on generated transcripts, but they aren't proved:
- The reading of words, marks and notes on which the rules above rest.
- Recognizing a negation or a number that isn't listed as it stands, such as "didn't", "21st" or
  "twenty-one", and that a number of several words is repeated in full. The English lists may
  still miss some.
- Looking up which two words a hyphen would make a negation, and which marks set them off.
- That a correction stays if it may take back a negation or part of a number before its start, even
  past a note, a long silence, another speaker's turn, a dash, an ellipsis, a quotation mark or a
  bracket.
- That a repeat with a number in it and no sign of a break stays below `strong`.
- That an ambiguous filler stays where it's ordinary speech, even after a listener's turn, and that
  acronyms stay, and a title in capitals is taken for one.
- That spelled letters stay, even past fillers, notes, long silences and other speakers' turns.
- That a reply stays after an aside, or after any other filler that stays.
- That no clause is lost to a repeat with a semicolon or a colon inside it.
- Finding a double that has a filler, a piece, a stutter or punctuation listed as a word inside it.
- Finding any other note, such as "[laughs]," or one inside another, and where a note ends. Also
  that a spoken word which begins in brackets gains no capital.
- That any other filler, stutter or false start is removed, that the right start is chosen, and that
  a start and its restart each lie within one clause.
- That the repaired punctuation reads well, that the rest of it is left alone, that no quotation
  mark is lost, and what `text()` prints.
- That a turn is tidied the same whatever the other speakers say, unless their words decide whether
  the transcript is in capitals, or whether it's dropped as an acknowledgment.
- That each acknowledgment is said in full, that every turn which should be dropped is, and that the
  list leaves the other turns' words, punctuation, reasons and queries as they were.
- That a greater strength removes all that a lesser one does.
- That the other queries are raised, that none is raised without cause, and their order, speakers
  and times. Also that a query is dropped when it's ruled on.
- What a keep restores outside its own range, and that it restores no more.
- That a ruling is refused only with cause, which reason is given, that a joiner inside a number
  can't be struck, and that the order of rulings doesn't matter.
