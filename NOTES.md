# Notes

## Rules that must always hold
These hold whatever an editor rules:
1. Every word in the tidy version is one that I said, in the order that I said it, with my name and
   its time.
2. No word disappears without a reason being given.
3. A "not" or a number of mine is removed only when I said it again in the restart.
4. My words are never removed because somebody else said them too.
5. A listed double, such as "had had", survives.
6. A transcriber's note in square brackets never loses a word or gains a capital, and one that opens
   a sentence never gains a mark.
7. A word that an editor validly rules to keep is kept, unless it's only punctuation.
8. Until an editor rules on it, every word that strong deletes and medium would keep lies in a
   query.
9. No word is deleted as an acknowledgment if there's no list of them. Nor is my reply to a finished
   question or statement, even if the other speaker added a filler.

These bind only the automatic tidying:

10. At medium, a finished start of mine is removed before a correction phrase only if I said it
    again, whole or with one word changed.
11. A note, a silence, a listener, a dash or an ellipsis between my "not" and the words that I then
    correct never lets through a cut that the "not" would have stopped.
12. Below strong, no word of mine is deleted as a piece of a longer one unless it ends in a hyphen.
13. Hesitating or being interrupted while I spell a word never costs it a letter that it would
    otherwise keep.
14. The list of acknowledgments either drops a turn whole, or leaves its words, punctuation, reasons
    and queries as they'd be without it.

## Other rules
Reading the transcript
- No transcript is refused. Words are read in the order given, and times only serve to measure
  silences.
- A word is kept or deleted whole, so a stutter that's written as one word ("b-b-but") stays.
- Punctuation that's listed as a word ("--") is reported as deleted, and joins the word before it in
  its turn, if there is one, even inside a note. So a "-" by itself is a dash, and never a minus
  sign. A quotation mark or a bracket that's listed as a word is kept, and doesn't count as a
  sentence's first word.
- Any period but a title's ends a sentence, even if a dash or an ellipsis follows it. Two or more
  periods in a row are an ellipsis.
- An apostrophe is the same however it's typed, so "didn´t" and "didn‘t" are negations. Characters
  that can't be seen, such as a soft hyphen, are ignored, and full-width letters are ordinary ones.
- A ' or ’ beside a word's letters could be an apostrophe or a quotation mark. It's part of the word
  ("goin'"), and a revised start that holds such a word stays unless the restart repeats it.
- A note's brackets open and close in one turn. A word that's only partly in them ("[un]believable")
  takes no capital if it begins inside them.

Fillers and correction phrases
- A filler in capitals ("ER") is an acronym and stays, unless its passage has no lower case and most
  of the transcript is in capitals.
- A filler that's quoted alone stays. So does an ambiguous filler that ends a question ("you
  know?"), or is a whole sentence apart from other fillers ("Uh, you know."). A silence or a note
  doesn't set one off as a comma does. The start of a turn does, unless its speaker's previous turn
  ended with no mark. Quotation marks and notes are passed over there, even a note that's a whole
  turn.
- A correction phrase stays unless the start that it corrects goes. If it's listed as a filler too,
  it's only a filler at the start of a sentence.
- A correction phrase or a filler that holds a negation or a number ("no, wait", "one sec") stays,
  even if it's listed, and so does the start that it corrects.

Pieces, repeats and doubles
- Of two copies, the later one is kept, with its time.
- A piece's hyphen is a single one ("th- the"), since "--" is a dash, as "—" and "–" are. A word with
  a hyphen isn't half of a double. One with a dash is no piece if it's the copy that's kept of a
  whole word ("to to— Toronto").
- A double still counts with a comma, a filler, a piece or a stutter inside it. It stays even where
  the restart repeats it, so "she had had, she had had enough" is left whole. At every strength, a
  word before a dash is tried both as a piece and as part of the double.
- In the middle of a clause, a doubled hinge always stays ("if you like it, it is yours"). Another
  repeat there, after a comma and with no sign of hesitation, goes only at strong.
- Repeats of nothing but numbers or spelled letters stay ("five, five, one", "A N N A").
- For a repeat that holds a number, the sign of a break is a mark, a filler, a piece or a correction
  phrase right after the first copy. A stumble inside either copy doesn't count ("ten feet by ten
  feet, uh, ten feet by eight").
- With no correction phrase, a start that has a semicolon or a colon inside it stays ("they fell; we
  fell; we rose"), unless it opens its passage, ends at a mark or a filler, and the restart has one
  on the same word ("he said: go, he said: go home").

Revised starts
- A revised start has to begin with the same word as its restart, and lie within one clause. Half of
  its words have to come again, or a third if it's unfinished. With no correction phrase and no
  cut-off, all but the last have to.
- At medium, a finished start counts as said again in two ways:
  - The restart repeats all of its words in order, within one clause and with at most two added.
  - The restart is the same words with exactly one changed, and ends there: at a comma, dash or
    colon that follows no lead-in and comes before no filler, or with the sentence, the turn or a
    long silence. A quotation mark or a bracket doesn't end it.

Negations and numbers
- A number is a run of number words in one passage, with any joiners inside it ("two and a half").
  "Oh", "point" and "negative" are always number words, so a stutter on one stays.
- A start stays if it begins inside a number ("twenty two cars, two cars"), or its number is only
  part of the restart's ("it's twenty, it's twenty five"). Before a correction phrase, two numbers in
  a clause with any one word between them count as one ("two by four").
- A negation or a number protects a later start as if nothing had interrupted its speaker. A comma or
  a stop ends that protection, even after a note or beside a dash or a quotation mark ("No, -- he
  was"), but not inside a note.
- Only the speaker's own words count toward the distance, including those in asides. Fillers,
  stutters and repeats don't. At every strength, nor does an "uh uh" that stays, or what strong would
  take for a piece ("not g— guilty"). Such a word doesn't divide a number ("twenty f— five").
- The marks that set off an "uh uh" include quotation marks and round brackets, and a note on either
  side is passed over. It then stays even if it's said again, and counts as a negation for the commas
  around a filler.

Spelled letters
- "I" and "a" count as spelled in a run of single letters that has another ("H A W A I I"). A small
  letter before a dash won't do for that if it's beside a capital or begins the next word ("w— went").
- A run of letters also goes on past cut-off letters, and fillers that stay. The speaker's own
  sentence end, quotation mark or round bracket ends it, unless that's on fillers that stand apart
  from it ("Um.", "(uh)"). At strong, a dash or an ellipsis inside it isn't a false start ("B A N
  A... N A").

Punctuation
- Only the punctuation beside a deletion is changed. Marks and capitals are moved or dropped, and
  never invented, so a transcript in lower case stays in lower case.
- The commas around a filler go with it. One stays after a negation or a clause's first word (unless
  that's a lead-in), between numbers, and at a false start or a correction that's left in.
- A filler's dash or ellipsis stays if a capital follows it, since a sentence may have ended there
  ("We left, uh... Then").
- Where notes and deleted words together open a sentence or a quotation, the deleted capital goes to
  its first spoken word that's kept, and the fillers' commas and stops go with the fillers. The
  capital passes over "[Door slams.]", but a stop outside the bracket ("[laughs].") ends the
  sentence.
- Fillers that open a quotation go even before a note, a silence or a stop, and their opening mark
  moves to the next word or note in the turn. If there's none before it closes, they stay.
- An opening mark that's listed as a word takes no filler's comma or stop. A mark that could face
  either way closes if its speaker has one open, or if it ends a clause or a turn. Otherwise it opens.
- A turn that's all fillers disappears from the text.

Acknowledgments
- An acknowledgment is said in full if its words come in order in one passage, and none is cut off
  with a hyphen. Commas and fillers may lie between them ("I, uh, see"), and a filler may be one of
  them ("ah, yes"). A stray piece keeps the turn ("I, I see", "Ri- right").
- One that's also listed as ambiguous needn't be set off.
- A question mark keeps the turn wherever it stands ("Right?!"), and so does a "¿".
- In the turn before, a spoken word has a letter or a digit outside any note. A stop just outside a
  note ends the sentence ("left [laughs]." and "left.[laughs]"). A dash, an ellipsis or a colon
  doesn't.
- Any listed filler that ends the turn before is passed over, even one that stays ("Did you sign it?
  You know,"). So a reply stays after a turn of nothing but fillers and asides. A stop at the end of
  a filler or an aside keeps it too, but one inside an aside ("(b. 1920)") doesn't.
- A dropped turn is one run, of which medium would keep nothing. So it's queried only if it has an
  abandoned word that its restart doesn't repeat.

Queries
- An abandoned word counts as repeated only if its deletion names a copy, so a start with a piece in
  it is a guess. A run includes its fillers and punctuation listed as words.
- Each correction phrase has its own query, unless it lies inside a longer one. It's set off as an
  ambiguous filler is, and has no mark inside it except after a negation or a number ("no, wait").
- Repeated numbers and spelled letters are queried. A repeat is let off only if all of its words are
  in doubles, or in an "uh uh" that stays.

Rulings
- A strike may delete a word that a keep restored from outside its own range.
- The joiners inside a number can't be struck, even past a filler, a piece or a deleted word.
- A word with a bracket or a quotation mark anywhere in it can't be struck. An apostrophe counts,
  unless it's inside the word.
- A passage keeps a word to carry any quotation mark or bracket of its deleted words ("“Um, go,
  uh”"), or of fillers that opened its quotation. A strike that would leave none is refused. If it
  takes several strikes to leave none, those that reach its last word are refused.
- Refusals are ordered by first position, then last, with keeps first. Each gives one reason:
  backward, outside the transcript, overlapping a keep, or else the first word that can't be struck.
- A restored filler keeps the comma that sets it off, though the filler beside it goes. One that's
  restored alone in a dropped turn takes the stop of the acknowledgments after it.
- Of the words struck from the start of a sentence, only the first passes on its capital. A "¿" or a
  "¡" goes if the rest of its sentence does.
