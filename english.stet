// The word lists that a Vocabulary has by default. To extend one, add to it, as in
// `Vocabulary { fillers: english.fillers + ["basically"] }`.

pub module

// "Hmm", "huh" and "mm-hm" are left out, since they're often a whole answer.
pub const fillers: List<Text> = list("uh, uhh, uhm, um, umm, er, erm, ah, like, you know")

pub const corrections: List<Text> =
  list("I mean, sorry, I'm sorry, excuse me, rather, or rather, wait, scratch that, I should say")

pub const doubles: List<Text> = list("""
  had had, that that, not not, no no, very very, really really, many many, much much, far far,
  long long, bye bye, ha ha, hear hear, blah blah, uh huh, um hum, um hmm, uh oh, more and more,
  less and less, over and over, again and again, on and on, face to face, back to back, end to end,
  so on and so on
  """)

pub const negations: List<Text> = list("""
  no, not, never, none, nobody, nothing, nowhere, neither, nor, without, cannot, non, nope, nah,
  hardly, barely, scarcely, uh-uh, nuh-uh, huh-uh, mm-mm, aint, arent, cant, couldnt, didnt, doesnt,
  dont, hadnt, hasnt, havent, isnt, mustnt, neednt, shouldnt, wasnt, werent, wont, wouldnt,
  darent, mightnt, oughtnt, shant, dunno, naw, nay, nuh, noone
  """)

// "Oh" is here because it's how a zero is read out, and "point" because it can begin a number.
// The Roman numerals of one letter are left out, since "I" is one.
pub const numbers: List<Text> = list("""
  zero, oh, nought, nil, one, two, three, four, five, six, seven, eight, nine, ten, eleven, twelve,
  thirteen, fourteen, fifteen, sixteen, seventeen, eighteen, nineteen, twenty, thirty, forty, fifty,
  sixty, seventy, eighty, ninety, hundred, thousand, million, billion, trillion, dozen,
  first, second, third, fourth, fifth, sixth, seventh, eighth, ninth, tenth, eleventh, twelfth,
  thirteenth, fourteenth, fifteenth, sixteenth, seventeenth, eighteenth, nineteenth, twentieth,
  thirtieth, fortieth, fiftieth, sixtieth, seventieth, eightieth, ninetieth, hundredth, thousandth,
  millionth, billionth, tens, dozens, hundreds, thousands, millions, billions, trillions,
  twenties, thirties, forties, fifties, sixties, seventies, eighties, nineties,
  half, halves, thirds, quarter, quarters, fourths, fifths, sixths, sevenths, eighths, ninths,
  tenths, hundredths, thousandths, once, twice, thrice, double, triple, minus, negative, point,
  naught, zeros, zeroes, ones, twos, threes, fours, fives, sixes, sevens, eights, nines, elevens,
  twelves, zeroth, twelfths, sixteenths,
  II, III, IV, VI, VII, VIII, IX, XI, XII, XIII, XIV, XV, XVI, XVII, XVIII, XIX, XX
  """)

pub const joiners: List<Text> = list("and, a, dot")

pub const ambiguous: List<Text> = list("""
  like, you know, you see, well, so, now, right, okay, ok, yeah, just, actually, basically,
  literally, kind of, sort of, I guess, I think, I meant, sorry, I'm sorry, excuse me, or, rather,
  or rather, wait, scratch that, make that, that is, I should say, correction
  """)

pub const lead_ins: List<Text> = list("""
  a, an, the, my, your, our, their, its, every, to, of, at, for, from, with, into, onto, in, on, by,
  about, than, as, and, or, but, because, if, although, whether, when, which, I, we, he, she, they,
  am, is, are, was, were, be, been, has, have, had, will, would, can, could, shall, should, might,
  must, I'm, I've, I'll, I'd, we're, we've, we'll, you're, you've, you'll, he's, she's, it's,
  they're, they've, they'll, that's, there's, don't, doesn't, didn't, very, really, just, gonna
  """)

pub const hinges: List<Text> =
  list("it, you, her, this, there, here, in, on, is, was, do, will, can")

pub const titles: List<Text> = list("Mr, Mrs, Ms, Mx, Dr, Prof, Rev, Sgt, Capt, Lt, Sen, Gov")

fn list(entries: Str) -> List<Text> { entries.split(',').map(entry => copy entry.trim()) }
