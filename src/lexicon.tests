test "negations are found however they are written" {
  word = each("Not,", "DON’T", "shouldn't've", "dont", "no-one", "nobody's", "'no'", "uh-uh", "no-")
  expect Lexicon(Vocabulary {}).is_negation(key_of(word))
}

test "numbers are found however they are written" {
  word = each("3", "$4.50", "21st", "½", "٣", "Twenty-one,", "fifth", "hundreds", "B12", "two cats")
  expect Lexicon(Vocabulary {}).is_number(key_of(word))
}

test "a word that only looks like one is neither" {
  lexicon = Lexicon(Vocabulary {})
  key = each("note", "know", "tone", "tennis", "uh-huh", "")
  expect not lexicon.is_negation(key) and not lexicon.is_number(key)
}

test "a list that's given replaces the English one" {
  lexicon = Lexicon(Vocabulary { negations: ["Nicht"], numbers: [] })
  expect lexicon.is_negation("nicht") and not lexicon.is_negation("not")
  expect lexicon.is_number("7") and not lexicon.is_number("seven")
}

test "the longest phrase that fits is chosen, and a blank entry matches nothing" {
  phrases = Phrases(["or", "Or rather,", "or so I say", " ", "..."], Set())
  expect phrases.longest("or", phrase => phrase.keys.size < 4) == 2
  expect phrases.longest(each("rather", ""), _ => true) == 0
}

test "each small number is found as a plural, an ordinal, a fraction and a Roman numeral" {
  word = each(
    "zeros zeroes ones twos threes fours fives sixes sevens eights nines tens elevens twelves",
    "zeroth first second third fourth fifth sixth seventh eighth ninth tenth eleventh twelfth",
    "halves thirds quarters fifths sixths sevenths eighths ninths tenths twelfths sixteenths",
    "II III IV VI VII VIII IX XI XII XIII XIV XV XVI XVII XVIII XIX XX",
  )

  lexicon = Lexicon(Vocabulary {})
  for number in word.words() {
    expect (number, lexicon.is_number(key_of(number))) == (number, true)
  }
}

test "each negated verb is found with its apostrophe or without" {
  stems = "ai are ca could dare did do does had has have is might must need ought sha should was"
  word = "{each("{stems} were wo would".words().list())}{each("n't", "nt")}"
  expect Lexicon(Vocabulary {}).is_negation(key_of(word))
}
