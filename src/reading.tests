import ../tidier { Vocabulary }
import ../tests/helpers { spoken }
import ./tokens { passage_end }

fn tokens_of(words: [Word]) -> List<Token> { read_tokens(words, Lexicon(Vocabulary {}), 3s) }

test "a passage ends at a new speaker, a sentence end, a long pause or a quote" {
  script = each("a, b | c", "a b. c", "a b? c", "a b ~ c", "a b “c”", "(a b) c", "a— b")
  expect passage_end(tokens_of(spoken(script)), 0) == 2
}

test "a pause divides words only when it is over the limit, forward or backward" {
  first = Word { text: "a", speaker: "Ann", start: 10s, end: 11s }
  (start, is_new) = each((14s, false), (14001ms, true), (10s, false), (6s, false), (5999ms, true))
  second = Word { ..first, start, end: start + 1s }
  expect tokens_of([first, second])[1].starts_passage == is_new
}

test "loose punctuation is attached to its own speaker's word" {
  tokens = tokens_of(spoken("so -- yes ? ! well | ..."))
  expect tokens[0].written.closing == " --" and tokens[0].ending == :dash
  expect tokens[2].written.closing == "?!"
  expect tokens[5].written.closing == ""
}

test "a word in capitals has at least two" {
  tokens = tokens_of(spoken("ER, U.S. I Er 42"))
  expect tokens.map(token => token.is_in_capitals()) == [true, true, false, false, false]
}
