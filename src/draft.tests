import ../tidier { Vocabulary }
import ../tests/helpers { spoken }
import ./lexicon { Lexicon }
import ./tokens { read_tokens }

test "a cut is refused whole unless the restart repeats its negation" {
  tokens = read_tokens(spoken("not I not I am not"), Lexicon(Vocabulary {}), 3s)
  var draft = Draft(tokens)
  plain = Removal { index: 1, reason: :filler, restart: 3 }
  negation = Removal { ..plain, index: 2 }

  expect not draft.remove([plain, negation])
  expect not draft.remove([plain, Removal { ..negation, repeated_at: each(0, 2, 4, 6) }])
  expect draft.kept().size == 6

  expect draft.remove([plain, Removal { ..negation, repeated_at: 5 }])
  expect draft.kept() == [0, 3, 4, 5]
}
