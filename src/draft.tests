import ../tidier { Vocabulary }
import ../tests/helpers { spoken }
import ./lexicon { Lexicon }
import ./reading { read_tokens }

test "a cut is refused whole unless the restart repeats its negation" {
  tokens = read_tokens(spoken("not I not I am not"), Lexicon(Vocabulary {}), 3s)
  var draft = Draft(tokens, :strong)
  plain = Removal { index: 1, reason: :filler, restart: 3 }
  negation = Removal { ..plain, index: 2 }
  point: ProofOnly<Point> = proof_only(Point { before: [0, 1, 2], after: [3, 4, 5] })

  expect not draft.remove([plain, negation], point)
  expect not draft.remove([plain, Removal { ..negation, repeated_at: each(0, 2, 4, 6) }], point)
  expect draft.kept().size == 6

  expect draft.remove([plain, Removal { ..negation, repeated_at: 5 }], point)
  expect draft.kept() == [0, 3, 4, 5]
}
