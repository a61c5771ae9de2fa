// Decides what to remove from a transcript, one passage at a time.

import ./draft { Draft, Removal }
import ./tokens { Token, passage_end }

// Returns an entry for each token, which is none if that token is kept.
pub fn find_removals(tokens: [Token]) -> List<Removal?> {
  var removals = List<Removal?>()
  while removals.size < tokens.size {
    start = removals.size
    draft = tidy_passage(tokens[start..passage_end(tokens, start)])
    for entry in draft.removals { removals.push(entry.map(removal => removal.shifted(start))) }
  }

  removals
}

fn tidy_passage(tokens: [Token]) -> Draft {
  var draft = Draft(tokens)
  for index, token in tokens {
    if token.is_filler { _ = draft.remove([Removal { index, reason: :filler }]) }
    if not token.spelling.has_word() { _ = draft.remove([Removal { index, reason: :punctuation }]) }
  }

  draft
}
