part of queries

// A guess is only dropped for a ruling on its run.
pub proof fn guesses_last(
  tokens: [Token],
  removals: [Removal?],
  raised: [Query],
  left: [Query],
  rulings: [Ruling],
  accepted: [Ruling],
  refusals: [Refusal],
) {
  require every query in raised {
    left.has(query) or any at in query.first..query.last + 1 { covers(accepted, at) }
  }

  require every ruling in accepted { rulings.has(ruling) and not is_refused(ruling, refusals) }
  claim every index in 0..tokens.size {
    if is_in_guessed_run(raised, tokens, removals, index) {
      is_guess(left, index) or is_run_ruled_on(tokens, removals, index, rulings, refusals)
    }
  }
}
