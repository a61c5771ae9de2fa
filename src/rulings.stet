// Judges an editor's rulings, and applies those that are accepted to the automatic removals.

import ../tidier { Objection, Refusal, Ruling }
import ./coverage { Coverage, is_valid }
import ./draft { Removal }
import ./keeps { restored }
import ./tokens { Token }

// `removals` has an entry for each token, which is none if that token is kept in the end.
pub data Review { removals: List<Removal?>, accepted: List<Ruling>, refusals: List<Refusal> }

pub fn apply_rulings(tokens: [Token], automatic: [Removal?], rulings: [Ruling]) -> Review {
  require automatic.size == tokens.size
  claim result.removals.size == tokens.size
  claim every ruling in result.accepted { is_valid(ruling, tokens.size) }

  if rulings.is_empty() {
    return Review { removals: automatic, accepted: [], refusals: [] }
  }

  var accepted = List<Ruling>(), refusals = List<Refusal>()
  for ruling in rulings {
    if objection_to(ruling, tokens.size) is some(reason) {
      refusals.push(Refusal { ruling, reason })
    } else {
      accepted.push(ruling)
    }
  }

  refusals.sort_by(refusal => (refusal.ruling.first, refusal.ruling.last, Int(refusal.ruling.kind)))
  Review {
    removals: restored(tokens, automatic, Coverage(accepted, tokens.size)),
    accepted,
    refusals,
  }
}

fn objection_to(ruling: Ruling, size: Size) -> Objection? {
  if ruling.first > ruling.last { return :backward }
  if not is_valid(ruling, size) { return :outside_transcript }
  none
}
