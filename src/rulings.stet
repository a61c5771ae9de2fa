// Judges an editor's rulings, and applies those that are accepted to the automatic removals.

import ../tidier { Objection, Refusal, Ruling }
import ./coverage { Coverage, is_valid }
import ./draft { Removal }
import ./keeps { restored }
import ./obstacles { Obstacle, next_obstacles }
import ./quotes { strike_limits }
import ./tokens { Token }

// `removals` has an entry for each token, which is none if that token is kept in the end.
pub data Review { removals: List<Removal?>, accepted: List<Ruling>, refusals: List<Refusal> }

pub fn apply_rulings(tokens: [Token], automatic: [Removal?], rulings: [Ruling]) -> Review {
  require automatic.size == tokens.size
  claim result.removals.size == tokens.size
  claim every ruling in result.accepted { is_valid(ruling, tokens.size) }

  if rulings.is_empty() {
    return Review { removals: automatic, accepted: [], refusals: [] }
  }

  keeps = Coverage(
    rulings.filter(ruling => ruling.kind == :keep and is_valid(ruling, tokens.size)),
    tokens.size,
  )
  remaining = restored(tokens, automatic, keeps)
  obstacles = next_obstacles(tokens, remaining)
  candidates = rulings.filter(
    ruling => ruling.kind == :strike and objection_to(ruling, keeps, obstacles) is none
  )
  limits = strike_limits(tokens, remaining, candidates)

  // Every strike is judged before any is applied, so their order can't matter.
  var accepted = List<Ruling>(), refusals = List<Refusal>()
  for ruling in rulings {
    if objection_to(ruling, keeps, obstacles) is some(reason) {
      refusals.push(Refusal { ruling, reason })
    } else if ruling.kind == :strike and ruling.last >= limits[ruling.first] {
      refusals.push(Refusal { ruling, reason: :quote_or_bracket })
    } else {
      accepted.push(ruling)
    }
  }

  refusals.sort_by(refusal => (refusal.ruling.first, refusal.ruling.last, Int(refusal.ruling.kind)))
  strikes = Coverage(accepted.filter(ruling => ruling.kind == :strike), tokens.size)
  Review { removals: struck(remaining, strikes), accepted, refusals }
}

fn objection_to(ruling: Ruling, keeps: Coverage, obstacles: [Obstacle?]) -> Objection? {
  require keeps.next.size == obstacles.size

  if ruling.first > ruling.last { return :backward }
  if not is_valid(ruling, obstacles.size) { return :outside_transcript }
  if ruling.kind == :keep { return none }
  if keeps.overlaps(ruling.first, ruling.last) { return :overlaps_keep }
  obstacle = try obstacles[ruling.first]
  if obstacle.index <= ruling.last { obstacle.objection } else { none }
}

fn struck(removals: [Removal?], strikes: Coverage) -> List<Removal?> {
  require removals.size == strikes.next.size

  List.filled_by(
    removals.size,
    index => if removals[index] is none and strikes.overlaps(index, index) {
      Removal { index, reason: :struck }
    } else {
      removals[index]
    },
  )
}
