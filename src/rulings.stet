// Judges an editor's rulings, and applies those that are accepted to the automatic removals.

import ../tidier { Objection, Refusal, Ruling }
import ./carriers { strike_limits }
import ./coverage { Coverage, covers, is_valid }
import ./draft { Removal }
import ./keeps { restored }
import ./obstacles { Obstacle, may_be_struck, next_obstacles }
import ./tokens { Token }

// `removals` has an entry for each token, which is none if that token is kept in the end.
pub data Review { removals: List<Removal?>, accepted: List<Ruling>, refusals: List<Refusal> }

pub fn apply_rulings(tokens: [Token], automatic: [Removal?], rulings: [Ruling]) -> Review {
  require automatic.size == tokens.size
  proved require every at, entry in automatic {
    if entry?.reason is some(:punctuation | :struck) { not tokens[at].written.has_word() }
  }

  claim result.removals.size == tokens.size
  claim if rulings.is_empty() { result.removals == automatic }
  claim every ruling in result.accepted { is_valid(ruling, tokens.size) and rulings.has(ruling) }
  claim every ruling in rulings {
    result.accepted.has(ruling) != is_refused(ruling, result.refusals)
  }

  claim every index, entry in result.removals {
    entry is none
      or entry == automatic[index]
      or (entry == Removal { index, reason: :struck }
        and may_be_struck(tokens[index])
        and any ruling in result.accepted {
          ruling.kind == :strike and ruling.first <= index <= ruling.last
        })
  }

  claim every ruling in rulings {
    if ruling.kind == :keep and is_valid(ruling, tokens.size) {
      every at in ruling.first..ruling.last + 1 {
        result.removals[at] is none or not tokens[at].written.has_word()
      }
    }
  }

  claim every ruling in result.accepted {
    if ruling.kind == :strike {
      every at in ruling.first..ruling.last + 1 { result.removals[at] is not none }
    }
  }

  if rulings.is_empty() {
    return Review { removals: automatic, accepted: [], refusals: [] }
  }

  keeps = Coverage(
    rulings.filter(ruling => ruling.kind == :keep and is_valid(ruling, tokens.size)),
    tokens.size,
  )
  remaining = restored(tokens, automatic, keeps)
  obstacles = next_obstacles(tokens, remaining)
  candidates = rulings.filter(
    ruling => ruling.kind == :strike and objection_to(ruling, keeps, obstacles) is none
  )
  limits = strike_limits(tokens, remaining, candidates)

  // Every strike is judged before any is applied, so their order can't matter.
  (accepted, refusals) = judge(rulings, keeps, obstacles, limits)
  strikes = Coverage(accepted.filter(ruling => ruling.kind == :strike), tokens.size)
  prove every at in 0..tokens.size {
    if strikes.has(at) {
      not keeps.has(at) and (remaining[at] is not none or may_be_struck(tokens[at]))
    }
  }

  Review { removals: struck(remaining, strikes), accepted, refusals }
}

// Returns the rulings that are accepted, and the refusals of the others.
fn judge(
  rulings: [Ruling],
  keeps: Coverage,
  obstacles: [Obstacle?],
  limits: [Size],
) -> (List<Ruling>, List<Refusal>) {
  require keeps.next.size == obstacles.size == limits.size
  claim every ruling in result.0 {
    rulings.has(ruling) and objection_to(ruling, keeps, obstacles) is none
  }

  claim every ruling in rulings { result.0.has(ruling) != is_refused(ruling, result.1) }

  accepted = rulings.filter(ruling => verdict_on(ruling, keeps, obstacles, limits) is none)
  var refusals = List<Refusal>()
  for done, ruling in rulings {
    invariant every refusal in refusals {
      verdict_on(refusal.ruling, keeps, obstacles, limits) is not none
    }

    invariant every i in 0..done {
      verdict_on(rulings[i], keeps, obstacles, limits) is none or is_refused(rulings[i], refusals)
    }

    reason = verdict_on(ruling, keeps, obstacles, limits) else continue
    refusals.push(Refusal { ruling, reason })
  }

  refusals.sort_by(refusal => (refusal.ruling.first, refusal.ruling.last, Int(refusal.ruling.kind)))
  (accepted, refusals)
}

fn verdict_on(
  ruling: Ruling,
  keeps: Coverage,
  obstacles: [Obstacle?],
  limits: [Size],
) -> Objection? {
  require keeps.next.size == obstacles.size == limits.size

  if objection_to(ruling, keeps, obstacles) is some(objection) { return objection }
  if ruling.kind == :strike and ruling.last >= limits[ruling.first] {
    :quote_or_bracket
  } else {
    none
  }
}

// Returns what stands against a ruling, apart from the quotation marks of removed words.
fn objection_to(ruling: Ruling, keeps: Coverage, obstacles: [Obstacle?]) -> Objection? {
  require keeps.next.size == obstacles.size

  if ruling.first > ruling.last { return :backward }
  if not is_valid(ruling, obstacles.size) { return :outside_transcript }
  if ruling.kind == :keep { return none }
  if keeps.overlaps(ruling.first, ruling.last) { return :overlaps_keep }
  obstacle = try obstacles[ruling.first]
  if obstacle.index <= ruling.last { obstacle.objection } else { none }
}

fn struck(removals: [Removal?], strikes: Coverage) -> List<Removal?> {
  require removals.size == strikes.next.size

  List.filled_by(removals.size, index => if removals[index] is none and strikes.has(index) {
    Removal { index, reason: :struck }
  } else {
    removals[index]
  })
}

pub spec fn is_refused(ruling: Ruling, refusals: [Refusal]) -> Bool {
  any refusal in refusals { refusal.ruling == ruling }
}
