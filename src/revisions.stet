// Finds where a speaker broke off and started again in partly different words, as in "to the,
// I mean, to a meeting". Fluent speech has partial repeats too, so this needs a sign of the break.

import ./draft { Removal }
import ./tokens { Token, ends_clause }

// How many words a restart may add before it has covered the same ground, as "really" does in
// "I don't, I mean, I really don't".
const most_added_words = 2

// Proposes to remove an abandoned start and any correction phrase from the end of `before`, if
// `after` is its restart. Both hold positions in the passage.
pub fn propose(passage: [Token], before: [Size], after: [Size], longest: Size) -> List<Removal> {
  require after.size > 0

  restart = after[0]
  if passage[restart].is_correction { return [] }
  last = before.find_last_where(index => not passage[index].is_correction) else return []
  said = before[..last + 1].last_items(longest)
  correction = before[last + 1..]
  if correction.is_empty() { return [] }

  var best = List<Removal>()
  for size in 1..=said.size {
    abandoned = said.last_items(size)
    first = abandoned[0]
    if passage[first].is_correction or (size > 1 and ends_clause(passage, first)) { break }
    if not passage[first].is_echoed_by(passage[restart]) { continue }

    cut = align(
      passage,
      abandoned,
      first_clause(passage, after.first_items(size + most_added_words)),
    )

    // One word can't replace several: "It hurts, I mean it."
    is_replaced = after.size > 1 or size == 1
    if is_replaced and is_convincing(passage, cut) and (best.is_empty() or fit(cut) > fit(best)) {
      best = cut
    }
  }

  if best.is_empty() { return [] }
  best + correction.map(index => Removal { index, reason: :correction_phrase, restart })
}

// Pairs abandoned words with the restart's, in order, and using each at most once.
fn align(passage: [Token], abandoned: [Size], restart: [Size]) -> List<Removal> {
  var cut = List<Removal>(), unused = restart
  for index in abandoned {
    var removal = Removal { index, reason: :abandoned_start, restart: restart[0] }
    if unused.find_where(later => passage[later].key == passage[index].key) is some(found) {
      removal.repeated_at = unused[found]
      unused = unused[found + 1..]
    }

    cut.push(removal)
  }

  cut
}

// The clearer it is that the speaker broke off, the fewer of the words have to come again.
fn is_convincing(passage: [Token], cut: [Removal]) -> Bool {
  last = passage[cut[cut.size - 1].index]
  is_unfinished = last.is_lead_in or last.spelling.is_cut_off()
  (if is_unfinished { 3 } else { 2 }) * repeated_count(cut) >= cut.size
}

// Returns how many more of the words are repeated than aren't.
fn fit(cut: [Removal]) -> Int { 2 * repeated_count(cut) - cut.size }

fn repeated_count(cut: [Removal]) -> Size { cut.count(removal => removal.repeated_at is not none) }

fn first_clause(passage: [Token], positions: [Size]) -> [Size] {
  last = positions.find_where(index => ends_clause(passage, index)) else return positions
  positions[..last + 1]
}
