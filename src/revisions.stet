// Finds where a speaker broke off and started again in partly different words, as in "to the,
// I mean, to a meeting". Fluent speech has partial repeats too, so this needs a sign of the break.

import ../tidier { Strength }
import ./cuts {
  comes_again, has_one_word_changed, has_own_copies, is_clear_correction, is_revision, is_same_word,
  start_size, takes_end_of,
}
import ./draft { Removal }
import ./letters { are_spelled }
import ./pieces { PieceMarks }
import ./tokens { Token, ends_clause, is_followed_by_filler, is_rising, lie_in }

// How many words a restart may add before it has covered the same ground, as "really" does in
// "I don't, I mean, I really don't".
pub const most_added_words = 2

// Which starts may be removed. Each case allows all that the one before it does.
pub type Scope =
  // Those before a correction phrase that are plainly unfinished, or that are said again.
  | clear_corrections
  // Any before a correction phrase, though "I mean" may only be adding to a finished statement.
  | all_corrections
  // Also those with no correction phrase.
  | all_breaks

// Returns the least strength that has this scope.
spec fn Scope.strength(self) -> Strength {
  if self == :clear_corrections { :medium } else { :strong }
}

fn Scope.piece_marks(self) -> PieceMarks {
  if self == :clear_corrections { :hyphen } else { :hyphen_or_dash }
}

// What shows that the speaker broke off.
type Sign =
  // "to Boston, I mean, to Denver"
  | correction
  // "I was go- I went" and "we need a— we want help"
  | cut_off
  // "we went to the, uh, we went to a show" and "we went there— we went home"
  | hesitation

// Proposes to remove an abandoned start from the end of `said`, with any correction phrase that
// follows it, if `after` is its restart. All three hold positions in the passage.
pub fn propose(
  passage: [Token],
  said: [Size],
  correction: [Size],
  after: [Size],
  scope: Scope,
) -> List<Removal> {
  require said.size > 0, after.size > 0, lie_in(said, passage), lie_in(after, passage)
  proved require is_rising(after)
  proved require every index in correction { index < passage.size and passage[index].is_correction }
  claim result.size <= said.size + correction.size
  claim takes_end_of(result, said + correction)
  claim result.is_empty()
    or is_revision(result, passage, after.first_items(start_size(result) + 2), scope.strength())
  claim if scope == :clear_corrections and not result.is_empty() {
    is_clear_correction(result, passage, after.first_items(start_size(result) + 2))
  }

  restart = after[0]
  last = said[said.size - 1]
  sign = sign_of_break(passage, last, not correction.is_empty()) else return []
  if sign != :correction and scope != :all_breaks { return [] }

  var best = List<Removal>()
  for size in 1..=said.size {
    invariant takes_end_of(best, said)
      and is_aligned(best, passage, after.first_items(best.size + 2))
    invariant best.is_empty() or comes_again(passage, best[0].index, restart, scope.strength())

    abandoned = said.last_items(size)
    first = abandoned[0]
    if passage[first].is_correction or (size > 1 and ends_clause(passage, first)) { break }
    if not passage[first].is_echoed_by(passage[restart], scope.piece_marks()) { continue }

    // A word that's just said twice has already been judged as a stutter.
    if size == 1 and sign != :correction { continue }

    // One word can't replace several: "It hurts, I mean it."
    replacement = first_clause(passage, after.first_items(size + most_added_words))
    if size > 1 and replacement.size == 1 { break }

    cut = align(passage, abandoned, replacement)
    prove is_aligned(cut, passage, after.first_items(cut.size + 2))
    if is_convincing(passage, cut, replacement, sign)
        and (best.is_empty() or fit(cut) > fit(best)) {
      best = cut
    }
  }

  if best.is_empty() { return [] }
  if sign != :correction and pauses_in_spelling(passage, said.last_items(best.size), after) {
    return []
  }

  // Only the best start is judged, since removing a worse one in its place could leave half of the
  // real one behind.
  if scope == :clear_corrections
      and not leaves_start_unfinished(passage[last])
      and not is_said_again(passage, best, after.first_items(best.size + 1)) {
    return []
  }

  spec start = best
  whole = best + correction.map(index => Removal { index, reason: :correction_phrase, restart })
  prove start_size(whole) == start.size and whole[..start.size] == start
  whole
}

fn sign_of_break(passage: [Token], last_at: Size, is_corrected: Bool) -> Sign? {
  require last_at < passage.size

  last = passage[last_at]
  if is_corrected { return :correction }
  if last.written.is_cut_off() or (last.ending == :dash and last.is_lead_in) { return :cut_off }
  if last.ending == :dash { return :hesitation }

  is_paused = last.is_paused() or is_followed_by_filler(passage, last_at)
  if last.is_lead_in and not last.is_spelled and is_paused { :hesitation } else { none }
}

// Reports whether a break lies inside a spelled word, as in "B A N A... N A". It takes more than a
// letter on each side, which "I got a B— I got a C" has too.
fn pauses_in_spelling(passage: [Token], start: [Size], after: [Size]) -> Bool {
  require start.size > 0, after.size > 0, lie_in(start, passage), lie_in(after, passage)

  passage[start[start.size - 1]].is_spelled
    and passage[after[0]].is_spelled
    and (are_spelled(passage, start) or are_spelled(passage, after.first_items(2)))
}

// Pairs abandoned words with the restart's, in order, and using each at most once.
fn align(passage: [Token], abandoned: [Size], restart: [Size]) -> List<Removal> {
  require restart.size > 0, lie_in(abandoned, passage), lie_in(restart, passage)
  proved require is_rising(restart)
  claim result.size == abandoned.size and result.all(removal => removal.index < passage.size)
  claim takes_end_of(result, abandoned) and is_aligned(result, passage, restart)

  var cut = List<Removal>(), unused = restart
  for at, index in abandoned {
    invariant cut.size == at
      and takes_end_of(cut, abandoned[..at])
      and is_aligned(cut, passage, restart)
    invariant unused.size <= restart.size and unused == restart[restart.size - unused.size..]
    invariant every earlier in cut {
      every later in unused { (earlier.repeated_at else -1) < later }
    }

    var removal = Removal { index, reason: :abandoned_start, restart: restart[0] }
    if unused.find_where(later => passage[later].key == passage[index].key) is some(found) {
      removal.repeated_at = unused[found]
      unused = unused[found + 1..]
    }

    cut.push(removal)
  }

  cut
}

spec fn is_aligned(cut: [Removal], passage: [Token], restart: [Size]) -> Bool {
  has_own_copies(cut, passage, restart) and every removal in cut {
    removal.reason == :abandoned_start and removal.restart == restart.first()
  }
}

// The clearer it is that the speaker broke off, the fewer of the words have to come again.
fn is_convincing(passage: [Token], cut: [Removal], replacement: [Size], sign: Sign) -> Bool {
  require cut.size > 0, cut.all(removal => removal.index < passage.size)

  last = passage[cut[cut.size - 1].index]
  match sign {
    :correction if not leaves_start_unfinished(last) => 2 * repeated_count(cut) >= cut.size
    :correction | :cut_off => 3 * repeated_count(cut) >= cut.size
    // Only the last word may differ, and one shared word could be chance: "as it is, it works".
    :hesitation => {
      echoes = cut[..cut.size - 1].filter_map(removal => removal.repeated_at)
      echoes.size >= 2
        and echoes.size == cut.size - 1
        and echoes == replacement.first_items(echoes.size)
    }
  }
}

fn leaves_start_unfinished(last: Token) -> Bool { last.is_lead_in or last.written.is_cut_off() }

// Reports whether the restart repeats the whole start, or is the start with one word changed and
// nothing added.
fn is_said_again(passage: [Token], cut: [Removal], after: [Size]) -> Bool {
  require cut.all(removal => removal.index < passage.size), lie_in(after, passage)
  claim if result {
    (every removal in cut { removal.repeated_at is not none })
      or has_one_word_changed(cut, passage, after)
  }

  if repeated_count(cut) == cut.size { return true }

  restart = first_clause(passage, after)
  if restart.size != cut.size { return false }

  var changed = 0
  spec var place = 0
  for i, removal in cut {
    invariant changed > 1 or every k in 0..i {
      (changed == 1 and k == place) or is_same_word(passage, cut[k].index, after[k])
    }

    if passage[removal.index].key != passage[restart[i]].key {
      changed += 1
      spec place = i
    }
  }

  // If no mark ends the restart, it has run to the end of the passage.
  changed == 1
    and (ends_clause(passage, restart[restart.size - 1]) or passage[passage.size - 1].ends_speech)
}

// Returns how many more of the words are repeated than aren't.
fn fit(cut: [Removal]) -> Int { 2 * repeated_count(cut) - cut.size }

fn repeated_count(cut: [Removal]) -> Size { cut.count(removal => removal.repeated_at is not none) }

fn first_clause(passage: [Token], positions: [Size]) -> [Size] {
  require lie_in(positions, passage)
  claim lie_in(result, passage) and min(positions.size, 1) <= result.size <= positions.size
  claim result == positions[..result.size]
  claim result.size == positions.size or ends_clause(passage, result[result.size - 1])

  last = positions.find_where(index => ends_clause(passage, index)) else return positions
  positions[..last + 1]
}
