part of grounds

// Each removal in an allowed cut has grounds, once that cut is made.
pub proof fn cut_has_grounds(
  cut: [Removal],
  point: Point,
  tokens: [Token],
  earlier: [Removal?],
  is_kept: [Bool],
  strength: Strength,
  i: Int,
) {
  require earlier.size == is_kept.size == tokens.size, is_one_passage(tokens, 0, tokens.size - 1)
  require lists_kept(point.before + point.after, earlier), takes_end_of(cut, point.before)
  require is_allowed(cut, tokens, point.after, strength), 0 <= i < cut.size
  require every at in 0..is_kept.size { earlier[at] is none or not is_kept[at] }
  require every removal in cut { is_kept.get(removal.index) == false }
  claim has_grounds(cut[i], tokens, is_kept, strength)

  all = point.before + point.after
  left = point.before.size
  restart = point.after[0]
  first = cut[0].index

  // The cut took every kept word from its first one up to the restart.
  prove is_gap(is_kept, first, restart)

  // A copy is the restart's kth word, so at most k kept words come before it.
  if cut[i].repeated_at is some(echo) {
    if point.after.first_items(cut.size + 2).find(echo) is some(k) {
      kept_count_is_bounded(all, earlier, is_kept, left, k)
    }
  }
}

proof fn kept_count_is_bounded(
  all: [Size],
  earlier: [Removal?],
  is_kept: [Bool],
  from: Int,
  count: Int,
) {
  require lists_kept(all, earlier),
    0 <= from,
    0 <= count,
    from + count < all.size,
    earlier.size == is_kept.size
  require every at in 0..is_kept.size { earlier[at] is none or not is_kept[at] }
  claim kept_count(is_kept, all[from], all[from + count]) <= count
  decreases count

  if count > 0 {
    kept_count_is_bounded(all, earlier, is_kept, from, count - 1)
  }
}

// Grounds last when more words are removed, and when their passage is put in a longer transcript.
pub proof fn grounds_last(
  removal: Removal,
  tokens: [Token],
  is_kept: [Bool],
  moved: Removal,
  whole: [Token],
  is_still_kept: [Bool],
  offset: Int,
  strength: Strength,
) {
  require has_grounds(removal, tokens, is_kept, strength), moved.is_shifted(removal, offset)
  require 0 <= offset,
    offset + tokens.size <= whole.size,
    offset + is_kept.size <= is_still_kept.size
  require tokens == whole[offset..offset + tokens.size]
  require every at in offset..offset + is_kept.size {
    is_kept[at - offset] or not is_still_kept[at]
  }

  claim has_grounds(moved, whole, is_still_kept, strength)

  if removal.restart is some(restart) {
    prove every first in 0..tokens.size {
      if is_false_start(tokens, is_kept, first, restart, strength) {
        is_false_start(whole, is_still_kept, first + offset, restart + offset, strength)
      }
    }
  }
}

// The search strikes nothing, drops no turn, and takes no word for punctuation.
pub proof fn reasons_are_automatic(removals: [Removal?], tokens: [Token], strength: Strength) {
  require removals.size == tokens.size, have_grounds(removals, tokens, strength)
  require every at, entry in removals { (entry?.index else at) == at }
  claim every at, entry in removals {
    entry?.reason is not some(:struck | :acknowledgment)
      and (entry?.reason != :punctuation or not tokens[at].written.has_word())
  }
}
