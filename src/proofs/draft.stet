part of draft

spec fn is_applied(cut: [Removal], earlier: [Removal?], removals: [Removal?]) -> Bool {
  removals.size == earlier.size
    and (every removal in cut {
      removal.index < removals.size and removals[removal.index] is not none
    })
    and every index, entry in removals {
      entry == earlier[index] or any removal in cut { removal.index == index and entry == removal }
    }
}

proof fn cut_keeps_grounds(
  cut: [Removal],
  point: Point,
  tokens: [Token],
  earlier: [Removal?],
  removals: [Removal?],
  strength: Strength,
) {
  require earlier.size == tokens.size, is_one_passage(tokens, 0, tokens.size - 1)
  require lists_kept(point.before + point.after, earlier), takes_end_of(cut, point.before)
  require is_allowed(cut, tokens, point.after, strength), is_applied(cut, earlier, removals)
  require have_grounds(earlier, tokens, strength)
  claim have_grounds(removals, tokens, strength)

  is_kept = kept_flags(removals)
  prove every i in 0..cut.size { has_grounds(cut[i], tokens, is_kept, strength) } by {
    cut_has_grounds(cut, point, tokens, earlier, is_kept, strength, i)
  }

  prove every entry in earlier {
    if entry is some(removal) { has_grounds(removal, tokens, is_kept, strength) }
  } by {
    if entry is some(made) {
      grounds_last(made, tokens, kept_flags(earlier), made, tokens, is_kept, 0, strength)
    }
  }
}
