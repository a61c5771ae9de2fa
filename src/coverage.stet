// Says which positions lie in the ranges of some rulings. The work doesn't grow with the length of
// the ranges, since each of many rulings may span the whole transcript.

import ../tidier { Ruling }

// For each position, `next` has the first covered one from there on.
pub type Coverage { pub readonly next: List<Size?> }

pub fn Coverage.new(rulings: [Ruling], size: Size) -> Coverage {
  proved require every ruling in rulings { is_valid(ruling, size) }
  claim result.next.size == size

  // How far the longest of the rulings that begin at each position goes.
  var reaches = List.filled(size, -1)
  for ruling in rulings {
    reaches[ruling.first] = max(reaches[ruling.first], ruling.last)
  }

  var is_covered = List<Bool>(), furthest = -1
  for at, reach in reaches {
    furthest = max(furthest, reach)
    is_covered.push(at <= furthest)
  }

  Coverage { next: next_marked(is_covered) }
}

pub fn Coverage.overlaps(self, first: Size, last: Int) -> Bool {
  require first < @next.size

  @next[first] is some(covered) and covered <= last
}

pub fn is_valid(ruling: Ruling, size: Size) -> Bool { 0 <= ruling.first <= ruling.last < size }

// Returns, for each position, the first from there on that's marked.
fn next_marked(is_marked: [Bool]) -> List<Size?> {
  claim result.size == is_marked.size

  var nexts = List<Size?>.filled(is_marked.size, none), next: Size? = none
  for at in reverse 0..is_marked.size {
    if is_marked[at] { next = at }
    nexts[at] = next
  }

  nexts
}
