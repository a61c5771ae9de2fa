// Says which positions lie in the ranges of some rulings. The work doesn't grow with the length of
// the ranges, since each of many rulings may span the whole transcript.

import ../tidier { Ruling }

// For each position, `next` has the first covered one from there on.
pub type Coverage { pub readonly next: List<Size?> }
  claim leads_to_marks(@next)

pub fn Coverage.new(rulings: [Ruling], size: Size) -> Coverage {
  proved require every ruling in rulings { is_valid(ruling, size) }
  claim result.next.size == size
  claim every at in 0..size { result.has(at) == covers(rulings, at) }

  // How far the longest of the rulings that begin at each position goes.
  var reaches = List.filled(size, -1)
  for done, ruling in rulings {
    invariant every i in 0..done { rulings[i].last <= reaches[rulings[i].first] }
    invariant every first, reach in reaches {
      reach == -1 or any other in rulings { other.first == first and other.last == reach }
    }

    reaches[ruling.first] = max(reaches[ruling.first], ruling.last)
  }

  var is_covered = List<Bool>(), furthest = -1
  for at, reach in reaches {
    invariant every first in 0..at { reaches[first] <= furthest }
    invariant furthest == -1 or any first in 0..at { reaches[first] == furthest }
    invariant is_covered.size == at and every i in 0..at { is_covered[i] == covers(rulings, i) }

    furthest = max(furthest, reach)
    is_covered.push(at <= furthest)
  }

  Coverage { next: next_marked(is_covered) }
}

pub fn Coverage.has(self, at: Size) -> Bool {
  require at < @next.size

  @next[at] == at
}

pub fn Coverage.overlaps(self, first: Size, last: Int) -> Bool {
  require first < @next.size
  claim result == any at in first..@next.size { at <= last and @has(at) }

  @next[first] is some(covered) and covered <= last
}

pub fn is_valid(ruling: Ruling, size: Size) -> Bool { 0 <= ruling.first <= ruling.last < size }

// Returns, for each position, the first from there on that's marked.
fn next_marked(is_marked: [Bool]) -> List<Size?> {
  claim result.size == is_marked.size and leads_to_marks(result)
  claim every at, next in result { (next == at) == is_marked[at] }

  var nexts = List<Size?>.filled(is_marked.size, none), next: Size? = none
  for at in reverse 0..is_marked.size {
    invariant is_first_mark(next, is_marked, at)
    invariant every from in at..is_marked.size { is_first_mark(nexts[from], is_marked, from) }

    if is_marked[at] { next = at }
    nexts[at] = next
  }

  nexts
}

pub spec fn covers(rulings: [Ruling], at: Int) -> Bool {
  any ruling in rulings { ruling.first <= at <= ruling.last }
}

spec fn is_first_mark(next: Size?, is_marked: [Bool], from: Int) -> Bool {
  (next is not some(found) or (from <= found < is_marked.size and is_marked[found]))
    and every at in max(from, 0)..is_marked.size {
      not is_marked[at] or (next else is_marked.size) <= at
    }
}

// A marked position is one that leads to itself.
spec fn leads_to_marks(nexts: [Size?]) -> Bool {
  every from, next in nexts {
    (next is not some(found) or (from <= found < nexts.size and nexts[found] == found))
      and every at in from..nexts.size { nexts[at] != at or (next else nexts.size) <= at }
  }
}
