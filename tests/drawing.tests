// Helpers for the tests that generate their transcripts.

import random
import tidier { Ruling }
import ./helpers { keep, strike }

pub fn pick<T: Copy>(edit rng: random.Rng, items: [T]) -> T { copy items[rng.below(items.size)] }

pub fn picks<T: Copy>(edit rng: random.Rng, items: [T], count: Size) -> List<T> {
  List.filled_by(count, _ => pick(edit rng, items))
}

// Joins sayings into a script, with a mark after about one in every `one_in` of them.
pub fn punctuated(edit rng: random.Rng, said: [Text], marks: [Text], one_in: Size = 3) -> Text {
  var script = ""
  for saying in said {
    script += saying
    if rng.below(one_in) == 0 { script += pick(edit rng, marks) }
    script += " "
  }

  script
}

// Most are short, and a few are backward or reach outside a transcript of this size.
pub fn random_rulings(edit rng: random.Rng, size: Size) -> List<Ruling> {
  var rulings = List<Ruling>()
  for _ in 0..rng.below(8) {
    first = rng.below(size + 1) - 1
    last = first + if rng.below(2) == 0 { 0 } else { rng.below(6) - 1 }
    rulings.push(if rng.below(3) == 0 { keep(first, last) } else { strike(first, last) })
  }

  rulings
}
