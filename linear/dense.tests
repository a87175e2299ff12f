// Dense vectors of plain Ints modulo 3, for tests to compare the sparse ones with.
import random
import ../fields/modular { Modular }
import ./vector { Entry, Vector }

pub type Mod3 = Modular<3>
pub type Digit = Int where 0 <= it < 3
pub type Dense = [Digit; 4]

pub fn sparse(values: [Int]) -> Vector<Mod3> {
  Vector.sum(List.filled_by(values.size, column => Entry {
    column,
    value: Mod3.from_int(values[column]),
  }))
}

// Returns all 81 vectors.
pub fn every_vector() -> List<Dense> {
  List.filled_by(81, n => [Digit(n % 3), Digit(n / 3 % 3), Digit(n / 9 % 3), Digit(n / 27)])
}

// Lists every combination of the rows.
pub fn combinations(rows: [Dense]) -> Set<Dense> {
  zero: Dense = [0, 0, 0, 0]
  var reached = Set.of([zero])
  for row in rows {
    for start in reached.keys() {
      for factor in 1..3 {
        var sum = copy start
        for i in 0..4 { sum[i] = (start[i] + factor * row[i]) % 3 }
        reached.add(sum)
      }
    }
  }

  reached
}

// Draws far more rows than their rank, which grows now and then. Some seeds give sparse rows, and
// others dense ones.
pub fn many_rows(seed: u32, width: Size, count: Size) -> List<Vector<Mod3>> {
  var rng = random.new(seed), sources = List<Vector<Mod3>>(), rows = List<Vector<Mod3>>()
  terms = 1 + rng.below(1 + rng.below(3 * width))
  rarity = 1 + rng.below(30)
  for _ in 0..count {
    if sources.is_empty() or rng.below(rarity) == 0 { sources.push(drawn(width, terms, edit rng)) }
    rows.push(drawn(sources.size, terms, edit rng).times(sources))
  }

  rows
}

pub fn drawn(width: Size, terms: Size, edit rng: random.Rng) -> Vector<Mod3> {
  Vector.sum(List.filled_by(terms, _ => Entry {
    column: rng.below(width),
    value: Mod3.from_int(1 + rng.below(2)),
  }))
}
