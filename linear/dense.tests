// Dense vectors of plain Ints modulo 3, for tests to compare the sparse ones with.
import ../fields/modular { Modular }
import ./vector { Entry, Vector }

pub type Mod3 = Modular<3>
pub type Digit = Int where 0 <= it < 3
pub type Dense = [Digit; 4]

pub fn sparse(values: [Int]) -> Vector<Mod3> {
  Vector.sum(List.filled_by(values.size, column => Entry {
    column,
    value: Mod3.from_int(values[column]),
  }))
}

// Returns all 81 vectors.
pub fn every_vector() -> List<Dense> {
  List.filled_by(81, n => [Digit(n % 3), Digit(n / 3 % 3), Digit(n / 9 % 3), Digit(n / 27)])
}

// Lists every combination of the rows.
pub fn combinations(rows: [Dense]) -> Set<Dense> {
  zero: Dense = [0, 0, 0, 0]
  var reached = Set.of([zero])
  for row in rows {
    for start in reached.keys() {
      for factor in 1..3 {
        var sum = copy start
        for i in 0..4 { sum[i] = (start[i] + factor * row[i]) % 3 }
        reached.add(sum)
      }
    }
  }

  reached
}
