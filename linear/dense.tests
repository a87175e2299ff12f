// Dense vectors of plain Ints modulo 3, for tests to compare the sparse ones with.
import ../fields/modular { Modular }
import ./vector { Entry, Vector }

pub type Mod3 = Modular<3>
pub type Digit = Int where 0 <= it < 3
pub type Dense = [Digit; 4]

pub fn sparse(values: [Int]) -> Vector<Mod3> {
  Vector.sum(List.filled_by(values.size, column => Entry {
    column,
    value: Mod3.from_int(values[column]),
  }))
}
