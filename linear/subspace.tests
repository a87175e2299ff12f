import ./combining { find_combination, find_dependent }
import ./dense { Dense, Mod3, combinations, every_vector, many_rows, sparse }

type Rows = List<Dense> where it.size <= 5

fn spanned(rows: [Dense]) -> Subspace<Mod3> { Subspace.spanned_by(4, rows.map(row => sparse(row))) }

test "the basis is in reduced row echelon form" {
  space = spanned([[0, 2, 1, 1], [1, 1, 0, 2], [1, 0, 1, 0]])
  expect space.basis() == [sparse([1, 0, 1, 0]), sparse([0, 1, 2, 2])]
  expect space.remainder(sparse([1, 1, 1, 1])) == sparse([0, 0, 1, 2])
}

test "a subspace has exactly the combinations of its vectors" (rows: Rows) {
  space = spanned(rows)
  members = combinations(rows)
  for vector in every_vector() { expect space.has(sparse(vector)) == members.has(vector) }
  expect 3.pow(space.dimension()) == members.size
}

test "the stored form depends only on the members" (rows: Rows) {
  expect spanned(combinations(rows).keys()) == spanned(rows)
  expect spanned(rows.reversed()) == spanned(rows)
}

test "a combination is found exactly when there is one" (rows: Rows) {
  matrix = rows.map(row => sparse(row))
  members = combinations(rows)
  for target in every_vector() {
    factors = find_combination(4, matrix, spanned(rows).dimension(), sparse(target))
    expect factors.map(found => found.times(matrix))
      == if members.has(target) { some(sparse(target)) } else { none }
  }
}

test "an annihilator has exactly the vectors that are orthogonal to all of the rows" (rows: Rows) {
  space = Subspace.annihilator(4, rows.map(row => sparse(row)))
  for vector in every_vector() {
    expect space.has(sparse(vector))
      == rows.all(row => [0, 1, 2, 3].sum(i => row[i] * vector[i]) % 3 == 0)
  }
}

test "a frame gives exactly the solutions that have a 1 in the last column" (rows: Rows) {
  solutions = every_vector().filter(vector => {
    vector[3] == 1 and rows.all(row => [0, 1, 2, 3].sum(i => row[i] * vector[i]) % 3 == 0)
  })

  frame = spanned(rows).frame()
  expect (frame is none) == solutions.is_empty()
  Frame { origin, directions } = frame else return
  along = Subspace.spanned_by(4, directions)
  expect 3.pow(directions.size) == solutions.size
  for each in solutions {
    expect along.has(sparse(each).plus_multiple(Mod3.from_int(-1), origin))
  }
}

test "adding vectors one at a time gives their span" (rows: Rows) {
  var space = spanned([])
  for at, row in rows {
    space.add(space.remainder(sparse(row)))
    expect space == spanned(rows[..=at])
  }
}

test "a widened subspace is the span of its vectors, with zeros in the new columns" (rows: Rows) {
  wide_rows = rows.map(row => sparse([0, row[0], row[1], 0, 0, row[2], row[3]]))
  expect spanned(rows).widened([1, 2, 5, 6], 8) == Subspace.spanned_by(8, wide_rows)
}

test "many rows at once give the answers that they do one at a time" (seed: u32) {
  width = 4 + Size(seed % 12)
  rows = many_rows(seed, width, 200)
  var space = Subspace<Mod3>.spanned_by(width, []), dependent = List<Size>()
  for at, row in rows {
    if space.has(row) { dependent.push(at) }
    space.add(space.remainder(row))
  }

  expect Subspace.spanned_by(width, rows) == space
  expect find_dependent(width, rows, space.dimension()) == dependent
  for target in [rows[199], Vector<Mod3>.unit(0)] {
    factors = find_combination(width, rows, space.dimension(), target)
    expect (factors is not none) == space.has(target)
    if factors is some(found) {
      expect found.times(rows) == target
      expect not found.entries.any(entry => dependent.has(entry.position()))
    }
  }
}
