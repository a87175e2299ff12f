import ./dense { Dense, Digit, Mod3, sparse }

type Column = Int where 0 <= it < 4

test "a sum has each column's total, in order and without zeros" (parts: List<(Column, Digit)>) {
  sum = Vector.sum(parts.map(((column, n)) => Entry { column, value: Mod3.from_int(n) }))
  var expected = List<(Int, Int)>()
  for column in 0..4 {
    total = parts.filter(part => part.0 == column).sum(part => Int(part.1)) % 3
    if total != 0 { expected.push((column, total)) }
  }

  expect sum.entries.map(entry => (Int(entry.column), entry.value.residue)) == expected
}

test "multiples are added column by column" (a: Dense, factor: Digit, b: Dense) {
  expect sparse(a).plus_multiple(Mod3.from_int(factor), sparse(b))
    == sparse(List.filled_by(4, i => a[i] + factor * b[i]))
  expect sparse(a).scaled(Mod3.from_int(factor)) == sparse(a.map(n => factor * n))
}

test "a vector is multiplied by a matrix and by its transpose" (a: Dense, rows: [Dense; 4]) {
  matrix = rows.map(row => sparse(row))
  expect sparse(a).times(matrix)
    == sparse(List.filled_by(4, j => [0, 1, 2, 3].sum(i => a[i] * rows[i][j])))
  expect sparse(a).times(transpose(matrix, 4))
    == sparse(List.filled_by(4, j => [0, 1, 2, 3].sum(i => a[i] * rows[j][i])))
}

test "entries can be moved and dropped" {
  moved = sparse([1, 2, 1]).moved([3, 2, none])
  expect moved == sparse([0, 0, 2, 1])
}

test "clearing a pivot subtracts a multiple of its row" (a: [Digit; 24], b: [Digit; 24]) {
  for pivot in 0..24 {
    tail = sparse(List.filled(pivot + 1, 0) + b[pivot + 1..].map(n => Int(n)))
    row = tail.plus_multiple(Mod3.from_int(1), Vector.unit(pivot))
    var cleared = sparse(a)
    cleared.clear(pivot, tail)
    expect cleared == sparse(a).plus_multiple(Mod3.from_int(-a[pivot]), row)
  }
}

type Wide = Int where 0 <= it < 60

test "a draft gives the entries of a vector that has had the same additions" (
  start: [Digit; 60],
  additions: List<([(Wide, Digit); 2], Digit)>,
) {
  var vector = sparse(start), draft = Draft(sparse(start))
  for (parts, factor) in additions {
    other = Vector.sum(parts.map(((column, n)) => Entry { column, value: Mod3.from_int(n) }))
    draft.add_multiple(Mod3.from_int(factor), other)
    vector = vector.plus_multiple(Mod3.from_int(factor), other)
    expect draft.scaled(Mod3.from_int(1)) == vector
    expect draft.pop_first() == vector.entries.first()
    if not vector.is_zero() { vector = Vector.sum(copy vector.entries[1..]) }
  }
}
