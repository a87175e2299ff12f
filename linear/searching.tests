import random
import ./combining { find_combination }
import ./dense { Mod3, drawn, many_rows, sparse }
import ./vector { transpose }

fn searched(
  width: Size,
  rows: [Vector<Mod3>],
  target: Vector<Mod3>,
  budget: Size,
) -> Vector<Mod3>? {
  columns = transpose(rows, width)
  search_combination(
    target,
    budget,
    at => rows[at],
    at => columns[at],
    at => columns[at].entries.size,
  )
}

test "a search gives the answer that elimination does, unless its budget runs out" (
  seed: u32,
  budget: u8,
) {
  var rng = random.new(seed)
  width = 1 + rng.below(30)
  count = rng.below(50)
  rows = each(many_rows(seed, width, count), List.filled_by(count, _ => drawn(width, 3, edit rng)))
  for target in rows + [drawn(width, 2, edit rng)] {
    answer = find_combination(width, rows, rows.size, target)
    expect searched(width, rows, target, 1_000_000) == answer
    if searched(width, rows, target, budget) is some(found) { expect found == answer }
  }
}

test "a search reads only the rows near its answer" {
  chain = List.filled_by(300, at => sparse(List.filled(at, 0) + [1, 2]))
  factors = sparse(List.filled(150, 0) + [1, 1, 1])
  expect searched(301, chain, factors.times(chain), 50) == factors
}
