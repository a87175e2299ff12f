// What's printed has to mean what's stored. These tests read it as a person would, with products
// before sums, over a field whose numbers print as sums themselves.
import scan { ParseError, Scanner }
import subspaces { Coordinates, Equation, Expression, Field, Flat, Rational, Term }
import ./fields { Surd }
import ./helpers { xy }

// Returns the text's value at a point. An equation is worth its left side less its right.
fn worth(text: Str, point: Coordinates<Surd>) -> Surd {
  var scanner = scan.new(text)
  value = read_equation(edit scanner, point)
  scanner.expect_end()
  value
}

fn read_equation(edit scanner: Scanner, point: Coordinates<Surd>) -> Surd fails ParseError {
  left = read_sum(edit scanner, point)
  if scanner.eat_token("=") { left.sub(read_sum(edit scanner, point)) } else { left }
}

fn read_sum(edit scanner: Scanner, point: Coordinates<Surd>) -> Surd fails ParseError {
  var total = Surd.from_int(0)
  loop {
    var product = read_factor(edit scanner, point)
    while scanner.eat_token("*") { product = product.mul(read_factor(edit scanner, point)) }
    total = total.add(product)
    if not scanner.eat_token("+") and scanner.skip_to_token() != '-' { return total }
  }
}

fn read_factor(edit scanner: Scanner, point: Coordinates<Surd>) -> Surd fails ParseError {
  if scanner.eat_token("-") { return read_factor(edit scanner, point).neg() }
  if scanner.eat_token("(") {
    inner = read_equation(edit scanner, point)
    scanner.expect_token(")")
    return inner
  }

  for name, value in point {
    if scanner.eat_token(name) { return value }
  }

  size = Expression<Rational>.parse(scanner.eat_while(ascii_set("0123456789/"))).constant
  zero = Rational(0)
  if scanner.eat("√2") {
    Surd { whole: zero, roots: size }
  } else {
    Surd { whole: size, roots: zero }
  }
}

type Half = Int where -3 <= it <= 3
type Number = [Half; 2]

// The coefficients of x and y, and then a constant.
type Row = [Number; 3]

fn to_surd(number: Number) -> Surd {
  Surd { whole: Rational(number[0], 2), roots: Rational(number[1], 2) }
}

fn to_expression(row: Row) -> Expression<Surd> {
  terms = [0, 1].map(i => Term { coefficient: to_surd(row[i]), variable: xy[i] })
  Expression(terms, to_surd(row[2]))
}

fn to_point(place: [Number; 2]) -> Coordinates<Surd> {
  Map.of([0, 1], i => (xy[i], to_surd(place[i])))
}

test "a printed expression or equation has the value that it stores" (
  row: Row,
  place: [Number; 2],
) {
  point = to_point(place)
  value = to_surd(row[0]).mul(point["x"]).add(to_surd(row[1]).mul(point["y"])).add(to_surd(row[2]))
  expect worth("{to_expression(row)}", point) == value
  expect worth("{Equation { difference: to_expression(row) }}", point) == value
}

test "a printed contradiction adds up to 0 = 1" (rows: [Row; 3], place: [Number; 2]) {
  equations = rows.map(row => Equation { difference: to_expression(row) })
  reason = Flat.solve(xy, equations).contradiction else return
  printed = "{reason}"
  (sum, total) = printed.cut_text(" gives ")
  expect total == "0 = 1"
  expect worth(sum, to_point(place)) == Surd.from_int(-1)
}
