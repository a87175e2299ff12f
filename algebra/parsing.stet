// Reads expressions and equations from text.
part of expression

const digits = ascii_set("0123456789")

// Reads a sum such as `2*x - y/3 + 0.25`. A term is a product of numbers and at most one variable.
// A plain name starts with a letter or `_`, and may go on with digits, `.` and `'` too. Any other
// goes between double quotes, with a backslash before each `"` and `\` in it.
pub fn Expression.parse(text: Str) -> Expression<F> fails ParseError {
  claim terminates

  var scanner = scan.new(text)
  sum = read_sum<F>(edit scanner)
  scanner.expect_end()
  sum
}

// Reads two expressions with a `=` between them.
pub fn Equation.parse(text: Str) -> Equation<F> fails ParseError {
  claim terminates

  var scanner = scan.new(text)
  equation = read_equation<F>(edit scanner)
  scanner.expect_end()
  equation
}

// Reads any number of equations, with commas between them.
pub fn Equation.parse_list(text: Str) -> List<Equation<F>> fails ParseError {
  claim terminates

  var scanner = scan.new(text), equations = List<Equation<F>>()
  while scanner.skip_to_token() is not none {
    if not equations.is_empty() { scanner.expect_token(",") }
    equations.push(read_equation<F>(edit scanner))
  }

  equations
}

fn read_equation<F: Field>(edit scanner: Scanner) -> Equation<F> {
  claim scanner.remaining() <= old scanner.remaining()
  claim if succeeds { scanner.remaining() < old scanner.remaining() }

  left = read_sum<F>(edit scanner)
  scanner.expect_token("=")
  Equation(left, read_sum<F>(edit scanner))
}

fn read_sum<F: Field>(edit scanner: Scanner) -> Expression<F> {
  claim scanner.remaining() <= old scanner.remaining()

  var terms = [read_term<F>(edit scanner)].list()
  while read_sign(edit scanner) is some(sign) {
    term = read_term<F>(edit scanner)
    terms.push(if sign < 0 { term.scaled(F.from_int(-1)) } else { term })
  }

  Expression.sum(terms)
}

fn read_term<F: Field>(edit scanner: Scanner) -> Expression<F> {
  claim scanner.remaining() <= old scanner.remaining()

  var product = read_factor<F>(edit scanner)
  while scanner.skip_to_token() is some('*' | '/') {
    decreases scanner.remaining()

    start = scanner.offset()
    is_division = scanner.eat("/")
    if not is_division { scanner.expect_token("*") }
    factor = read_factor<F>(edit scanner)
    if factor.terms.is_empty() {
      multiplier = if is_division {
        reciprocal(factor.constant, scanner, start)
      } else {
        factor.constant
      }

      product = product.scaled(multiplier)
    } else if product.terms.is_empty() and not is_division {
      product = factor.scaled(product.constant)
    } else {
      fail scanner.error_at(start, "this isn't linear")
    }
  }

  product
}

fn read_factor<F: Field>(edit scanner: Scanner) -> Expression<F> {
  claim scanner.remaining() <= old scanner.remaining()

  sign = F.from_int(read_sign(edit scanner) else 1)
  _ = scanner.skip_to_token()
  match scanner.peek() {
    some(first) if first.is_digit() => Expression.number(sign.mul(read_number<F>(edit scanner)))
    some(first) if starts_name(first) =>
      Expression([Term { coefficient: sign, variable: read_name(edit scanner) }], F.from_int(0))
    else => fail scanner.error("expected a number or a variable")
  }
}

// Reads a sign if there is one, and returns 1 for a plus or -1 for a minus.
fn read_sign(edit scanner: Scanner) -> Int? {
  claim scanner.remaining() <= old scanner.remaining()
  claim if result is not none { scanner.remaining() < old scanner.remaining() }

  if scanner.eat_token("+") { 1 } else if scanner.eat_token("-") { -1 } else { none }
}

fn read_number<F: Field>(edit scanner: Scanner) -> F {
  claim scanner.remaining() <= old scanner.remaining()

  start = scanner.offset()
  whole = scanner.eat_while(digits)
  fraction = if scanner.eat(".") { scanner.eat_while(digits).trim_end_chars("0") } else { "" }

  // Otherwise 1e5 could be taken for 1*e5, and 1/2x has two readings.
  if scanner.peek() is some(next) and starts_name(next) {
    fail scanner.error("expected * between a number and a variable")
  }

  scale = number_from<F>("1{"0".repeat(fraction.size)}")
  number_from<F>("{whole}{fraction}").mul(reciprocal(scale, scanner, start))
}

fn number_from<F: Field>(decimal: Str) -> F {
  var number = F.from_int(0)
  for chunk in decimal.bytes.chunks(18) {
    value = chunk.to_int() else panic("18 digits fit in an Int")
    number = number.mul(F.from_int(10.pow(chunk.size))).add(F.from_int(value))
  }

  number
}

fn reciprocal<F: Field>(divisor: F, scanner: Scanner, at: Size) -> F {
  divisor.inverse() else fail scanner.error_at(at, "this divides by zero")
}
