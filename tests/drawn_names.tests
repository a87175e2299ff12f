// Prints each kind of value with names that look like numbers, sums, lists and quotes.
import subspaces { Equation, Expression, Field, Flat, Modular, Rational, Term, VariableError }

const pieces = [
  "x", "θ", "_", "0", "1", ".", "'", "-", " + ", "*", "/", " = ", ", ", " | ", "}", " ", "\n", "\"",
  "\\", "n",
]

type Piece = Int where 0 <= it < 20
type Pieces = List<Piece> where it.size <= 4
type Name = pieced(Pieces) | free(Text)

fn Name.spell(self) -> Text {
  match self {
    :pieced(drawn) => drawn.map(piece => pieces[piece]).join("")
    :free(text) => text
  }
}

type Coefficient = Int where -3 <= it <= 3

// The coefficients of up to three variables, and then a constant.
type Row = [Coefficient; 4]
type Rows = List<Row> where it.size <= 3
type Names = List<Name> where it.size <= 3

fn to_equation<F: Field>(names: [Text], row: Row) -> Equation<F> {
  terms =
    List.filled_by(names.size, i => Term { coefficient: F.from_int(row[i]), variable: names[i] })
  third = F.from_int(3).inverse() else panic("these tests aren't modulo 3")
  Equation { difference: Expression(terms, F.from_int(row[3])).scaled(third) }
}

fn expect_reads_back<F: Field>(names: [Text], row: Row) {
  equation = to_equation<F>(names, row)
  expect Expression<F>.parse("{equation.difference}") == equation.difference
  expect Equation<F>.parse("{equation}") == equation
  expect Equation<F>.parse_list("{equation}, {equation}") == [equation, equation]
}

test "a printed expression or equation parses back, whatever its names" (drawn: Names, row: Row) {
  names = drawn.map(name => name.spell())
  expect_reads_back<Rational>(names, row)
  expect_reads_back<Modular<2>>(names, row)
  expect_reads_back<Modular<7>>(names, row)
}

fn split_outside_quotes(text: Str, separator: Char) -> List<Text> {
  var parts: List<Text> = [""], is_quoted = false, is_escaped = false
  for letter in text.chars {
    if letter == '"' and not is_escaped { is_quoted = not is_quoted }
    is_escaped = letter == '\\' and not is_escaped
    if letter == separator and not is_quoted {
      parts.push("")
    } else {
      parts[parts.size - 1].push_char(letter)
    }
  }

  parts
}

fn read_set<F: Field>(text: Str) -> Flat<F> {
  halves = split_outside_quotes(text[1..text.size - 1], '|')
  listed: List<Text> = if halves[0].is_blank() { [] } else { split_outside_quotes(halves[0], ',') }
  names = listed.flat_map(name => Expression<F>.parse(name).terms.map(term => term.variable))
  Flat.solve(names, Equation<F>.parse_list(halves[1..].join("|"))).flat
}

fn expect_set_reads_back<F: Field>(names: [Text], rows: Rows) {
  set = Flat.solve(names, rows.map(row => to_equation<F>(names, row))).flat
  expect read_set<F>("{set}") == set
}

test "a set can be rebuilt from its text, so no other prints like it" (drawn: Names, rows: Rows) {
  names = drawn.map(name => name.spell())
  expect_set_reads_back<Rational>(names, rows)
  expect_set_reads_back<Modular<2>>(names, rows)
  expect_set_reads_back<Modular<7>>(names, rows)
}

// How a name should print. It asks the parser whether the name is plain.
fn written(name: Str) -> Text {
  variable = Expression<Rational>.variable(name)
  is_plain = (Expression<Rational>.parse(name) == variable) catch _ { false }
  if is_plain { name } else { "\"{name.replace(`\`, `\\`).replace(`"`, `\"`)}\"" }
}

fn expect_written_everywhere(name: Str) {
  shown = written(name)
  variable = Expression<Rational>.variable(name)
  expect "{variable}" == shown
  expect Expression<Rational>.parse(shown) == variable

  equations = [1, 0].map(value => Equation(variable, Expression.number(Rational(value))))
  expect "{Flat.solve([name], equations[..1]).flat}" == "\{{shown} | {shown} = 1}"
  expect Flat.solve([name], equations).contradiction.map(reason => "{reason}")
    == "1 * ({shown} = 1) + -1 * ({shown} = 0) gives 0 = 1"

  expect "{VariableError.unknown(name)}" == "{shown} isn't one of the variables"
  expect "{VariableError.missing(name)}" == "the point has no value for {shown}"
  expect "{VariableError.repeated(name)}" == "the map defines {shown} twice"
}

test "a name is quoted in all printed text, unless it's plain" (name: Name) {
  expect_written_everywhere(name.spell())
}

test "any two pieces make a name that prints rightly" {
  for first in pieces {
    for second in pieces { expect_written_everywhere("{first}{second}") }
  }
}

// The others are a wide space, an accent, a digit, a byte order mark, two letters and a picture.
test "a name may start or end with any ASCII character, and with others" {
  ascii = List.filled_by(128, code => Char(u8(code)))
  for letter in ascii + "\u{2003}\u{301}\u{663}\u{feff}字𝑥🙂".char_list() {
    expect_written_everywhere("{letter}x")
    expect_written_everywhere("x{letter}")
  }
}
