// How a variable's name is written in text, and read from it.
//
// A *plain* name starts with a letter or `_`, and may go on with digits, `.` and `'` too. Any name
// can be written between double quotes, with a backslash before each `"` and `\` in it.
part names_proofs

import scan { ParseError, Scanner }
import unicode

// Returns a plain name as it is, and any other in quotes. Whatever prints a name has to call this.
pub fn name_text(name: Str) -> Text {
  claim if is_plain(name) { result == name } else { result.bytes == quoted(name) }

  if is_plain(name) { return name }

  var out = "\""
  for letter in name.chars {
    invariant out.bytes + escaped(_rest) == ['"'] + escaped(name)

    if needs_backslash(letter) { out.push('\\') }
    out.push_char(letter)
  }

  out.push('"')
  out
}

// Says whether a plain or a quoted name can start with this character.
pub fn starts_name(letter: Char) -> Bool { letter == '"' or starts_plain(letter) }

// Reads the name that starts here, and returns it without any quotes.
pub fn read_name(edit scanner: Scanner) -> Text fails ParseError {
  claim scanner.remaining() <= old scanner.remaining()

  start = scanner.offset()
  if scanner.eat("\"") { read_quoted(edit scanner, start) } else { read_plain(edit scanner) }
}

fn read_plain(edit scanner: Scanner) -> Text {
  claim scanner.remaining() <= old scanner.remaining()
  claim result.bytes + scanner.rest.bytes == old scanner.rest.bytes
  claim if scanner.peek() is some(next) { not continues_plain(next) }

  text = scanner.rest
  while scanner.peek() is some(next) and continues_plain(next) {
    decreases scanner.remaining()

    _ = scanner.next()
  }

  text.trim_suffix(scanner.rest)
}

// Reads what follows the opening quote, which was at `start`.
fn read_quoted(edit scanner: Scanner, start: Size) -> Text {
  spec text = old scanner.rest.bytes

  claim scanner.remaining() <= old scanner.remaining()
  claim if succeeds { unescaped(text) == result.bytes } else { unescaped(text) is none }
  claim if succeeds { text == escaped(result) + ['"'] + scanner.rest.bytes }

  var name = ""
  while not scanner.eat("\"") {
    invariant text == escaped(name) + scanner.rest.bytes
    decreases scanner.remaining()

    proof escaping_is_undone(name, scanner.rest)
    at = scanner.offset()
    is_escaped = scanner.eat("\\")
    letter = scanner.next() else fail scanner.error_at(start, "this quote is never closed")
    if is_escaped and not needs_backslash(letter) {
      fail scanner.error_at(at, "a backslash can only come before a quote or another backslash")
    }

    name.push_char(letter)
  }

  proof escaping_is_undone(name, ['"'] + scanner.rest.bytes)
  name
}

fn is_plain(name: Str) -> Bool {
  claim if result { name.size > 0 and name[0] != '"' }

  name.chars.first() is some(first) and starts_plain(first) and name.chars.all(continues_plain)
}

fn starts_plain(letter: Char) -> Bool { letter == '_' or unicode.is_letter(letter) }

fn continues_plain(letter: Char) -> Bool {
  starts_plain(letter) or letter is '0'..='9' | '.' | '\''
}

fn needs_backslash(letter: Char) -> Bool { letter is '"' | '\\' }
