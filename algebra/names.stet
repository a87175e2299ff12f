// How a variable's name is written in text, and read from it.
//
// A *plain* name starts with a letter or `_`, and may go on with digits, `.` and `'` too. Any name
// can be written between double quotes, with a backslash before each `"` and `\` in it.
import scan { ParseError, Scanner }
import unicode

// Returns a plain name as it is, and any other in quotes. Whatever prints a name has to call this.
pub fn name_text(name: Str) -> Text {
  if is_plain(name) { return name }

  var out = "\""
  for letter in name.chars {
    if needs_backslash(letter) { out.push('\\') }
    out.push_char(letter)
  }

  out.push('"')
  out
}

// Says whether a plain or a quoted name can start with this character.
pub fn starts_name(letter: Char) -> Bool { letter == '"' or starts_plain(letter) }

// Reads the name that starts here, and returns it without any quotes.
pub fn read_name(edit scanner: Scanner) -> Text fails ParseError {
  claim scanner.remaining() <= old scanner.remaining()

  start = scanner.offset()
  if not scanner.eat("\"") { return scanner.eat_chars_while(continues_plain) }

  var name = ""
  while not scanner.eat("\"") {
    at = scanner.offset()
    is_escaped = scanner.eat("\\")
    letter = scanner.next() else fail scanner.error_at(start, "this quote is never closed")
    if is_escaped and not needs_backslash(letter) {
      fail scanner.error_at(at, "a backslash can only come before a quote or another backslash")
    }

    name.push_char(letter)
  }

  name
}

fn is_plain(name: Str) -> Bool {
  name.chars.first() is some(first) and starts_plain(first) and name.chars.all(continues_plain)
}

fn starts_plain(letter: Char) -> Bool { letter == '_' or unicode.is_letter(letter) }

fn continues_plain(letter: Char) -> Bool {
  starts_plain(letter) or letter is '0'..='9' | '.' | '\''
}

fn needs_backslash(letter: Char) -> Bool { letter is '"' | '\\' }
