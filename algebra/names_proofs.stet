// Shows that a printed name reads back.
part of names

spec fn escaped(name: [u8]) -> [u8] {
  name.flat_map(byte => if byte is '"' | '\\' { ['\\', byte] } else { [byte] })
}

spec fn quoted(name: [u8]) -> [u8] { ['"'] + escaped(name) + ['"'] }

// Reads what follows an opening quote. Returns none at a wrong backslash, or if it's never closed.
spec fn unescaped(text: [u8]) -> [u8]? {
  first = try text.first()
  if first == '"' { return [] }
  if first != '\\' { return [first] + try unescaped(text[1..]) }
  second = try text.get(1)
  if second is '"' | '\\' { [second] + try unescaped(text[2..]) } else { none }
}

spec fn prefixed(start: [u8], rest: [u8]?) -> [u8]? { start + try rest }

proof fn escaping_is_undone(name: [u8], rest: [u8]) {
  claim unescaped(escaped(name) + rest) == prefixed(name, unescaped(rest))

  if name.last() is some(last) {
    spec tail = escaped([last]) + rest
    prove tail[escaped([last]).size..] == rest
    escaping_is_undone(name[..name.size - 1], tail)
  }
}

proof fn plain_name_continues(name: Str, front: Str, scanner: Scanner) {
  require is_plain(name), name.bytes == front.bytes + scanner.rest.bytes
  claim if scanner.peek() is some(next) { continues_plain(next) }

  prove if scanner.peek() is some(next) { scanner.rest.chars.remaining().first() == next }
}

// Any name is read back from its text, with nothing left over. So no two names print alike.
pub fn name_reads_back(name: Str) -> Bool {
  claim succeeds and result

  text = name_text(name)
  proof escaping_is_undone(name, ['"'])
  prove if not is_plain(name) { text.bytes[1..] == escaped(name) + ['"'] }
  var scanner = scan.new(text)
  is_name = scanner.peek() is some(first) and starts_name(first)
  found = read_name(edit scanner)
  prove if is_plain(name) { scanner.is_at_end() } by { plain_name_continues(name, found, scanner) }
  is_name and found == name and scanner.is_at_end()
}
