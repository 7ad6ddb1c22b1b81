// Why a printed name reads back as itself, wherever it is in a line, and so does a saved one.

part of names

pub proof fn no_two_names_print_alike(a: Str, b: Str) {
  claim (printed_name(a) == printed_name(b)) == (a == b)
}

proof fn word_reads_back(word: [u8]) {
  require is_word(word)
  claim reading_of(word) == Reading { place: :in_word, names: [word] }

  if word.size > 1 { word_reads_back(word[..word.size - 1]) }
}

// The text opens a quote, and what follows that reads as this much of a name.
spec fn is_quoting(text: [u8], name: [u8]) -> Bool {
  reading_of(text) == Reading { place: :in_quotes, names: [name] }
}

// Between quotes, the piece is these bytes themselves or an escape for them.
spec fn stands_for(piece: [u8], bytes: [u8]) -> Bool {
  match piece {
    ['\\', 'x', high, low] => bytes == character(16 * hex_value(high) + hex_value(low))
    ['\\', 'n'] => bytes == ['\n']
    ['\\', 'r'] => bytes == ['\r']
    ['\\', '"'] => bytes == ['"']
    ['\\', '\\'] => bytes == ['\\']
    else => piece == bytes and not piece.has('"') and not piece.has('\\')
  }
}

proof fn piece_reads_back(text: [u8], name: [u8], piece: [u8], bytes: [u8]) {
  require is_quoting(text, name), stands_for(piece, bytes)
  claim is_quoting(text + piece, name + bytes)

  if piece.first() != '\\' {
    bytes_read_back(text, name, piece)
  } else {
    prove reading_of(text + piece[..1]) == Reading { place: :after_backslash, names: [name] }
  }
}

proof fn bytes_read_back(text: [u8], name: [u8], bytes: [u8]) {
  require is_quoting(text, name), not bytes.has('"'), not bytes.has('\\')
  claim is_quoting(text + bytes, name + bytes)

  if bytes.size > 0 { bytes_read_back(text, name, bytes[..bytes.size - 1]) }
}

proof fn escaped_is_one_line(name: [u8]) {
  claim is_one_line(escaped(name))

  if name.last() is some(last) {
    start = name[..name.size - 1]
    escaped_is_one_line(start)
    escaping_splits(start, [last])
    byte_escapes(last)
  }
}

// What `saved_name` puts between the quotes.
spec fn escaped(name: [u8]) -> [u8] {
  name.replace(`\`, `\\`).replace(`"`, `\"`).replace("\n", `\n`).replace("\r", `\r`)
}

// The bytes that a text stands for between quotes, and whether it ends in the middle of an escape.
spec fn unescaped(text: [u8]) -> (List<u8>, Bool) {
  byte = text.last() else return ([], false)
  (bytes, is_escaped) = unescaped(text[..text.size - 1])
  match byte {
    'n' if is_escaped => (bytes + ['\n'], false)
    'r' if is_escaped => (bytes + ['\r'], false)
    '\\' if not is_escaped => (bytes, true)
    else => (bytes + [byte], false)
  }
}

proof fn escapes_are_undone(name: [u8]) {
  claim unescaped(escaped(name)) == (name, false)

  if name.last() is some(last) {
    start = name[..name.size - 1]
    escapes_are_undone(start)
    escaping_splits(start, [last])
    byte_escapes(last)
  }
}

proof fn byte_escapes(byte: u8) {
  claim escaped([byte]) == match byte {
    '\n' => ['\\', 'n']
    '\r' => ['\\', 'r']
    '"' | '\\' => ['\\', byte]
    else => [byte]
  }
}

proof fn escaping_splits(a: [u8], b: [u8]) {
  claim escaped(a + b) == escaped(a) + escaped(b)

  // Each of the four replacements splits in turn.
  replacing_splits(a, b, '\\', `\\`)
  (a1, b1) = (a.replace(`\`, `\\`), b.replace(`\`, `\\`))
  replacing_splits(a1, b1, '"', `\"`)
  (a2, b2) = (a1.replace(`"`, `\"`), b1.replace(`"`, `\"`))
  replacing_splits(a2, b2, '\n', `\n`)
  replacing_splits(a2.replace("\n", `\n`), b2.replace("\n", `\n`), '\r', `\r`)
}

proof fn replacing_splits(a: [u8], b: [u8], byte: u8, by: [u8]) {
  claim (a + b).replace([byte], by) == a.replace([byte], by) + b.replace([byte], by)

  // All three replacements go a byte at a time, so they split wherever the text does.
  replacing_maps(a, byte, by)
  replacing_maps(b, byte, by)
  replacing_maps(a + b, byte, by)
}

proof fn replacing_maps(text: [u8], byte: u8, by: [u8]) {
  decreases text.size
  claim text.replace([byte], by) == mapped(text, byte, by)

  if text.find_bytes([byte]) is some(at) {
    replacing_maps(text[at + 1..], byte, by)
    prove mapped(text, byte, by)
      == mapped(text[..at], byte, by) + by + mapped(text[at + 1..], byte, by)
  }
}

spec fn mapped(text: [u8], byte: u8, by: [u8]) -> [u8] {
  claim text.has(byte) or result == text

  text.flat_map(each => if each == byte { by } else { [each] })
}

// A part keeps its names when it's added to a line after some digits and operators.
pub proof fn part_follows(line: [u8], signs: [u8], part: [u8]) {
  spec first = reading_of(line)
  spec last = reading_of(part)

  require first.place is :outside or (first.place is :in_word and signs.first() == ' ')
  require every byte in signs { byte != '"' and not starts_word(byte) }

  claim reading_of(line + signs + part) == Reading { ..last, names: first.names + last.names }

  signs_have_no_names(signs)
  readings_join(line, signs)
  readings_join(line + signs, part)
}

proof fn signs_have_no_names(signs: [u8]) {
  require every byte in signs { byte != '"' and not starts_word(byte) }
  claim reading_of(signs) == Reading { place: :outside, names: [] }

  if signs.size > 0 { signs_have_no_names(signs[..signs.size - 1]) }
}

// Two texts are read just as they are by themselves, unless a name runs from one into the other.
proof fn readings_join(a: [u8], b: [u8]) {
  spec first = reading_of(a)
  spec second = reading_of(b)

  require first.place is :outside or (first.place is :in_word and (b.size == 0 or b[0] == ' '))

  claim reading_of(a + b).names == first.names + second.names
  claim reading_of(a + b).place == if b.size == 0 { first.place } else { second.place }

  if b.size > 0 {
    readings_join(a, b[..b.size - 1])
    prove (a + b)[..(a + b).size - 1] == a + b[..b.size - 1]
  }
}
