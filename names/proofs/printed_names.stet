// Why a printed name reads back as itself, wherever it is in a line.

part of printed_names

pub proof fn no_two_names_print_alike(a: Str, b: Str) {
  claim (printed_name(a) == printed_name(b)) == (a == b)
}

proof fn word_reads_back(word: [u8]) {
  require is_word(word)
  claim reading_of(word) == Reading { place: :in_word, names: [word] }

  if word.size > 1 { word_reads_back(word[..word.size - 1]) }
}

// The text opens a quote, and what follows that reads as this much of a name.
spec fn is_quoting(text: [u8], name: [u8]) -> Bool {
  reading_of(text) == Reading { place: :in_quotes, names: [name] }
}

// Between quotes, the piece is these bytes themselves or an escape for them.
spec fn stands_for(piece: [u8], bytes: [u8]) -> Bool {
  match piece {
    ['\\', 'x', high, low] => bytes == character(16 * hex_value(high) + hex_value(low))
    ['\\', 'n'] => bytes == ['\n']
    ['\\', 'r'] => bytes == ['\r']
    ['\\', '"'] => bytes == ['"']
    ['\\', '\\'] => bytes == ['\\']
    else => piece == bytes and not piece.has('"') and not piece.has('\\')
  }
}

proof fn piece_reads_back(text: [u8], name: [u8], piece: [u8], bytes: [u8]) {
  require is_quoting(text, name), stands_for(piece, bytes)
  claim is_quoting(text + piece, name + bytes)

  if piece.first() != '\\' {
    bytes_read_back(text, name, piece)
  } else {
    prove reading_of(text + piece[..1]) == Reading { place: :after_backslash, names: [name] }
  }
}

proof fn bytes_read_back(text: [u8], name: [u8], bytes: [u8]) {
  require is_quoting(text, name), not bytes.has('"'), not bytes.has('\\')
  claim is_quoting(text + bytes, name + bytes)

  if bytes.size > 0 { bytes_read_back(text, name, bytes[..bytes.size - 1]) }
}

// A part keeps its names when it's added to a line after some digits and operators.
pub proof fn part_follows(line: [u8], signs: [u8], part: [u8]) {
  spec first = reading_of(line)
  spec last = reading_of(part)

  require first.place is :outside or (first.place is :in_word and signs.first() == ' ')
  require every byte in signs { byte != '"' and not starts_word(byte) }

  claim reading_of(line + signs + part) == Reading { ..last, names: first.names + last.names }

  signs_have_no_names(signs)
  readings_join(line, signs)
  readings_join(line + signs, part)
}

proof fn signs_have_no_names(signs: [u8]) {
  require every byte in signs { byte != '"' and not starts_word(byte) }
  claim reading_of(signs) == Reading { place: :outside, names: [] }

  if signs.size > 0 { signs_have_no_names(signs[..signs.size - 1]) }
}

// Two texts are read just as they are by themselves, unless a name runs from one into the other.
proof fn readings_join(a: [u8], b: [u8]) {
  spec first = reading_of(a)
  spec second = reading_of(b)

  require first.place is :outside or (first.place is :in_word and (b.size == 0 or b[0] == ' '))

  claim reading_of(a + b).names == first.names + second.names
  claim reading_of(a + b).place == if b.size == 0 { first.place } else { second.place }

  if b.size > 0 {
    readings_join(a, b[..b.size - 1])
    prove (a + b)[..(a + b).size - 1] == a + b[..b.size - 1]
  }
}
