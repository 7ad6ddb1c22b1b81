// Why a printed name reads back as itself, wherever it is in a line.

part of names

proof fn word_reads_back(word: [u8]) {
  require is_word(word)
  claim reading_of(word) == Reading { place: :in_word, names: [word] }

  if word.size > 1 { word_reads_back(word[..word.size - 1]) }
}

proof fn quoted_reads_back(name: [u8]) {
  claim reading_of(['"'] + escaped(name)) == Reading { place: :in_quotes, names: [name] }
  claim is_one_line(escaped(name)) and escaped(name).size >= name.size

  if name.last() is some(last) {
    start = name[..name.size - 1]
    quoted_reads_back(start)
    escaping_splits(start, [last])
    prove start + [last] == name
    byte_escapes(last)
    prove ['"'] + escaped(name) == ['"'] + escaped(start) + escaped([last])
  }
}

// What `printed_name` puts between the quotes.
spec fn escaped(name: [u8]) -> [u8] {
  name.replace(`\`, `\\`).replace(`"`, `\"`).replace("\n", `\n`).replace("\r", `\r`)
}

// The bytes that a text stands for between quotes, and whether it ends in the middle of an escape.
spec fn unescaped(text: [u8]) -> (List<u8>, Bool) {
  byte = text.last() else return ([], false)
  (bytes, is_escaped) = unescaped(text[..text.size - 1])
  match byte {
    'n' if is_escaped => (bytes + ['\n'], false)
    'r' if is_escaped => (bytes + ['\r'], false)
    '\\' if not is_escaped => (bytes, true)
    else => (bytes + [byte], false)
  }
}

proof fn escapes_are_undone(name: [u8]) {
  claim unescaped(escaped(name)) == (name, false)

  if name.last() is some(last) {
    start = name[..name.size - 1]
    escapes_are_undone(start)
    escaping_splits(start, [last])
    byte_escapes(last)
  }
}

proof fn byte_escapes(byte: u8) {
  claim escaped([byte]) == match byte {
    '\n' => ['\\', 'n']
    '\r' => ['\\', 'r']
    '"' | '\\' => ['\\', byte]
    else => [byte]
  }
}

proof fn escaping_splits(a: [u8], b: [u8]) {
  claim escaped(a + b) == escaped(a) + escaped(b)

  // Each of the four replacements splits in turn.
  replacing_splits(a, b, '\\', `\\`)
  (a1, b1) = (a.replace(`\`, `\\`), b.replace(`\`, `\\`))
  replacing_splits(a1, b1, '"', `\"`)
  (a2, b2) = (a1.replace(`"`, `\"`), b1.replace(`"`, `\"`))
  replacing_splits(a2, b2, '\n', `\n`)
  replacing_splits(a2.replace("\n", `\n`), b2.replace("\n", `\n`), '\r', `\r`)
}

proof fn replacing_splits(a: [u8], b: [u8], byte: u8, by: [u8]) {
  claim (a + b).replace([byte], by) == a.replace([byte], by) + b.replace([byte], by)

  // All three replacements go a byte at a time, so they split wherever the text does.
  replacing_maps(a, byte, by)
  replacing_maps(b, byte, by)
  replacing_maps(a + b, byte, by)
}

proof fn replacing_maps(text: [u8], byte: u8, by: [u8]) {
  decreases text.size
  claim text.replace([byte], by) == mapped(text, byte, by)

  if text.find_bytes([byte]) is some(at) {
    replacing_maps(text[at + 1..], byte, by)
    prove mapped(text, byte, by)
      == mapped(text[..at], byte, by) + by + mapped(text[at + 1..], byte, by)
  }
}

spec fn mapped(text: [u8], byte: u8, by: [u8]) -> [u8] {
  claim text.has(byte) or result == text

  text.flat_map(each => if each == byte { by } else { [each] })
}

// A part keeps its names when it's added to a line after some digits and operators.
pub proof fn part_follows(line: [u8], signs: [u8], part: [u8]) {
  spec first = reading_of(line)
  spec last = reading_of(part)

  require first.place is :outside or (first.place is :in_word and signs.first() == ' ')
  require every byte in signs { byte != '"' and not starts_word(byte) }

  claim reading_of(line + signs + part) == Reading { ..last, names: first.names + last.names }

  signs_have_no_names(signs)
  readings_join(line, signs)
  readings_join(line + signs, part)
}

proof fn signs_have_no_names(signs: [u8]) {
  require every byte in signs { byte != '"' and not starts_word(byte) }
  claim reading_of(signs) == Reading { place: :outside, names: [] }

  if signs.size > 0 { signs_have_no_names(signs[..signs.size - 1]) }
}

// Two texts are read just as they are by themselves, unless a name runs from one into the other.
proof fn readings_join(a: [u8], b: [u8]) {
  spec first = reading_of(a)
  spec second = reading_of(b)

  require first.place is :outside or (first.place is :in_word and (b.size == 0 or b[0] == ' '))

  claim reading_of(a + b).names == first.names + second.names
  claim reading_of(a + b).place == if b.size == 0 { first.place } else { second.place }

  if b.size > 0 {
    readings_join(a, b[..b.size - 1])
    prove (a + b)[..(a + b).size - 1] == a + b[..b.size - 1]
  }
}
