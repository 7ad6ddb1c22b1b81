// Why a saved name takes one line, and reads back as itself.

part of saved_names

proof fn escaped_is_one_line(name: [u8]) {
  claim is_one_line(escaped(name))

  if name.last() is some(last) {
    start = name[..name.size - 1]
    escaped_is_one_line(start)
    escaping_splits(start, [last])
    byte_escapes(last)
  }
}

// The bytes that a text stands for between quotes, and whether it ends in the middle of an escape.
spec fn unescaped(text: [u8]) -> (List<u8>, Bool) {
  byte = text.last() else return ([], false)
  (bytes, is_escaped) = unescaped(text[..text.size - 1])
  match byte {
    'n' if is_escaped => (bytes + ['\n'], false)
    'r' if is_escaped => (bytes + ['\r'], false)
    '\\' if not is_escaped => (bytes, true)
    else => (bytes + [byte], false)
  }
}

proof fn escapes_are_undone(name: [u8]) {
  claim unescaped(escaped(name)) == (name, false)

  if name.last() is some(last) {
    start = name[..name.size - 1]
    escapes_are_undone(start)
    escaping_splits(start, [last])
    byte_escapes(last)
  }
}

proof fn byte_escapes(byte: u8) {
  claim escaped([byte]) == match byte {
    '\n' => ['\\', 'n']
    '\r' => ['\\', 'r']
    '"' | '\\' => ['\\', byte]
    else => [byte]
  }
}

proof fn escaping_splits(a: [u8], b: [u8]) {
  claim escaped(a + b) == escaped(a) + escaped(b)

  // Each of the four replacements splits in turn.
  replacing_splits(a, b, '\\', `\\`)
  (a1, b1) = (a.replace(`\`, `\\`), b.replace(`\`, `\\`))
  replacing_splits(a1, b1, '"', `\"`)
  (a2, b2) = (a1.replace(`"`, `\"`), b1.replace(`"`, `\"`))
  replacing_splits(a2, b2, '\n', `\n`)
  replacing_splits(a2.replace("\n", `\n`), b2.replace("\n", `\n`), '\r', `\r`)
}

proof fn replacing_splits(a: [u8], b: [u8], byte: u8, by: [u8]) {
  claim (a + b).replace([byte], by) == a.replace([byte], by) + b.replace([byte], by)

  // All three replacements go a byte at a time, so they split wherever the text does.
  replacing_maps(a, byte, by)
  replacing_maps(b, byte, by)
  replacing_maps(a + b, byte, by)
}

proof fn replacing_maps(text: [u8], byte: u8, by: [u8]) {
  decreases text.size
  claim text.replace([byte], by) == mapped(text, byte, by)

  if text.find_bytes([byte]) is some(at) {
    replacing_maps(text[at + 1..], byte, by)
    prove mapped(text, byte, by)
      == mapped(text[..at], byte, by) + by + mapped(text[at + 1..], byte, by)
  }
}

spec fn mapped(text: [u8], byte: u8, by: [u8]) -> [u8] {
  claim text.has(byte) or result == text

  text.flat_map(each => if each == byte { by } else { [each] })
}
