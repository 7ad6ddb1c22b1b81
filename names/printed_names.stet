// How a variable's name is printed in a relation, a report or a refusal.
//
// No archive depends on this form, so it may change. The one that can't is in saved_names.stet.

import codec

part proofs/printed_names

import ./plain_names { continues_word, is_plain, is_word, starts_word }

// A plain name prints as it is. Any other is quoted, so that it can't pass for a number, for part
// of a sum or for another line. It has no control character left for a terminal to act on.
pub fn printed_name(name: Str) -> Text {
  claim has_no_controls(result) and has_printed_names(result, [name.bytes])
  claim (result == name) == is_word(name)

  if is_plain(name) {
    proof word_reads_back(name)
    return name
  }

  var text = "\""
  spec var done = List<u8>()
  for c in name.chars {
    invariant done + _rest.bytes == name.bytes and is_quoting(text, done)
    invariant has_no_controls(text) and text.size > done.size

    spec before = text
    add_printed(edit text, c)
    proof piece_reads_back(before, done, text.bytes[before.size..], "{c}")
    spec done = done + "{c}".bytes
  }

  text.push('"')
  text
}

inline fn add_printed(edit text: Text, c: Char) {
  claim text.bytes.starts_with(old text)
  claim has_no_controls(text.bytes[old text.size..])
  claim stands_for(text.bytes[old text.size..], "{c}")

  match c {
    '"' => text.add(`\"`)
    '\\' => text.add(`\\`)
    '\n' => text.add(`\n`)
    '\r' => text.add(`\r`)
    '\u{0}'..='\u{1f}' | '\u{7f}'..='\u{9f}' => text.add("\\x{codec.hex([u8(Int(c))])}")
    else => text.push_char(c)
  }
}

// The text has nothing from U+0000 to U+001F, or from U+007F to U+009F. So it's also one line.
pub spec fn has_no_controls(text: [u8]) -> Bool {
  every at, byte in text {
    // In UTF-8, the characters from U+0080 to U+00BF are 0xc2 and then their code.
    byte >= 0x20
      and byte != 0x7f
      and (byte != 0xc2 or (at + 1 < text.size and text[at + 1] >= 0xa0))
  }
}

// Whether someone who reads the text from left to right finds just these names, in this order.
pub spec fn has_printed_names(text: [u8], names: [List<u8>]) -> Bool {
  end = reading_of(text)
  (end.place is :outside | :in_word) and end.names == names
}

// An escape such as \x1b has two hex digits, and `after_digit` holds the first one's value.
spec type Place = outside | in_word | in_quotes | after_backslash | after_x | after_digit(Int)

// Unless the place is `outside`, the last name is still being read.
spec data Reading { place: Place, names: List<List<u8>> }

spec fn reading_of(text: [u8]) -> Reading {
  claim result.place is :outside or result.names.size > 0

  byte = text.last() else return Reading { place: :outside, names: [] }
  before = reading_of(text[..text.size - 1])
  match before.place {
    :in_quotes if byte == '"' => Reading { ..before, place: :outside }
    :in_quotes if byte == '\\' => Reading { ..before, place: :after_backslash }
    :in_quotes => before.extended(:in_quotes, [byte])
    :after_backslash if byte == 'n' => before.extended(:in_quotes, ['\n'])
    :after_backslash if byte == 'r' => before.extended(:in_quotes, ['\r'])
    :after_backslash if byte == 'x' => Reading { ..before, place: :after_x }
    :after_backslash => before.extended(:in_quotes, [byte])
    :after_x => Reading { ..before, place: :after_digit(hex_value(byte)) }
    :after_digit(high) => before.extended(:in_quotes, character(16 * high + hex_value(byte)))
    :in_word if continues_word(byte) => before.extended(:in_word, [byte])
    else => if byte == '"' {
      Reading { place: :in_quotes, names: before.names + [[]] }
    } else if starts_word(byte) {
      Reading { place: :in_word, names: before.names + [[byte]] }
    } else {
      Reading { ..before, place: :outside }
    }
  }
}

spec fn Reading.extended(self, place: Place, bytes: [u8]) -> Reading {
  name = @names.last() else return self
  Reading { place, names: @names[..@names.size - 1] + [name + bytes] }
}

spec fn hex_value(digit: u8) -> Int {
  if digit <= '9' { Int(digit) - '0' } else { Int(digit) - 'a' + 10 }
}

// The UTF-8 of a code point below 256.
spec fn character(code: Int) -> [u8] {
  if code < 0x80 { [u8.wrap(code)] } else { [u8.wrap(0xc0 + code / 64), u8.wrap(0x80 + code % 64)] }
}
