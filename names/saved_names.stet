// How a variable's name is written in saved totals, and read from them.
//
// Archives depend on this form, so it must never change, whatever happens to how a name prints.

part proofs/saved_names

import ./plain_names { is_plain, is_word }

// A plain name is saved as it is, and any other is quoted. The only control characters that are
// escaped are those that would end a line.
pub fn saved_name(name: Str) -> Text {
  claim result == saved_spelling(name)

  if is_plain(name) { return name }

  // The backslashes go first, or those of the other escapes would be doubled.
  escaped = name.replace(`\`, `\\`).replace(`"`, `\"`).replace("\n", `\n`).replace("\r", `\r`)
  "\"{escaped}\""
}

// Returns the name that's saved as exactly this text, if there is one.
pub fn name_saved_as(text: Str) -> Text? {
  claim if result is some(name) { text == saved_spelling(name) }
  claim every name: Text {
    if text == saved_spelling(name) { result == name }
  }

  inside = text.strip_prefix("\"")?.strip_suffix("\"")
  name: Text = if inside is some(quoted) { try without_escapes(quoted) } else { text }
  if saved_name(name) == text { name } else { none }
}

fn without_escapes(text: Str) -> Text? {
  claim every name: Text {
    if text == escaped(name) { result == name }
  } by {
    escapes_are_undone(name)
  }

  var bytes = List<u8>(), is_escaped = false
  for at, byte in text.bytes {
    invariant unescaped(text.bytes[..at]) == (bytes, is_escaped)

    if is_escaped {
      bytes.push(if byte == 'n' { '\n' } else if byte == 'r' { '\r' } else { byte })
    } else if byte != '\\' {
      bytes.push(byte)
    }

    is_escaped = byte == '\\' and not is_escaped
  }

  bytes.into_text()
}

// How a name is written in saved totals.
pub spec fn saved_spelling(name: [u8]) -> [u8] {
  claim is_one_line(result) by { escaped_is_one_line(name) }

  if is_word(name) { name } else { ['"'] + escaped(name) + ['"'] }
}

// What `saved_name` puts between the quotes.
spec fn escaped(name: [u8]) -> [u8] {
  name.replace(`\`, `\\`).replace(`"`, `\"`).replace("\n", `\n`).replace("\r", `\r`)
}

spec fn is_one_line(text: [u8]) -> Bool { not text.has('\n') and not text.has('\r') }
