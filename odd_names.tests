// Names that could be mistaken for something else, and a strict reader of printed names.

table Piece       | text: Str {
  letter          | "n"
  capital         | "Z"
  underscore      | "_"
  one             | "1"
  year            | "2020"
  space           | " "
  hyphen          | "-"
  slash           | "/"
  plus            | " + "
  minus           | " - "
  times           | " * "
  equals          | " = "
  colon           | ": "
  intercept       | "(intercept)"
  dropped         | "dropped"
  quote           | `"`
  backslash       | `\`
  line_feed       | "\n"
  carriage_return | "\r"
  accented        | "ö"
}

pub type OddName = pieces(List<Piece>) | any_text(Text)

pub fn OddName.spelled(self) -> Text {
  match self {
    :pieces(pieces) => pieces.map(piece => piece.text).join("")
    :any_text(text) => text
  }
}

const initial = ascii_set_where(c => c is 'A'..='Z' | 'a'..='z' | '_')
const word = ascii_set_where(c => c is 'A'..='Z' | 'a'..='z' | '_' | '0'..='9')

// Returns the line with an x in place of each name, and those names. It's none if the line is
// broken, or has a quote or an escape that the rule doesn't call for. So each name has just one
// spelling that's accepted.
pub fn lift_names(line: Str) -> (Text, List<Text>)? {
  if line.has('\n') or line.has('\r') { return none }
  var shape = "", found = List<Text>(), at = 0
  while at < line.size {
    if line[at] == '"' or initial.has(line[at]) {
      (name, end) = try read_name(line, at)
      shape.add("x")
      found.push(name)
      at = end
    } else {
      shape.push_char(Char(line[at]))
      at += 1
    }
  }

  (shape, found)
}

// Returns the name that starts here, and where it ends.
fn read_name(line: Str, start: Size) -> (Text, Size)? {
  if line[start] != '"' {
    end = line.skip(start, word)
    return (line[start..end], end)
  }

  var name = List<u8>(), at = start + 1
  while (try line.get(at)) != '"' {
    is_escape = line[at] == '\\'
    name.push(if is_escape { try unescaped(try line.get(at + 1)) } else { line[at] })
    at += if is_escape { 2 } else { 1 }
  }

  is_plain = name.size > 0 and initial.has(name[0]) and name.all(byte => word.has(byte))
  if is_plain { none } else { (try name.into_text(), at + 1) }
}

table unescaped(byte: u8) -> u8? {
  '"'  => '"'
  '\\' => '\\'
  'n'  => '\n'
  'r'  => '\r'
  else => none
}
