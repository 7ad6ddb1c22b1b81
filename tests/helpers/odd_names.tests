// Names that could be mistaken for something else, and a strict reader of printed names.

table Piece       | text: Str {
  letter          | "n"
  capital         | "Z"
  underscore      | "_"
  one             | "1"
  year            | "2020"
  space           | " "
  hyphen          | "-"
  slash           | "/"
  plus            | " + "
  minus           | " - "
  times           | " * "
  equals          | " = "
  colon           | ": "
  intercept       | "(intercept)"
  dropped         | "dropped"
  quote           | `"`
  backslash       | `\`
  line_feed       | "\n"
  carriage_return | "\r"
  accented        | "ö"
  null            | "\u{0}"
  backspace       | "\u{8}"
  tab             | "\t"
  erase_line      | "\u{1b}[2K"
  delete          | "\u{7f}"
  next_line       | "\u{85}"
  no_break_space  | "\u{a0}"
  line_separator  | "\u{2028}"
  tab_code        | "x09"
}

pub type OddName = pieces(List<Piece>) | any_text(Text)

pub fn OddName.spelled(self) -> Text {
  match self {
    :pieces(pieces) => pieces.map(piece => piece.text).join("")
    :any_text(text) => text
  }
}

const initial = ascii_set_where(c => c is 'A'..='Z' | 'a'..='z' | '_')
const word = ascii_set_where(c => c is 'A'..='Z' | 'a'..='z' | '_' | '0'..='9')

// A control character is escaped in a printed name. In a saved one, that's only if it ends a line.
pub type Use = printed | saved

// Returns the line with an x in place of each name, and those names. It's none if the line is
// broken, lacks an escape that the rule calls for, or has a quote or an escape that it doesn't. So
// each name has just one spelling that's accepted.
pub fn lift_names(line: Str, use: Use = :printed) -> (Text, List<Text>)? {
  if line.has('\n') or line.has('\r') { return none }
  if use is :printed and line.char_list().any(c => is_control(Int(c))) { return none }
  var shape = "", found = List<Text>(), at = 0
  while at < line.size {
    if line[at] == '"' or initial.has(line[at]) {
      (name, end) = try read_name(line, at, use)
      shape.add("x")
      found.push(name)
      at = end
    } else {
      shape.push_char(Char(line[at]))
      at += 1
    }
  }

  (shape, found)
}

fn is_control(code: Int) -> Bool { code < 32 or 127 <= code < 160 }

// Returns the name that starts here, and where it ends.
fn read_name(line: Str, start: Size, use: Use) -> (Text, Size)? {
  if line[start] != '"' {
    end = line.skip(start, word)
    return (line[start..end], end)
  }

  var name = List<u8>(), at = start + 1
  while (try line.get(at)) != '"' {
    if use is :printed and line.bytes[at..].starts_with(`\x`) {
      name.extend(try control_coded(try line.slice(at + 2, at + 4)))
      at += 4
      continue
    }

    is_escape = line[at] == '\\'
    name.push(if is_escape { try unescaped(try line.get(at + 1)) } else { line[at] })
    at += if is_escape { 2 } else { 1 }
  }

  is_plain = name.size > 0 and initial.has(name[0]) and name.all(byte => word.has(byte))
  if is_plain { none } else { (try name.into_text(), at + 1) }
}

// The character that two hex digits stand for, if it's one that prints that way.
fn control_coded(digits: Str) -> Text? {
  code = Int(try digits.parse_digits(16))
  is_called_for = is_control(code) and code != 10 and code != 13
  if is_called_for and digits == digits.lower_ascii() { "{Char(u8(code))}" } else { none }
}

table unescaped(byte: u8) -> u8? {
  '"'  => '"'
  '\\' => '\\'
  'n'  => '\n'
  'r'  => '\r'
  else => none
}
