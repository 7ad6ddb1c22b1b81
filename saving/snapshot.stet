// Totals as a text, in the form that README.md gives. Archives depend on that form, so it must
// never change.

import big { Integer }
import codec
import sha256

part snapshot_model, proofs/snapshot

import ../adding/products { pair_count }
import ../common/layout { Layout, Variable, check_distinct }
import ../common/model { Opening, Pair, triangle }
import ../common/problem { Problem }
import ../names/saved_names { name_saved_as, saved_name, saved_spelling }

const heading = "exactfit totals 1"
const digest_line_size = "sha256 ".size + 64 + 1

// A weight and two values have 63 bits each, so no change moves a total by as much as 2^189.
const change_bits = 189

// A minus sign and the 76 digits of 2^(63 + 189). A longer number is over the limit on changes.
const longest_numeral = 77

// All that a saved text says. The totals are in the order of `pair_index`, which is also the order
// that they're written in.
pub data Snapshot { layout: Layout, rows: Int, totals: List<Integer> }
  where totals.size == pair_count(layout.variables.size + 1)

pub fn Snapshot.text(self) -> Text {
  claim result == @content().text()

  var lines: List<Text> = [
    heading,
    "rows {@rows}",
    "weight places {@layout.weight_places} total {@totals[0].decimal()}",
  ]

  for index, variable in @layout.variables {
    invariant lines == @content().lines()[..index + 3]

    totals = @totals[pair_count(index + 1)..pair_count(index + 2)]
    prove @content().entry(index) == Entry { variable, totals: totals.map(total => total.value()) }
    lines.push(variable_line(variable, totals))
  }

  body = "{lines.join("\n")}\n"
  body + digest_line(body)
}

fn variable_line(variable: Variable, totals: [Integer]) -> Text {
  claim result == Entry { variable, totals: totals.map(total => total.value()) }.spelling()

  numerals = totals.map(total => total.decimal()).join(" ")
  "variable {saved_name(variable.name)} places {variable.places} totals {numerals}"
}

fn digest_line(body: Str) -> Text {
  claim result == digest_spelling(body)

  "sha256 {codec.hex(sha256.sha256(body))}\n"
}

// The fewest changes that could have moved the count and the totals this far from 0, or none if
// that's 2^63 or more.
pub fn Snapshot.changes(self) -> Int? {
  claim (result is not none) == @content().is_within((1 << 63) - 1)
  claim if result is some(fewest) {
    @content().is_within(fewest) and not @content().is_within(fewest - 1)
  }

  per_change = Integer.from_int(1).shl(change_bits)
  var fewest = try Integer.from_int(@rows).abs().to_int()
  prove per_change.value() == 1 << 189
  for index, total in @totals {
    spec so_far = Content { ..@content(), totals: @content().totals[..index] }

    invariant so_far.is_within(fewest) and not so_far.is_within(fewest - 1)

    needed = total.abs().div_rounded(per_change, :up) else panic("the divisor isn't zero")
    fewest = max(fewest, try needed.to_int())
  }

  fewest
}

// Reads a text that's just as `text` would write it.
pub fn Snapshot.read(text: Str) -> Snapshot fails Problem {
  claim if succeeds {
    text == result.content().text()
      and result.content().is_whole()
      and result.layout.has_distinct_names()
  }

  claim every content: Content {
    if content.is_loadable() and text == content.text() { succeeds and result.content() == content }
  } by {
    lines_split(content)
  }

  if not text.starts_with(heading) { fail Problem.unknown_version }
  body = checked_body(text) else fail Problem.damaged_text
  form = Form.read(body.split('\n').list())
  check_distinct(form.layout.variables.map(variable => variable.name))
  form.converted() else fail Problem.too_many_changes
}

// Returns the lines before the digest, without the last line feed, if the digest is right.
fn checked_body(text: Str) -> Str? {
  claim if result is some(body) { text == sealed(body) }
  claim every content: Content {
    if text == content.text() { result is some(body) and body == content.lines().join("\n") }
  }

  body = try text.slice(0, text.size - digest_line_size)
  if text[body.size..] != digest_line(body) { return none }
  body.strip_suffix("\n")
}

// A snapshot whose numbers are still text. They can be of any length, which is only refused once
// everything else has been checked.
data Form { layout: Layout, rows: Str, totals: List<Str> }

fn Form.read(lines: [Str]) -> Form fails Problem {
  claim if succeeds {
    result.is_written() and result.content().is_whole() and lines == result.content().lines()
  }

  claim every content: Content {
    if content.is_whole() and lines == content.lines() { succeeds and result.content() == content }
  }

  if lines.first() != heading { fail Problem.wrong_line(1) }
  rows = read_rows(lines) else fail Problem.wrong_line(2)
  (weight_places, weight) = read_weight(lines) else fail Problem.wrong_line(3)

  var form = Form { layout: Layout { variables: [], weight_places }, rows, totals: [weight] }
  for index, line in lines[3..] {
    invariant form.layout.variables.size == index
      and form.is_written()
      and form.content().is_whole()
    invariant lines[..index + 3] == form.content().lines()
    invariant every content: Content {
      if content.is_whole() and lines == content.lines() { form.content().is_start_of(content) }
    }

    prove every content: Content {
      if content.is_whole() and lines == content.lines() {
        line == content.entry(index).spelling() and content.entry(index).totals.size == index + 2
      }
    }

    (variable, numerals) = read_variable(line, index + 2) else fail Problem.wrong_line(index + 4)
    spec before = form.content()
    spec entry = Entry { variable, totals: numerals.map(numeral => number_in(numeral)) }
    form.layout.variables.push(variable)
    form.totals.extend(numerals)
    proof entry_is_added(before, form.content(), entry)
  }

  form
}

fn read_rows(lines: [Str]) -> Str? {
  claim if result is some(rows) {
    is_written(rows) and lines.size > 1 and lines[1] == "rows " + rows
  }

  claim every content: Content {
    if lines == content.lines() { result is some(rows) and number_in(rows) == content.rows }
  }

  rows = try lines.get(1)?.strip_prefix("rows ")
  if is_numeral(rows) { rows } else { none }
}

fn read_weight(lines: [Str]) -> (Size, Str)? {
  claim if result is some((places, total)) {
    is_written(total) and lines.size > 2 and lines[2] == weight_spelling(places, number_in(total))
  }

  claim every content: Content {
    if lines == content.lines() {
      result is some((places, total))
        and places == content.layout.weight_places
        and number_in(total) == (content.totals.first() else 0)
    }
  } by {
    numeral_reads_back(content.totals.first() else 0)
  }

  (places, rest) = try read_places(try lines.get(2)?.strip_prefix("weight"))
  total = try rest.strip_prefix("total ")
  if is_numeral(total) { (places, total) } else { none }
}

// Reads a variable's line, which has to have this many totals.
fn read_variable(line: Str, count: Size) -> (Variable, List<Str>)? {
  claim if result is some((variable, numerals)) {
    numerals.size == count
      and (every numeral in numerals { is_written(numeral) })
      and line == Entry { variable, totals: numerals.map(numeral => number_in(numeral)) }.spelling()
  }

  claim every entry: Entry {
    if line == entry.spelling() and entry.totals.size == count > 0 {
      result is some((variable, numerals))
        and entry == Entry { variable, totals: numerals.map(numeral => number_in(numeral)) }
    }
  }

  named = try line.strip_prefix("variable ")

  // A quoted name can hold anything, but no quote comes after it.
  name_end = if named.find_last('"') is some(quote) { quote + 1 } else { named.find_or_end(' ') }
  prove every entry: Entry {
    if line == entry.spelling() {
      named[..name_end] == saved_spelling(entry.variable.name)
        and named[name_end..] == entry.after_name()
    }
  } by {
    name_is_found(entry)
  }

  name = try name_saved_as(named[..name_end])
  (places, rest) = try read_places(named[name_end..])
  listed = try rest.strip_prefix("totals ")
  numerals = listed.split(' ').list()
  prove every entry: Entry {
    if line == entry.spelling() and entry.totals.size > 0 {
      numerals == entry.totals.map(total => signed_decimal(total))
    }
  } by {
    numerals_split(entry.totals)
  }

  if numerals.size != count or not numerals.all(numeral => is_numeral(numeral)) { return none }
  prove numerals.map(numeral => number_in(numeral)).map(total => signed_decimal(total)) == numerals
  (Variable { name, places }, numerals)
}

// Reads " places 2 ", and returns the number and what follows.
fn read_places(text: Str) -> (Size, Str)? {
  claim if result is some((places, rest)) { text == places_spelling(places, rest) }
  claim every places: Size {
    if text.starts_with(places_spelling(places, "")) {
      result is some((found, _)) and found == places
    }
  } by {
    numeral_reads_back(places)
  }

  (numeral, rest) = (try text.strip_prefix(" places ")).cut(' ')
  if not is_numeral(numeral) { return none }
  (try Size.of(try numeral.to_int()), try rest)
}

fn is_numeral(text: Str) -> Bool {
  claim result == is_written(text)

  proof numeral_has_one_spelling(text)
  digits = text.trim_prefix("-")
  text == "0"
    or (digits.bytes.first() is some('1'..='9') and digits.bytes.all(byte => byte.is_digit()))
}

// Returns none if a number is too long to be within the limit on changes. Converting it anyway
// would take more than linear time.
fn Form.converted(take self) -> Snapshot? {
  proved require @is_written()
  claim if result is some(saved) { saved.content() == (old self).content() }
  claim if (old self).content().is_within((1 << 63) - 1) { result is not none }

  rows = try @rows.to_int()
  var totals = List<Integer>()
  for index, numeral in @totals {
    invariant totals.size == index
      and every at, total in totals { total.value() == number_in(@totals[at]) }

    proof numeral_is_short(number_in(numeral).abs(), 76)
    totals.push(try Integer.parse_decimal(numeral, longest_numeral))
  }

  Snapshot { layout: @layout, rows, totals }
}
