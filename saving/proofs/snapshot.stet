// Why a saved text reads back as what it says.

part of snapshot

proof fn numeral_has_one_spelling(text: [u8]) {
  spec digits = if text.first() == '-' { text[1..] } else { text }

  claim is_written(text)
    == (text == "0"
      or (digits.first() is some('1'..='9') and every c in digits { '0' <= c <= '9' }))

  one_decimal(digits)
}

proof fn numeral_reads_back(number: Int) {
  claim parsed_int(signed_decimal(number)) == number
  claim every c in signed_decimal(number) { c == '-' or '0' <= c <= '9' }
}

proof fn numeral_is_short(number: Int, digits: Int) {
  decreases digits
  claim if digits >= 1 and 0 <= number < big.power(10, digits) { decimal(number).size <= digits }

  if digits > 1 { numeral_is_short(number / 10, digits - 1) }
}

proof fn numerals_split(totals: [Int]) {
  spec numerals = totals.map(total => signed_decimal(total))

  claim if totals.size > 0 { numerals.join(" ").parts(' ') == numerals }
  claim not numerals.join(" ").has('"') and not numerals.join(" ").has('\n')

  joining_adds_no_other(numerals, ' ', '"')
  joining_adds_no_other(numerals, ' ', '\n')
}

proof fn splitting_undoes_joining(parts: [[u8]], separator: u8) {
  require every part in parts { not part.has(separator) }
  claim if parts.size > 0 { parts.join([separator]).parts(separator) == parts }

  if parts.last() is some(last) {
    start = parts[..parts.size - 1]
    splitting_undoes_joining(start, separator)
  }
}

proof fn joining_adds_no_other(parts: [[u8]], separator: u8, byte: u8) {
  require byte != separator, every part in parts { not part.has(byte) }
  claim not parts.join([separator]).has(byte)

  if parts.size > 0 {
    joining_adds_no_other(parts[..parts.size - 1], separator, byte)
  }
}

proof fn lines_split(content: Content) {
  claim content.lines().join("\n").parts('\n') == content.lines()
  claim content.text().starts_with("exactfit totals 1")

  prove every index in 0..content.layout.variables.size {
    not content.entry(index).spelling().has('\n')
  } by {
    entry_is_one_line(content.entry(index))
  }

  splitting_undoes_joining(content.lines(), '\n')
}

proof fn entry_is_one_line(entry: Entry) { claim not entry.spelling().has('\n') }

// A variable's line comes after the others, and leaves them as they were.
proof fn entry_is_added(before: Content, after: Content, entry: Entry) {
  spec count = before.layout.variables.size

  require before.is_whole(), entry.totals.size == count + 2
  require after.rows == before.rows, after.layout.weight_places == before.layout.weight_places
  require after.layout.variables == before.layout.variables + [entry.variable]
  require after.totals == before.totals + entry.totals

  claim after.is_whole() and after.lines() == before.lines() + [entry.spelling()]

  prove every index in 0..count { after.entry(index) == before.entry(index) }
}

// It has the first few of the other's variables, and their totals.
spec fn Content.is_start_of(self, whole: Content) -> Bool {
  @rows == whole.rows
    and @layout.weight_places == whole.layout.weight_places
    and @layout.variables.is_prefix_of(whole.layout.variables)
    and @totals.is_prefix_of(whole.totals)
}

proof fn name_is_found(entry: Entry) {
  spec name = saved_spelling(entry.variable.name)
  spec named = name + entry.after_name()

  claim name.size
    == if named.find_last('"') is some(quote) { quote + 1 } else { named.find_or_end(' ') }

  numerals_split(entry.totals)
}
