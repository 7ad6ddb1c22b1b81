// What a saved text is, in the words that its claims use. None of this is built.

part of snapshot

// What a text says, in numbers that have no limit.
pub spec data Content { layout: Layout, rows: Int, totals: List<Int> }

// It has a total for each pair of columns.
pub spec fn Content.is_whole(self) -> Bool { @totals.size == triangle(@layout.variables.size + 1) }

pub spec fn Content.is_loadable(self) -> Bool {
  @is_whole() and @layout.has_distinct_names() and @is_within((1 << 63) - 1)
}

// Whether this many changes could have moved the count and the totals so far from 0.
pub spec fn Content.is_within(self, changes: Int) -> Bool {
  @rows.abs() <= changes and every total in @totals { total.abs() <= changes * (1 << 189) }
}

pub spec fn Content.text(self) -> [u8] { sealed(@lines().join("\n")) }

spec fn sealed(body: [u8]) -> [u8] { body + "\n" + digest_spelling(body + "\n") }

spec fn digest_spelling(body: [u8]) -> [u8] {
  "sha256 " + codec.hex_of(sha256.sha256_of(body)) + "\n"
}

spec fn Content.lines(self) -> List<List<u8>> {
  [
    "exactfit totals 1",
    "rows " + signed_decimal(@rows),
    weight_spelling(@layout.weight_places, @totals.first() else 0),
  ] + range_list(0, @layout.variables.size).map(index => @entry(index).spelling())
}

spec fn weight_spelling(places: Int, total: Int) -> [u8] {
  "weight" + places_spelling(places, "total " + signed_decimal(total))
}

spec fn places_spelling(places: Int, rest: [u8]) -> [u8] {
  " places " + signed_decimal(places) + " " + rest
}

// What a variable's line says.
spec data Entry { variable: Variable, totals: List<Int> }

spec fn Content.entry(self, index: Int) -> Entry {
  (start, end) = (triangle(index + 1), triangle(index + 2))
  Entry {
    variable: @layout.variables.get(index) else Variable { name: "" },
    totals: if start <= end <= @totals.size { @totals[start..end] } else { [] },
  }
}

spec fn Entry.spelling(self) -> [u8] {
  "variable " + saved_spelling(@variable.name) + @after_name()
}

spec fn Entry.after_name(self) -> [u8] {
  numerals = @totals.map(total => signed_decimal(total)).join(" ")
  places_spelling(@variable.places, "totals " + numerals)
}

spec fn number_in(numeral: [u8]) -> Int { parsed_int(numeral) else 0 }

// Whether it's the one way that some whole number is written.
spec fn is_written(numeral: [u8]) -> Bool { numeral == signed_decimal(number_in(numeral)) }

pub spec fn Snapshot.content(self) -> Content {
  Content { layout: @layout, rows: @rows, totals: @totals.map(total => total.value()) }
}

pub spec fn Snapshot.total(self, pair: Pair) -> Int {
  if pair.index() < @totals.size { @totals[pair.index()].value() } else { 0 }
}

pub spec fn Snapshot.opening(self, changes: Int) -> Opening {
  claim every pair: Pair { result.total(pair) == @total(pair) }

  Opening { rows: @rows, totals: @totals.map(total => total.value()), changes }
}

spec fn Form.content(self) -> Content {
  Content {
    layout: @layout,
    rows: number_in(@rows),
    totals: @totals.map(total => number_in(total)),
  }
}

spec fn Form.is_written(self) -> Bool {
  is_written(@rows) and every total in @totals { is_written(total) }
}
