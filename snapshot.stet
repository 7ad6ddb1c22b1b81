// Totals as a text, in the fixed form that README.md gives.

import big { Integer }
import codec
import sha256
import ./layout { Layout, Variable }
import ./names { printed_name }
import ./products { pair_count }

const heading = "exactfit totals 1"

// All that a saved text says. The totals are in the order of `pair_index`, which is also the order
// that they're written in.
pub data Snapshot { layout: Layout, rows: Int, totals: List<Integer> }
  where totals.size == pair_count(layout.variables.size + 1)

pub fn Snapshot.text(self) -> Text {
  var lines: List<Text> = [
    heading,
    "rows {@rows}",
    "weight places {@layout.weight_places} total {@totals[0].decimal()}",
  ]

  for index, variable in @layout.variables {
    lines.push(variable_line(variable, @totals[pair_count(index + 1)..pair_count(index + 2)]))
  }

  body = "{lines.join("\n")}\n"
  body + digest_line(body)
}

fn variable_line(variable: Variable, totals: [Integer]) -> Text {
  numerals = totals.map(total => total.decimal()).join(" ")
  "variable {printed_name(variable.name)} places {variable.places} totals {numerals}"
}

fn digest_line(body: Str) -> Text { "sha256 {codec.hex(sha256.sha256(body))}\n" }
