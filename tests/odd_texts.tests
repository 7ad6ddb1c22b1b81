// Texts that no rows gave.

import big { Integer, Nat }
import random
import ../exactfit { Problem, Totals }
import ./helpers/refusals { refusal_of }
import ./helpers/texts { edited, sealed }

const body = """
  exactfit totals 1
  rows 2
  weight places 1 total 40
  variable a places 0 totals 110 370
  variable "b c" places 2 totals 8600 29500 2356000

  """

fn problem_after(before: Str, after: Str) -> Problem? {
  refusal_of(() => Totals.load(edited(sealed(body), before, after)))
}

test problem_after {
  "totals 1\n", "totals 10\n"            => :wrong_line(1)
  "totals 1\n", "totals 1\r\n"           => :wrong_line(1)
  "rows 2", "rows +2"                    => :wrong_line(2)
  "rows 2", "rows -0"                    => :wrong_line(2)
  "rows 2", "rows --2"                   => :wrong_line(2)
  "rows 2", "rows -"                     => :wrong_line(2)
  "rows 2", "rows "                      => :wrong_line(2)
  "rows 2", "rows  2"                    => :wrong_line(2)
  "rows 2", "rows ２"                    => :wrong_line(2)
  "rows 2", "rows -9223372036854775807"  => none
  "rows 2", "rows -9223372036854775808"  => :too_many_changes
  "rows 2", "rows 9223372036854775808"   => :too_many_changes
  "total 40", "totals 40"                => :wrong_line(3)
  "total 40", "total 40 0"               => :wrong_line(3)
  "total 40", "total 4.0"                => :wrong_line(3)
  "places 1", "places 01"                => :wrong_line(3)
  "places 1", "places 72057594037927936" => none
  "places 1", "places 72057594037927937" => :wrong_line(3)
  "places 0", "places -0"                => :wrong_line(4)
  "variable a", "variable "              => :wrong_line(4)
  "variable a", "\nvariable a"           => :wrong_line(4)
  " 370", " 370 "                        => :wrong_line(4)
  " 370", " 370 0"                       => :wrong_line(4)
  " 370", " 370\""                       => :wrong_line(4)
  `"b c"`, "b c"                         => :wrong_line(5)
  `"b c"`, `"b\tc"`                      => :wrong_line(5)
  `"b c"`, "\"b\nc\""                    => :wrong_line(5)
  "2356000\n", "2356000\n\n"             => :wrong_line(6)
  "2356000\n", "2356000"                 => :damaged_text
}

test "a missing line is wrong where the digest stands in for it" {
  expect Totals.load(sealed("exactfit totals 1\n")) fails :wrong_line(2)
  expect Totals.load(sealed("exactfit totals 1\nrows 0\n")) fails :wrong_line(3)
}

test "the last line has to be exact, and the only digest" {
  (start, digest) = (sealed(body)[..body.size + 7], sealed(body)[body.size + 7..])
  expect Totals.load(start + digest.upper_ascii()) fails :damaged_text
  expect Totals.load("exactfit totals 1") fails :damaged_text
  expect Totals.load("exactfit totals 1{each("", "a")}{"ö".repeat(40)}a") fails :damaged_text
  expect Totals.load(sealed(sealed(body))) fails :wrong_line(6)
}

test "the first refusal that applies is the one given" {
  long = "9".repeat(each(76, 77, 78, 6000))
  var text = edited(sealed(body), each("2\n", "40\n", "370\n"), "{each("", "-")}{long}\n")
  expect Totals.load(text) fails :too_many_changes
  text = edited(text, `"b c"`, "a")
  expect Totals.load(text) fails :repeated_variable("a")
  text = edited(text, "2356000\n", "2356000\nvariable d places {long} totals 0 0 0 0\n")
  expect Totals.load(text) fails :wrong_line(6)
  text = edited(text, "places 1", "places {long}")
  expect Totals.load(text) fails :wrong_line(3)
  text = text.replace("rows", "row")
  expect Totals.load(text) fails :damaged_text
  expect Totals.load("\u{feff}{text}") fails :unknown_version
}

const scraps: List<Text> = ["", " ", "\n", "\r", "-", "+", "0", "7", "\"", "\\", "n", "a", "ö"]

test "a text with any one slip is refused at that line, or saves again as it is" {
  at = each("exactfit totals 1".size..body.size - 1)
  line = 1 + body[..at].count("\n")
  for scrap in scraps {
    for removed in 0..2 {
      text = sealed(body[..at] + scrap + body[at + removed..])
      match refusal_of(() => Totals.load(text)) {
        none => expect Totals.load(text).save() == text
        some(problem) => {
          // A line feed can leave the first part of its line right.
          expect problem == :wrong_line(line)
            or (scrap == "\n" and problem == :wrong_line(line + 1))
        }
      }
    }
  }
}

fn text_of(rows: Int, width: Size, total: fn(Size, Size) -> Integer) -> Text {
  var text = "exactfit totals 1\nrows {rows}\nweight places 0 total {total(0, 0)}\n"
  for row in 1..=width {
    text.add("variable x{row} places 0 totals")
    for column in 0..=row { text.add(" {total(row, column)}") }
    text.add("\n")
  }

  sealed(text)
}

fn batch_of(changes: Int) -> Totals {
  Totals.load(text_of(changes, 1, (_, _) => Integer.from_int(0)))
}

fn expect_to_count_as(text: Str, changes: Int) {
  var totals = Totals.load(text)
  totals.merge(batch_of(Int.max_value() - changes))
  expect totals.add([0], 0) fails :too_many_changes
}

test "loaded totals count as the fewest changes that could have made them" (rows: i32, n: u32) {
  (pair, sign, extra) = (each((0, 0), (1, 0), (1, 1)), each(1, -1), each(0, 1))
  total = Integer.from_int(n).shl(189).add_int(extra).mul_int(sign)
  text = text_of(rows, 1, (a, b) => if (a, b) == pair { copy total } else { Integer.from_int(0) })
  expect_to_count_as(text, max(Int(rows).abs(), Int(n) + extra))
}

fn random_number(edit rng: random.Rng, bits: Size) -> Integer {
  magnitude = Nat.from_limbs(List.filled_by(4, _ => rng.next())).low_bits(bits)
  Integer.from_sign_and_magnitude(rng.below(2) == 0, magnitude)
}

// Twelve variables reach the elimination on residues. With a heavy diagonal, it goes to its end.
test "any totals within the limit load, and give each statistic or are impossible" (
  seed: u64,
  has_heavy_diagonal: Bool,
) {
  var rng = random.new(seed)
  (width, bits) = (each(1, 3, 12), each(1, 128, 246))
  heavy = Integer.from_int(1).shl(bits + 5)
  text = text_of(20, width, (a, b) => {
    number = random_number(edit rng, bits)
    if a == b and has_heavy_diagonal { number.add(heavy) } else { number }
  })

  totals = Totals.load(text)
  expect totals.save() == text

  sums = totals.sums()
  predictors = totals.variables()[1..].map(variable => variable.name)
  {
    _ = sums.variance("x1", :sample)
    _ = sums.regress("x1", predictors, has_intercept: each(true, false))
    _ = sums.relations()
  } catch problem {
    expect problem == :impossible_totals and not has_heavy_diagonal
  }

  {
    deviation = sums.standard_deviation("x1", :sample).round(9)
    expect deviation.units.sign() >= 0
    correlation = sums.correlation("x1", "x{width}").round(9, :up)
    expect correlation.units.abs().compare(Integer.from_int(1_000_000_000)) <= 0
  } catch problem {
    expect problem == :impossible_totals and not has_heavy_diagonal
  }
}
