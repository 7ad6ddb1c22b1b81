// Saving and loading between changes, against totals that were never saved.

import big { Integer }
import ../exactfit { Totals, Variable }
import ./helpers/odd_names { OddName }
import ./helpers/plain { Row, sum_of_products }
import ./helpers/samples { names, random_rows, survey_rows, totals_of }
import ./helpers/texts { sealed }
import ./helpers/walks { Step, walk }

// The text that these rows save as, by the form that README.md gives.
fn plain_text(width: Size, rows: [Row]) -> Text {
  var body = "exactfit totals 1\nrows {rows.count(row => row.weight > 0)}\n"
  body.add("weight places 0 total {sum_of_products(rows, 0, 0)}\n")
  for index, name in names[..width] {
    body.add("variable {name} places 0 totals")
    for other in 0..=index + 1 { body.add(" {sum_of_products(rows, index + 1, other)}") }
    body.add("\n")
  }

  sealed(body)
}

type Steps = List<Step> where it.size <= 12

fn expect_breaks_lose_nothing(width: Size, steps: Steps, fresh_rows: fn(u64) -> List<Row>) {
  (totals, model) = walk(width, steps, fresh_rows, handed => Totals.load(handed.save()))
  expect totals.sums() == totals_of(width, model).sums()
  expect totals.save() == plain_text(width, model)
}

test "any mix of changes and breaks gives the text of the rows that remain" (
  seed: u64,
  steps: Steps,
) {
  expect_breaks_lose_nothing(3, steps, index => random_rows(seed +% index, 3, 256))
}

test "so it does for a survey's rows, which take both paths" (seed: u64, steps: Steps) {
  expect_breaks_lose_nothing(names.size, steps, index => survey_rows(seed +% index, 256))
}

test "any names and places come back" (declared: List<(OddName, Size)>, weight_places: Size) {
  var variables = List<Variable>()
  for (odd, places) in declared {
    name = odd.spelled()
    if variables.all(variable => variable.name != name) {
      variables.push(Variable { name, places })
    }
  }

  loaded = Totals.load(Totals.new(variables, weight_places).save())
  expect loaded.variables() == variables
  expect loaded.weight_places() == weight_places
}

test "a name that looks like part of the form comes back, and takes one line" {
  name = each(
    "places",
    `a" places 1 totals 1 1`,
    "\nsha256 {"0".repeat(64)}\n",
    "\u{0}\u{b}\u{c}\u{85}\u{2028}",
  )

  text = Totals.new([Variable { name }]).save()
  expect text.count("\n") == 5
  expect Totals.load(text).variables() == [Variable { name }]
}

test "other separators than a line feed and a carriage return aren't escaped" {
  separators = "\u{b}\u{c}\u{85}\u{2028}"
  expect Totals.new([Variable { name: separators }]).save().contains("\"{separators}\"")
}

test "the largest totals that rows can make still load" {
  var one = totals_of(1, []), totals = totals_of(1, [])
  if each(true, false) {
    one.add([Int.min_value()], Int.max_value())
  } else {
    one.withdraw([Int.min_value()], Int.max_value())
  }

  for _ in 0..63 {
    totals.merge(copy totals)
    totals.merge(one)
  }

  expect Totals.load(totals.save()).sums() == totals.sums()
}

test "loaded totals stay exact up to the limit" {
  total = Integer.from_int(1).shl(each(127, 189)).sub_int(each(0, 1)).mul_int(each(1, -1))
  one = Totals.load(sealed("exactfit totals 1\nrows 0\nweight places 0 total {total}\n"))
  var totals = Totals.new([])
  for _ in 0..63 {
    totals.merge(copy totals)
    totals.merge(one)
  }

  expect totals.sums().weight().numerator == total.mul_int(Int.max_value())
  expect totals.merge(one) fails :too_many_changes
  expect Totals.load(totals.save()).sums() == totals.sums()
}
