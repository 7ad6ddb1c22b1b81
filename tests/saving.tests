import big { Integer }
import ../exactfit { Totals, Variable }
import ./helpers/refusals { refusal_text }
import ./helpers/texts { edited, sealed }

const staff_and_pay: List<Variable> = [
  Variable { name: "staff" },
  Variable { name: "net pay", places: 2 },
]

const release = """
  exactfit totals 1
  rows 2
  weight places 1 total 40
  variable staff places 0 totals 110 370
  variable "net pay" places 2 totals 8600 29500 2356000
  sha256 8c62cbbc54c1dd2226c91ea969202316638a06be8ea65da374dcb4e13d40a283

  """

const revised = """
  exactfit totals 1
  rows 2
  weight places 1 total 40
  variable staff places 0 totals 110 370
  variable "net pay" places 2 totals 9000 31500 2700000
  sha256 7d31ac6c11142aa55bf5e57dfc333153328205b51d8c83c5f0cc6e5f93bc42ec

  """

const withdrawal = """
  exactfit totals 1
  rows -1
  weight places 1 total -10
  variable staff places 0 totals -50 -250
  variable "net pay" places 2 totals -4100 -20500 -1681000
  sha256 153e6565a7f663f9e54a73421a5a321bf0b6717a8c57c09cbc4ed304affb525f

  """

const no_variables = """
  exactfit totals 1
  rows 0
  weight places 0 total 0
  sha256 2a2b106297e8c0040abd5ec396844abc11bf5ecb246881b3cd822e135d74b490

  """

const odd_variable = Variable { name: "a \"b\"\nö" }

const extreme = "exactfit totals 1\nrows 1\nweight places 0 total 9223372036854775807\n"
  + `variable "a \"b\"\nö" places 0 totals -85070591730234615856620279821087277056 `
  + "784637716923335095394403086170723686146950778700062261248\n"
  + "sha256 0ca6df6afb61a6e8e282a1504deadd9aee69cdede1d5342b551ab14b425020f0\n"

test "totals save in the fixed form, and saving changes nothing" {
  var totals = Totals.new(staff_and_pay, 1)
  totals.add([2, 150], 30)
  totals.add([5, 410], 10)
  before = totals.sums()
  expect totals.save() == release
  expect totals.sums() == before

  totals.correct([5, 410], 10, [5, 450], 10)
  expect totals.save() == revised
}

test "the order of the rows doesn't show in the text" {
  var totals = Totals.new(staff_and_pay, 1)
  totals.add([5, 450], 10)
  totals.add([2, 150], 30)
  expect totals.save() == revised
}

test "a batch that has only a withdrawal saves" {
  var totals = Totals.new(staff_and_pay, 1)
  totals.withdraw([5, 410], 10)
  expect totals.save() == withdrawal
}

test "totals with no variables save, and a withdrawn row leaves no trace" {
  var totals = Totals.new([])
  expect totals.save() == no_variables
  totals.add([], 7)
  totals.withdraw([], 7)
  expect totals.save() == no_variables
}

test "an odd name and the largest row save" {
  var totals = Totals.new([odd_variable])
  totals.add([Int.min_value()], Int.max_value())
  expect totals.save() == extreme
}

test "loaded totals tell their variables, and give their figures" {
  totals = Totals.load(release)
  expect totals.variables() == staff_and_pay
  expect totals.weight_places() == 1
  expect "{totals.sums().mean("net pay")}" == "43/20"
}

test "a loaded release is corrected" {
  var totals = Totals.load(release)
  totals.correct([5, 410], 10, [5, 450], 10)
  expect totals.sums().regress("net pay", ["staff"]).report(2) == "(intercept): -0.50\nstaff: 1.00"
  expect totals.save() == revised
}

test "impossible totals load, and merge either way" {
  expect Totals.load(withdrawal).sums().mean("staff") fails :impossible_totals

  (first, second) = each((release, withdrawal), (withdrawal, release))
  var totals = Totals.load(first)
  totals.merge(Totals.load(second))
  expect totals.sums().rows == 1
  expect "{totals.sums().mean("net pay")}" == "3/2"
}

test "each sample saves again as it was" {
  text = each(release, revised, withdrawal, no_variables, extreme, nearly_full)
  expect Totals.load(text).save() == text
}

test "the largest row is withdrawn after loading" {
  var totals = Totals.load(extreme)
  totals.withdraw([Int.min_value()], Int.max_value())
  expect totals.sums() == Totals.new([odd_variable]).sums()
}

test "a text of another kind is refused" {
  text = each("", release.replace("totals 1\n", "totals 2\n"))
  expect refusal_text(() => Totals.load(text)) == "this isn't version 1 of saved totals"
}

test "a damaged text is refused" {
  text = each(
    release.replace("rows 2", "rows 3"),
    release.cut_text("sha256").0,
    release.trim_suffix("\n"),
    "{release}\n",
    release.replace("\n", "\r\n"),
  )

  expect refusal_text(() => Totals.load(text)) == "the saved totals are damaged"
}

fn refusal_after(before: Str, after: Str) -> Text? {
  refusal_text(() => Totals.load(edited(release, before, after)))
}

test refusal_after {
  "rows 2", "rows 02"     => "line 2 of the saved totals is wrong"
  "staff", `"staff"`      => "line 4 of the saved totals is wrong"
  " 370", ""              => "line 4 of the saved totals is wrong"
  "places 2", "places -2" => "line 5 of the saved totals is wrong"
  `"net pay"`, "staff"    => "the variable staff is named twice"
}

const too_many = "totals can't take 2^63 additions and withdrawals"

const nearly_full = """
  exactfit totals 1
  rows 9223372036854775806
  weight places 0 total 9223372036854775806
  variable x places 0 totals 0 0
  sha256 0a6f38b829775e29f0738ac085b488eaa2ade4124489501c5b8a247e601a11bb

  """

test "loaded rows count toward the limit on changes" {
  var totals = Totals.load(nearly_full)
  expect totals.correct([0], 1, [1], 1) fails :too_many_changes
  expect totals.save() == nearly_full
  totals.add([0], 1)
  expect totals.add([0], 1) fails :too_many_changes
}

fn with_squares(total: Integer) -> Text {
  sealed(
    "exactfit totals 1\nrows 1\nweight places 0 total 1\nvariable x places 0 totals 0 {total}\n"
  )
}

test "so does a loaded total" {
  largest = Integer.from_int(Int.max_value()).shl(189)
  expect Totals.load(with_squares(largest)).save() == with_squares(largest)
  expect refusal_text(() => Totals.load(with_squares(largest.add_int(1)))) == too_many
}

const with_tab = "exactfit totals 1\nrows 1\nweight places 0 total 1\n"
  + "variable \"a\tb\" places 0 totals 7 49\n"
  + "sha256 82c046b9f375ee9a92f63874b9badfaa96e16aa9499b91e444e4fb0a87e02bfe\n"

test "a control character is saved as it is, and only escaped when it's printed" {
  var totals = Totals.new([Variable { name: "a\tb" }])
  totals.add([7], 1)
  expect totals.save() == with_tab
  expect refusal_text(() => Totals.load(edited(with_tab, "\t", `\x09`)))
    == "line 4 of the saved totals is wrong"
  expect Totals.load(with_tab).sums().relations().map(each => "{each}") == [`"a\x09b" = 7`]
}
