import ./helpers/refusals { refusal_text }
import ./helpers/samples { rows_of, totals_named }

fn printed_relations(names: [Text], rows: [List<Int>]) -> List<Text> {
  totals_named(names, rows_of(rows)).sums().relations().map(relation => "{relation}")
}

test "years are quoted in a report, and nowhere in the fit itself" {
  years: List<Text> = ["2020", "2021", "2022"]
  rows = rows_of([[1, 0, 0, 10], [0, 1, 0, 12], [0, 0, 1, 15], [0, 0, 1, 17]])
  fit = totals_named(years + ["y"], rows).sums().regress("y", years)
  expect fit.report(2) == """
    (intercept): 16.00
    "2020": -6.00
    "2021": -4.00
    dropped: "2022" = 1 - "2020" - "2021"
    """

  expect fit.coefficient("2020") is some(slope) and "{slope}" == "-6"
  expect fit.coefficient(`"2020"`) is none
  expect fit.terms[0].variable == "2020"
  expect fit.dropped[0].variable == "2022"
  expect fit.dropped[0].terms.map(term => term.variable) == ["2020", "2021"]
}

test "a variable named 2020 isn't the number 2020" {
  expect printed_relations(["2020", "y"], [[1, 1], [2, 2]]) == [`y = "2020"`]
  expect printed_relations(["2020", "y"], [[1, 2020], [2, 2020]]) == ["y = 2020"]
}

test "a variable named a + b isn't a sum" {
  rows: List<List<Int>> = [[0, 0, 0, 0], [1, 0, 0, 0], [0, 1, 0, 0], [0, 0, 1, 2]]
  expect printed_relations(["a", "b", "a + b", "t"], rows) == [`t = 2 * "a + b"`]
}

test "a variable named (intercept) isn't the intercept" {
  sums = totals_named(["(intercept)", "y"], rows_of([[0, 1], [1, 3]])).sums()
  expect sums.regress("y", ["(intercept)"]).report(0) == """
    (intercept): 1
    "(intercept)": 2
    """
}

test "a variable named dropped isn't one that too few rows have dropped" {
  sums = totals_named(["dropped", "p", "q", "y"], rows_of([[1, 5, 7, 3], [3, 4, 7, 7]])).sums()
  expect sums.regress("y", ["dropped", "p", "q"]).report(2) == """
    (intercept): 1.00
    dropped: 2.00
    dropped: p = 11/2 - 1/2 * dropped
    dropped: q = 7
    """
}

test "a name is quoted and escaped unless it's plain" {
  names: List<Text> = ["net_pay2", "_x", "10-49", "löner", "", `12" pipe`, `a\b`, "a\nb"]
  expect printed_relations(names, [[1, 2, 3, 4, 5, 6, 7, 8]]) == [
    "net_pay2 = 1",
    "_x = 2",
    `"10-49" = 3`,
    `"löner" = 4`,
    `"" = 5`,
    `"12\" pipe" = 6`,
    `"a\\b" = 7`,
    `"a\nb" = 8`,
  ]
}

test "a refusal's text quotes a name, and the problem holds it as it was given" {
  sums = totals_named(["pay"], rows_of([[1]])).sums()
  expect refusal_text(() => sums.mean("pay ")) == `there's no variable named "pay "`
  expect refusal_text(() => sums.mean("Pay")) == "there's no variable named Pay"
  expect refusal_text(() => totals_named(["2020", "2020"], []))
    == `the variable "2020" is named twice`

  expect sums.mean("pay ") fails :unknown_variable("pay ")
  expect totals_named(["2020", "2020"], []) fails :repeated_variable("2020")
}

test "a backspace can't make one name look like another" {
  name = "10-48\u{8}9"
  rows: List<List<Int>> = [[1, 2], [2, 4]]
  expect printed_relations(["staff", name], rows) == [`"10-48\x089" = 2 * staff`]

  fit = totals_named(["staff", name], rows_of(rows)).sums().regress("staff", [name])
  expect fit.report(1) == "(intercept): 0.0\n" + `"10-48\x089": 0.5`
  expect fit.terms[0].variable == name and name.char_count() == 7
}

test "a control character prints as its code, and no other character does" {
  names: List<Text> = [
    "a\tb",
    "\u{1b}[2K",
    "\u{0}",
    "\u{1f} ~\u{7f}",
    "\u{80}\u{9f}",
    `a\x09b`,
    "\u{100}\u{2013}",
    "a\nb",
  ]

  expect printed_relations(names, [[1, 2, 3, 4, 5, 6, 7, 8]]) == [
    `"a\x09b" = 1`,
    `"\x1b[2K" = 2`,
    `"\x00" = 3`,
    `"\x1f ~\x7f" = 4`,
    `"\x80\x9f" = 5`,
    `"a\\x09b" = 6`,
    `"Ā–" = 7`,
    `"a\nb" = 8`,
  ]

  expect printed_relations(["\u{a0}\u{2028}\r"], [[1]]) == ["\"\u{a0}\u{2028}\\r\" = 1"]
  sums = totals_named(["pay"], rows_of([[1]])).sums()
  expect refusal_text(() => sums.mean("pay\t")) == `there's no variable named "pay\x09"`
}
