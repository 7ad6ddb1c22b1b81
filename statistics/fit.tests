import big { Integer }
import ../tests/helpers/odd_names { OddName, lift_names }
import ./fraction { scaled }

// Small parts make zeros, ones and whole numbers common.
type Top = Int where -12 <= it <= 12
type Bottom = Int where 1 <= it <= 4
type Parts = (Top, Bottom)

fn fraction_of(top: Int, bottom: Int) -> Fraction {
  scaled(Integer.from_int(top), Integer.from_int(bottom), 0)
}

fn terms_of(coefficients: [Parts]) -> List<Term> {
  List.filled_by(coefficients.size, index => Term {
    variable: "x{index}",
    coefficient: fraction_of(coefficients[index].0, coefficients[index].1),
  })
}

fn read_fraction(text: Str, sign: Int) -> Fraction? {
  (top, bottom) = text.cut('/')
  fraction_of(sign * (try top.to_int()), try (bottom else "1").to_int())
}

// Reads a sum such as "-5 + 4/5 * x0 - x1".
fn read_relation(text: Str) -> Relation? {
  (variable, sum) = text.cut_text(" = ")
  var relation = Relation { variable, constant: Fraction.zero(), terms: [] }
  signed_parts = (try sum).replace(" - ", " + -")
  for part in signed_parts.split_text(" + ") {
    sign = if part.starts_with("-") { -1 } else { 1 }
    (first, second) = part.trim_prefix("-").cut_text(" * ")
    if second is some(name) {
      relation.terms.push(Term { variable: name, coefficient: try read_fraction(first, sign) })
    } else if first.starts_with("x") {
      relation.terms.push(Term { variable: first, coefficient: fraction_of(sign, 1) })
    } else {
      relation.constant = try read_fraction(first, sign)
    }
  }

  relation
}

test "a printed relation reads back as itself" (constant: Parts, coefficients: List<Parts>) {
  relation = Relation {
    variable: "y",
    constant: fraction_of(constant.0, constant.1),
    terms: terms_of(coefficients.filter(parts => parts.0 != 0)),
  }

  expect read_relation("{relation}") == relation
}

fn odd_terms(terms: [(OddName, Parts)]) -> List<Term> {
  terms.map(((name, parts)) => Term {
    variable: name.spelled(),
    coefficient: fraction_of(parts.0, parts.1),
  })
}

fn read_odd_relation(line: Str) -> Relation? {
  (shape, found) = try lift_names(line)
  var relation = try read_relation(shape)
  if found.size != 1 + relation.terms.size { return none }
  relation.variable = found[0]
  for index in 0..relation.terms.size { relation.terms[index].variable = found[1 + index] }
  relation
}

test "a printed relation reads back as itself, whatever its variables are named" (
  name: OddName,
  constant: Parts,
  terms: List<(OddName, Parts)>,
) {
  relation = Relation {
    variable: name.spelled(),
    constant: fraction_of(constant.0, constant.1),
    terms: odd_terms(terms.filter(((_, parts)) => parts.0 != 0)),
  }

  expect read_odd_relation("{relation}") == relation
}

test "each line of a report reads back, whatever its variables are named" (
  terms: List<(OddName, Parts)>,
  dropped: OddName,
) {
  relation = Relation { variable: dropped.spelled(), constant: fraction_of(1, 3), terms: [] }
  fit = Fit {
    intercept: Fraction.zero(),
    terms: odd_terms(terms),
    dropped: [relation],
    residual_sum_of_squares: Fraction.zero(),
  }

  report = fit.report(1)
  lines = report.split('\n').list()
  expect lines.size == terms.size + 2
  expect lines[0] == "(intercept): 0.0"
  for index, (name, parts) in terms {
    expect lift_names(lines[1 + index]) == ("x: {tenths(parts, :half_even)}", [name.spelled()])
  }

  expect lines[1 + terms.size].strip_prefix("dropped: ") is some(line)
    and read_odd_relation(line) == relation
}

test "a report has each coefficient, rounded by the chosen rule" (
  intercept: Parts?,
  coefficients: List<Parts>,
  rounding: Round,
) {
  relation = Relation { variable: "z", constant: fraction_of(1, 3), terms: [] }
  fit = Fit {
    intercept: intercept.map(parts => fraction_of(parts.0, parts.1)),
    terms: terms_of(coefficients),
    dropped: [relation],
    residual_sum_of_squares: Fraction.zero(),
  }

  var expected = if intercept is some(parts) {
    "(intercept): {tenths(parts, rounding)}\n"
  } else {
    ""
  }

  for index, parts in coefficients { expected.add("x{index}: {tenths(parts, rounding)}\n") }
  expect fit.report(1, rounding) == "{expected}dropped: z = 1/3"
}

type Tenths = Decimal(1)

fn tenths(parts: Parts, rounding: Round) -> Text {
  (Tenths.from_ratio(parts.0, parts.1, rounding) else panic("it fits")).text()
}
