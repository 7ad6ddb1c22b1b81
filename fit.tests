import big { Integer }
import ./fraction { scaled }

// Small parts make zeros, ones and whole numbers common.
type Top = Int where -12 <= it <= 12
type Bottom = Int where 1 <= it <= 4
type Parts = (Top, Bottom)

fn fraction_of(top: Int, bottom: Int) -> Fraction {
  scaled(Integer.from_int(top), Integer.from_int(bottom), 0)
}

fn terms_of(coefficients: [Parts]) -> List<Term> {
  List.filled_by(coefficients.size, index => Term {
    variable: "x{index}",
    coefficient: fraction_of(coefficients[index].0, coefficients[index].1),
  })
}

fn read_fraction(text: Str, sign: Int) -> Fraction? {
  (top, bottom) = text.cut('/')
  fraction_of(sign * (try top.to_int()), try (bottom else "1").to_int())
}

// Reads a sum such as "-5 + 4/5 * x0 - x1".
fn read_relation(text: Str) -> Relation? {
  (variable, sum) = text.cut_text(" = ")
  var relation = Relation { variable, constant: Fraction.zero(), terms: [] }
  signed_parts = (try sum).replace(" - ", " + -")
  for part in signed_parts.split_text(" + ") {
    sign = if part.starts_with("-") { -1 } else { 1 }
    (first, second) = part.trim_prefix("-").cut_text(" * ")
    if second is some(name) {
      relation.terms.push(Term { variable: name, coefficient: try read_fraction(first, sign) })
    } else if first.starts_with("x") {
      relation.terms.push(Term { variable: first, coefficient: fraction_of(sign, 1) })
    } else {
      relation.constant = try read_fraction(first, sign)
    }
  }

  relation
}

test "a printed relation reads back as itself" (constant: Parts, coefficients: List<Parts>) {
  relation = Relation {
    variable: "y",
    constant: fraction_of(constant.0, constant.1),
    terms: terms_of(coefficients.filter(parts => parts.0 != 0)),
  }

  expect read_relation("{relation}") == relation
}

test "a report has each coefficient, rounded by the chosen rule" (
  intercept: Parts?,
  coefficients: List<Parts>,
  rounding: Round,
) {
  relation = Relation { variable: "z", constant: fraction_of(1, 3), terms: [] }
  fit = Fit {
    intercept: intercept.map(parts => fraction_of(parts.0, parts.1)),
    terms: terms_of(coefficients),
    dropped: [relation],
    residual_sum_of_squares: Fraction.zero(),
  }

  var expected = if intercept is some(parts) {
    "(intercept): {tenths(parts, rounding)}\n"
  } else {
    ""
  }

  for index, parts in coefficients { expected.add("x{index}: {tenths(parts, rounding)}\n") }
  expect fit.report(1, rounding) == "{expected}dropped: z = 1/3"
}

type Tenths = Decimal(1)

fn tenths(parts: Parts, rounding: Round) -> Text {
  (Tenths.from_ratio(parts.0, parts.1, rounding) else panic("it fits")).text()
}
