// What a regression returns, and how it's printed.

import ../names/printed_names { has_printed_names, has_no_controls, part_follows, printed_name }
import ./fraction { Fraction }

pub data Term { variable: Text, coefficient: Fraction }

// Says that on every row, `variable` is exactly the constant plus the terms. No term is zero.
pub data Relation { variable: Text, constant: Fraction, terms: List<Term> }

// A relation prints unrounded, as in "net = -5 + 4/5 * gross - tax", since it wouldn't hold
// otherwise.
pub Relation is Shown {
  fn text(self) -> Text {
    // No name can split or overwrite the line, or pass for a number, an operator or another name.
    claim has_no_controls(result)
    claim has_printed_names(result, [@variable.bytes] + @terms.map(term => term.variable.bytes))

    var sum = if @constant.numerator.is_zero() and not @terms.is_empty() {
      ""
    } else {
      "{@constant}"
    }

    for at, term in @terms {
      invariant has_no_controls(sum)
      invariant has_printed_names(sum, @terms[..at].map(each => each.variable.bytes))

      spec before = sum
      is_negative = term.coefficient.numerator.negative
      if not sum.is_empty() {
        sum.add(if is_negative { " - " } else { " + " })
      } else if is_negative {
        sum.add("-")
      }

      size = "{term.coefficient}"
      if size != "1" and size != "-1" { sum.add("{size.trim_prefix("-")} * ") }
      name = printed_name(term.variable)
      proof part_follows(before, sum[before.size..], name)
      sum.add(name)
    }

    "{printed_name(@variable)} = {sum}"
  }
}

// A weighted least-squares fit. Each predictor is either in `terms` or in `dropped`, in the order
// that they were given.
pub data Fit {
  // This is none for a fit through the origin.
  intercept: Fraction?,
  terms: List<Term>,
  dropped: List<Relation>,
  residual_sum_of_squares: Fraction,
}

// Returns none for a variable that was dropped, or that wasn't a predictor.
pub fn Fit.coefficient(self, variable: Str) -> Fraction? {
  claim (result is none) == @terms.all(term => term.variable != variable)
  claim if result is some(found) {
    @terms.any(term => term.variable == variable and term.coefficient == found)
  }

  term = try @terms.first_where(each => each.variable == variable)
  term.coefficient
}

// Returns a line for each coefficient, rounded once, and one for each variable that was dropped.
pub fn Fit.report(self, places: Size, rounding: Round = :half_even) -> Text {
  var lines = List<Text>()
  if @intercept is some(intercept) {
    lines.push("(intercept): {intercept.round(places, rounding)}")
  }

  for term in @terms {
    lines.push("{printed_name(term.variable)}: {term.coefficient.round(places, rounding)}")
  }

  for relation in @dropped { lines.push("dropped: {relation}") }
  lines.join("\n")
}
