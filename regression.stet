// Least squares, and the search for variables that are combinations of others.

part of sums

// Fits the response to the predictors by weighted least squares. A predictor is dropped if it's an
// exact combination of the intercept and the predictors before it, so list first those to keep.
pub fn Sums.regress(self, response: Str, predictors: [Text], has_intercept: Bool = true) -> Fit
    fails Problem {
  var names = copy predictors
  names.push(response)
  columns = @columns_for(names, has_intercept)
  found = @eliminated(columns)

  last = columns.size - 1
  projection = found.project(last)
  places = @layout.weight_places + 2 * @layout.places(columns[last])
  Fit {
    intercept: if has_intercept { @coefficient(columns, projection, 0) } else { none },
    terms: @terms(columns, found, projection),
    dropped: @relations_among(columns[..last], found),
    residual_sum_of_squares: scaled(projection.residual, projection.denominator, -places),
  }
}

// Returns a relation for each variable that's an exact combination of a constant and the variables
// before it.
pub fn Sums.relations(self) -> List<Relation> fails Problem {
  columns = List<Size>.filled_by(@layout.variables.size + 1, column => column)
  @relations_among(columns, @eliminated(columns))
}

fn Sums.columns_for(self, names: [Text], has_intercept: Bool) -> List<Size> fails Problem {
  check_distinct(names)
  var columns: List<Size> = if has_intercept { [0] } else { [] }
  for name in names { columns.push(@column(name)) }
  columns
}

// In these helpers, a position is an index into `columns`, which is how the elimination counts.
fn Sums.relations_among(self, columns: [Size], found: Elimination) -> List<Relation> {
  var relations = List<Relation>()
  for position, column in columns {
    projection = found.dependence(position) else continue
    relations.push(Relation {
      variable: @layout.name(column),
      constant: if columns[0] == 0 {
        @coefficient(columns, projection, 0)
      } else {
        Fraction.zero()
      },
      terms: @terms(columns, found, projection)
        .filter(term => not term.coefficient.numerator.is_zero()),
    })
  }

  relations
}

fn Sums.terms(self, columns: [Size], found: Elimination, projection: Projection) -> List<Term> {
  positions = found.kept.filter(at => at < projection.factors.size and columns[at] != 0)
  spare_cores.filled_by(positions.size, positions.size, index => Term {
    variable: @layout.name(columns[positions[index]]),
    coefficient: @coefficient(columns, projection, positions[index]),
  })
}

// Converts a factor between scaled integers to one between the quantities that they stand for.
fn Sums.coefficient(self, columns: [Size], projection: Projection, position: Size) -> Fraction {
  target = columns[projection.factors.size]
  exponent = @layout.places(columns[position]) - @layout.places(target)
  scaled(projection.factors[position], projection.denominator, exponent)
}
