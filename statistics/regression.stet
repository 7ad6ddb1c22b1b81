// Least squares, and the search for variables that are combinations of others.

part of sums

// Fits the response to the predictors by weighted least squares. A predictor is dropped if it's an
// exact combination of the intercept and the predictors before it, so list first those to keep.
pub fn Sums.regress(self, response: Str, predictors: [Text], has_intercept: Bool = true) -> Fit
    fails Problem {
  spec asked = predictors + [response]

  claim if succeeds {
    asked.all_distinct(name => name) and every name in asked { @column_of(name) > 0 }
  }

  claim if succeeds {
    any kept: List<Size> {
      any projection: Projection {
        @is_fit(result, @model(response, predictors, has_intercept), kept, projection)
      }
    }
  }

  var names = copy predictors
  names.push(response)
  columns = @columns_for(names, has_intercept)
  found = @eliminated(columns)

  last = columns.size - 1
  projection = found.project(last)
  fit = Fit {
    intercept: if has_intercept { @coefficient(columns, projection, 0) } else { none },
    terms: @terms(columns, projection, variables_where(columns, last, at => found.kept.has(at))),
    dropped: @relations_among(columns, last, found),
    residual_sum_of_squares: @residual(columns, projection),
  }

  prove columns == @model(response, predictors, has_intercept)
  prove @is_solved(columns, found.kept, projection, last)
  prove @is_fit(fit, columns, found.kept, projection)
  fit
}

// Returns a relation for each variable that's an exact combination of a constant and the variables
// before it.
pub fn Sums.relations(self) -> List<Relation> fails Problem {
  spec all = range_list(0, @layout.variables.size + 1)

  claim if succeeds {
    any kept: List<Size> { @are_relations(result, all, all.size, kept) }
  }

  columns = List<Size>.filled_by(@layout.variables.size + 1, column => column)
  @relations_among(columns, columns.size, @eliminated(columns))
}

fn Sums.columns_for(self, names: [Text], has_intercept: Bool) -> List<Size> fails Problem {
  claim succeeds
    == (names.all_distinct(name => name) and every name in names { @column_of(name) > 0 })
  claim if succeeds {
    result == (if has_intercept { [0] } else { [] }) + names.map(name => @column_of(name))
  }

  check_distinct(names)
  var columns: List<Size> = if has_intercept { [0] } else { [] }
  for name in names { columns.push(@column(name)) }
  columns
}

// In these helpers, a position is an index into `columns`, which is how the elimination counts.
fn Sums.relations_among(self, columns: [Size], end: Size, found: Elimination) -> List<Relation> {
  proved require @has_matrix(columns, found.matrix)
  claim @are_relations(result, columns, end, found.kept)

  var relations = List<Relation>()
  for position in 0..end {
    // Every earlier column that wasn't kept has its relation.
    invariant @are_relations(relations, columns, position, found.kept)

    projection = found.dependence(position) else continue
    relation = @relation(columns, projection)
    prove @is_solved(columns, found.kept, projection, position)
    prove @is_exact_relation(relation, columns, found.kept, position)
    relations.push(relation)
  }

  relations
}

fn Sums.relation(self, columns: [Size], projection: Projection) -> Relation {
  claim @states(result, columns, projection)

  position = projection.factors.size
  used = variables_where(columns, position, at => not projection.factors[at].is_zero())
  Relation {
    variable: @name(columns[position]),
    constant: if columns[0] == 0 { @coefficient(columns, projection, 0) } else { Fraction.zero() },
    terms: @terms(columns, projection, used),
  }
}

// Returns the positions before `end` that pass a test, apart from the constant's.
inline fn variables_where(columns: [Size], end: Size, test: fn(Int) -> Bool) -> List<Int> {
  var positions = List<Int>()
  for at in 0..end {
    invariant positions
      == range_list(0, at).filter(each => is_variable(columns, each) and test(each))

    if columns[at] != 0 and test(at) { positions.push(at) }
  }

  positions
}

fn Sums.terms(self, columns: [Size], projection: Projection, positions: [Int]) -> List<Term> {
  claim @are_terms(result, columns, projection, positions)

  spare_cores.filled_by(
    positions.size,
    positions.size,
    index => @term(columns, projection, positions[index]),
  )
}

fn Sums.term(self, columns: [Size], projection: Projection, position: Size) -> Term {
  claim @is_term(result, columns, projection, position)

  Term {
    variable: @name(columns[position]),
    coefficient: @coefficient(columns, projection, position),
  }
}

fn Sums.name(self, column: Size) -> Text {
  claim column > 0 and @column_of(result) == column

  @layout.name(column)
}

// Converts a factor between scaled integers to one between the quantities that they stand for.
fn Sums.coefficient(self, columns: [Size], projection: Projection, position: Size) -> Fraction {
  claim @is_coefficient(result, columns, projection, position)

  (own, target) =
    (@layout.places(columns[position]), @layout.places(columns[projection.factors.size]))
  proof big.exponents_add(10, min(own, target), (own - target).abs())
  scaled(projection.factors[position], projection.denominator, own - target)
}

fn Sums.residual(self, columns: [Size], projection: Projection) -> Fraction {
  claim @is_residual(result, columns, projection)

  places = @layout.places(columns[projection.factors.size])
  proof big.exponents_add(10, places, places)
  proof big.exponents_add(10, @layout.weight_places, 2 * places)
  scaled(projection.residual, projection.denominator, -(@layout.weight_places + 2 * places))
}
