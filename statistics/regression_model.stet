// What `regress` and `relations` claim. None of this is built.
//
// A model is a list of columns, and a *position* is an index into it. A Projection is a solution in
// the scaled integers, and these say how a Fit or a Relation has to report one.

part of sums

// The constant if there's an intercept, then the predictors, and last the response.
spec fn Sums.model(self, response: Str, predictors: [Text], has_intercept: Bool) -> [Int] {
  (if has_intercept { [0] } else { [] })
    + predictors.map(name => @column_of(name))
    + [@column_of(response)]
}

// The fit reports a solution of the normal equations. The predictors that were kept are its terms,
// and each of the others has an exact relation.
spec fn Sums.is_fit(self, fit: Fit, columns: [Int], kept: [Size], projection: Projection) -> Bool {
  last = columns.size - 1
  used = range_list(0, last).filter(at => is_variable(columns, at) and kept.has(at))
  @is_solved(columns, kept, projection, last)
    and (fit.intercept is none) == is_variable(columns, 0)
    and (if fit.intercept is some(intercept) { @is_coefficient(intercept, columns, projection, 0) })
    and @are_terms(fit.terms, columns, projection, used)
    and @are_relations(fit.dropped, columns, last, kept)
    and @is_residual(fit.residual_sum_of_squares, columns, projection)
}

// There's a relation for each position before `end` that wasn't kept, in order.
spec fn Sums.are_relations(
  self,
  relations: [Relation],
  columns: [Int],
  end: Int,
  kept: [Size],
) -> Bool {
  dropped = range_list(0, end).filter(at => not kept.has(at))
  relations.size == dropped.size and every index, relation in relations {
    @is_exact_relation(relation, columns, kept, dropped[index])
  }
}

// The relation states a fit on earlier columns that leaves a sum of squares of exactly zero.
spec fn Sums.is_exact_relation(
  self,
  relation: Relation,
  columns: [Int],
  kept: [Size],
  position: Int,
) -> Bool {
  any projection: Projection {
    @is_solved(columns, kept, projection, position)
      and projection.residual.value() == 0
      and @states(relation, columns, projection)
  }
}

// The projection fits the column at one position to those that were kept before it.
spec fn Sums.is_solved(
  self,
  columns: [Int],
  kept: [Size],
  projection: Projection,
  position: Int,
) -> Bool {
  projection.uses_only(kept) and any matrix: Matrix {
    @has_matrix(columns, matrix) and projection.solves(matrix, position)
  }
}

pub spec fn Sums.has_matrix(self, columns: [Int], matrix: Matrix) -> Bool {
  matrix.size == columns.size and every i, row in matrix {
    row.size == columns.size
      and every j, total in row { total.value() == @units_of(columns[i], columns[j]) }
  }
}

spec fn Sums.states(self, relation: Relation, columns: [Int], projection: Projection) -> Bool {
  position = projection.factors.size
  used = range_list(0, position)
    .filter(at => is_variable(columns, at) and factor_at(projection, at) != 0)
  @is_name_at(relation.variable, columns, position)
    and (if is_variable(columns, 0) {
      relation.constant.is_ratio(0, 1)
    } else {
      @is_coefficient(relation.constant, columns, projection, 0)
    })
    and @are_terms(relation.terms, columns, projection, used)
}

spec fn Sums.are_terms(
  self,
  terms: [Term],
  columns: [Int],
  projection: Projection,
  positions: [Int],
) -> Bool {
  terms.size == positions.size
    and every index, term in terms { @is_term(term, columns, projection, positions[index]) }
}

spec fn Sums.is_term(
  self,
  term: Term,
  columns: [Int],
  projection: Projection,
  position: Int,
) -> Bool {
  @is_name_at(term.variable, columns, position)
    and @is_coefficient(term.coefficient, columns, projection, position)
}

spec fn Sums.is_name_at(self, name: Str, columns: [Int], position: Int) -> Bool {
  is_variable(columns, position) and @column_of(name) == columns[position]
}

// A value is its scaled integer over its scale. So the coefficient times that is the factor times
// the scaled integer, over the denominator and the target's scale.
spec fn Sums.is_coefficient(
  self,
  coefficient: Fraction,
  columns: [Int],
  projection: Projection,
  position: Int,
) -> Bool {
  target = projection.factors.size
  0 <= position < target < columns.size
    and coefficient.is_ratio(
      factor_at(projection, position) * @scale(columns[position]),
      projection.denominator.value() * @scale(columns[target]),
    )
}

spec fn Sums.is_residual(self, squares: Fraction, columns: [Int], projection: Projection) -> Bool {
  columns.get(projection.factors.size) is some(target)
    and squares.is_ratio(
      projection.residual.value(),
      projection.denominator.value() * ten_to(@weight_places()) * @scale(target) * @scale(target),
    )
}

spec fn is_variable(columns: [Int], position: Int) -> Bool { (columns.get(position) else 0) != 0 }

spec fn factor_at(projection: Projection, position: Int) -> Int {
  if projection.factors.get(position) is some(factor) { factor.value() } else { 0 }
}
