// The plain version, which the tests compare the package with. It uses none of the package's code.

import big { Integer }

pub data Row { values: List<Int>, weight: Int }

// Column 0 is the constant 1, and the rest are the row's values.
pub fn Row.at(self, column: Size) -> Int {
  if column == 0 { 1 } else { @values[column - 1] }
}

pub fn sum_of_products(rows: [Row], a: Size, b: Size) -> Integer {
  var sum = Integer.from_int(0)
  for row in rows {
    sum = sum.add(Integer.from_int(row.weight).mul_int(row.at(a)).mul_int(row.at(b)))
  }

  sum
}
