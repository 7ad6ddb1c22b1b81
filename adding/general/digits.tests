import ../../tests/helpers/edges { edges }

// Puts a row's digits back together, and checks that each is in range.
fn Digits.number(self, column: Size, row: Size) -> i128 {
  var number: i128 = 0
  for index, label in reverse @labels {
    if label.column != column { continue }
    digit = @planes[index][row]
    expect -base <= digit <= base
    number = number * base + digit
  }

  number
}

fn expect_exact_digits(a: Int, b: Int) {
  var factors = Digits.new(), products = Digits.new()
  var lefts = [0; block_rows], rights = [1; block_rows]
  (lefts[255], rights[255]) = (a, b)
  left = factors.push(0, lefts)
  right = factors.push(1, rights)
  products.push_product(0, factors, left, right)

  expect factors.number(0, 255) == a and factors.number(1, 255) == b
  expect products.number(0, 255) == i128(a) * b
  expect products.number(0, 0) == 0
}

test "digits add up to their number, at the edges" {
  for a in edges {
    for b in edges { expect_exact_digits(a, b) }
  }
}

test "digits add up to their number, at any width" (a: Int, b: Int, a_shift: u8, b_shift: u8) {
  expect_exact_digits(a >> (a_shift % 64), b >> (b_shift % 64))
}

fn digit_count(value: Int) -> Int { Digits.new().push(0, [value; block_rows]).count }

test digit_count {
  0               => 1
  (1 << 27) - 1   => 1
  -(1 << 27)      => 1
  1 << 27         => 2
  Int.min_value() => 3
}
