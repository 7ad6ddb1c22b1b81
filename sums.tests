import ./common/layout { Variable }
import ./tests/helpers/refusals { refusal_of }

fn sums_with(rows: Int, totals: [Int]) -> Sums {
  layout = Layout { variables: ["a", "b"].map(name => Variable { name }), weight_places: 0 }
  of(layout, rows, totals.map(total => Integer.from_int(total)), proof_only(true))
}

fn expect_same_refusals(sums: Sums) {
  for (a, b) in [(1, 1), (1, 2), (2, 1)] {
    expect refusal_of(() => sums.check_pair(a, b, centered(sums.products, a, b)))
      == refusal_of(() => sums.eliminated([0, a, b]))
  }
}

test "a covariance refuses the small totals that an elimination does" {
  (rows, weight) = (each(0..4), each(-1..4))
  for n in 0..4 * 4 * 6 * 6 * 6 {
    sums = [n % 4 - 1, n / 4 % 4 - 1]
    products = [n / 16 % 6 - 1, n / 96 % 6 - 2, n / 576 - 1]
    expect_same_refusals(sums_with(rows, [weight, sums[0], products[0], sums[1]] + products[1..]))
  }
}

test "and the large ones" (rows: u8, weight: u16, a: i16, b: i16, aa: u32, ab: i32, bb: u32) {
  expect_same_refusals(sums_with(rows, [Int(weight), a, aa, b, ab, bb]))
}
