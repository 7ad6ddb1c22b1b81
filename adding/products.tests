type Column = Int where 0 <= it < 3

// Two Ints multiply to as much as 2^126, so a few of these are enough to need a carry.
data Addition { a: Column, b: Column, first: Int, second: Int }

fn products_of(additions: [Addition]) -> Products {
  var products = Products.new(3)
  for each in additions { products.add(each.a, each.b, i128(each.first) * each.second) }
  products
}

test "a total is the sum of what was added and merged" (
  added: List<Addition>,
  merged: List<Addition>,
) {
  var products = products_of(added), expected = List.filled(6, Integer.from_int(0))
  products.merge(products_of(merged))
  for each in added + merged {
    amount = Integer.from_int(each.first).mul_int(each.second)
    index = pair_index(each.a, each.b)
    expected[index] = expected[index].add(amount)
  }

  expect products.carried() == expected
}

test "a total carries in either direction" {
  amount = each(i128.max_value(), i128.min_value())
  var products = Products.new(1)
  for _ in 0..5 { products.add(0, 0, amount) }
  products.merge(copy products)
  expect products.carried() == [Integer.from_i128(amount).mul_int(10)]
}

test "a column's multiples count toward the totals on both sides of it" {
  var products = Products.new(3), cells = [i32(0); vector_cells]
  (cells[0], cells[1], cells[2]) = (1, -2, 3)
  products.add_multiples(1, 10, cells)
  products.add(1, 2, 5)
  expect "{products.carried()}" == "[0, 10, -20, 0, 35, 0]"
}

test "totals start from numbers on each side of what an i128 holds" {
  edge = Integer.from_int(1).shl(127)
  totals = [edge.sub_int(1), edge, edge.neg(), edge.neg().sub_int(1), edge.shl(125), edge.shr(127)]
  var products = Products.of(3, totals)
  expect products.carried() == totals
  products.merge(copy products)
  expect products.carried() == totals.map(total => total.mul_int(2))
}

test "totals that all fit in an i128 take no wide parts" {
  expect Products.of(1, [Integer.from_i128(i128.min_value())]).high.is_empty()
}
