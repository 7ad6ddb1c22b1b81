import random

// A value for each slot of a strip's row, and its weight.
data Line { values: List<Int>, weight: Int }

// Adds the same strip some number of times, and compares each pair's sum with the plain one.
fn expect_exact_sums(large: Size, small: Size, lines: [Line], times: Int) {
  slots = large.round_up(lanes) + small
  var groups = List<Group>.filled(slots.ceil_div(lanes), [[0.0; lanes]; strip_rows])
  for row, line in lines {
    for slot, value in line.values { groups[slot / lanes][row][slot % lanes] = F64(value) }
  }

  var tiles = Tiles.new(large, small), found = List<(Size, Size, i128)>()
  for _ in 0..times { tiles.add(groups, lines.map(line => i32(line.weight))) }
  is_used = List.filled_by(slots + 12, slot => slot < large or slots - small <= slot < slots)
  tiles.each_sum((a, b, sum) => {
    if is_used[a] and is_used[b] { found.push((min(a, b), max(a, b), sum)) }
  })

  var expected = List<(Size, Size, i128)>()
  for a in 0..slots {
    for b in a..slots {
      if not is_used[a] or not is_used[b] { continue }
      sum = lines.sum(line => i128(line.weight) * line.values[a] * line.values[b])
      expected.push((a, b, sum * times))
    }
  }

  expect found.sorted() == expected
}

// Values are close to their limits, and a column's all have one sign, so that the sums are too.
fn heavy_lines(seed: u64, large: Size, small: Size, bits: Size, count: Size) -> List<Line> {
  var rng = random.new(seed)
  limits =
    List.filled(large.round_up(lanes), 1 << value_bits) + List.filled(small, 1 << small_bits(bits))
  signs = List.filled_by(limits.size + 1, _ => 1 - 2 * rng.below(2))
  List.filled_by(count, _ => Line {
    values: List.filled_by(limits.size, slot => signs[slot] * (limits[slot] - rng.below(1000))),
    weight: signs[limits.size] * ((1 << bits) - 1 - rng.below(1 << (bits / 2))),
  })
}

type Columns = Int where 0 <= it <= 21
type WeightBits = Int where 1 <= it <= weight_bits

test "every pair of columns is summed once, exactly" (
  seed: u64,
  large: Columns,
  small: Columns,
  bits: WeightBits,
) {
  expect_exact_sums(large, small, heavy_lines(seed, large, small, bits, strip_rows), 2)
}

test "a strip of one row repeated is exact, although its digits never cancel" (
  seed: u64,
  bits: WeightBits,
) {
  expect_exact_sums(9, 3, heavy_lines(seed, 9, 3, bits, 1).repeat(strip_rows - 1), 1)
}

test "so is one whose digits are anywhere in their ranges" (seed: u64, bits: WeightBits) {
  // With a light weight, a value that's close to its limit has next to nothing in its low digits.
  var rng = random.new(seed), line = copy heavy_lines(seed, 9, 3, bits, 1)[0]
  for edit value in line.values[..9] { value = rng.between(-(1 << value_bits), 1 << value_bits) }
  expect_exact_sums(9, 3, List.filled(strip_rows - 1, line), 1)
}

test "the sums stay exact for as many strips as they take" {
  bits = each(18, 22, weight_bits)
  times = min(max_strips, max_weight / (strip_rows << bits))
  expect_exact_sums(8, 4, heavy_lines(7, 8, 4, bits, strip_rows), times)
}
