// Numbers for tests, at the places where a value needs one more digit.

pub const edges: List<Int> = edge_list()

fn edge_list() -> List<Int> {
  var numbers: List<Int> = [0, 1, -1, Int.max_value(), Int.min_value()]
  for bits in [26, 27, 28, 53, 54, 55] {
    numbers.extend([(1 << bits) - 1, 1 << bits, -(1 << bits), -(1 << bits) - 1])
  }

  numbers
}
