import ../tests/helpers/odd_names { OddName, lift_names }

fn message(problem: Problem) -> Text { "{problem}" }

test message {
  :repeated_variable("pay") => "the variable pay is named twice"
  :unknown_variable("pay")  => "there's no variable named pay"
  :wrong_width(1)           => "a row needs 1 value"
  :wrong_width(3)           => "a row needs 3 values"
  :wrong_width(2)           => "a row needs 2 values"
  :negative_weight          => "a weight can't be negative"
  :different_layout         => "batches can only be merged if they have the same variables and places"
  :impossible_totals        => "no rows have these totals, so one was withdrawn without being added"
}

fn name_between(text: Str, before: Str, after: Str) -> Text? {
  (shape, found) = try lift_names(try text.strip_prefix(before)?.strip_suffix(after))
  if shape == "x" { found[0] } else { none }
}

fn expect_to_read_back(name: Str) {
  unknown = message(:unknown_variable(name))
  expect name_between(unknown, "there's no variable named ", "") == name
  repeated = message(:repeated_variable(name))
  expect name_between(repeated, "the variable ", " is named twice") == name
  constant = message(:constant_variable(name))
  expect name_between(constant, "the variable ", " doesn't vary") == name
}

test "any name reads back from a refusal" (name: OddName) { expect_to_read_back(name.spelled()) }

test "each of the first 256 characters reads back, wherever it is in a name" {
  for code in 0..256 {
    c = Char(u8(code))
    for name in ["{c}", "{c}a", "a{c}", "a{c}a", "{c}{c}"] { expect_to_read_back(name) }
  }
}
