import ../tests/helpers/odd_names { OddName, lift_names }

test name_saved_as {
  `pay`       => "pay"
  `"net pay"` => "net pay"
  `""`        => ""
  `"a\\n"`    => `a\n`
  `"\"\n\r"`  => "\"\n\r"
  ""          => none
  `net pay`   => none
  `2020`      => none
  `"pay"`     => none
  `"`         => none
  `"a b`      => none
  `"a b\"`    => none
  `"a"b"`     => none
  `"a\tb"`    => none
  `"a\x09b"`  => none
  "\"a\tb\""  => "a\tb"
  `"\ö"`      => none
  "\"a\rb\""  => none
}

test "any saved name reads back" (name: OddName) {
  expect name_saved_as(saved_name(name.spelled())) == name.spelled()
}

test "a text is read as a name just when the strict reader finds only that" (inside: OddName) {
  text = each(inside.spelled(), "\"{inside.spelled()}\"")
  expected: Text? = if lift_names(text, :saved) is some(("x", [name])) { name } else { none }
  expect name_saved_as(text) == expected
}
