// What the numbers in a row mean.

import ./problem { Problem }

// A value is a scaled integer. With 2 places, 1234 stands for 12.34.
pub data Variable { name: Text, places: Size = 0 }

// Column 0 is the constant 1, and the variables follow it.
pub data Layout { variables: List<Variable>, weight_places: Size }

pub fn Layout.name(self, column: Size) -> Str { @variables[column - 1].name }

pub fn Layout.places(self, column: Size) -> Size {
  if column == 0 { 0 } else { @variables[column - 1].places }
}

pub fn check_distinct(names: [Text]) {
  var seen = Set<Text>()
  for name in names {
    if seen.has(name) { fail Problem.repeated_variable(name) }
    seen.add(name)
  }
}
