// What the numbers in a row mean.

import ./problem { Problem }

// A value is a scaled integer. With 2 places, 1234 stands for 12.34.
pub data Variable { name: Text, places: Size = 0 }

// Column 0 is the constant 1, and the variables follow it.
pub data Layout { variables: List<Variable>, weight_places: Size }

// The column of the variable with this name, or 0 if there's none.
pub spec fn Layout.column_of(self, name: Str) -> Int {
  claim 0 <= result <= @variables.size

  1 + (@variables.find_where(variable => variable.name == name) else -1)
}

pub spec fn Layout.places_of(self, column: Int) -> Int {
  if @variables.get(column - 1) is some(variable) { variable.places } else { 0 }
}

pub spec fn Layout.has_distinct_names(self) -> Bool {
  @variables.all_distinct(variable => variable.name)
}

pub fn Layout.name(self, column: Size) -> Str { @variables[column - 1].name }

pub fn Layout.places(self, column: Size) -> Size {
  if column == 0 { 0 } else { @variables[column - 1].places }
}

pub fn check_distinct(names: [Text]) {
  claim succeeds == names.all_distinct(name => name)

  var seen = Set<Text>()
  for index, name in names {
    invariant every each: Text { seen.has(each) == names[..index].has(each) }

    if seen.has(name) { fail Problem.repeated_variable(name) }
    seen.add(name)
  }
}
