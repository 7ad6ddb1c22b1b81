// Two regions send in a business survey, a respondent then corrects a return, and the office
// publishes its figures before and after.

import exactfit { Sums, Totals, Variable }

fn new_batch() -> Totals {
  variables = [
    Variable { name: "wages", places: 2 },
    Variable { name: "materials", places: 2 },
    Variable { name: "costs", places: 2 },
    Variable { name: "turnover", places: 2 },
  ]

  // A weight of 125 stands for 12.5 firms.
  Totals.new(variables, weight_places: 1)
}

fn publish(title: Str, sums: Sums) {
  Console.print("{title}, from {sums.rows} returns")
  Console.print("mean turnover: {sums.mean("turnover").round(2)}")
  Console.print("variance of turnover: {sums.variance("turnover", :sample).round(2)}")
  Console.print("covariance with wages: {sums.covariance("turnover", "wages", :sample).round(2)}")
  Console.print(sums.regress("turnover", ["wages", "materials", "costs"]).report(4))
}

fn main() {
  var north = new_batch(), south = new_batch()
  north.add([120_50, 80_25, 200_75, 260_10], 125)
  north.add([310_00, 95_40, 405_40, 512_00], 40)
  north.add([75_20, 140_00, 215_20, 2_490_00], 210)
  south.add([48_90, 22_10, 71_00, 98_35], 305)
  south.add([205_75, 310_60, 516_35, 601_80], 55)

  var country = new_batch()
  country.merge(north)
  country.merge(south)
  publish("First release", country.sums())

  // The third firm's turnover had a digit too many.
  country.correct([75_20, 140_00, 215_20, 2_490_00], 210, [75_20, 140_00, 215_20, 249_00], 210)
  Console.print("")
  publish("Revised", country.sums())
}
