# exactfit
Regression from exact totals. This Stet package keeps the weighted sum of every product of two variables in wide integers, so rows can be added, withdrawn and merged with no rounding error. It derives means, variances, covariances and least-squares coefficients as exact fractions, and rounds each once. The same rows always give the same digits, however they were batched or revised.

Add it to a project with `stet add PATH/TO/exactfit stats/exactfit`.

```stet
import stats/exactfit { Totals, Variable }

fn main() {
  var totals = Totals.new([
    Variable { name: "staff" },
    Variable { name: "hours" },
    Variable { name: "pay", places: 2 },  // 1234 stands for 12.34.
  ])

  totals.add([2, 80, 1500_00], weight: 3)
  totals.add([5, 200, 4100_50], weight: 1)
  totals.add([9, 360, 690_00], weight: 2)
  totals.correct([9, 360, 690_00], 2, [9, 360, 6900_00], 2)

  sums = totals.sums()
  Console.print("variance: {sums.variance("pay", :sample).round(2)}")
  Console.print(sums.regress("pay", ["staff", "hours"]).report(4))
}
```
```text
variance: 8788425.05
(intercept): 0.9263
staff: 772.2394
dropped: hours = 40 * staff
```
demo/main.stet also merges batches, and has weights with decimal places.

## Collecting rows
A value is any Int, and a weight is any Int from 0 up. A row of weight 0 counts for nothing.

| Call | What it does |
|-|-|
| `Totals.new(variables, weight_places = 0)` | Starts with no rows. |
| `add(values, weight)` | Adds a row, with a value for each variable, in order. |
| `withdraw(values, weight)` | Takes a row away. |
| `correct(old_values, old_weight, new_values, new_weight)` | Does both, or neither if one is refused. |
| `merge(batch)` | Takes in other Totals with the same variables and places. To use several cores, give each a batch. |
| `sums()` | Makes the delayed carries, and returns a `Sums`, which `==` compares exactly. |

**Totals don't keep their rows, so withdraw exactly what you added.** A batch may withdraw a row that another batch holds, as long as they're merged before you ask for a statistic. Some mistaken withdrawals make a statistic fail with `:impossible_totals`, but others just give wrong figures.

The one limit is 2^63 - 1 additions and withdrawals, counting those of merged batches.

## Results
| Call on a `Sums` | What it returns |
|-|-|
| `rows`, `weight()`, `sum(x)`, `sum_of_products(x, y)` | The count of rows, and the weighted totals. |
| `mean(x)` | The weighted mean. |
| `variance(x, divisor)`, `covariance(x, y, divisor)` | For n rows of total weight W, `:population` divides by W, `:frequency` by W - 1, and `:sample` by W(n - 1)/n. |
| `regress(y, predictors, has_intercept = true)` | A `Fit`, with `intercept`, `terms`, `coefficient(x)`, `residual_sum_of_squares`, `dropped` and `report(places)`. |
| `relations()` | A `Relation` for each variable that's an exact combination of a constant and earlier variables. |

Each number is a `Fraction`. Its `round(places)` gives a `Figure`, which prints as a decimal. Ties go to the even digit, unless you pass another rule, as in `round(2, :half_up)`.

A predictor is dropped if it's an exact combination of the intercept and the predictors before it, so list first the ones that you'd rather keep. Relations are reported unrounded. A refused call fails with a `Problem` (problem.stet).

## Speed
Rows are multiplied 256 at a time, as 27-bit digits in vector registers, and each column takes only the digits that its values need. Memory doesn't grow with the rows. These times are from bench/main.stet on a Xeon with AVX-512. Adding uses one core, and a large elimination uses them all, which here was four.

| Variables | Bits in a value, and a weight | To add a row | To solve |
|-:|-:|-:|-:|
| 4 | 24, 1 | 21 ns | 0.1 ms |
| 16 | 32, 16 | 135 ns | 2 ms |
| 16 | 64, 63 | 360 ns | 4 ms |
| 100 | 32, 16 | 3 µs | 0.5 s |
| 250 | 32, 16 | 30 µs | 25 s |

## What's proved, and what's tested
**Proved,** for calls that return:
- `round` gives the fraction's exact value, rounded once by the rule that you chose. Printing the digits is only tested.
- `add`, `withdraw`, `correct` and `merge` refuse exactly the calls with a wrong width, a negative weight, different variables or places, or too many changes. A refused call changes nothing.
- Adding to one multiword total, merging two and making the delayed carries lose nothing. Working out the products that go into them is only tested.

**Checked on every call,** with a panic if it fails, by checks that are proved:
- The solution that the elimination finds satisfies the normal equations of its totals exactly.
- A variable is dropped only if its relation leaves a sum of squares of exactly zero. Choosing the totals for a model, and giving the solution its names and units, are only tested.
- Reducing a fraction to lowest terms keeps its value.

**Only tested,** on generated and extreme inputs, against plain big-integer arithmetic on the rows:
- Every total is exact, withdrawing a row restores them all, and merged batches equal a single pass. test/census.sh also runs five million rows through the real vector instructions.
- Means, variances and covariances are right, and a fit is the least-squares one in the variables' own units.
- Every redundant variable is found, and each relation holds on every row.
