# exactfit
Regression from exact totals. This Stet package keeps the weighted sum of every product of two variables in wide integers, so rows can be added, withdrawn and merged with no rounding error. It derives means, variances, covariances and least-squares coefficients as exact fractions, and standard deviations and correlations as exact roots, and rounds each once. The same rows always give the same digits, however they were batched or revised.

Add it to a project with `stet add PATH/TO/exactfit stats/exactfit`.

```stet
import stats/exactfit { Totals, Variable }

fn main() {
  var totals = Totals.new([
    Variable { name: "staff" },
    Variable { name: "hours" },
    Variable { name: "pay", places: 2 },  // 1234 stands for 12.34.
  ])

  totals.add([2, 80, 1500_00], weight: 3)
  totals.add([5, 200, 4100_50], weight: 1)
  totals.add([9, 360, 690_00], weight: 2)
  totals.correct([9, 360, 690_00], 2, [9, 360, 6900_00], 2)

  sums = totals.sums()
  Console.print("variance: {sums.variance("pay", :sample).round(2)}")
  Console.print("standard deviation: {sums.standard_deviation("pay", :sample).round(2)}")
  Console.print("correlation: {sums.correlation("staff", "pay").round(3)}")
  Console.print(sums.regress("pay", ["staff", "hours"]).report(4))
}
```
```text
variance: 8788425.05
standard deviation: 2964.53
correlation: 0.999
(intercept): 0.9263
staff: 772.2394
dropped: hours = 40 * staff
```
demo/main.stet also merges batches, and has weights with decimal places.

## Collecting rows
A value is any Int, and a weight is any Int from 0 up. A row of weight 0 counts for nothing.

| Call | What it does |
|-|-|
| `Totals.new(variables, weight_places = 0)` | Starts with no rows. |
| `add(values, weight)` | Adds a row, with a value for each variable, in order. |
| `withdraw(values, weight)` | Takes a row away. |
| `correct(old_values, old_weight, new_values, new_weight)` | Does both, or neither if one is refused. |
| `merge(batch)` | Takes in other Totals with the same variables and places. To use several cores, give each a batch. |
| `sums()` | Makes the delayed carries, and returns a `Sums`, which `==` compares exactly. |
| `variables()`, `weight_places()` | Return what was declared. |
| `save()`, `Totals.load(text)` | Turn the totals into a text, and back. |

**Totals don't keep their rows, so withdraw exactly what you added.** A batch may withdraw a row that another batch holds, as long as they're merged before you ask for a statistic. Some mistaken withdrawals make a statistic fail with `:impossible_totals`, but others just give wrong figures. An impossible total stops only the statistics that use it, so **after one such refusal, trust no figure from those totals,** even one that isn't refused.

Two natural mistakes give wrong figures with no warning, since totals can't tell them from proper calls:
- **A withdrawal with any weight above 0 takes away one whole row, so change a row's weight by correcting it.** If 10, 20, 30 and 40 each have weight 3, `correct([10], 3, [10], 2)` gives a sample variance of 152.07. `withdraw([10], 1)` leaves a count of three rows, and gives 171.07.
- **A correction is applied every time that it's sent, so keep track of those that you've made.** For 10, 20, 30, 40 and 50, correcting 30 to 35 gives a mean of 31. Sending it again gives 32, and the count of rows and the weight still look right.

The one limit is 2^63 - 1 additions and withdrawals, counting those of merged batches.

## Saving and loading
Any totals can be saved, and loading needs only the text. Loaded totals can be added to, withdrawn from, corrected, merged and saved like any others. The package touches no files, so keep the text wherever you like.

```stet
import stats/exactfit { Totals, Variable }

fn main() {
  variables = [Variable { name: "staff" }, Variable { name: "net pay", places: 2 }]
  var release = Totals.new(variables, weight_places: 1)
  release.add([2, 1_50], weight: 30)
  release.add([5, 4_10], weight: 10)
  text = release.save()
  Console.print(text)

  // Weeks later, a return is corrected. This can be in another program.
  var revised = Totals.load(text)
  revised.correct([5, 4_10], 10, [5, 4_50], 10)
  Console.print(revised.sums().regress("net pay", ["staff"]).report(2))
}
```
```text
exactfit totals 1
rows 2
weight places 1 total 40
variable staff places 0 totals 110 370
variable "net pay" places 2 totals 8600 29500 2356000
sha256 8c62cbbc54c1dd2226c91ea969202316638a06be8ea65da374dcb4e13d40a283

(intercept): -0.50
staff: 1.00
```

- **The digest finds accidents, but not forgery.** Anyone who changes the text can work it out again.
- **A batch that's merged twice counts twice.** Nothing in a text says which batch it is, so keep track of those that you've merged.
- **A text can give rows away.** The totals of a few rows can show those rows, and two saves that are a row apart show that row. Guard them as you would the returns.

### The form
The same rows, variables and places always save as the same text, in the form that's printed above. It begins with the version, the count of rows, and the weights' places and total.

- Each variable has a line, in order, with its name [quoted as in a relation](#how-names-print), except that the only control characters escaped are line feeds and carriage returns. Its totals are its weighted sum, its weighted products with each earlier variable in order, and then with itself.
- Totals are in the scaled integers that were given. A number has no leading zeros or plus sign, and zero has no minus sign.
- One space separates items. Every line ends with a line feed, so don't let an editor or a transfer change the line endings.
- The last line has the SHA-256, in lower case, of the UTF-8 of everything before that line.

### What loading refuses
Loading fails with the first of these that applies. Impossible totals do load, and stop statistics as any others do.

| If | The `Problem` | Prints as |
|-|-|-|
| The text doesn't begin with `exactfit totals 1` | `:unknown_version` | this isn't version 1 of saved totals |
| It doesn't end with exactly the right last line | `:damaged_text` | the saved totals are damaged |
| A line isn't just as saving would write it, or has places that couldn't be declared | `:wrong_line(4)`, for the first, counting from 1 | line 4 of the saved totals is wrong |
| A name is repeated | `:repeated_variable("staff")` | the variable staff is named twice |
| N is over the limit | `:too_many_changes` | totals can't take 2^63 additions and withdrawals |

The text doesn't say how many changes were made, so loaded totals count as N toward the limit. That's the smallest whole number for which, ignoring signs, the count of rows is at most N and every total is at most N × 2^189.

Loading takes time and memory in proportion to the text's length. The costliest text in test/programs/archive.stet is all zeros, and takes about 8 s and 4 GB for 100 MB. A statistic has no such bound, since it works out 10 to the power of the places. With huge places it can panic or never finish, so look at `variables()` and `weight_places()` if a text comes from someone you don't trust.

## Results
| Call on a `Sums` | What it returns |
|-|-|
| `rows`, `weight()`, `sum(x)`, `sum_of_products(x, y)` | The count of rows, and the weighted totals. |
| `mean(x)` | The weighted mean. |
| `variance(x, divisor)`, `covariance(x, y, divisor)` | For n rows of total weight W, `:population` divides by W, `:frequency` by W - 1, and `:sample` by W(n - 1)/n. |
| `standard_deviation(x, divisor)` | The square root of that variance, in the variable's own units. It's refused just when the variance is. |
| `correlation(x, y)` | The covariance over the product of the standard deviations. It's refused when the population covariance is, or else with `:constant_variable` for the first of the two that doesn't vary. |
| `regress(y, predictors, has_intercept = true)` | A `Fit`, with `intercept`, `terms`, `coefficient(x)`, `residual_sum_of_squares`, `dropped` and `report(places)`. |
| `relations()` | A `Relation` for each variable that's an exact combination of a constant and earlier variables. |

A standard deviation or a correlation is a `Root`, which holds its exact square, with its own sign, as `signed_square`. Every other number is a `Fraction`. For both, `round(places)` gives a `Figure`, which prints as a decimal. Ties go to the even digit, unless you pass another rule, as in `round(2, :half_up)`.

A predictor is dropped if it's an exact combination of the intercept and the predictors before it, so list first the ones that you'd rather keep. Relations are reported unrounded. A refused call fails with a `Problem` (problem.stet).

### How names print
Any text can be a name. You give it, and read it from a `Term`, a `Relation` or a `Problem`, exactly as it was declared. But a printed relation, a report and the text of a refusal quote any name that could be mistaken for something else:

    dropped: "2022" = 1 - "2020" - "2021"

- A name is *plain* if it begins with an ASCII letter or an underscore, and has only ASCII letters, digits and underscores. It prints as it is.
- Any other name, including the empty one, prints between double quotes. Inside them, a double quote is written `\"`, a backslash `\\`, a line feed `\n` and a carriage return `\r`.
- Any other *control character*, which is one from U+0000 to U+001F or from U+007F to U+009F, is written `\x` and its code point in two lower-case hex digits. So `10-48`, a backspace and `9` print as `"10-48\x089"`.

That has two limits:
- **Other invisible or look-alike characters are left alone,** such as U+2028, a zero-width space or a Cyrillic а. So two names can still look the same on a screen, though their texts differ.
- **A saved text can still hold control characters,** since [its form](#the-form) has no `\x`. So can a name that you read from `variables()`, a `Term`, a `Relation` or a `Problem`. Take care before you show either on a terminal.

## Speed
bench/survey.stet is a year of a business survey: 10 million rows of 60 variables in 2,000 batches, and then 50 revisions that each publish every mean, every covariance and a regression. These times are from a four-core 2 GHz Xeon with AVX-512, whose speed drifted by a fifth from run to run. With only AVX2, the first line takes 2.6 s.

| The batches are | To add the rows | In all | Memory |
|-|-:|-:|-:|
| Merged as each is filled | 1.4 s | 1.7 s | 11 MB |
| All kept until the end | 1.5 s | 1.9 s | 150 MB |
| Filled on four cores, and all kept | 0.45 s | 0.75 s | 150 MB |

Adding to one batch uses one core, and a large regression uses them all. Memory doesn't grow with the rows. A batch of that survey takes about 75 KB. Rows that aren't narrow add 130 KB, and the batch takes about 750 KB once it has had 256 of them.

Batches can be as small as one row. With 60 variables, a batch of up to a dozen rows takes about twice as long to fill and merge with values up to 10^12 as with narrow ones, and up to about four times as long with the slowest weights and values. Longer batches come closer to the times of a single pass, where 64-bit values with 63-bit weights take nearly five times as long as narrow rows.

- **Narrow rows are the quickest** (narrow.stet, outliers.stet). Those have six or more variables, a weight below 2^27, and values within 2^29. One value in eight can be larger, if it still fits in an Int when it's weighted. They're multiplied in floats, as digits that are too short ever to round, and a variable that's always 0 or 1 costs little where it's 0.
- **Any other row** is multiplied as 27-bit digits in integers, 256 rows at a time (block.stet). The rows of small batches share a block once they're merged, and `sums()` multiplies any that are still waiting.
- **The elimination is Bareiss's.** From ten columns up, its determinants are held as residues by many primes (bareiss_residues.stet). It uses only as many as the variables that it keeps call for, and if one happens to divide a pivot, others take its place.

These times are from bench/main.stet.

| Variables | Bits in a value, and a weight | To add a row | To solve |
|-:|-:|-:|-:|
| 4 | 24, 1 | 23 ns | 0.05 ms |
| 16 | 28, 16 | 60 ns | 0.7 ms |
| 16 | 32, 16 | 165 ns | 0.8 ms |
| 16 | 64, 63 | 410 ns | 1.5 ms |
| 100 | 28, 16 | 1.3 µs | 20 ms |
| 100 | 32, 16 | 2.4 µs | 25 ms |
| 250 | 32, 16 | 20 µs | 0.4 s |

## What's proved, and what's tested
Three limits apply throughout:
- **With six or more variables, exact totals rest partly on tests.** Most everyday rows are then [narrow](#speed), and are multiplied in floats. That the floats give exact sums is only tested, and nothing checks it at run time. With fewer than six variables, the totals use no floats, and are proved exact outright.
- **A figure is only as right as its totals.** A mistaken withdrawal, a correction that's sent twice, a batch that's merged twice or a forged text gives totals that aren't those of your rows, and no proof rules that out.
- **No proof rules out a panic.** Each is about calls that return, and relies on the claims of the libraries that it uses, chiefly `big`.

model.stet says what an exact total is, regression_model.stet what a fit is, and snapshot_model.stet what a saved text is. proved.stet and least_squares.stet have the rules that follow. A claim of your own can't be proved if it calls `sums()` or `save()` itself. Call those in the function's body, and claim something of the result, as proved.stet does.

### The totals
**Proved, if the floats give exact sums:**
- Every total that `sums()` returns is the exact sum over all that was loaded, added, withdrawn, corrected and merged.
- Adding a row and withdrawing it leaves equal sums, even with other changes in between, or in different batches.
- The same changes give equal sums, however they're ordered and batched.

**Proved outright:**
- The count of rows is right, and two `Sums` are equal just when their variables, places, counts and totals are.
- `add`, `withdraw`, `correct` and `merge` refuse exactly the calls with a wrong width, a negative weight, different variables or places, or too many changes, and report the first of those. A refused call changes nothing.

**Only tested:** the time that small batches take. test/batches.sh compares heavy rows with light ones, for 1.2 million returns and for a hundred drawn kinds of batch.

**Where the floats come in.** The proof covers rows that aren't narrow, the few large values in those that are, and the carries. It follows a narrow row as far as the floats, and starts again with the sums that they return (`Running.add_to`). The claims call the assumption in between `were_floats_exact`.
- It's proved that the floats never get larger values, more rows or more weight than their limits allow, even in a merge.
- It's proved that within those limits, the whole numbers that they should hold all fit in a float (proofs/tiles.stet, proofs/flags.stet). That's a proof about the method and its constants, and not about the code.
- The code itself is only tested: its arithmetic, its shortcut for variables that are always 0 or 1, its merging, and putting each sum back in the right total (plan.stet, running.stet, tiles.stet, flags.stet). The tests compare it with big integers on generated rows and at each limit. test/census.sh also runs five million rows of each kind through the real vector instructions, and test/survey.sh checks a whole survey's figures.

### Saving and loading
The *exact text* of some totals is the form above, filled in with their exact sums.

**Proved:**
- `save` returns the exact text, if the floats give exact sums. The same changes give the same exact text, however they're ordered and batched.
- Loading never refuses the exact text of any totals, and gives back their variables, places, count and totals. The loaded totals have at least as much room for changes as the originals, and after the same changes the two have the same exact text.
- Any text that loads saves again as exactly that text, and counts as [N changes](#what-loading-refuses).

**Only tested:**
- A text that's refused gets the right refusal, and the right line's number.
- Loading never panics. Nor do statistics on the totals that it accepts, unless the places are huge.
- Loading takes linear time. test/archive.sh gives it nine awkward texts of 20 MB. Its memory was only measured by hand.

### The figures
**Proved,** from the totals that a `Sums` has:
- A weight, sum, sum of products, mean, variance or covariance is the exact fraction for the variables that you named, in their own units and with the divisor that you chose. A covariance equals what two passes over the rows would give, and a variance is never negative.
- A mean, variance or covariance is refused just when a name is unknown, there are no rows, the divisor isn't positive, or the totals fail a test for impossible ones (`are_possible`).
- A standard deviation is the exact root of that variance, and is refused just when the variance is. It's never negative, however it's rounded.
- A correlation is exactly the covariance over the product of the standard deviations. It's refused just when the population covariance is, or a variable doesn't vary. It's never below -1 or above 1, however it's rounded, and even after a mistaken withdrawal.
- Whichever variable is named first, a correlation gives the same figure, or is refused both ways.
- In a fit or a relation, each coefficient is under its own variable's name and in the right units. Every predictor is either a term or dropped with its relation.
- `round` gives the exact value of the fraction or the root, rounded once by the rule that you chose, and the figure prints as that value, with all its places and no minus sign on zero.
- No printed name, relation or refusal has a control character in it, and two different names never print as the same text (names.stet).
- Whatever the variables are named, reading a printed relation from left to right finds exactly their names, in order. The numbers and signs between the names are only tested.

**Checked on every call.** The code that finds these answers isn't proved. A proved check tests each one, and panics if it's wrong.
- A fit is the exact least-squares one, so no other coefficients leave a smaller sum of squares on the rows. It uses no variable that was dropped.
- A variable is dropped only if its relation holds exactly on every row that has any weight.
- Reducing a fraction keeps its value.
- The whole square root that `big` gives, from which a root is rounded, is the right one.

**Only tested,** on generated and extreme inputs:
- Every redundant variable is found. Fits and relations are checked against their rows, with five variables and with a survey's 26 to 32, which reach the narrow rows, the residues and the other cores.
- The elimination gives the same numbers on residues as in big integers, and refuses the same totals, even where its primes divide a pivot.
- `regress` and `relations` refuse only what they should. Their proofs don't say that they ever give an answer.
- Real rows are never refused as impossible.
- A refused statistic reports the right problem, and names the right variable.
- A fraction is in lowest terms, and prints as it should.
- A whole printed relation reads back as itself, so no two print alike. Reports and refusals print as they should, whatever the names, and a report's only control characters are the line feeds between its lines.
- A printed name has just the escapes that its rule calls for.
