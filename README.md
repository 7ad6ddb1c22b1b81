# exactfit
This Stet package is for statistics that have to be revised and still be reproducible. You give it rows of scaled integers with weights, and you can withdraw, correct and merge them with no rounding error. It works out means, variances, standard deviations, covariances, correlations and least-squares fits exactly, and rounds each figure once. The same rows always give the same digits, however they were batched or revised.

## A first regression
Make a project, and add the package to it.

    stet new survey tool empty
    cd survey
    stet add PATH/TO/exactfit stats/exactfit

Put this program in src/main.stet, and run it with `stet run src/main.stet`.

```stet
import stats/exactfit { Totals, Variable }

fn main() {
  var totals = Totals.new([
    Variable { name: "staff" },
    Variable { name: "hours" },
    Variable { name: "pay", places: 2 },  // 1234 stands for 12.34.
  ])

  totals.add([2, 80, 1500_00], weight: 3)
  totals.add([5, 200, 4100_50], weight: 1)
  totals.add([9, 360, 690_00], weight: 2)
  totals.correct([9, 360, 690_00], 2, [9, 360, 6900_00], 2)

  sums = totals.sums()
  Console.print("variance: {sums.variance("pay", :sample).round(2)}")
  Console.print("standard deviation: {sums.standard_deviation("pay", :sample).round(2)}")
  Console.print("correlation: {sums.correlation("staff", "pay").round(3)}")
  Console.print(sums.regress("pay", ["staff", "hours"]).report(4))
}
```
```text
variance: 8788425.05
standard deviation: 2964.53
correlation: 0.999
(intercept): 0.9263
staff: 772.2394
dropped: hours = 40 * staff
```

Hours are always 40 times staff here, so the fit drops them and says why. demo/main.stet is a longer example, which also merges batches. Read [the warnings](#warnings) before you publish a figure.

## What's proved, and what's only tested
Three limits apply throughout:
- **With six or more variables, exact totals rest partly on tests.** Most everyday rows are then multiplied in floats. The floats' sums are only tested, against big integers, and nothing checks them at run time. It's proved that the floats are never given more than their method has room for, but not that the code follows that method. With fewer than six variables, no floats are used.
- **A figure is only as right as its totals.** No proof rules out the mistakes in [the warnings](#warnings).
- **No proof rules out a panic.** Each is about calls that return, and relies on the claims of the libraries that it uses.

**These are proved, if the floats give exact sums:**
- Every total is the exact sum over all that was loaded, added, withdrawn, corrected and merged. So withdrawing a row restores every total, and the order and batching of the changes make no difference.
- A saved text is [the form below](#the-form), filled in with those exact sums.

**These are proved outright:**
- The count of rows is right, and two `Sums` are equal just when their variables, places, counts and totals are.
- A change is refused just when it has a wrong width, a negative weight or different variables or places, or is over the limit on changes. The first of those is reported, and nothing changes.
- The text of any exact totals loads, and the loaded totals then take every change that the originals could, with the same result. Any text that loads saves again as exactly that text, and counts as [N changes](#what-loading-refuses).
- Every sum, mean, variance, standard deviation, covariance and correlation is exact for the totals, in the variables' own units and with the divisor that you chose. A sum is refused only for an unknown name, and the others just when [the rules below](#results) say so.
- A variance or a standard deviation is never negative. A correlation is never below -1 or above 1, and is the same whichever variable is named first.
- Each coefficient is under its own variable's name and in the right units. Every predictor is either a term or dropped with its relation.
- A figure is the exact value, rounded once by the rule that you chose, and it prints as that value.
- No printed name, relation or refusal has a control character in it, and no two names print as the same text. Reading a printed relation from left to right finds exactly its variables' names, in order.

**These are checked on every call,** by a proved check that panics if the answer is wrong:
- A fit is the exact least-squares one, and uses no variable that was dropped.
- A variable is dropped only if its relation holds exactly on every row that has any weight.
- Reducing a fraction keeps its value, and the whole square root from which a figure is rounded is right.

**These are only tested,** on generated and extreme inputs:
- Every redundant variable is found, and the quicker method for large fits agrees with the plain one.
- `regress` and `relations` refuse only what they should. Their proofs don't say that they ever give an answer.
- Real rows are never refused as impossible.
- A refused statistic or text reports the right problem, and the right variable or line.
- A fraction is in lowest terms. Fractions, relations, reports and refusals print as they should, a name has just the escapes that its rule calls for, and no two relations print alike.
- Loading never panics, and nor do statistics on what it loads, unless the places are huge.
- Loading takes linear time, and small batches merge quickly. Memory was only measured by hand.

If you write claims of your own, one that calls `sums()` or `save()` itself can't be proved. Call those in the function's body, and claim something of the result, as proved.stet does.

## Warnings
- **Totals don't keep their rows, so withdraw exactly what you added.** Withdrawing a row that was never added is accepted. Some such mistakes make a statistic fail with `:impossible_totals`, but others just give wrong figures.
- **After one such refusal, trust no figure from those totals.** An impossible total stops only the statistics that use it, and the others are still given.
- **A withdrawal with any weight above 0 takes away one whole row, so change a row's weight by correcting it.** If 10, 20, 30 and 40 each have weight 3, `correct([10], 3, [10], 2)` gives a sample variance of 152.07. `withdraw([10], 1)` leaves a count of three rows, and gives 171.07 with no warning.
- **A correction is applied every time that it's sent, so keep track of those that you've made.** For 10, 20, 30, 40 and 50, correcting 30 to 35 gives a mean of 31. Sending it again gives 32, and the count of rows and the weight still look right.
- **A batch that's merged twice counts twice, so keep track of those too.** Nothing in a saved text says which batch it is.
- **A saved text's digest finds accidents, but not forgery.** Anyone who changes the text can work it out again.
- **A saved text can give rows away.** The totals of a few rows can show those rows, and two saves that are a row apart show that row. Guard them as you would the returns.
- **With huge places, a statistic can panic or never finish,** since it works out 10 to that power. Look at `variables()` and `weight_places()` if a text comes from someone you don't trust.
- **Two names can still look the same on a screen.** Invisible or look-alike characters, such as U+2028, a zero-width space or a Cyrillic а, print as they are unless they're control characters.
- **A saved text can hold control characters,** and so can a name that you read from `variables()`, a `Term`, a `Relation` or a `Problem`. Take care before you show either on a terminal.

## Collecting rows
A value is any Int, and a weight is any Int from 0 up, so even a calibrated weight can't be negative. A row of weight 0 counts for nothing. A call that's refused fails with a `Problem`, which prints as its reason.

| Call | What it does |
|-|-|
| `Totals.new(variables, weight_places = 0)` | It starts with no rows. |
| `add(values, weight)` | It adds a row, with a value for each variable, in order. |
| `withdraw(values, weight)` | It takes a row away. |
| `correct(old_values, old_weight, new_values, new_weight)` | It does both, or neither if one is refused. |
| `merge(batch)` | It takes in other totals with the same variables and places, including the weights' places. |
| `sums()` | It returns the totals as they stand, as a `Sums`. |
| `variables()`, `weight_places()` | They return what was declared. |

A batch may withdraw a row that another batch holds, as long as they're merged before you ask for a statistic. The one limit is 2^63 - 1 additions and withdrawals, counting those of merged batches.

## Results
| Call on a `Sums` | What it returns |
|-|-|
| `rows`, `weight()`, `sum(x)`, `sum_of_products(x, y)` | These are the count of rows and the weighted totals. |
| `mean(x)` | This is the weighted mean. |
| `variance(x, divisor)`, `covariance(x, y, divisor)`, `standard_deviation(x, divisor)` | You always name the divisor. For n rows of total weight W, `:population` divides by W, `:frequency` by W - 1, and `:sample` by W(n - 1)/n. |
| `correlation(x, y)` | This is the covariance over the product of the standard deviations. |
| `regress(y, predictors, has_intercept = true)` | This is a `Fit`, with `intercept`, `terms`, `coefficient(x)`, `residual_sum_of_squares`, `dropped` and `report(places)`. |
| `relations()` | This has a `Relation` for each variable that's an exact combination of a constant and earlier variables. |

A mean, variance, standard deviation or covariance is refused if a name is unknown, there are no rows, the divisor isn't positive, or the totals fail a test for impossible ones. A correlation is refused when the population covariance is, or else with `:constant_variable` for the first of the two that doesn't vary.

A standard deviation or a correlation is a `Root`, which holds its exact square, with its own sign, as `signed_square`. Every other number is a `Fraction`. For both, `round(places)` gives a `Figure`, which prints with all its places and no minus sign on zero. Ties go to the even digit, unless you pass another rule, as in `round(2, :half_up)`.

A predictor is dropped if it's an exact combination of the intercept and the predictors before it, so list first the ones that you'd rather keep. Relations are reported unrounded.

### How names print
Any text can be a name, and you always give it and read it as it was declared. But a printed relation, report or refusal quotes any name that could be mistaken for something else:

    dropped: "2022" = 1 - "2020" - "2021"

- A name is *plain* if it begins with an ASCII letter or an underscore, and has only ASCII letters, digits and underscores. It prints as it is.
- Any other name, including the empty one, prints between double quotes. Inside them, a double quote is written `\"`, a backslash `\\`, a line feed `\n` and a carriage return `\r`.
- Any other *control character*, which is one from U+0000 to U+001F or from U+007F to U+009F, is written `\x` and its code point in two lower-case hex digits. So `10-48`, a backspace and `9` print as `"10-48\x089"`.

## Saving and loading
`save()` turns any totals into a text, and `Totals.load(text)` gives back totals that you can use like any others. The package touches no files, so keep the text wherever you like.

```stet
import stats/exactfit { Totals, Variable }

fn main() {
  variables = [Variable { name: "staff" }, Variable { name: "net pay", places: 2 }]
  var release = Totals.new(variables, weight_places: 1)
  release.add([2, 1_50], weight: 30)
  release.add([5, 4_10], weight: 10)
  text = release.save()
  Console.print(text)

  // Weeks later, a return is corrected. This can be in another program.
  var revised = Totals.load(text)
  revised.correct([5, 4_10], 10, [5, 4_50], 10)
  Console.print(revised.sums().regress("net pay", ["staff"]).report(2))
}
```
```text
exactfit totals 1
rows 2
weight places 1 total 40
variable staff places 0 totals 110 370
variable "net pay" places 2 totals 8600 29500 2356000
sha256 8c62cbbc54c1dd2226c91ea969202316638a06be8ea65da374dcb4e13d40a283

(intercept): -0.50
staff: 1.00
```

### The form
The same rows, variables and places always save as the same text, in the form that's printed above. It begins with the version, the count of rows, and the weights' places and total.

- Each variable has a line, in order, with its name [quoted as in a relation](#how-names-print), except that the only control characters escaped are line feeds and carriage returns. Its totals are its weighted sum, its weighted products with each earlier variable in order, and then with itself.
- Totals are in the scaled integers that were given. A number has no leading zeros or plus sign, and zero has no minus sign.
- One space separates items. Every line ends with a line feed, so don't let an editor or a transfer change the line endings.
- The last line has the SHA-256, in lower case, of the UTF-8 of everything before that line.

### What loading refuses
Loading fails with the first of these that applies. Impossible totals do load, and stop statistics as any others do.

| If | The `Problem` | Prints as |
|-|-|-|
| The text doesn't begin with `exactfit totals 1` | `:unknown_version` | this isn't version 1 of saved totals |
| It doesn't end with exactly the right last line | `:damaged_text` | the saved totals are damaged |
| A line isn't just as saving would write it, or has places that couldn't be declared | `:wrong_line(4)`, for the first, counting from 1 | line 4 of the saved totals is wrong |
| A name is repeated | `:repeated_variable("staff")` | the variable staff is named twice |
| N is over the limit | `:too_many_changes` | totals can't take 2^63 additions and withdrawals |

The text doesn't say how many changes were made, so loaded totals count as N toward the limit. That's the smallest whole number for which, ignoring signs, the count of rows is at most N and every total is at most N × 2^189.

Loading takes time and memory in proportion to the text's length. The costliest text that was tried is all zeros, and takes about 8 s and 4 GB for 100 MB.

## Speed
On a four-core 2 GHz Xeon with AVX-512, adding 10 million rows of a 60-variable survey takes 1.4 s, or 2.6 s with only AVX2. A batch is filled on one core, so give each core its own, which brings that down to 0.45 s. Solving a fit takes about 25 ms for 100 variables, and 0.4 s for 250. The benchmarks are in bench/.

*Narrow* rows are the quickest. They have six or more variables, a weight below 2^27, and values within 2^29, though one value in eight can be larger if it still fits in an Int when it's weighted. With 60 variables, the slowest rows take nearly five times as long. Batches can be as small as one row.

Memory doesn't grow with the rows. A batch of that survey takes about 75 KB. Rows that aren't narrow add 130 KB, and the batch takes about 750 KB once it has had 256 of them.

To work on the package itself, start with the map in [AGENTS.md](AGENTS.md).
