# Notes

## What must always hold
1. Every total is the exact sum over the rows, however large the values are and however many rows there are.
2. The same rows, variables and places always give the same totals, figures and saved text, however the rows were ordered, batched, revised, saved or loaded. So withdrawing a row restores every total exactly, and merged batches of any size give the digits of a single pass. Within the limit on changes, a save and a load make no difference to anything that's done afterward.
3. A call that's refused changes nothing.
4. A published figure is the exact answer, rounded once. That goes for a square root too, so it's never taken of a rounded variance.
5. However they're rounded, a standard deviation is never negative, and a correlation is never below -1 or above 1. A correlation is the same whichever variable is named first.
6. A variable is dropped only when it's an exact combination of the others, and that relation is reported.
7. Whatever the variables are named, a printed relation takes one line and can be read in only one way. No printed name has a control character in it, and no two different names or relations print as the same text.
8. The saved form doesn't change from one release of the package to the next. A text that has ever loaded still loads, and saves again as exactly that text.
9. Whatever the text, loading never crashes, and takes time and memory in proportion to its length.

## Other rules
These are the ones that neither SPEC.md nor README.md gives.

### Rows and batches
- Names of variables are compared exactly, so "Pay" isn't "pay".
- A refused row reports the first thing wrong with it: its width, then its weight, then the limit on changes. A correction looks at its old row before its new one.
- A batch of up to a dozen rows of up to 60 variables takes at most four times as long to fill and merge as one of narrow rows. That limit is as measured, where the slowest rows take 3.1 to 3.8 times as long, or up to 4.1 with only AVX2.
- `sums()` may multiply the rows that are still waiting, including those of small batches that were merged.

### Statistics
- `sums()`, and the raw totals that it gives, are never refused, even for a batch that has only withdrawals.
- A statistic looks for impossible totals only in the count, the total weight and the totals that it uses. So a variable whose mean is refused can still have a fit through the origin, which doesn't use its sum.
- With a count of 0, a statistic reports `:no_rows` only if every total is 0, and otherwise `:impossible_totals`.
- Whether a variable varies goes by its exact variance. So one whose standard deviation prints as 0.00 can still have correlations, and one that differs only on rows of weight 0 has none, even with itself.
- With too few rows to tell the predictors apart, the later ones are exact combinations on those rows, so they're dropped and reported like any other.
- A response that the predictors explain exactly isn't dropped. Its residual sum of squares is 0.
- `dropped` is a plain name, so its coefficient's line in a report is "dropped: 2.00". A dropped variable's line differs by having " = ".
- Elimination on residues counts as the spec's fraction-free elimination. It goes through the same steps and gives the same determinants.

### Loading
- Loading's first test is only of how the text begins. So a text that begins `exactfit totals 10` is refused as damaged, or if its digest is right, for its line 1.
- If saved totals have no line for the rows or for the weight, the wrong line is the digest's, which stands in its place.
- A saved count or total that's written properly is never a wrong line, however long it is. It's refused as too many changes, after the lines and the names have been checked.
- Places can be anything from 0 to 2^56, whether they're declared or loaded, and there's no other limit. Loading does no arithmetic with them, and nor does a correlation.
