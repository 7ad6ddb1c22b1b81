# Notes

## Open questions about the spec
- How small is a batch that has to take at most four times as long as one of lighter rows, and with how many variables? It's taken to be up to a dozen rows of up to 60 variables. There the slowest rows take 3.1 to 3.8 times as long, or up to 4.1 with only AVX2. With more rows or variables, the multiplying itself takes over, which is four to five times as slow for those rows even in a single pass. They have 64-bit values and 63-bit weights, or an outlier in one value of eight, and pass four times from about 24 rows a batch, or 120 variables.
- May `sums()` pay for the last rows of small batches? It's taken that it may, since they have to wait for a block to be merged quickly. It then multiplies up to 255 rows, as it does after a single pass. With 60 variables it's still quicker than when every merge multiplied its own, unless the totals pass 2^127, when a call takes up to twice as long, or 0.6 ms more.

## What must always hold
1. Every total is the exact sum over the rows, however large the values are and however many rows there are.
2. Adding a row and then withdrawing it restores every total exactly.
3. Merged batches give the same digits as a single pass, in any order and however small they are.
4. A published figure is the exact answer, rounded once. That goes for a square root too, so it's never taken of a rounded variance.
5. A variable is dropped only when it's an exact combination of the others, and that relation is reported.
6. A call that's refused changes nothing.
7. Whatever the variables are named, a printed relation takes one line and can be read in only one way, so two different relations never print alike. No printed name has a control character in it, and two different names never print as the same text.
8. Saving and loading loses nothing. Within the limit on changes, whatever is added, withdrawn, corrected or merged afterward, every total and figure is what it would have been without the break.
9. The same rows, variables and places always save as the same text, however the rows were ordered, batched, revised, saved or loaded. That text doesn't change from one release of the package to the next, and a text that loaded still loads.
10. Any text that loads saves again as exactly that text.
11. Whatever the text, loading never crashes, and takes time and memory in proportion to its length.
12. A standard deviation is never negative, and a correlation is never below -1 or above 1, however they're rounded.
13. A correlation is the same whichever variable is named first.

## Other rules
- The caller names a variance's divisor, and there's no default.
- A negative weight is refused, even a calibrated one. With one, a sum of squares can be zero although the rows aren't, so a variable could be dropped without an exact dependence.
- Withdrawing a row that was never added is accepted, since totals don't keep their rows, and a batch of corrections has to be able to withdraw what another batch added. README.md has to warn that it can give wrong figures.
- An impossible total stops only the statistics that use it. So a variable's mean can be refused while other variables' figures are still published, and even its own fit through the origin, which doesn't use its sum.
- Elimination on residues counts as the spec's fraction-free elimination. It goes through the same steps and gives the same determinants.
- The floats' sums get no check at run time. README.md has to say that they're only tested.
- Names of variables are compared exactly, so "Pay" isn't "pay".
- `dropped` is a plain name, so its coefficient's line is "dropped: 2.00". A dropped variable's line differs by having " = ".
- A refused row or merge reports the first thing wrong with it: its width, then its weight, then the limit on changes. A correction looks at its old row before its new one.
- `sums()`, and the raw totals that it gives, are never refused, even for a batch that has only withdrawals.
- A statistic looks for impossible totals only in the count, the total weight and the totals that it uses. But with a count of 0, it reports `:no_rows` only if every total is 0, and otherwise `:impossible_totals`.
- With too few rows to tell the predictors apart, the later ones are exact combinations on those rows, so they're dropped and reported like any other.
- A response that the predictors explain exactly isn't dropped. Its residual sum of squares is 0.
- Whether a variable varies goes by its exact variance. So one whose standard deviation prints as 0.00 can still have correlations, and one that differs only on rows of weight 0 has none, even with itself.
- A figure that rounds to zero prints with no minus sign.
- Only a line feed and a carriage return end a line. So a form feed, a vertical tab, U+0085 and U+2028 stay unescaped in saved totals, and U+2028 does in a printed name.
- Loading's first test is only of how the text begins. So a text that begins `exactfit totals 10` is refused as damaged, or if its digest is right, for its line 1.
- If saved totals have no line for the rows or for the weight, the wrong line is the digest's, which stands in its place.
- A saved count or total that's written properly is never a wrong line, however long it is. It's refused as too many changes, after the lines and the names have been checked.
- Saved places can be anything that can be declared, which is 0 to 2^56, and the owner wants no other limit. Loading does no arithmetic with them, and nor does a correlation. Other statistics work out 10 to that power, as they do for declared ones, and README.md has to warn of that.
