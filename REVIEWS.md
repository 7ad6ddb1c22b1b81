# Reviews

## 2027-01-07, at f45d76a
**No bug found.**

### What I tried
I ran a built caller, with and without AVX-512, against a separate model in Python's exact integers and fractions. They agreed every time.
- **Totals:** 4,900 runs of adding, withdrawing, correcting, merging (into itself too), saving and loading, with 0 to 140 variables. They had values and weights at the floats' limits, outliers, sparse and dense indicators, and columns that grew partway. Four more runs merged their way up to 2^63 - 1 changes.
- **Figures:** 22,000 data sets of up to 24 variables, with odd names, planted relations, too few rows, and multiples of the elimination's primes. I compared means, covariances, standard deviations and correlations by all seven rounding rules, and fits, reports, relations and refusals.
- **Loading:** 100,000 altered or cut texts, most with a fresh digest, for the right refusal and line. Then 3,000 forged or wrongly withdrawn totals, whose fits and relations were refused just when they should be.
- **Time:** a fit of 500 variables on 600 rows took 2 s, and one of 1,000 indicators took 9 s. The slowest, 14 s, printed 300 MB of relations.

### For the owner to decide
README.md or NOTES.md already names each of these gaps. They could still hurt a user.
1. **A mistaken withdrawal can give wrong figures with no warning.** Add (10, 1), (20, 3), (30, 2), (40, 5) and (50, 4), and withdraw (20, 2), a slip for (30, 2). The first variable's mean is 32.50 and the correlation 0.77, where 30.00 and 0.86 were meant. If the slip is (300, 2), that mean is refused, but the second variable's is still published.
2. **Withdrawing part of a row's weight is such a mistake,** though it's a natural thing to do when weights are frequencies. Add 10, 20, 30 and 40 with weight 3 each, and withdraw 10 with weight 1. The count of rows falls to 3, and the sample variance is 171.07. Using `correct` to change the weight from 3 to 2 gives the right 152.07.
3. **A batch that's merged twice counts twice.** The sample standard deviation of 10, 20, 30, 40 and 50 goes from 15.81 to 14.91. The mean and the coefficients don't move, so it's easy to miss.
4. **A saved text can be forged, and can give a return away.** Changing those five rows' sum from 150 to 160, with a fresh digest, loads and gives a mean of 32.00. A batch with the one row 7 saves as `totals 7 49`.
5. **Control characters in a name print as they are,** apart from line feeds and carriage returns. So a name with the terminal's escape for "erase line", which could come in someone else's saved text, reaches a printed relation unescaped.

Very large places are already settled, so I don't count them as a bug. With 2^56 places, a standard deviation panics, and a mean was still running when I stopped it at 20 s. README.md said that statistics never panic on totals that load, which the next commit corrects.
