# Reviews

## 2027-01-07, at f45d76a
**No bug found.**

### What I tried
I ran a built caller, with and without AVX-512, against a separate model in Python's exact integers and fractions. They agreed every time.
- **Totals:** 4,900 runs of adding, withdrawing, correcting, merging (into itself too), saving and loading, with 0 to 140 variables. They had values and weights at the floats' limits, outliers, sparse and dense indicators, and columns that grew partway. Four more runs merged their way up to 2^63 - 1 changes.
- **Figures:** 22,000 data sets of up to 24 variables, with odd names, planted relations, too few rows, and multiples of the elimination's primes. I compared means, covariances, standard deviations and correlations by all seven rounding rules, and fits, reports, relations and refusals.
- **Loading:** 100,000 altered or cut texts, most with a fresh digest, for the right refusal and line. Then 3,000 forged or wrongly withdrawn totals, whose fits and relations were refused just when they should be.
- **Time:** a fit of 500 variables on 600 rows took 2 s, and one of 1,000 indicators took 9 s. The slowest, 14 s, printed 300 MB of relations.

### For the owner to decide
README.md or NOTES.md already names each of these gaps. They could still hurt a user.
1. **A mistaken withdrawal can give wrong figures with no warning.** Add (10, 1), (20, 3), (30, 2), (40, 5) and (50, 4), and withdraw (20, 2), a slip for (30, 2). The first variable's mean is 32.50 and the correlation 0.77, where 30.00 and 0.86 were meant. If the slip is (300, 2), that mean is refused, but the second variable's is still published.
2. **Withdrawing part of a row's weight is such a mistake,** though it's a natural thing to do when weights are frequencies. Add 10, 20, 30 and 40 with weight 3 each, and withdraw 10 with weight 1. The count of rows falls to 3, and the sample variance is 171.07. Using `correct` to change the weight from 3 to 2 gives the right 152.07.
3. **A batch that's merged twice counts twice.** The sample standard deviation of 10, 20, 30, 40 and 50 goes from 15.81 to 14.91. The mean and the coefficients don't move, so it's easy to miss.
4. **A saved text can be forged, and can give a return away.** Changing those five rows' sum from 150 to 160, with a fresh digest, loads and gives a mean of 32.00. A batch with the one row 7 saves as `totals 7 49`.
5. **Control characters in a name print as they are,** apart from line feeds and carriage returns. So a name with the terminal's escape for "erase line", which could come in someone else's saved text, reaches a printed relation unescaped.

Very large places are already settled, so I don't count them as a bug. With 2^56 places, a standard deviation panics, and a mean was still running when I stopped it at 20 s. README.md said that statistics never panic on totals that load, which the next commit corrects.

## 2027-01-07, at 1129926
**No bug found.** This second review looked where the one above didn't.

### What I tried
I added the package to a new project, and compared its saved texts and reports with a new model in Python's exact integers and fractions. They agreed every time.
- **Long runs:** 594 runs that repeat a worst-case row up to 100,001 times, so that nothing cancels in the floats, with weights of every length from 1 to 27 bits. They mixed in withdrawals, copies, reloads, 64-bit rows and hundreds of merges, and 54 of them had 191 to 513 variables. One more added a billion rows, one at a time.
- **Hard fits:** 600 data sets of Hadamard designs, polynomials up to degree 15, chains with huge coefficients, 62-bit columns that differ by 1 on a single row, indicators for age, period and cohort, and many zero or repeated columns. They had up to 40 places, shuffled predictors or none, and fits through the origin.
- **Builds:** those 1,194 cases on a release, and on plain, `--min` and `--no-avx512` builds, and 700 of them on a `--dev` build. I didn't try JavaScript, Wasm or an Arm processor.
- **Callers at once:** 16 parallel fits of one `Sums`, on one, three and four cores. Then, built into a Python library, eight threads, a forked child, and a host that had changed the processor's rounding mode.
- **Time, changing one argument:** 28 figures to a million places took 8 s, and a fit with 100,000 declared places 0.2 s. Fits of 300 variables on 10 to 301 rows took 2 s at worst. The survey's time and memory are about what README.md says.

### For the owner to decide
These follow the five above, which still stand.

6. **Tiny batches are slow to merge if their rows aren't narrow.** Take a million rows of 60 variables, put each in a batch of its own, and merge them. With a weight of 2^27 - 1 that takes 6 s, and with 2^27 it takes 109 s. If weights have six places, that's any weight from 134.217728 up. In batches of 20 the heavier rows take 6 s, and in batches of 1,000 they take 0.5 s, as the lighter ones do. I don't count it as a bug, since it takes about a million batches to matter, and the survey has 2,000. README.md gives such a batch's memory, but not this cost.
7. **A correction that's sent twice is applied twice, with no warning.** This is gap 1, but a retry is enough to cause it. Add 10, 20, 30, 40 and 50, and correct 30 to 35, for a mean of 31.00. Repeat that correction, and the mean is 32.00. The count of rows and the weight don't move, so checking those won't find it.
