# exactfit
Regression from exact totals: a Stet package that keeps sums of products in wide integers, so that rows can be added, withdrawn and merged before a regression is solved exactly.
