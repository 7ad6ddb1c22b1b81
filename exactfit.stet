// Regression from exact totals.

pub module
