// Regression from exact totals.

pub module

import ./fraction

pub type Fraction = fraction.Fraction
pub type Figure = fraction.Figure
