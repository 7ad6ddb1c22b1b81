// Why a call was refused.

import ../names/printed_names { has_no_controls, printed_name }

pub type Problem =
  | repeated_variable(Text)
  | unknown_variable(Text)
  | wrong_width(Size)
  | negative_weight
  | too_many_changes
  | different_layout
  | impossible_totals
  | no_rows
  | too_few_rows
  | unknown_version
  | damaged_text
  | wrong_line(Size)
  | constant_variable(Text)

pub Problem is Shown {
  fn text(self) -> Text {
    claim has_no_controls(result)

    match self {
      :repeated_variable(name) => "the variable {printed_name(name)} is named twice"
      :unknown_variable(name) => "there's no variable named {printed_name(name)}"
      :wrong_width(expected) => "a row needs {expected.with_noun("value", "values")}"
      :negative_weight => "a weight can't be negative"
      :too_many_changes => "totals can't take 2^63 additions and withdrawals"
      :different_layout => "batches can only be merged if they have the same variables and places"
      :impossible_totals => "no rows have these totals, so one was withdrawn without being added"
      :no_rows => "there are no rows"
      :too_few_rows => "the variance's divisor leaves no degrees of freedom"
      :unknown_version => "this isn't version 1 of saved totals"
      :damaged_text => "the saved totals are damaged"
      :wrong_line(number) => "line {number} of the saved totals is wrong"
      :constant_variable(name) => "the variable {printed_name(name)} doesn't vary"
    }
  }
}
