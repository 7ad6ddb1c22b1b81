fn message(problem: Problem) -> Text { "{problem}" }

test message {
  :repeated_variable("pay") => "the variable pay is named twice"
  :unknown_variable("pay")  => "there's no variable named pay"
  :wrong_width(1)           => "a row needs 1 value"
  :wrong_width(3)           => "a row needs 3 values"
  :impossible_totals        => "no rows have these totals, so one was withdrawn without being added"
}
