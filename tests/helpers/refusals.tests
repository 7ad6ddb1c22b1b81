// Refusals as values, for tests that compare them. To expect just one, write `expect … fails`.

import ../../common/problem { Problem }

// Returns none if the call succeeds.
pub fn refusal_of<T>(call: fn() -> T fails Problem) -> Problem? {
  _ = call() catch problem { return problem }
  none
}

// The same refusal, as it prints.
pub fn refusal_text<T>(call: fn() -> T fails Problem) -> Text? {
  refusal_of(call).map(problem => "{problem}")
}
