// Looks ahead from the start, and has made enough tries to leave a trial some of its own.
pub const impatient = Budget { patience: 0, tries: 100 }

pub const never_looking = Budget { patience: 1_000_000_000 }

test "a trial that runs out puts the next one off" {
  var budget = Budget { patience: 0, tries: 1 }
  budget.start_trial()
  for _ in 0..trial_tries_per_try { expect budget.take_trial_try() }
  expect not budget.take_trial_try()
  expect budget.is_search_slow()

  budget.end_trial()
  expect not budget.is_search_slow() and not budget.is_full_look_due()
}
