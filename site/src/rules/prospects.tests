test "a second strongman covers three acts, and makes a pyramid possible" {
  expect prospect(Troupe(), Bill(), :mabel, :strength, 1)
    == Prospect { covered: 3, worth: 0, opened: [:pyramid] }
}

test "a third star draws a crowd, but covers nobody" {
  // Kofi juggles in three acts, and goes from 8 cents to 25 in each.
  expect prospect(Troupe(), Bill(), :kofi, :juggling, 3)
    == Prospect { covered: 0, worth: 51, opened: [] }
}
