import ./spelling { signs_of }
import ./wording { problem_with }

// These pars came from a separate program, which searched backward from each restored street.
test "every street can be restored, and they get no easier" {
  expect streets.map(street => street.puzzle().par()) == [2, 3, 3, 4, 5, 5, 5, 6, 6, 7, 8, 9]
}

test "every street's signs fit" {
  for street in streets { expect problem_with(signs_of(spelled(street.goal))) is none }
}
