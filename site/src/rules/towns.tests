import ./census { Town }

test "Millbrook's average walker is the 344th of 400" {
  // The mean is $82,625. The shopkeepers follow 330 others, and their 14th earns $83,600.
  parade = Town(millbrook).parade
  expect parade.people() == 400
  expect parade.average_walker() == 343
  expect parade.incomes[343] == 8_360_000
}

test "the average walker can come before the middle one" {
  parade = Town(upside_downs).parade
  expect (parade.average_walker(), parade.middle_walker()) == (6, 15)
}

test "an invented town has a late average walker" (seed: Int) {
  parade = Town(invent(seed)).parade
  expect parade.average_walker() > parade.middle_walker()
}

expect invent(1) != invent(2)
