test "one giant makes the average walker come last" {
  parade = Parade([100, 200, 300, 400, 9000])
  expect parade.total() == 10_000
  expect parade.middle_walker() == 2
  expect parade.average_walker() == 4
}

test "an income that equals the mean reaches it, and the first of a tie is marked" {
  expect Parade([100, 200, 200, 300]).average_walker() == 1
}

test "an income that is a fraction of a cent short doesn't reach the mean" {
  expect Parade([100, 100, 101]).average_walker() == 2
}

test "among equals the first walker is the average one, even if all have nothing" {
  expect Parade([500, 500, 500]).average_walker() == 0
  expect Parade([0, 0]).average_walker() == 0
  expect Parade([7]).average_walker() == 0
}
