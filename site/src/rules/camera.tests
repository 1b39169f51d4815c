import ./parade { Income }

test "the camera pulls back for a giant, and the others shrink with them" {
  parade = Parade(List.filled(99, Income(1000)) + [1_000_000])
  (near, far) = (Camera.following(parade, parade, 98.0), Camera.following(parade, parade, 99.0))
  expect far.ceiling > 40 * near.ceiling
  expect (far.height_of(1e6, 500.0) / far.height_of(1000.0, 500.0)).round() == 1000.0
}

test "the camera has made room by the time that a giant is lit" {
  parade = Parade(List.filled(99, Income(1000)) + [1_000_000])
  expect Camera.following(parade, parade, 98.49).ceiling >= 1_000_000
}

test "a tax on the giant doesn't bring the camera closer" {
  (before, after) = (Parade([0, 0, 9000]), Parade([1500, 1500, 6000]))
  expect Camera.following(before, after, 2.0) == Camera.following(before, before, 2.0)
}

test "the shadow at the lamp always fits" (first: Income, others: List<Income>, moment: u8) {
  parade = Parade((others + [first]).sorted())
  progress = F64(others.size) * F64(moment) / 255.0
  income = parade.incomes[place_at(progress, parade)]
  expect Camera.following(parade, parade, progress).height_of(F64(income), 500.0) <= 500.0
}
