import ./parade { Income }
import ./tax { Policy, redistribute }

test "the camera pulls back for a giant, and the others shrink with them" {
  parade = Parade(List.filled(99, Income(1000)) + [1_000_000])
  (near, far) =
    (Camera.following(Frame(parade, parade, 98.0)), Camera.following(Frame(parade, parade, 99.0)))
  expect far.ceiling > 40 * near.ceiling
  expect (far.height_of(1e6, 500.0) / far.height_of(1000.0, 500.0)).round() == 1000.0
}

test "the camera has made room by the time that a giant is lit" {
  parade = Parade(List.filled(99, Income(1000)) + [1_000_000])
  expect Camera.following(Frame(parade, parade, 98.49)).ceiling >= 1_000_000
}

test "a tax on the giant doesn't bring the camera closer" {
  (before, after) = (Parade([0, 0, 9000]), Parade([1500, 1500, 6000]))
  expect Camera.following(Frame(before, after, 2.0)) == Camera.following(Frame(before, before, 2.0))
}

test "under any policy, every lit shadow and outline fits, and the camera stays put" (
  first: Income,
  others: List<Income>,
  policy: Policy,
  moment: u8,
) {
  before = Parade((others + [first]).sorted())
  after = redistribute(before, policy.rate_in(before)).after
  progress = F64(others.size) * F64(moment) / 255.0
  following = Camera.following(Frame(before, after, progress))
  expect following == Camera.following(Frame(before, before, progress))
  for place, income in after.incomes {
    if F64(place) > progress + 0.5 { break }
    expect following.height_of(F64(max(income, before.incomes[place])), 500.0) <= 500.0
  }
}

test "the camera only pulls back as the parade goes on" (first: Income, others: List<Income>) {
  parade = Parade((others + [first]).sorted())
  ceilings = List.filled_by(
    4 * others.size + 1,
    step => Camera.following(Frame(parade, parade, F64(step) / 4.0)).ceiling,
  )

  // Rounding up a float may differ by a cent between the end of one step and the start of the next.
  for step in 1..ceilings.size { expect ceilings[step] >= ceilings[step - 1] - 1 }
}

test "a held camera gives way only while someone who is lit wouldn't fit" {
  parade = Parade([0, 500, 501, 9000])
  held = Camera { ceiling: 500 }
  ceilings =
    [0.0, 1.0, 1.49, 1.5, 3.0].map(at => Camera.holding(held, Frame(parade, parade, at)).ceiling)
  expect ceilings == [500, 500, 500, 501, 9000]
}

test "a held camera makes room for a dividend, and for a taxed giant's outline" {
  (before, after) = (Parade([0, 0, 9000]), Parade([1500, 1500, 6000]))
  held = Camera { ceiling: 1000 }
  expect [0.0, 2.0].map(at => Camera.holding(held, Frame(before, after, at)).ceiling)
    == [1500, 9000]
}

test "taking hold moves nothing, even between two walkers" (
  first: Income,
  others: List<Income>,
  policy: Policy,
  moment: u8,
) {
  before = Parade((others + [first]).sorted())
  after = redistribute(before, policy.rate_in(before)).after
  progress = F64(others.size) * F64(moment) / 255.0
  following = Camera.following(Frame(before, after, progress))
  expect Camera.holding(following, Frame(before, after, progress)) == following
}
