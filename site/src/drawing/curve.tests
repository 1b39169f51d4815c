import ../rules/parade { Income }

const square = Plot { left: 0.0, top: 0.0, width: 100.0, height: 100.0 }

test "side by side, the shadows stand on the ground and the tallest fills the plot" {
  standing = pieces(square, Parade([0, 100, 300, 400]), 0.0, 0.0)
  expect standing.all(piece => piece.feet == (piece.head.0, 100.0))
  expect standing.map(piece => piece.head.1) == [100.0, 75.0, 25.0, 0.0]
}

test "end to end, each shadow rises by its share" {
  lying = pieces(square, Parade([0, 100, 300, 400]), 1.0, 1.0)
  expect lying.map(piece => piece.head) == [(25.0, 100.0), (50.0, 87.5), (75.0, 50.0), (100.0, 0.0)]
}

test "in a town of any size, each piece begins where the last one ended" {
  people = each(1, 99, 1001, 100_000)
  var end = (0.0, 100.0)
  incomes = List.filled_by(people, place => Income(if people == 1 { 1 } else { place }))
  for piece in pieces(square, Parade(incomes), 1.0, 1.0) {
    expect (piece.feet.0 - end.0).hypot(piece.feet.1 - end.1) < 1e-9
    end = piece.head
  }

  expect (end.0 - 100.0).hypot(end.1) < 1e-9
}

test "while the shadows climb, they keep one scale, and the tallest stack just fits" (
  others: List<Income>,
  moment: u8,
) {
  incomes = (others + [1]).sorted()
  climbing = pieces(square, Parade(incomes), F64(moment) / 255.0, 0.0)
  expect climbing.all(piece => -1e-6 < piece.head.1 and piece.feet.1 <= 100.0)

  giant = climbing[climbing.size - 1]
  expect giant.head.1 < 1e-6
  per_cent = (giant.feet.1 - giant.head.1) / F64(incomes[others.size])
  for piece in climbing.filter(it => it.is_single) {
    expect (piece.feet.1 - piece.head.1 - per_cent * F64(incomes[piece.place])).abs() < 1e-6
  }
}
