import ./census { Bracket, Census }

test "brackets that overlap each keep their own people" {
  bakers = Bracket { name: "Bakers", people: 2, from: 0, to: 800 }
  clerk = Bracket { name: "Clerk", people: 1, from: 250, to: 250 }
  town = Town(Census { name: "Test", brackets: [bakers, clerk] })
  found = lines(town, Parade([275, 300, 475])).map(line => (line.before, line.after, line.change))
  expect found == [(400, 375, -25), (250, 300, 50)]
}

test "in a town with no income, no bracket has a share" {
  many = Bracket { name: "Many", people: 3, from: 0, to: 0 }
  town = Town(Census { name: "Test", brackets: [many, Bracket { ..many, people: 1 }] })
  expect lines(town, town.parade).map(line => line.share) == [none, none]
}
