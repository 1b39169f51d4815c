fn town_of(brackets: List<Bracket>) -> Town { Town(Census { name: "Test", brackets }) }

test "people are spread evenly over their bracket" {
  town = town_of([Bracket { name: "Bakers", people: 4, from: 1000, to: 1800 }])
  expect town.parade.incomes == [1100, 1300, 1500, 1700]
}

test "a bracket in whole dollars earns its head count times its midpoint" (
  others: u8,
  from: u16,
  range: u16,
) {
  (people, low, high) = (Int(others) + 1, Int(from) * 100, (Int(from) + range) * 100)
  town = town_of([Bracket { name: "Bakers", people, from: low, to: high }])
  expect town.parade.total() == people * (low + high) / 2
}

test "brackets that overlap or are out of order still march poorest first" {
  town = town_of([
    Bracket { name: "Mayor", people: 1, from: 900, to: 900 },
    Bracket { name: "Bakers", people: 2, from: 0, to: 400 },
    Bracket { name: "Clerks", people: 2, from: 200, to: 200 },
  ])
  expect town.parade.incomes == [100, 200, 200, 300, 900]
  expect town.bracket_at == [1, 2, 2, 1, 0]
  expect town.bracket_name(4) == "Mayor"
}

// With so few cents to choose from, brackets often overlap and incomes often tie.
type Few = Int where 0 <= it <= 12
type Crowded = List<(Few, Few, Few)> where 1 <= it.size <= max_brackets

test "a bracket has the same incomes whichever others it marches with" (drawn: Crowded) {
  brackets = drawn.map(((others, from, range)) => Bracket {
    name: "Any",
    people: others + 1,
    from,
    to: from + range,
  })

  town = town_of(brackets)
  var found = List.filled(brackets.size, List<Income>())
  for place, income in town.parade.incomes { found[town.bracket_at[place]].push(income) }
  expect found == brackets.map(bracket => town_of([bracket]).parade.incomes)
}

test "a census that breaks a limit can't be read" {
  brackets = each(
    "",
    `{"name":"A","people":0,"from":1,"to":1}`,
    `{"name":"A","people":1,"from":2,"to":1}`,
    `{"name":"A","people":1,"from":-1,"to":1}`,
    `{"name":"A","people":1,"from":2,"to":4,"mean":1}`,
    `{"name":"A","people":1,"from":2,"to":4,"mean":5}`,
    `{"name":"A","people":1,"from":2}`,
    `{"name":"A","people":1,"from":2,"mean":1}`,
    `{"name":"A","people":1,"from":0,"mean":1}`,
    `{"name":"A","people":100,"from":10000000000,"mean":20000000000}`,
    `{"name":"A","people":100000,"from":1,"to":1},{"name":"B","people":1,"from":1,"to":1}`,
  )
  expect json.try_decode<Census>(`{"name":"T","brackets":[` + brackets + "]}") is none
}

test "a census that keeps the limits can be read" {
  text = `{"name":"T","brackets":[{"name":"A","people":100000,"from":1,"to":1}]}`
  expect json.try_decode<Census>(text) is not none
}

test "a town from before brackets had means marches as it did, and is written the same" {
  text = `{"name":"Old","brackets":[{"name":"A","people":7,"from":1,"to":1002},`
    + `{"name":"B","people":2,"from":500,"to":500},`
    + `{"name":"C","people":3,"from":0,"to":100000000000}]}`
  town = Town(json.decode<Census>(text))
  expect town.parade.incomes
    == [72, 215, 358, 500, 500, 501, 645, 788, 931, 16_666_666_666, 50_000_000_000, 83_333_333_334]
  expect json.encode(town.census) == text
}

fn four_around(mean: Income?) -> List<Income> {
  town_of([Bracket { name: "Four", people: 4, from: 0, to: 10_000, mean }]).parade.incomes
}

test "people are spread over the widest part of the range that's centered on the mean" {
  expect four_around(2000) == [500, 1500, 2500, 3500]
  expect four_around(9000) == [8250, 8750, 9250, 9750]
  expect four_around(5000) == [1250, 3750, 6250, 8750]
  expect four_around(none) == [1250, 3750, 6250, 8750]
  expect four_around(10_000) == [10_000, 10_000, 10_000, 10_000]
  expect four_around(0) == [0, 0, 0, 0]
}
