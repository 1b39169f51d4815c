// Towns to begin with, and a way to invent more. None of them is a real place.
import random
import ./census { Bracket, Census, HeadCount }
import ./parade { cents_per_dollar }

fn bracket(name: Str, people: HeadCount, from_dollars: Int, to_dollars: Int) -> Bracket {
  Bracket { name, people, from: from_dollars * cents_per_dollar, to: to_dollars * cents_per_dollar }
}

fn person(name: Str, dollars: Int) -> Bracket { bracket(name, 1, dollars, dollars) }

pub const millbrook = Census {
  name: "Millbrook",
  brackets: [
    bracket("Odd-jobbers", 40, 4_000, 14_000),
    bracket("Pensioners", 70, 14_000, 24_000),
    bracket("Mill hands", 130, 24_000, 42_000),
    bracket("Clerks and nurses", 90, 42_000, 68_000),
    bracket("Shopkeepers", 45, 68_000, 120_000),
    bracket("Doctors and lawyers", 17, 120_000, 320_000),
    bracket("Landlords", 5, 320_000, 1_100_000),
    person("The banker", 2_000_000),
    person("The heiress", 3_200_000),
    person("The mill owner", 5_400_000),
  ],
}

const fairhaven = Census {
  name: "Fairhaven",
  brackets: [
    bracket("Apprentices", 20, 22_000, 34_000),
    bracket("Fishers", 60, 34_000, 48_000),
    bracket("Boatbuilders", 70, 48_000, 62_000),
    bracket("Teachers", 40, 62_000, 82_000),
    bracket("Captains", 10, 82_000, 140_000),
  ],
}

const jackpot_junction = Census {
  name: "Jackpot Junction",
  brackets: [
    bracket("The neighbors", 99, 30_000, 70_000),
    person("The lottery winner", 20_000_000),
  ],
}

const unicorn_valley = Census {
  name: "Unicorn Valley",
  brackets: [
    bracket("Couriers", 2_500, 12_000, 35_000),
    bracket("Cooks and carers", 4_000, 35_000, 70_000),
    bracket("Office staff", 2_300, 70_000, 150_000),
    bracket("Engineers", 1_050, 150_000, 450_000),
    bracket("Executives", 140, 450_000, 3_000_000),
    bracket("Investors", 8, 3_000_000, 60_000_000),
    person("The co-founder", 180_000_000),
    person("The founder", 450_000_000),
  ],
}

// Here the few are poor and not rich, so the average walker comes early.
const upside_downs = Census {
  name: "Upside Downs",
  brackets: [bracket("Stable hands", 6, 0, 12_000), bracket("Horse breeders", 24, 80_000, 100_000)],
}

pub const samples: List<Census> = [
  millbrook,
  fairhaven,
  jackpot_junction,
  unicorn_valley,
  upside_downs,
]

// One rung of an invented town's ladder. Its incomes end between `least_rise` and `most_rise`
// percent above where they began.
table Rung | names: Str                         | fewest: Int | most: Int | least_rise: Int | most_rise: Int {
  bottom   | "Buskers,Students,Fruit pickers"   | 20          | 70        | 150             | 300
  low      | "Porters,Weavers,Miners,Waiters"   | 70          | 160       | 60              | 130
  middle   | "Bakers,Printers,Tram drivers"     | 60          | 150       | 50              | 100
  high     | "Brewers,Surveyors,Pharmacists"    | 20          | 60        | 60              | 140
  upper    | "Judges,Surgeons,Architects"       | 6           | 18        | 100             | 250
  top      | "Shipowners,Film stars,Financiers" | 2           | 5         | 100             | 400
}

fn pick(edit rng: random.Rng, choices: Str) -> Text {
  names = choices.split(',').list()
  names[rng.below(names.size)]
}

pub fn invent(seed: Int) -> Census {
  var rng = random.new(seed)
  var brackets = List<Bracket>(), thousands = rng.between(3, 7)
  for rung in Rung.all {
    from = thousands
    thousands += thousands * rng.between(rung.least_rise, rung.most_rise) / 100
    people = rng.between(rung.fewest, rung.most)
    brackets.push(bracket(pick(edit rng, rung.names), people, from * 1000, thousands * 1000))
  }

  fortune = thousands * 1000 * rng.between(2, 12)
  brackets.push(
    person(pick(edit rng, "The oil baron,The duchess,The inventor,The pickle king"), fortune)
  )
  start = pick(edit rng, "Ash,Candle,Copper,Crow,Ember,Gloam,Lark,Penny,Tallow,Thistle")
  ending = pick(edit rng, "bridge,bury,field,ford,gate,mouth,stead,wick")
  Census { name: start + ending, brackets }
}
