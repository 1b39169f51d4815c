// A town as a teacher describes it, and the parade that its residents make.
import json { Json }
import ./parade { Income, Parade, max_income, max_people }
import ./spread

pub const max_brackets = 50
pub const max_name_length = 40

pub type HeadCount = Int where 1 <= it <= max_people
pub type Name = Text where not it.is_blank() and it.char_count() <= max_name_length

// With no `to`, it's open at the top.
pub data Bracket { name: Name, people: HeadCount, from: Income, to: Income?, mean: Income? = none }
  where if to is some(highest) {
    from <= (mean else from) <= highest
  } else {
    mean is some(cents)
      and 0 < from <= cents
      and spread.pareto_peak(people, from, cents) <= F64(max_income)
  }

pub Bracket is Json

// The brackets may come in any order, and may overlap.
pub data Census { name: Name, brackets: List<Bracket> }
  where brackets.size <= max_brackets and 1 <= brackets.sum(bracket => bracket.people) <= max_people

pub Census is Json

fn Bracket.incomes(self) -> List<Income> {
  claim result.size == @people
  claim every income in result { @from <= income <= (@to else max_income) }
  claim if @mean is some(mean) { result.sum() == @people * mean }

  match (@to, @mean) {
    (some(to), none) => spread.evenly(@people, @from, to)
    (some(to), some(mean)) => {
      reach = min(mean - @from, to - mean)
      spread.evenly(@people, mean - reach, mean + reach)
    }
    (none, some(mean)) => spread.pareto(@people, @from, mean)
    (none, none) => panic("an open bracket has a mean")
  }
}

// `bracket` is a position in the census.
data Resident { income: Income, bracket: Int }

fn Census.line_up(self) -> List<Resident> {
  claim result.size == @brackets.sum(bracket => bracket.people)
  claim every position, bracket in @brackets {
    result.count(resident => resident.bracket == position) == bracket.people
  }

  claim every resident in result { @has_room_for(resident) }
  claim every position, bracket in @brackets {
    if bracket.mean is some(mean) { earned_in(result, position) == bracket.people * mean }
  }

  var residents = List<Resident>()
  for position, bracket in @brackets {
    invariant every other, counted in @brackets {
      if counted.mean is some(mean) {
        earned_in(residents, other) == if other < position { counted.people * mean } else { 0 }
      }
    }

    spec earlier = residents
    incomes = bracket.incomes()
    for rank, income in incomes {
      invariant every other in 0..@brackets.size {
        earned_in(residents, other)
          == earned_in(earlier, other) + (if other == position { incomes[..rank].sum() } else { 0 })
      }

      invariant every other in 0..@brackets.size {
        residents.count(resident => resident.bracket == other) == @lined_up(other, position, rank)
      }

      residents.push(Resident { income, bracket: position })
    }
  }

  residents.sort_by(resident => resident.income)
  residents
}

// How many of a bracket have joined the line, once `done` of the `current` bracket have.
spec fn Census.lined_up(self, position: Int, current: Int, done: Int) -> Int {
  require 0 <= position < @brackets.size

  if position < current {
    @brackets[position].people
  } else if position == current {
    done
  } else {
    0
  }
}

spec fn earned_in(residents: [Resident], position: Int) -> Int {
  residents.sum(resident => if resident.bracket == position { resident.income } else { 0 })
}

spec fn Census.has_room_for(self, resident: Resident) -> Bool {
  @brackets.get(resident.bracket) is some(bracket)
    and bracket.from <= resident.income <= (bracket.to else max_income)
}

// `bracket_at` has the position in the census of each walker's bracket.
pub type Town {
  pub readonly census: Census,
  pub readonly parade: Parade,
  pub readonly bracket_at: List<Int>,
}
  // Everyone who was counted marches, with an income that's inside their own bracket.
  claim @parade.incomes.size == @census.brackets.sum(bracket => bracket.people)
  claim @bracket_at.size == @parade.incomes.size
  claim every place, income in @parade.incomes {
    @census.has_room_for(Resident { income, bracket: @bracket_at[place] })
  }
  // Brackets that overlap don't trade people.
  claim every position, bracket in @census.brackets {
    @bracket_at.count(other => other == position) == bracket.people
  }
  // A bracket with a mean has exactly its people times that mean, wherever they march.
  claim every position, bracket in @census.brackets {
    if bracket.mean is some(mean) {
      bracket.people * mean
        == range_list(0, @bracket_at.size)
          .sum(place => if @bracket_at[place] == position { @parade.incomes[place] } else { 0 })
    }
  }

pub fn Town.new(census: Census) -> Town {
  claim identical(result.census, census)
  claim never panics
  claim terminates

  residents = census.line_up()
  Town {
    census,
    parade: Parade(residents.map(resident => resident.income)),
    bracket_at: residents.map(resident => resident.bracket),
  }
}

pub fn Town.bracket_name(self, place: Int) -> Str { @census.brackets[@bracket_at[place]].name }
