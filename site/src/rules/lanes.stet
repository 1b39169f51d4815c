// How the walkers are spaced along the street. Lengths are in heights of the mean's shadow.
//
// Each walker has a lane that's wide enough for their untaxed shadow and for the mean's. A tax only
// moves an income toward the mean, so nobody has to shuffle along as it's dragged.
import ./camera { yardstick }
import ./frame { place_at }
import ./parade { Parade }

pub const width_per_height = 0.3

// Where the lane of the walker at `place` begins.
fn edge(parade: Parade, place: Int) -> F64 {
  short = min(place, parade.average_walker())
  if parade.total() == 0 { return width_per_height * F64(place) }
  tall = F64(parade.held_by_first(place) - parade.held_by_first(short)) / yardstick(parade)
  width_per_height * (F64(short) + tall)
}

pub fn width(parade: Parade, place: Int) -> F64 { edge(parade, place + 1) - edge(parade, place) }

pub fn center(parade: Parade, place: Int) -> F64 {
  edge(parade, place) + width(parade, place) / 2.0
}

// The point of the line that's passing the lamp.
pub fn at_lamp(parade: Parade, progress: F64) -> F64 {
  leaving = center(parade, place_at(progress.floor(), parade))
  arriving = center(parade, place_at(progress.ceil(), parade))
  leaving + (arriving - leaving) * (progress - progress.floor())
}

test "the short have the mean's lane, and a giant has a wider one" {
  parade = Parade([0, 50, 50, 300])
  expect [0, 1, 2, 3].map(place => center(parade, place).to_fixed(2))
    == ["0.15", "0.45", "0.75", "1.35"]
  expect at_lamp(parade, 2.5).to_fixed(2) == "1.05"
}

expect width(Parade([0, 0]), 1) == width_per_height
