import ./parade { Income }

fn ladder(people: Int) -> Parade { Parade(List.filled_by(people, place => Income(place))) }

test "a parade of any size lingers on the average walker and the last few, and ends in time" {
  parade = ladder(each(10, 400, 100_000))
  var march = March { progress: 0.0, motion: :marching }
  var frames = List<Int>()
  while march.motion == :marching {
    march.advance(parade, 0.05, 1.0)
    frames.push(place_at(march.progress, parade))
  }

  expect frames == frames.sorted() and frames.size < 120 * 20
  expect march.progress == F64(parade.people() - 1)
  expect frames.count(place => place == parade.average_walker()) >= 35
  for from_end in 1..=5 {
    expect frames.count(place => place == parade.people() - from_end) >= 10
  }
}

test "a glide lands exactly on its walker" {
  var march = March { progress: 399.0 }
  march.glide_to(7)
  march.advance(ladder(400), 1.0, 1.0)
  expect march.progress == 203.0
  march.advance(ladder(400), 1.1, 1.0)
  expect march == March { progress: 7.0 }
}

// The walker who is at the lamp after each frame. The frames take these times, over and over.
fn walkers_shown(parade: Parade, milliseconds: [Int], speed: F64) -> List<Int> {
  var march = March { progress: 0.0, motion: :marching }
  var shown = List<Int>()
  while march.motion == :marching {
    march.advance(parade, F64(milliseconds[shown.size % milliseconds.size]) / 1000.0, speed)
    shown.push(place_at(march.progress, parade))
  }

  shown
}

test "a hurried parade on a slow computer doesn't jump over the average walker" {
  parade = ladder(10_000)
  expect walkers_shown(parade, [250], 2.5).has(parade.average_walker())
}

type Hundreds = Int where 1 <= it <= 200

// The page counts a longer frame as 250 ms.
type FrameTime = Int where 8 <= it <= 250

test "at any pace, however the frames fall, the average walker and the last three are seen" (
  hundreds: Hundreds,
  frame_times: List<FrameTime>,
) {
  parade = ladder(100 * hundreds)
  last = parade.people() - 1
  for speed in [0.4, 1.0, 2.5] {
    shown = walkers_shown(parade, frame_times.map(time => Int(time)) + [250], speed)
    for place in [parade.average_walker(), last - 2, last - 1, last] { expect shown.has(place) }
  }
}
