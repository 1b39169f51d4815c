// One scale for all the shadows in a picture. Nothing is cut down to fit, so it's the scale that
// gives way to a giant.
import ./parade { Parade }

// `ceiling` is the income whose shadow would just fill the picture.
pub type Camera { pub readonly ceiling: Int }
  claim @ceiling > 0

// Frames the walkers up to `last_lit`, both before the tax and after it. It pulls back from the
// `wanted` ceiling as far as it must.
fn Camera.framing(before: Parade, after: Parade, last_lit: Int, wanted: Int) -> Camera {
  require 0 <= last_lit < min(before.incomes.size, after.incomes.size)
  claim every place in 0..=last_lit {
    before.incomes[place] <= result.ceiling and after.incomes[place] <= result.ceiling
  }

  tallest = max(before.incomes[last_lit], after.incomes[last_lit])
  Camera { ceiling: max(max(wanted, tallest), 1) }
}

// How tall a shadow is drawn in a picture that has `room` pixels for it.
pub fn Camera.height_of(self, cents: F64, room: F64) -> F64 {
  // Whoever is under the ceiling is in proportion, and fits, to within a millionth of a pixel.
  claim if 0.0 <= cents <= F64(@ceiling) and 0.0 <= room <= 1e6 {
    (result * F64(@ceiling) - cents * room).abs() <= 1e-6 * F64(@ceiling)
      and 0.0 <= result <= room + 1e-6
  }

  cents / F64(@ceiling) * room
}

// `progress` is a place in the parade, or a point on the way from one place to the next.
pub fn place_at(progress: F64, parade: Parade) -> Int {
  claim 0 <= result < parade.incomes.size
  claim if 0.0 <= progress <= F64(parade.incomes.size - 1) {
    (F64(result) - progress).abs() <= 0.500001
  }

  progress.round().to_int_clamped(0, parade.people() - 1)
}

// A walker is lit from halfway through their step to the lamp, so the camera uses the first half
// to make room. It goes by incomes before tax, since zooming in on a taxed giant would hide the
// tax.
pub fn Camera.following(before: Parade, after: Parade, progress: F64) -> Camera {
  require before.incomes.size == after.incomes.size
  claim every place in 0..=place_at(progress, before) {
    before.incomes[place] <= result.ceiling and after.incomes[place] <= result.ceiling
  }

  claim never panics
  claim terminates

  leaving = roomy_ceiling(before, place_at(progress.floor(), before))
  arriving = roomy_ceiling(before, place_at(progress.ceil(), before))
  wanted = leaving * (arriving / leaving).pow(ease(2.0 * (progress - progress.floor())))
  Camera.framing(before, after, place_at(progress, before), wanted.ceil().to_int() else 0)
}

// Keeps the scale of `held`, which may have come from another town. Cutting off a giant would
// shorten them, so it pulls back for as long as someone who is lit wouldn't fit.
pub fn Camera.holding(held: Camera, before: Parade, after: Parade, progress: F64) -> Camera {
  require before.incomes.size == after.incomes.size
  spec lit = place_at(progress, before)
  claim has_room(result, before, after, lit)

  // It moves only if it must, and then just far enough for the walker at the lamp.
  claim if has_room(held, before, after, lit) {
    result.ceiling == held.ceiling
  } else {
    result.ceiling == max(before.incomes[lit], after.incomes[lit])
  }

  claim never panics
  claim terminates

  Camera.framing(before, after, place_at(progress, before), held.ceiling)
}

// Whether the walkers up to `last_lit` all fit, both before the tax and after it.
pub spec fn has_room(camera: Camera, before: Parade, after: Parade, last_lit: Int) -> Bool {
  every place in 0..=last_lit {
    before.incomes[place] <= camera.ceiling and after.incomes[place] <= camera.ceiling
  }
}

fn roomy_ceiling(parade: Parade, place: Int) -> F64 {
  1.9 * yardstick(parade) + 1.03 * F64(parade.incomes[place])
}

// The income that the scenery is scaled by. That's the mean, unless the town has no income.
pub fn yardstick(parade: Parade) -> F64 {
  if parade.total() == 0 { 100.0 } else { parade.mean() }
}

// Goes from 0 to 1, starting and stopping gently.
pub fn ease(fraction: F64) -> F64 {
  done = fraction.clamp(0.0, 1.0)
  done * done * (3.0 - 2.0 * done)
}
