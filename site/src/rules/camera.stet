// One scale for all the shadows in a picture. Nothing is cut down to fit, so it's the scale that
// gives way to a giant.
import ./frame { Frame, place_at }
import ./parade { Parade }

// `ceiling` is the income whose shadow would just fill the picture.
pub type Camera { pub readonly ceiling: Int }
  claim @ceiling > 0

// Whether the walkers who are lit all fit, both before the tax and after it.
pub spec fn has_room(camera: Camera, frame: Frame) -> Bool {
  every place in 0..=frame.last_lit {
    frame.before.incomes[place] <= camera.ceiling and frame.after.incomes[place] <= camera.ceiling
  }
}

// Whether `camera` has the held scale if that has room, and has otherwise pulled back just far
// enough for the walker at the lamp.
pub spec fn keeps_hold(camera: Camera, held: Camera, frame: Frame) -> Bool {
  if has_room(held, frame) {
    camera.ceiling == held.ceiling
  } else {
    camera.ceiling == max(frame.before.incomes[frame.last_lit], frame.after.incomes[frame.last_lit])
  }
}

// Pulls back from the `wanted` ceiling as far as it must.
fn Camera.framing(frame: Frame, wanted: Int) -> Camera {
  claim has_room(result, frame)

  tallest = max(frame.before.incomes[frame.last_lit], frame.after.incomes[frame.last_lit])
  Camera { ceiling: max(max(wanted, tallest), 1) }
}

// How tall a shadow is drawn in a picture that has `room` pixels for it.
pub fn Camera.height_of(self, cents: F64, room: F64) -> F64 {
  // Whoever is under the ceiling is in proportion, and fits, to within a millionth of a pixel.
  claim if 0.0 <= cents <= F64(@ceiling) and 0.0 <= room <= 1e6 {
    (result * F64(@ceiling) - cents * room).abs() <= 1e-6 * F64(@ceiling)
      and 0.0 <= result <= room + 1e-6
  }

  cents / F64(@ceiling) * room
}

// A walker is lit from halfway through their step to the lamp, so the camera uses the first half
// to make room. It goes by incomes before tax, since zooming in on a taxed giant would hide the
// tax.
pub fn Camera.following(frame: Frame) -> Camera {
  claim has_room(result, frame)
  claim never panics
  claim terminates

  before = frame.before
  progress = frame.progress
  leaving = roomy_ceiling(before, place_at(progress.floor(), before))
  arriving = roomy_ceiling(before, place_at(progress.ceil(), before))
  wanted = leaving * (arriving / leaving).pow(ease(2.0 * (progress - progress.floor())))
  Camera.framing(frame, wanted.ceil().to_int() else 0)
}

// Keeps the scale of `held`, which may have come from another town. Cutting off a giant would
// shorten them, so it pulls back for as long as someone who is lit wouldn't fit.
pub fn Camera.holding(held: Camera, frame: Frame) -> Camera {
  claim has_room(result, frame)
  claim keeps_hold(result, held, frame)
  claim never panics
  claim terminates

  Camera.framing(frame, held.ceiling)
}

fn roomy_ceiling(parade: Parade, place: Int) -> F64 {
  1.9 * yardstick(parade) + 1.03 * F64(parade.incomes[place])
}

// The income that the scenery is scaled by. That's the mean, unless the town has no income.
pub fn yardstick(parade: Parade) -> F64 {
  if parade.total() == 0 { 100.0 } else { parade.mean() }
}

// Goes from 0 to 1, starting and stopping gently.
pub fn ease(fraction: F64) -> F64 {
  done = fraction.clamp(0.0, 1.0)
  done * done * (3.0 - 2.0 * done)
}
