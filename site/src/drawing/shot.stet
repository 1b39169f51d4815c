// Where things fall on the canvas in one frame of the parade.
import ../rules/camera { Camera, has_room, keeps_hold, yardstick }
import ../rules/frame { Frame }

const street_depth = 68.0
const headroom = 24.0

// `unit` is how many pixels tall the mean's shadow is.
pub data Shot { width: F64, height: F64, ground: F64, lamp_x: F64, camera: Camera, unit: F64 }

pub fn Shot.new(size: (F64, F64), frame: Frame, held: Camera?) -> Shot {
  // The picture is taken by a camera that has room for everyone who has reached the lamp.
  claim has_room(result.camera, frame)

  // A held one moves only if it must, and then just far enough.
  claim if held is some(kept) { keeps_hold(result.camera, kept, frame) }

  (width, height) = size
  ground = height - street_depth
  chosen = match held {
    some(kept) => Camera.holding(kept, frame)
    none => Camera.following(frame)
  }

  unit = chosen.height_of(yardstick(frame.before), ground - headroom)
  Shot { width, height, ground, lamp_x: width * 0.7, camera: chosen, unit }
}

pub fn Shot.height_of(self, cents: F64) -> F64 {
  // The street is painted by this, so it mustn't cut down a giant whom the camera has room for.
  spec room = @ground - headroom
  spec ceiling = F64(@camera.ceiling)
  claim if 0.0 <= cents <= ceiling and 0.0 <= room <= 1e6 {
    (result * ceiling - cents * room).abs() <= 1e-6 * ceiling
  }

  @camera.height_of(cents, @ground - headroom)
}

pub fn Shot.y_of(self, cents: F64) -> F64 { @ground - @height_of(cents) }

// The walkers themselves are all this tall. They shrink more slowly than the town behind them as
// the camera pulls back, so that they can still be seen.
pub fn Shot.walker_height(self) -> F64 { (3.1 * @unit.sqrt()).clamp(11.0, 35.0) }

// Where their feet are.
pub fn Shot.path_y(self) -> F64 { @ground + 1.2 * @walker_height() }

// A walker is on the ray from the lamp to their shadow, a little in from the wall.
pub fn Shot.walker_x(self, shadow_x: F64) -> F64 { @lamp_x + 0.95 * (shadow_x - @lamp_x) }

// A point of the scenery, which is measured from the lamp in heights of the mean's shadow.
pub fn Shot.point(self, across: F64, up: F64) -> (F64, F64) {
  (@lamp_x + across * @unit, @ground - up * @unit)
}
