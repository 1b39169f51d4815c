// Tells a finger that drags from one that scrolls the page. A browser passes on a finger's first
// moves either way, and only then cancels it if it has taken it for a scroll.

// In pixels. Chromium makes up its mind after 15 at the most.
const deciding_distance = 16.0

// Where each finger or pen came down, for as long as it may yet scroll.
pub type Swipes { starts: Map<Int, (F64, F64)> }

pub fn Swipes.new() -> Swipes { Swipes { starts: Map() } }

pub fn Swipes.press(edit self, event: PointerEvent) {
  if event.touch or event.pen { @starts[event.id] = (event.client_x, event.client_y) }
}

pub fn Swipes.move(edit self, event: PointerEvent) {
  (x, y) = @starts.get(event.id) else return
  (across, down) = ((event.client_x - x).abs(), (event.client_y - y).abs())
  if across > down and across.hypot(down) > deciding_distance { @end(event) }
}

// Call this when a pointer is lifted or canceled.
pub fn Swipes.end(edit self, event: PointerEvent) { _ = @starts.swap_remove(event.id) }

pub fn Swipes.may_scroll(self, event: PointerEvent) -> Bool { @starts.has(event.id) }

pub fn Swipes.any_may_scroll(self) -> Bool { not @starts.is_empty() }
