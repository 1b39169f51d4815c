// Tells a finger that drags from one that scrolls the page. A browser passes on a finger's first
// moves either way, and only then cancels it if it has taken it for a scroll.
//
// So what a finger does is held back until it has gone far enough sideways, or has lifted. If it's
// canceled first, that's dropped. A mouse can't scroll this way, so it never waits.
import extra/gestures { Motion, Pointers }

// In pixels. Chromium makes up its mind after 15 at the most.
const deciding_distance = 16.0

// `x` and `y` are where the finger came down.
type Intent = undecided(x: F64, y: F64) | dragging

// The fingers and pens that are down, by their pointers' ids.
type Fingers { intents: Map<Int, Intent> = Map() }

fn Fingers.press(edit self, event: PointerEvent) {
  if event.touch or event.pen {
    @intents[event.id] = :undecided(event.client_x, event.client_y)
  }
}

fn Fingers.move(edit self, event: PointerEvent) {
  some(:undecided(x, y)) = @intents.get(event.id) else return
  (across, down) = ((event.client_x - x).abs(), (event.client_y - y).abs())
  if across > down and across.hypot(down) > deciding_distance { @intents[event.id] = :dragging }
}

// The finger has been lifted or canceled.
fn Fingers.remove(edit self, event: PointerEvent) { _ = @intents.swap_remove(event.id) }

fn Fingers.is_undecided(self, event: PointerEvent) -> Bool {
  @intents.get(event.id) is some(:undecided(_, _))
}

fn Fingers.any_undecided(self) -> Bool { @intents.any((_, intent) => intent != :dragging) }

// The drags and taps on a picture. Each finger's moves wait only for that finger.
pub type Drags { fingers: Fingers = Fingers {}, pointers: Pointers }

// `held_back` is how a finger moved, if it lifted while it was undecided.
pub data Lift { held_back: Motion?, is_tap: Bool }

pub fn Drags.new() -> Drags { Drags { pointers: Pointers.new() } }

pub fn Drags.press(edit self, event: PointerEvent) {
  @fingers.press(event)
  @pointers.press(event)
}

// A drag's first motion also covers the moves that were held back.
pub fn Drags.move(edit self, event: PointerEvent) -> Motion? {
  @fingers.move(event)
  if @fingers.is_undecided(event) { none } else { @pointers.move(event) }
}

// A finger that scrolls is canceled, and never lifts. So one that lifts undecided was making a tap
// or a short drag, and its moves count after all.
pub fn Drags.lift(edit self, event: PointerEvent) -> Lift {
  held_back = if @fingers.is_undecided(event) { @pointers.move(event) } else { none }
  @fingers.remove(event)
  Lift { held_back, is_tap: @pointers.lift(event) }
}

pub fn Drags.cancel(edit self, event: PointerEvent) {
  @fingers.remove(event)
  @pointers.cancel(event)
}

// On an exact diagonal, Chromium scrolls and goes on sliding too. So once a finger is canceled, the
// thumb is `ignored` until that touch is over.
type Thumb = at_rest | held_back(notch: Int) | ignored

// The slides of a slider's thumb. A slide doesn't say whose it is, so it waits for every finger.
// A method that returns a notch has found that the slider should now go there.
pub type Slides { fingers: Fingers = Fingers {}, thumb: Thumb = :at_rest }

pub fn Slides.new() -> Slides { Slides {} }

pub fn Slides.press(edit self, event: PointerEvent) { @fingers.press(event) }

pub fn Slides.slide_to(edit self, notch: Int) -> Int? {
  if @thumb != :ignored { @thumb = :held_back(notch) }
  @take_notch()
}

pub fn Slides.move(edit self, event: PointerEvent) -> Int? {
  @fingers.move(event)
  @take_notch()
}

pub fn Slides.lift(edit self, event: PointerEvent) -> Int? {
  @fingers.remove(event)
  @take_notch()
}

pub fn Slides.cancel(edit self, event: PointerEvent) {
  @fingers.remove(event)
  @thumb = if event.touch { :ignored } else { :at_rest }
}

pub fn Slides.end_touch(edit self) {
  if @thumb == :ignored { @thumb = :at_rest }
}

fn Slides.take_notch(edit self) -> Int? {
  :held_back(notch) = @thumb else return none
  if @fingers.any_undecided() { return none }
  @thumb = :at_rest
  notch
}
