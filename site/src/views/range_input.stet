// A slider that can be scrolled past. A plain one jumps to a finger as soon as it's touched.
import ./swipes { Slides }

pub view RangeInput(notch: Int, on.slide: Int, ...input) {
  var slides = Slides()

  fn follow(chosen: Int?) {
    if chosen is some(next) { on.slide(next) }
  }

  // An element that heard both presses and moves would capture the mouse, which the thumb needs.
  <span on.pointerdown={@slides.press(event)}>
    <input
      type="range"
      ...
      value={notch}
      on.input={follow(@slides.slide_to(value))}
      on.pointermove={follow(@slides.move(event))}
      on.pointerup={follow(@slides.lift(event))}
      on.pointercancel={@slides.cancel(event)}
      on.touchend={@slides.end_touch()}
      on.touchcancel={@slides.end_touch()}
    />
  </span>
}
