// A slider that can be scrolled past. A plain one jumps to a finger as soon as it's touched.
import ./swipes { Swipes }

pub view RangeInput(notch: Int, on.slide: Int, ...input) {
  var swipes = Swipes()

  // The notch under a finger that may yet scroll.
  var touched: Int? = none

  // On an exact diagonal, Chromium scrolls and goes on sliding too.
  var is_scrolling = false

  fn follow() {
    if not @swipes.any_may_scroll() and @touched.take() is some(chosen) { on.slide(chosen) }
  }

  // An element that heard both presses and moves would capture the mouse, which the thumb needs.
  <span on.pointerdown={@swipes.press(event)}>
    <input
      type="range"
      ...
      value={notch}
      on.input={
        if not @is_scrolling { @touched = value }
        follow()
      }
      on.pointermove={
        @swipes.move(event)
        follow()
      }
      on.pointerup={
        @swipes.end(event)
        follow()
      }
      on.pointercancel={
        @swipes.end(event)
        (@touched, @is_scrolling) = (none, event.touch)
      }
      on.touchend={@is_scrolling = false}
      on.touchcancel={@is_scrolling = false}
    />
  </span>
}
