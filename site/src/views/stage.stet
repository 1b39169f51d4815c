// The canvas, which is painted again whenever something that it shows has changed.
import browser
import extra/gestures
import ../drawing/curve
import ../drawing/pen { Pen }
import ../drawing/plot { Plot }
import ../drawing/street
import ../rules/frame { Frame }
import ../rules/shares
import ../rules/words
import ../state/hold
import ../state/lesson
import ../state/playback
import ../state/scene
import ./swipes { Drags }

const pixels_per_walker = 50.0

pub view Stage() {
  var canvas: HTMLCanvasElement? = none
  var size = (0.0, 0.0)
  var density = 1.0
  var drags = Drags()

  live description = match scene.shown {
    :street => "The residents pass a lamp, with shadows as tall as their incomes"
    :curve if not lesson.payout.after.has_income() =>
      "An empty plot, since there's no income to share out"
    :curve => "The shadows make a curve. From the poorest, the fifths hold {fifths().join(", ")}"
  }

  fn watch(element: HTMLCanvasElement) {
    @canvas = element
    @size = size_of(element)
    ResizeObserver(_ => @size = size_of(element)).observe(element)
  }

  // Another screen may have finer pixels, though the canvas keeps its size.
  task follow_density {
    loop {
      @density = window.device_pixel_ratio
      _ = await window.match_media("(resolution: {@density}dppx)").next_change()
    }
  }

  task paint {
    restart on @size,
      @density,
      playback.now,
      hold.held,
      lesson.town.census,
      lesson.policy,
      scene.shown,
      scene.laid

    surface = @canvas else return
    pen = fresh_pen(surface, @size, @density) else return
    before = lesson.town.parade
    after = lesson.payout.after
    match scene.shown {
      :street => {
        frame = Frame(before, after, playback.now.progress, skipped: playback.now.skipped)
        street.draw(pen, @size, frame, hold.held)
      }
      :curve if not after.has_income() => Plot(@size).draw_empty(pen)
      :curve => {
        curve.draw(pen, @size, before, after, playback.place, scene.laid)
        Plot(@size).label_fifths(pen, fifths())
      }
    }
  }

  <canvas
    role="img"
    aria-label={@description}
    on.mount={watch(element)}
    on.pointerdown={@drags.press(event)}
    on.pointermove={if @drags.move(event) is some(motion) { drag(motion, @size) }}
    on.pointerup={
      lift = @drags.lift(event)
      if lift.held_back is some(motion) { drag(motion, @size) }
      if lift.is_tap and scene.shown == :curve { point_at_curve(event.x, @size) }
      playback.let_go()
    }
    on.pointercancel={
      @drags.cancel(event)
      playback.let_go()
    }
  ></canvas>
}

fn fifths() -> List<Text> { shares.fifths(lesson.payout.after).map(words.percent) }

fn drag(motion: gestures.Motion, size: (F64, F64)) {
  match scene.shown {
    :street => playback.pull(-motion.dx / pixels_per_walker)
    :curve => point_at_curve(motion.x, size)
  }
}

fn point_at_curve(x: F64, size: (F64, F64)) {
  count = Plot(size).people_at(x) * F64(lesson.people)
  playback.jump_to(count.round().to_int_clamped(1, lesson.people) - 1)
}

fn size_of(canvas: HTMLCanvasElement) -> (F64, F64) {
  (F64(canvas.client_width), F64(canvas.client_height))
}

// Wipes the canvas, gives it a pixel for each of the screen's, and has the pen count in CSS pixels.
fn fresh_pen(canvas: HTMLCanvasElement, size: (F64, F64), density: F64) -> Pen? {
  if size.0 == 0.0 or size.1 == 0.0 { return none }
  width = try (size.0 * density).round().to_int()
  height = try (size.1 * density).round().to_int()
  if canvas.width != width { canvas.width = width }
  if canvas.height != height { canvas.height = height }

  pen = try canvas.get_context("2d")
  pen.set_transform(density, 0, 0, density, 0, 0)
  pen.clear_rect(0, 0, size.0, size.1)
  pen
}
