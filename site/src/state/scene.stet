// Which of the two pictures is showing.
import ./playback

const laying_seconds = 3.0

pub table Scene | label: Str {
  street        | "Past the lamp"
  curve         | "End to end"
}

pub var shown = Scene.street

// How far the shadows have got with lying down, from 0 to 1.
pub var laid = 0.0

pub fn show(chosen: Scene) {
  if chosen == @shown { return }
  @shown = chosen
  @laid = if playback.prefers_stillness() { 1.0 } else { 0.0 }
}

task lay_down {
  run while @shown == :curve and @laid < 1.0
  restart on @shown

  start = await Window.next_frame()
  loop {
    frame = await Window.next_frame()
    @laid = min((frame - start) / 1000.0 / laying_seconds, 1.0)
  }
}
