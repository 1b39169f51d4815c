// How far the parade has come, and the ways to move it.
import ../rules/frame { place_at }
import ../rules/march { March }
import ./lesson

pub table Speed | label: Str | factor: F64 {
  stroll        | "Stroll"   | 0.4
  march         | "March"    | 1.0
  hurry         | "Hurry"    | 2.5
}

pub var now = March { progress: 0.0 }
pub var speed = Speed.march

pub live place = place_at(@now.progress, lesson.payout.after)
pub live is_playing = @now.motion == :marching
pub live is_over = @place == lesson.people - 1

pub fn play_or_pause() {
  if @is_playing { return settle() }
  if @is_over { jump_to(0) }
  @now.motion = :marching
}

pub fn set_speed(chosen: Speed) { @speed = chosen }

fn settle() { @now.settle(lesson.payout.after) }

// Drags the line by hand, which may leave it between two walkers until `let_go`.
pub fn pull(walkers: F64) {
  @now.progress = (@now.progress + walkers).clamp(0.0, F64(lesson.people - 1))
  @now.motion = :still
}

pub fn let_go() {
  if @now.motion == :still { settle() }
}

pub fn jump_to(target: Int) { @now = March { progress: F64(target) } }

pub fn glide_to(target: Int) {
  if prefers_stillness() { jump_to(target) } else { @now.glide_to(target) }
}

pub fn prefers_stillness() -> Bool { Window.matches_media("(prefers-reduced-motion: reduce)") }

// The end of the parade has the widest view, and is where a tax has the most to show.
task open_each_town_at_its_end {
  restart on lesson.town.census

  jump_to(lesson.people - 1)
}

task move {
  run while @now.motion != :still

  var last_frame = await Window.next_frame()
  loop {
    frame = await Window.next_frame()

    // A hidden tab gets no frames, so the gap is limited, and the parade waits for its audience.
    @now.advance(lesson.payout.after, min(frame - last_frame, 250.0) / 1000.0, @speed.factor)
    last_frame = frame
  }
}
