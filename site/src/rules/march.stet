// How the parade moves as time passes.
import ./camera { ease }
import ./frame { place_at }
import ./parade { Parade }

// The crowd takes about this long to pass, however large it is.
const crowd_seconds = 70.0

// In walkers a second. A line that moved faster than the most would only flicker.
const least_crowd_pace = 1.5
const most_visible_pace = 7.0

// The pace is worked out at least this often, so that a long frame can't overshoot a slow stretch.
const stride_seconds = 0.1

pub type Motion = still | marching | gliding(from: F64, to: F64, seconds: F64, elapsed: F64)

// `progress` is the place that's at the lamp, with a fraction on the way to the next. A large crowd
// seems to walk at an ordinary pace, while some of them slip by between frames. `skipped` counts
// those, so that the figures on the screen can keep their costumes.
pub data March { progress: F64, motion: Motion = :still, skipped: Int = 0 }

pub fn March.glide_to(edit self, place: Int) {
  seconds = (0.4 * (F64(place) - @progress).abs()).clamp(0.2, 2.0)
  @motion = :gliding(@progress, F64(place), seconds, 0.0)
}

pub fn March.advance(edit self, parade: Parade, seconds: F64, speed: F64) {
  match @motion {
    :still => {}
    :marching => {
      var left = seconds * speed
      while left > 0.0 {
        @walk(parade, min(left, stride_seconds))
        left -= stride_seconds
      }
    }
    :gliding(from, to, duration, elapsed) => {
      done = (elapsed + seconds) / duration
      @progress = if done < 1.0 { from + (to - from) * ease(ease(done)) } else { to }
      @motion = if done < 1.0 { :gliding(from, to, duration, elapsed + seconds) } else { :still }
    }
  }
}

fn March.walk(edit self, parade: Parade, seconds: F64) {
  wanted = pace(parade, @progress)
  var next = @progress + min(wanted, most_visible_pace) * seconds

  steps = next.floor() - @progress.floor()
  unseen = (steps * (wanted / most_visible_pace - 1.0)).round().to_int_clamped(0, parade.people())
  @skipped += unseen
  next += F64(unseen)

  end = F64(parade.people() - 1)
  @progress = min(next, end)
  if next >= end { @motion = :still }
}

// In walkers a second. The parade lingers on the average walker, and slows for the last few.
fn pace(parade: Parade, progress: F64) -> F64 {
  crowd = max(F64(parade.people()) / crowd_seconds, least_crowd_pace)
  near_average = 0.2 + 1.5 * (progress - F64(parade.average_walker())).abs()
  near_end = 0.3 + 0.3 * (F64(parade.people() - 1) - progress).pow(1.2)
  min(crowd, min(near_average, near_end))
}

// Comes to rest on the nearest walker, so that nobody is left half lit.
pub fn March.settle(edit self, parade: Parade) { @glide_to(place_at(@progress, parade)) }
