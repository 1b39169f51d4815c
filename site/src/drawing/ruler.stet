// The lines that say what a shadow's height is worth.
import browser
import ../rules/words
import ./pen { Pen, cream, crimson, ink, label, line, tag }
import ./shot { Shot }

const most_lines = 6

// A tag whose middle is this near the start of a sum, across and down, may touch it.
const tag_reach = (132.0, 19.0)

// This far down, the mean's line has room over it for its own tag and the average walker's.
const highest_line_under_tag = 58.0

fn marks(shot: Shot) -> List<Int> {
  step = words.round_step(shot.camera.ceiling, most_lines)
  List.filled_by(shot.camera.ceiling / step, below => (below + 1) * step)
}

pub fn draw_lines(pen: Pen, shot: Shot, mean: F64) {
  for cents in marks(shot) {
    y = shot.y_of(F64(cents))
    line(pen, (0.0, y), (shot.width, y), "rgb(255 241 214 / 0.18)")
  }

  line(pen, (0.0, shot.y_of(mean)), (shot.width, shot.y_of(mean)), crimson, dash: 5.0)
}

// A sum gives way to the average walker's tag, which has to stay over its walker.
pub fn draw_labels(pen: Pen, shot: Shot, mean: F64, tag_at: (F64, F64)?) {
  pen.save()
  pen.shadow_color = ink
  pen.shadow_blur = 5
  for cents in marks(shot) {
    (x, y) = (14.0, shot.y_of(F64(cents)) - 10.0)
    if tag_at is some(at) and at.0 - x < tag_reach.0 and (at.1 - y).abs() < tag_reach.1 { continue }
    label(pen, words.short_money(cents), x, y, cream)
  }

  pen.restore()
  draw_mean_tag(pen, shot, mean)
}

// A held camera may have the mean's line near the picture's top, or above it. The tag then goes
// under the line, which leaves the top for the average walker's.
fn draw_mean_tag(pen: Pen, shot: Shot, mean: F64) {
  line_y = shot.y_of(mean)
  y = if line_y >= highest_line_under_tag { line_y - 16.0 } else { max(line_y, 0.0) + 16.0 }
  arrow = if line_y < 0.0 { " ↑" } else { "" }
  tag(pen, "Mean {words.nearest_money(mean)}{arrow}", shot.width, y, (0.0, shot.width))
}
