// The parade as it passes the lamp, drawn from back to front.
import browser
import ../rules/camera { Camera, place_at, yardstick }
import ../rules/march { March }
import ../rules/parade { Parade }
import ./buildings
import ./lamp
import ./pen { Pen, average_name, cream, label, tag }
import ./ruler
import ./shot { Shot }
import ./sky
import ./walkers { Walker }

pub fn draw(
  pen: Pen,
  size: (F64, F64),
  before: Parade,
  after: Parade,
  march: March,
  held: Camera?,
) {
  progress = march.progress
  shot = Shot(size, before, after, progress, held)
  lit = place_at(progress, before)
  in_view = walkers.in_view(shot, before, after, march)

  sky.draw(pen, shot, F64(after.incomes[lit]) / yardstick(before))
  buildings.draw(pen, shot)
  ruler.draw_lines(pen, shot, before.mean())
  for walker in in_view {
    if walker.place > lit { continue }
    pen.global_alpha = walker.light(progress)
    draw_change(pen, shot, walker, before.incomes[walker.place], after.incomes[walker.place])
  }

  pen.global_alpha = 1
  lamp.draw_street(pen, shot)
  for walker in in_view { walker.draw_body(pen, shot, walker.place <= lit) }
  lamp.draw(pen, shot)
  draw_words(pen, shot, before, after, progress)
  if held is some(kept) and kept != shot.camera { draw_notice(pen, shot) }
}

// The box is still ticked, so the picture has to say why its ruler has moved. This goes in the
// street, under the walkers' feet and short of the lamp.
fn draw_notice(pen: Pen, shot: Shot) {
  text = "Pulled back to fit this walker"
  label(pen, text, 14.0, shot.height - 13.0, cream, room: shot.lamp_x - 28.0)
}

// The taller of the two goes behind, so that both can be seen.
fn draw_change(pen: Pen, shot: Shot, walker: Walker, before: Int, after: Int) {
  if before > after { walker.draw_ghost(pen, shot, before) }
  walker.draw_shadow(pen, shot, after)
  if before < after { walker.draw_ghost(pen, shot, before) }
}

fn draw_words(pen: Pen, shot: Shot, before: Parade, after: Parade, progress: F64) {
  average = after.average_walker()
  (x, top) = (walkers.x_of(shot, before, average, progress), shot.y_of(F64(after.incomes[average])))
  if average > place_at(progress, before) or x < 0.0 {
    return ruler.draw_labels(pen, shot, before.mean(), none)
  }

  y = max(top - 46.0, 16.0)
  ruler.draw_labels(pen, shot, before.mean(), (x, y))
  tag(pen, average_name(shot.width), x, y, (0.0, shot.width), points_at: (x, top - 6.0))
}
