// The parade as it passes the lamp, drawn from back to front.
import browser
import ../rules/camera { Camera, yardstick }
import ../rules/frame { Frame }
import ./buildings
import ./lamp
import ./pen { Pen, average_name, cream, label, tag }
import ./ruler
import ./shot { Shot }
import ./sky
import ./walkers { Walker }

pub fn draw(pen: Pen, size: (F64, F64), frame: Frame, held: Camera?) {
  shot = Shot(size, frame, held)
  in_view = walkers.in_view(shot, frame)

  sky.draw(pen, shot, F64(frame.after.incomes[frame.last_lit]) / yardstick(frame.before))
  buildings.draw(pen, shot)
  ruler.draw_lines(pen, shot, frame.before.mean())
  for walker in in_view {
    if not walker.is_lit { continue }
    pen.global_alpha = walker.light(frame.progress)
    draw_change(pen, shot, frame, walker)
  }

  pen.global_alpha = 1
  lamp.draw_street(pen, shot)
  for walker in in_view { walker.draw_body(pen, shot) }
  lamp.draw(pen, shot)
  draw_words(pen, shot, frame)
  if held is some(kept) and kept != shot.camera { draw_notice(pen, shot) }
}

// The box is still ticked, so the picture has to say why its ruler has moved. This goes in the
// street, under the walkers' feet and short of the lamp.
fn draw_notice(pen: Pen, shot: Shot) {
  text = "Pulled back to fit this walker"
  label(pen, text, 14.0, shot.height - 13.0, cream, room: shot.lamp_x - 28.0)
}

// The taller of the two goes behind, so that both can be seen.
fn draw_change(pen: Pen, shot: Shot, frame: Frame, walker: Walker) {
  (before, after) = (frame.before.incomes[walker.place], frame.after.incomes[walker.place])
  if before > after { walker.draw_outline(pen, shot, before) }
  walker.draw_shadow(pen, shot, after)
  if before < after { walker.draw_outline(pen, shot, before) }
}

fn draw_words(pen: Pen, shot: Shot, frame: Frame) {
  (average, mean) = (frame.after.average_walker(), frame.before.mean())
  (x, top) = (walkers.x_of(shot, frame, average), shot.y_of(F64(frame.after.incomes[average])))
  if not frame.is_lit(average) or x < 0.0 { return ruler.draw_labels(pen, shot, mean, none) }

  y = max(top - 46.0, 16.0)
  ruler.draw_labels(pen, shot, mean, (x, y))
  tag(pen, average_name(shot.width), x, y, (0.0, shot.width), points_at: (x, top - 6.0))
}
