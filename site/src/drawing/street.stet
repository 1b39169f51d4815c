// The parade as it passes the lamp, drawn from back to front.
import browser
import ../rules/camera { place_at, yardstick }
import ../rules/march { March }
import ../rules/parade { Parade }
import ./buildings
import ./lamp
import ./pen { Pen, crimson, line, tag }
import ./ruler
import ./shot { Shot }
import ./sky
import ./walkers { Walker }

pub fn draw(pen: Pen, size: (F64, F64), before: Parade, after: Parade, march: March) {
  progress = march.progress
  shot = Shot(size, before, after, progress)
  lit = place_at(progress, before)
  in_view = walkers.in_view(shot, before, after, march)

  sky.draw(pen, shot, F64(after.incomes[lit]) / yardstick(before))
  buildings.draw(pen, shot)
  ruler.draw_lines(pen, shot, before.mean())
  for walker in in_view {
    if walker.place > lit { continue }
    pen.global_alpha = walker.light(progress)
    draw_change(pen, shot, walker, before.incomes[walker.place], after.incomes[walker.place])
  }

  pen.global_alpha = 1
  lamp.draw_street(pen, shot)
  for walker in in_view { walker.draw_body(pen, shot, walker.place <= lit) }
  lamp.draw(pen, shot)

  ruler.draw_labels(pen, shot, before.mean())
  average = after.average_walker()
  if average <= lit {
    mark_average(pen, shot, walkers.x_of(shot, before, average, progress), after.incomes[average])
  }
}

// The taller of the two goes behind, so that both can be seen.
fn draw_change(pen: Pen, shot: Shot, walker: Walker, before: Int, after: Int) {
  if before > after { walker.draw_ghost(pen, shot, before) }
  walker.draw_shadow(pen, shot, after)
  if before < after { walker.draw_ghost(pen, shot, before) }
}

fn mark_average(pen: Pen, shot: Shot, x: F64, income: Int) {
  if x < 0.0 { return }
  top = shot.y_of(F64(income))
  tag_y = max(top - 46.0, 16.0)
  line(pen, (x, top - 6.0), (x, tag_y), crimson)
  name = if shot.width < 500.0 { "Average" } else { "The average walker" }
  tag(pen, name, x, tag_y, crimson, shot.width)
}
