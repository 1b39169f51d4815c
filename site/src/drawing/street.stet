// The parade as it passes the lamp, drawn from back to front.
import browser
import ../rules/camera { place_at }
import ../rules/parade { Parade }
import ./pen { Pen }
import ./shot { Shot }
import ./walkers

pub fn draw(pen: Pen, size: (F64, F64), before: Parade, after: Parade, progress: F64) {
  shot = Shot(size, before, after, progress)
  in_view = walkers.in_view(shot, before, after, progress)
  pen.fill_style = "#d9955c"
  pen.fill_rect(0, 0, shot.width, shot.ground)

  for walker in in_view {
    if walker.place > place_at(progress, before) { continue }
    pen.global_alpha = walker.light(progress)
    walker.draw_shadow(pen, shot, after.incomes[walker.place])
  }

  pen.global_alpha = 1
  for walker in in_view { walker.draw_body(pen, shot, walker.light(progress) > 0.0) }
}
