// The residents, and the shadows of those who have reached the lamp.
import browser
import ../rules/camera { ease }
import ../rules/frame { Frame, place_at }
import ../rules/lanes
import ./figure
import ./pen { Pen, crimson, ink, polygon }
import ./shot { Shot }

// A lane that's narrower than this has no room for a figure, and gets a plain bar.
const narrowest_figure = 3.0

// Someone who's in the picture. `lane` is how many pixels wide their part of the street is.
pub data Walker {
  place: Int,
  x: F64,
  lane: F64,
  silhouette: Path2D?,
  is_lit: Bool,
  is_average: Bool,
}

// Everyone in the picture, richest first. Where several share a pixel, the richest stands for them,
// but the walker at the lamp and the average one are never left out.
pub fn in_view(shot: Shot, frame: Frame) -> List<Walker> {
  average = frame.after.average_walker()
  var found = List<Walker>(), place = last_in_view(shot, frame)
  while place >= 0 {
    x = x_of(shot, frame, place)
    lane = lanes.width(frame.before, place) * shot.unit
    if shot.walker_x(x) + lane < 0.0 { break }
    silhouette = if lane >= narrowest_figure {
      some(figure.silhouette(place - frame.skipped, frame.progress))
    } else {
      none
    }

    (is_lit, is_average) = (frame.is_lit(place), place == average)
    found.push(Walker { place, x, lane: max(lane, 1.0), silhouette, is_lit, is_average })

    var next = place - (1.0 / lane).to_int_clamped(1, frame.before.people())
    if not is_lit { next = max(next, frame.last_lit) }
    if place > average { next = max(next, average) }
    place = next
  }

  found
}

pub fn x_of(shot: Shot, frame: Frame, place: Int) -> F64 {
  from_lamp = lanes.center(frame.before, place) - lanes.at_lamp(frame.before, frame.progress)
  shot.lamp_x + from_lamp * shot.unit
}

// No lane is narrower than the mean's, which limits how many can be waiting in sight.
fn last_in_view(shot: Shot, frame: Frame) -> Int {
  waiting = (shot.width - shot.lamp_x) / (lanes.width_per_height * shot.unit)
  place_at(frame.progress + 1.1 * waiting + 1.0, frame.before)
}

// A shadow fades in at its full height, as its walker takes the last half step to the lamp.
pub fn Walker.light(self, progress: F64) -> F64 { ease(2.0 * (progress - F64(@place)) + 1.0) }

pub fn Walker.draw_shadow(self, pen: Pen, shot: Shot, income: Int) {
  height = shot.height_of(F64(income))
  color = if @is_average { crimson } else { ink }
  if @silhouette is some(silhouette) {
    figure.fill(pen, figure.standing(silhouette, (@x, shot.ground), height), color)
  } else {
    pen.fill_style = color
    pen.fill_rect(@x - @lane / 2.0, shot.ground - height, @lane + 0.5, height)
  }
}

// The pale outline of the shadow that they had before the tax.
pub fn Walker.draw_outline(self, pen: Pen, shot: Shot, income: Int) {
  height = shot.height_of(F64(income))
  outline = figure.standing(@silhouette else return, (@x, shot.ground), height)
  figure.fill(pen, outline, "rgb(255 246 224 / 0.16)")
  pen.stroke_style = "rgb(255 246 224 / 0.8)"
  pen.line_width = (height / 120.0).clamp(0.2, 1.5)
  pen.stroke(outline)
}

pub fn Walker.draw_body(self, pen: Pen, shot: Shot) {
  (x, height) = (shot.walker_x(@x), shot.walker_height())
  color = if @is_average { "#ff6b8b" } else if @is_lit { "#ffe6b8" } else { "#9c8fc4" }
  if @silhouette is some(silhouette) {
    if @is_lit { @draw_trail(pen, shot) }
    figure.fill(pen, figure.standing(silhouette, (x, shot.path_y()), height), color)
  } else {
    pen.fill_style = color
    pen.fill_rect(x - 0.3, shot.path_y() - 0.4 * height, 0.6, 0.4 * height)
  }
}

// The part of the shadow that crosses the street, from their feet to the wall.
fn Walker.draw_trail(self, pen: Pen, shot: Shot) {
  (x, y, half) = (shot.walker_x(@x), shot.path_y(), 0.12 * shot.walker_height())
  spread = max(0.08 * @lane, half)
  corners = [(x - half, y), (@x - spread, shot.ground), (@x + spread, shot.ground), (x + half, y)]
  polygon(pen, corners, "rgb(14 9 28 / 0.6)")
}
