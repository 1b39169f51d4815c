// The town behind the parade. A house is about as tall as the mean's shadow.
import browser
import random
import ./pen { Pen, disc, polygon }
import ./shot { Shot }

const house_width = 0.72
const houses_each_way = 130
const distant = "rgb(150 80 88 / 0.6)"

const church: List<(F64, F64)> = [
  (-2.9, 0.0), (-2.9, 1.1), (-2.7, 1.4), (-1.8, 1.4), (-1.8, 1.9), (-1.85, 1.9), (-1.74, 2.05),
  (-1.6, 3.2), (-1.46, 2.05), (-1.35, 1.9), (-1.4, 1.9), (-1.4, 0.0),
]

const mill: List<(F64, F64)> = [
  (-16.0, 0.0), (-16.0, 2.2), (-14.6, 3.0), (-14.6, 2.2), (-13.2, 3.0), (-13.2, 2.2), (-11.8, 3.0),
  (-11.8, 2.2), (-11.2, 2.2), (-11.0, 9.0), (-10.5, 9.0), (-10.2, 0.0),
]

pub fn draw(pen: Pen, shot: Shot) {
  polygon(pen, church.map(((across, up)) => shot.point(across, up)), distant)
  polygon(pen, mill.map(((across, up)) => shot.point(across, up)), distant)
  clock = shot.point(-1.6, 1.68)
  disc(pen, clock.0, clock.1, 0.09 * shot.unit, "#ffe9b8")

  each_way = (shot.lamp_x / shot.unit / house_width).ceil().to_int_clamped(1, houses_each_way)
  for number in -each_way..each_way { draw_house(pen, shot, number) }
}

fn draw_house(pen: Pen, shot: Shot, number: Int) {
  var rng = random.stream(5, number + houses_each_way)
  (left, right) = (F64(number) * house_width, F64(number + 1) * house_width)
  floors = rng.between(2, 3)
  eaves = 0.24 * F64(floors) + 0.08 + 0.1 * rng.float()
  light = 1.0 - min((left * shot.unit).abs() / shot.lamp_x, 1.0)
  (hue, lightness) =
    (-8.0 + 40.0 * light + 10.0 * rng.float(), 50.0 + 24.0 * light + 7.0 * rng.float())
  saturation = 22.0 + 62.0 * light
  (wall, roof) = (
    "hsl({hue} {saturation}% {lightness}%)",
    "hsl({hue - 16.0} {saturation * 0.6}% {lightness - 12.0}%)",
  )

  fill_box(pen, shot, left + 0.14, eaves, 0.07, 0.3, roof)
  slope = if rng.chance(0.5) { house_width / 2.0 } else { 0.12 }
  corners = [
    (left, eaves),
    (left + slope, eaves + 0.24),
    (right - slope, eaves + 0.24),
    (right, eaves),
  ]
  polygon(pen, corners.map(((across, up)) => shot.point(across, up)), roof)
  fill_box(pen, shot, left, 0.0, house_width, eaves, wall)

  // From far away, the windows would be less than a pixel wide.
  if shot.unit < 12.0 { return }
  for floor in 0..floors {
    for column in 0..3 {
      glass = if rng.chance(0.25) { "#fff0c2" } else { "rgb(120 62 70 / 0.2)" }
      fill_box(
        pen,
        shot,
        left + 0.11 + 0.21 * F64(column),
        0.1 + 0.24 * F64(floor),
        0.08,
        0.13,
        glass,
      )
    }
  }
}

fn fill_box(pen: Pen, shot: Shot, left: F64, bottom: F64, width: F64, height: F64, color: Str) {
  (x, y) = shot.point(left, bottom + height)
  pen.fill_style = color
  pen.fill_rect(x, y, width * shot.unit, height * shot.unit)
}
