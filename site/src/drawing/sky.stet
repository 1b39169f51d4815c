// The lamplit mist that the shadows fall on, with its stars, hills and clouds. These all keep their
// size in the world, which is how the eye can tell that the camera has pulled back.
import browser
import math { pi, tau }
import random
import ./pen { Pen, disc, polygon }
import ./shot { Shot }

// In heights of the mean's shadow.
const cloud_altitudes = [600.0, 19.0]

// `tallest` is the height of the tallest shadow, in the same unit.
pub fn draw(pen: Pen, shot: Shot, tallest: F64) {
  draw_mist(pen, shot)
  draw_stars(pen, shot)
  draw_ridge(pen, shot, 260.0, "rgb(70 48 104 / 0.4)")
  draw_ridge(pen, shot, 13.0, "rgb(96 54 92 / 0.35)")

  for altitude in cloud_altitudes { draw_cloud_deck(pen, shot, altitude, tallest) }
}

fn draw_cloud_deck(pen: Pen, shot: Shot, altitude: F64, tallest: F64) {
  var rng = random.new(11)
  for bank in -14..=8 {
    across = 0.68 * (F64(bank) + rng.float())
    up = 1.0 + 0.37 * F64((bank * 3).floor_mod(5)) + 0.2 * rng.float()
    size = (0.14 + 0.1 * rng.float()) * altitude * shot.unit
    nearness = 1.0 / (1.0 + (across / 2.9).powi(6))
    gloom = (1.6 * (tallest / altitude - up)).clamp(0.0, 1.0) * nearness
    draw_cloud(pen, shot.point(across * altitude, up * altitude), size, gloom, edit rng)
  }
}

fn draw_mist(pen: Pen, shot: Shot) {
  reach = shot.lamp_x.hypot(shot.ground) * 1.25
  mist = pen.create_radial_gradient(shot.lamp_x, shot.ground, 0, shot.lamp_x, shot.ground, reach)
  mist.add_color_stop(0, "#ffe3a3")
  mist.add_color_stop(0.22, "#f2ad68")
  mist.add_color_stop(0.5, "#b56a6a")
  mist.add_color_stop(0.78, "#5c4076")
  mist.add_color_stop(1, "#2b2554")
  pen.fill_style = mist
  pen.fill_rect(0, 0, shot.width, shot.ground)
}

fn draw_stars(pen: Pen, shot: Shot) {
  var rng = random.new(3)
  for _ in 0..110 {
    (across, down) = (rng.float(), rng.float())
    glow = (0.9 - across - 0.9 * down).clamp(0.0, 1.0)
    disc(
      pen,
      across * shot.width,
      down * shot.ground,
      0.6 + rng.float(),
      "rgb(255 246 224 / {glow})",
    )
  }
}

// A range that rises to about `peak`, on both sides of the valley that the town is in.
fn draw_ridge(pen: Pen, shot: Shot, peak: F64, color: Str) {
  var points: List<(F64, F64)> = [(shot.width, shot.ground), (0.0, shot.ground)]
  for step in 0..=160 {
    across = (F64(step) / 160.0 * shot.width - shot.lamp_x) / shot.unit
    far = across / peak
    roughness = 0.65 + 0.25 * (far * 1.3).sin() + 0.1 * (far * 3.7 + 1.0).sin()
    points.push(shot.point(across, peak * roughness * (far.powi(4) / 3.0).tanh()))
  }

  polygon(pen, points, color)
}

// `gloom` runs from 0, for a cloud in full light, to 1 for one that a giant has put in the shade.
fn draw_cloud(pen: Pen, base: (F64, F64), size: F64, gloom: F64, edit rng: random.Rng) {
  pen.begin_path()
  for puff in -3..=3 {
    height = size * (1.35 - 0.3 * F64(puff.abs())) * (0.7 + 0.6 * rng.float())
    pen.ellipse(base.0 + F64(puff) * size, base.1, size * 1.15, height, 0, pi, tau)
  }

  color = "{255.0 - 165.0 * gloom} {220.0 - 172.0 * gloom} {205.0 - 115.0 * gloom}"
  fade = pen.create_linear_gradient(0, base.1 - 1.5 * size, 0, base.1)
  fade.add_color_stop(0, "rgb({color} / {0.6 + 0.3 * gloom})")
  fade.add_color_stop(1, "rgb({color} / {0.12 + 0.35 * gloom})")
  pen.fill_style = fade
  pen.fill()
}
