// The lantern, which stands in the street in front of the walkers.
import browser
import ./pen { Pen, disc, polygon }
import ./shot { Shot }

pub fn draw_street(pen: Pen, shot: Shot) {
  pool =
    pen.create_radial_gradient(shot.lamp_x, shot.ground, 0, shot.lamp_x, shot.ground, shot.lamp_x)
  pool.add_color_stop(0, "#7a4a38")
  pool.add_color_stop(0.35, "#41293a")
  pool.add_color_stop(1, "#221a33")
  pen.fill_style = pool
  pen.fill_rect(0, shot.ground, shot.width, shot.height - shot.ground)

  spread = 1.4 * shot.walker_height()
  beam = [
    (shot.lamp_x, flame_y(shot)),
    (shot.lamp_x - spread, shot.ground),
    (shot.lamp_x + spread, shot.ground),
  ]
  polygon(pen, beam, "rgb(255 214 140 / 0.2)")
}

fn flame_y(shot: Shot) -> F64 { shot.path_y() + 4.0 + 0.3 * shot.walker_height() }

pub fn draw(pen: Pen, shot: Shot) {
  size = 3.0 + 0.09 * shot.walker_height()
  pen.save()
  pen.translate(shot.lamp_x, flame_y(shot))
  pen.scale(size, size)

  halo = pen.create_radial_gradient(0, 0, 0, 0, 0, 4)
  halo.add_color_stop(0, "rgb(255 220 140 / 0.85)")
  halo.add_color_stop(1, "rgb(255 190 100 / 0)")
  pen.fill_style = halo
  pen.fill_rect(-4, -4, 8, 8)

  polygon(pen, [(-1.0, -1.0), (1.0, -1.0), (0.75, 1.0), (-0.75, 1.0)], "#ffdf8e")
  disc(pen, 0.0, 0.15, 0.5, "white")
  polygon(pen, [(-1.35, -0.9), (-0.3, -1.7), (0.3, -1.7), (1.35, -0.9)], "#241523")
  polygon(pen, [(-0.85, 0.95), (0.85, 0.95), (1.1, 1.45), (-1.1, 1.45)], "#241523")
  pen.restore()
}
