// The frame that the curve is drawn in. Both of its axes run from 0 to 1.
import browser
import ../rules/words
import ./pen { Pen, cream, gold, ink, label, line }

pub data Plot { left: F64, top: F64, width: F64, height: F64 }

// The light goes on past the right edge, to make room for the shoulders of the last giant.
const shoulder_room = 0.12

// It also goes this many pixels below the bottom edge, for the poorest, who lie along that.
const floor_room = 8.0

const fifths_edges = [0.0, 0.2, 0.4, 0.6, 0.8, 1.0]

pub fn Plot.new(size: (F64, F64)) -> Plot {
  (left, height) = (56.0, size.1 - 124.0 - floor_room)
  Plot { left, top: 36.0, width: size.0 - left - shoulder_room * height, height }
}

pub fn Plot.point(self, people: F64, income: F64) -> (F64, F64) {
  (@left + people * @width, @top + (1.0 - income) * @height)
}

pub fn Plot.light_bottom(self) -> F64 { @top + @height + floor_room }

pub fn Plot.people_at(self, x: F64) -> F64 { (x - @left) / @width }

pub fn Plot.draw_light(self, pen: Pen) {
  (x, y) = @point(1.0, 0.0)
  glow = pen.create_radial_gradient(x, y, 0, x, y, @width.hypot(@height))
  glow.add_color_stop(0, "#ffe9b5")
  glow.add_color_stop(0.55, "#f5bd7f")
  glow.add_color_stop(1, "#d98f7a")
  pen.fill_style = glow
  pen.fill_rect(@left, @top, @width + shoulder_room * @height, @height + floor_room)
}

pub fn Plot.draw_grid(self, pen: Pen) {
  for share in fifths_edges {
    x = @point(share, 0.0).0
    line(pen, (x, @light_bottom()), (x, @top), "rgb(23 16 41 / 0.13)")
    line(pen, @point(0.0, share), @point(1.0, share), "rgb(23 16 41 / 0.13)")
  }
}

pub fn Plot.label_scales(self, pen: Pen) {
  (middle, bottom) = (@point(0.5, 0.0).0, @light_bottom())
  for share in fifths_edges {
    (x, y) = @point(share, share)
    label(pen, words.percent(share), @left - 8.0, y, cream, align: :right)
    label(pen, words.percent(share), x, bottom + 14.0, cream, align: :center)
  }

  label(pen, "Share of all income, added up", @left, @top - 16.0, cream)
  label(pen, "Share of people, poorest first", middle, bottom + 31.0, cream, align: :center)
}

pub fn Plot.draw_empty(self, pen: Pen) {
  @draw_light(pen)
  (x, y) = @point(0.5, 0.5)
  label(pen, "No income to share out", x + shoulder_room * @height / 2.0, y, ink, align: :center)
}

// Each share has a plate as wide as its fifth, so that they aren't taken for a scale.
pub fn Plot.label_fifths(self, pen: Pen, fifths: [Text]) {
  (y, span) = (@light_bottom() + 56.0, @width / 5.0 - 2.0)
  for fifth, held in fifths {
    x = @point((F64(fifth) + 0.5) / 5.0, 0.0).0
    pen.fill_style = gold
    pen.begin_path()
    pen.round_rect(x - span / 2.0, y - 10.0, span, 20, 4)
    pen.fill()
    label(pen, held, x, y + 0.5, ink, align: :center, room: span - 4.0)
  }

  label(pen, "What each fifth holds", @point(0.5, 0.0).0, y + 22.0, gold, align: :center)
}
