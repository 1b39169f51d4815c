// The frame that the curve is drawn in. Both of its axes run from 0 to 1.
import browser
import ../rules/words
import ./pen { Pen, cream, gold, ink, label, line }

pub data Plot { left: F64, top: F64, width: F64, height: F64 }

// The light goes on past the right edge, to make room for the shoulders of the last giant.
const shoulder_room = 0.12

pub fn Plot.new(size: (F64, F64)) -> Plot {
  (left, height) = (56.0, size.1 - 124.0)
  Plot { left, top: 36.0, width: size.0 - left - shoulder_room * height, height }
}

pub fn Plot.point(self, people: F64, income: F64) -> (F64, F64) {
  (@left + people * @width, @top + (1.0 - income) * @height)
}

pub fn Plot.bottom(self) -> F64 { @top + @height }

pub fn Plot.people_at(self, x: F64) -> F64 { (x - @left) / @width }

// The scale of income is only true once the shadows are stacked, so the scales fade in.
pub fn Plot.draw_frame(self, pen: Pen, scale_opacity: F64) {
  (x, y) = @point(1.0, 0.0)
  glow = pen.create_radial_gradient(x, y, 0, x, y, @width.hypot(@height))
  glow.add_color_stop(0, "#ffe9b5")
  glow.add_color_stop(0.55, "#f5bd7f")
  glow.add_color_stop(1, "#d98f7a")
  pen.fill_style = glow
  pen.fill_rect(@left, @top, @width + shoulder_room * @height, @height)

  pen.global_alpha = scale_opacity
  for fifth in 0..=5 {
    share = F64(fifth) / 5.0
    line(pen, @point(share, 0.0), @point(share, 1.0), "rgb(23 16 41 / 0.13)")
    line(pen, @point(0.0, share), @point(1.0, share), "rgb(23 16 41 / 0.13)")
    label(pen, words.percent(share), @left - 8.0, @point(0.0, share).1, cream, align: :right)
    label(pen, words.percent(share), @point(share, 0.0).0, @bottom() + 14.0, cream, align: :center)
  }

  label(pen, "Share of all income, added up", @left, @top - 16.0, cream)
  middle = @point(0.5, 0.0).0
  label(pen, "Share of people, poorest first", middle, @bottom() + 31.0, cream, align: :center)
  pen.global_alpha = 1
}

pub fn Plot.draw_empty(self, pen: Pen) {
  @draw_frame(pen, 0.0)
  (x, y) = @point(0.5, 0.5)
  label(pen, "No income to share out", x + shoulder_room * @height / 2.0, y, ink, align: :center)
}

// Each share has a plate as wide as its fifth, so that they aren't taken for a scale.
pub fn Plot.label_fifths(self, pen: Pen, fifths: [Text]) {
  (y, span) = (@bottom() + 56.0, @width / 5.0 - 2.0)
  for fifth, held in fifths {
    x = @point((F64(fifth) + 0.5) / 5.0, 0.0).0
    pen.fill_style = gold
    pen.begin_path()
    pen.round_rect(x - span / 2.0, y - 10.0, span, 20, 4)
    pen.fill()
    label(pen, held, x, y + 0.5, ink, align: :center, room: span - 4.0)
  }

  label(pen, "What each fifth holds", @point(0.5, 0.0).0, y + 22.0, gold, align: :center)
}
