// Small helpers for drawing. Lengths are in CSS pixels.
import browser
import math { tau }
import ./lettering { Lettering }

pub type Pen = CanvasRenderingContext2D

pub const ink = "#171029"
pub const cream = "#fff1d6"
pub const gold = "#ffd166"

// The average walker's shadow has this color wherever it's drawn.
pub const crimson = "#b3123f"

pub fn line(
  pen: Pen,
  from: (F64, F64),
  to: (F64, F64),
  color: Str,
  dash: F64 = 0.0,
  width: F64 = 1.0,
) {
  pen.stroke_style = color
  pen.line_width = width
  pen.line_cap = :round
  pen.set_line_dash([dash, dash])
  trace_points(pen, [from, to])
  pen.stroke()
  pen.set_line_dash([0.0, 0.0])
}

pub fn trace_points(pen: Pen, points: [(F64, F64)]) {
  pen.begin_path()
  for point in points { pen.line_to(point.0, point.1) }
}

pub fn polygon(pen: Pen, points: [(F64, F64)], color: Str) {
  pen.fill_style = color
  trace_points(pen, points)
  pen.fill()
}

pub fn disc(pen: Pen, x: F64, y: F64, radius: F64, color: Str) {
  pen.fill_style = color
  pen.begin_path()
  pen.arc(x, y, radius, 0, tau)
  pen.fill()
}

// Which part of a label is at its `x`, and how many of its widths from there its middle is.
pub table Align | to_middle: F64 {
  left          | 0.5
  center        | 0.0
  right         | -0.5
}

// Words that are wider than their `room` are squeezed into it.
pub fn label(
  pen: Pen,
  text: Str,
  x: F64,
  y: F64,
  color: Str,
  align: Align = :left,
  room: F64? = none,
) {
  pen.font = label_font
  pen.fill_style = color
  natural = pen.measure_text(text).width
  width = min(natural, room else natural)
  Lettering.write(pen, text, x + align.to_middle * width, y, width)
}

const label_font = "600 13px system-ui, sans-serif"

const tag_padding = 9.0
const tag_margin = 6.0

// A label on a crimson plate. It's centered on `x`, unless that would take it past one of the
// `edges`, which are on its left and right. It may have a line to what it names.
pub fn tag(pen: Pen, text: Str, x: F64, y: F64, edges: (F64, F64), points_at: (F64, F64)? = none) {
  pen.font = label_font
  half = pen.measure_text(text).width / 2.0 + tag_padding
  middle = max(min(x, edges.1 - tag_margin - half), edges.0 + tag_margin + half)
  if points_at is some(target) { line(pen, target, (middle, y), crimson) }

  pen.fill_style = crimson
  pen.begin_path()
  pen.round_rect(middle - half, y - 12.0, 2.0 * half, 24, 12)
  pen.fill()
  label(pen, text, middle, y + 0.5, cream, align: :center)
}

pub fn average_name(canvas_width: F64) -> Str {
  if canvas_width < 500.0 { "Average" } else { "The average walker" }
}
