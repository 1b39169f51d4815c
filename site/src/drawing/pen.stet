// Small helpers for drawing. Lengths are in CSS pixels.
import browser
import math { tau }
import ./lettering { Lettering }

pub type Pen = CanvasRenderingContext2D

pub const ink = "#171029"
pub const cream = "#fff1d6"
pub const gold = "#ffd166"

// The average walker's shadow has this color wherever it's drawn.
pub const crimson = "#b3123f"

pub fn line(
  pen: Pen,
  from: (F64, F64),
  to: (F64, F64),
  color: Str,
  dash: F64 = 0.0,
  width: F64 = 1.0,
) {
  pen.stroke_style = color
  pen.line_width = width
  pen.line_cap = :round
  pen.set_line_dash([dash, dash])
  trace_points(pen, [from, to])
  pen.stroke()
  pen.set_line_dash([0.0, 0.0])
}

pub fn trace_points(pen: Pen, points: [(F64, F64)]) {
  pen.begin_path()
  for point in points { pen.line_to(point.0, point.1) }
}

pub fn polygon(pen: Pen, points: [(F64, F64)], color: Str) {
  pen.fill_style = color
  trace_points(pen, points)
  pen.fill()
}

pub fn disc(pen: Pen, x: F64, y: F64, radius: F64, color: Str) {
  pen.fill_style = color
  pen.begin_path()
  pen.arc(x, y, radius, 0, tau)
  pen.fill()
}

// Which part of a label is at its `x`, and how many of its widths from there its middle is.
pub table Align | to_middle: F64 {
  left | 0.5
  center | 0.0
  right | -0.5
}

pub fn label(pen: Pen, text: Str, x: F64, y: F64, color: Str, align: Align = :left) {
  pen.font = label_font
  pen.fill_style = color
  width = pen.measure_text(text).width
  Lettering.write(pen, text, x + align.to_middle * width, y, width)
}

const label_font = "600 13px system-ui, sans-serif"

// A label on a colored plate. It's centered on `x`, unless that would take it past an edge.
pub fn tag(pen: Pen, text: Str, x: F64, y: F64, color: Str, right_edge: F64) {
  pen.font = label_font
  width = pen.measure_text(text).width + 18.0
  left = max(min(x - width / 2.0, right_edge - width - 6.0), 6.0)
  pen.fill_style = color
  pen.begin_path()
  pen.round_rect(left, y - 12.0, width, 24, 12)
  pen.fill()
  label(pen, text, left + 9.0, y + 0.5, cream)
}
