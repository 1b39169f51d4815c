// The shadows lying end to end, which makes the Lorenz curve. Each one goes one person along and
// its own income up.
import browser
import ../rules/camera { ease }
import ../rules/parade { Parade }
import ../rules/shares
import ./figure
import ./pen {
  Pen, average_name, cream, crimson, disc, ink, label, line, polygon, tag, trace_points,
}
import ./plot { Plot }

// A curve of more pieces than this would look no smoother.
const most_pieces = 1000

// A shadow that's fewer pixels long than this is drawn as a plain stroke. In a crowd it has to rise
// that far, since so many tiny figures would only fray the curve.
const shortest_figure = 9.0
const smallest_crowd = 50

// Lying down, a shorter one than this is drawn as a doll.
const shortest_costume = 70.0

// Lying down makes nobody broader than someone of this height, or a town of one would fill the
// plot.
const broadest_build = 180.0

// The key has this much of the plot's top left corner.
const key_width = 180.0
const key_height = 52.0

const faint_ink = "rgb(23 16 41 / 0.7)"

// One shadow, or in a large town a run of neighbors' shadows that ends at `place`.
data Piece { place: Int, is_single: Bool, is_in_crowd: Bool, feet: (F64, F64), head: (F64, F64) }

// As `laid` goes from 0 to 1, the shadows stand side by side, climb onto each other's heads, and
// lean over until they touch.
pub fn draw(pen: Pen, size: (F64, F64), before: Parade, after: Parade, place: Int, laid: F64) {
  plot = Plot(size)
  (stacked, leaned) = (ease((laid - 0.2) / 0.55).powi(3), ease((laid - 0.75) / 0.25))
  plot.draw_light(pen)

  // The scales are only true once the shadows lie end to end, so they fade in with the rest.
  pen.global_alpha = leaned
  plot.draw_grid(pen)
  polygon(pen, points(plot, after), "rgb(120 50 80 / 0.16)")
  draw_equality(pen, plot)
  if before.incomes != after.incomes { draw_untaxed(pen, plot, before) }

  pen.global_alpha = 1
  draw_shadows(pen, plot, pieces(plot, after, stacked, leaned), after.average_walker())

  pen.global_alpha = leaned
  plot.label_scales(pen)
  mark_average(pen, plot, after, size.0)
  if place + 1 < after.people() { mark_first(pen, plot, after, place + 1) }
  pen.global_alpha = 1
}

// The head counts at which the curve is cut into pieces. The last hundred walkers always get one
// each, since that's where it bends most.
fn cuts(people: Int) -> List<Int> {
  var counts: List<Int> = [0], count = 0
  while count < people {
    count += (people - 100 - count).clamp(1, people.ceil_div(most_pieces))
    counts.push(count)
  }

  counts
}

fn point_after(plot: Plot, parade: Parade, count: Int) -> (F64, F64) {
  plot.point(F64(count) / F64(parade.people()), shares.of_first(parade, count))
}

fn points(plot: Plot, parade: Parade) -> List<(F64, F64)> {
  cuts(parade.people()).map(count => point_after(plot, parade, count))
}

// The camera pulls back as the stack grows, so that the last head is always at the top.
fn pieces(plot: Plot, parade: Parade, stacked: F64, leaned: F64) -> List<Piece> {
  (counts, people) = (cuts(parade.people()), F64(parade.people()))
  ceiling = 1.0 - (1.0 - stacked) * shares.of_first(parade, parade.people() - 1)
  List.filled_by(counts.size - 1, at => {
    (from, to) = (counts[at], counts[at + 1])
    (middle, lean) = (F64(from + to) / 2.0 / people, leaned * F64(to - from) / 2.0 / people)
    low = stacked * shares.of_first(parade, from)
    high = shares.of_first(parade, to) - (1.0 - stacked) * shares.of_first(parade, to - 1)
    Piece {
      place: to - 1,
      is_single: to == from + 1,
      is_in_crowd: parade.people() >= smallest_crowd,
      feet: plot.point(middle - lean, low / ceiling),
      head: plot.point(middle + lean, high / ceiling),
    }
  })
}

fn Piece.run(self) -> F64 { @head.0 - @feet.0 }
fn Piece.rise(self) -> F64 { @feet.1 - @head.1 }
fn Piece.length(self) -> F64 { @run().hypot(@rise()) }

// Someone with no income casts no shadow, so there the curve is just a line.
fn Piece.is_figure(self) -> Bool {
  extent = if @is_in_crowd { @rise() } else { @length() }
  @is_single and @rise() > 0.0 and extent >= shortest_figure
}

// A figure keeps a person's proportions, unless it's so low that it would spill out of the light.
fn Piece.shape(self, plot: Plot) -> Path2D {
  is_doll = @length() < shortest_costume and @run() > @rise() / 3.0
  (upright, reach) = if is_doll {
    (figure.doll(), figure.doll_reach)
  } else {
    (figure.silhouette(@place, 0.0), figure.silhouette_reach)
  }

  room = plot.light_bottom() - (@feet.1 + @head.1) / 2.0
  build = min(@length(), min(broadest_build, room / reach))
  figure.leaning(upright, @feet, @head, max(@rise(), build))
}

// The average walker's goes in front, where no neighbor can hide it.
fn draw_shadows(pen: Pen, plot: Plot, take all: List<Piece>, average: Int) {
  marked = all.remove(all.partition_point(piece => piece.place < average))
  draw_pieces(pen, plot, all, ink)
  draw_pieces(pen, plot, [marked], crimson)
}

// The short ones share a path, so that there are no seams between them.
fn draw_pieces(pen: Pen, plot: Plot, all: [Piece], color: Str) {
  pen.begin_path()
  for piece in all {
    if piece.is_figure() { continue }
    pen.move_to(piece.feet.0, piece.feet.1)
    pen.line_to(piece.head.0, piece.head.1)
  }

  pen.stroke_style = color
  pen.line_width = 3.5
  pen.line_cap = :round
  pen.stroke()

  for piece in all.filter(it => it.is_figure()) { figure.fill(pen, piece.shape(plot), color) }
}

fn draw_equality(pen: Pen, plot: Plot) {
  line(pen, plot.point(0.0, 0.0), plot.point(1.0, 1.0), faint_ink, dash: 5.0)
  (x, y) = (plot.left + 14.0, plot.top + 20.0)
  line(pen, (x, y), (x + 26.0, y), faint_ink, dash: 5.0)
  label(pen, "If all were equal", x + 34.0, y, ink)
}

fn draw_untaxed(pen: Pen, plot: Plot, before: Parade) {
  pen.stroke_style = "white"
  pen.line_width = 2.5
  trace_points(pen, points(plot, before))
  pen.stroke()

  (x, y) = (plot.left + 14.0, plot.top + 42.0)
  line(pen, (x, y), (x + 26.0, y), "white", width: 2.5)
  label(pen, "Before the tax", x + 34.0, y, ink)
}

fn mark_average(pen: Pen, plot: Plot, parade: Parade, right_edge: F64) {
  along = (F64(parade.average_walker()) + 0.5) / F64(parade.people())
  (x, y) = plot.point(along, shares.below(parade, along))

  // The tag goes up and to the left, unless its far corner would be off the plot or on the key.
  (across, down) = (x - 150.0 - plot.left, y - 68.0 - plot.top)
  has_room = down >= 0.0 and (across >= key_width or down >= key_height)
  (tag_x, tag_y) = if has_room {
    (x - 70.0, y - 56.0)
  } else {
    (x, min(y + 64.0, plot.light_bottom() - 14.0))
  }

  tag(pen, average_name(right_edge), tag_x, tag_y, (plot.left, right_edge), points_at: (x, y))
  disc(pen, x, y, 4.0, crimson)
}

// Shows how much the poorest `count` walkers hold.
fn mark_first(pen: Pen, plot: Plot, parade: Parade, count: Int) {
  (x, y) = point_after(plot, parade, count)
  line(pen, (plot.left, y), (x, y), faint_ink)
  line(pen, (x, plot.light_bottom()), (x, y), faint_ink)
  disc(pen, x, y, 6.0, ink)
  disc(pen, x, y, 4.0, cream)
}
