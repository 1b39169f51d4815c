// A person in profile, walking to the left. Every figure is exactly 100 tall, hat and all, so
// what someone wears never changes the height of their shadow.
import browser
import math { pi }
import ./pen { Pen }

const drawn_height = 100.0

// How far each kind of figure reaches to either side, as a share of its height.
pub const silhouette_reach = 0.15
pub const doll_reach = 0.34

// `hat` is part of an SVG path, from the nape to the brow, with y going up. The coat or the skirt
// ends at the height `hem`, where it's `flare` to each side.
table Costume | hem: F64 | flare: F64 | hat: Str {
  top_hat     | 30.0     | 9.5        | "V89 H8 V90.5 H4.6 L5.4 100 H-5.4 L-4.6 90.5 H-8.5 V89"
  bun         | 17.0     | 12.5       | "L6 92 C12.5 91 12 101 5.5 97.5 Q3.5 100 0 100 Q-6.5 100 -6 92"
  cap         | 42.0     | 8.0        | "L6.2 92 Q7.5 100 1 100 Q-5 100 -7 95.5 L-10.5 93.5 L-5.6 93"
  bonnet      | 21.0     | 12.0       | "V90.5 L12 89 L6 94 Q6 100 0.5 100 Q-4 100 -5 96 L-12 94.5 L-5.4 92.5"
  bowler      | 36.0     | 9.0        | "V92 L9 92.5 L5.6 94 Q5.6 100 0 100 Q-5.6 100 -5.6 94 L-9 92.5 L-5.4 92"
}

// `look` is any number, which chooses the costume. `steps` is how far they've walked.
pub fn silhouette(look: Int, steps: F64) -> Path2D {
  costume = Costume.all[(2 * look + look / 5 + 3).floor_mod(Costume.all.size)]
  stride = 0.35 + 0.65 * (steps * pi + F64(look)).sin().abs()
  (hem, flare, hand) = (costume.hem, costume.flare, 8.0 + 5.0 * stride)
  head = "M2.6 82 Q5.4 85 5.4 88 {costume.hat} L-5.4 89 L-7.2 87 L-5.4 86 Q-5.4 82.5 -2.4 82.5"
  front = "V80.5 Q-7 78 -7.4 68 L{-hand} 52 Q{-hand} 46.5 {3.5 - hand} 49 L-6.2 54 L{-flare} {hem}"
  back =
    "H{flare} L6.2 56 L{hand - 3.0} 47 Q{hand + 1.0} 44.5 {hand + 0.5} 50 L8.6 72 Q8 79 2.6 80.5"
  Path2D("{head} {front} {leg(hem, -8.0 * stride)} {leg(hem, 10.0 * stride)} {back} Z")
}

// Down the front of a leg, round its shoe, and up the back.
fn leg(hem: F64, foot: F64) -> Text {
  knee = foot * (1.0 - hem / 60.0)
  "H{knee - 3.4} L{foot - 2.0} 4 Q{foot - 7.0} 3 {foot - 7.0} 0 H{foot + 2.4} L{knee + 3.4} {hem}"
}

// A person who is too small for a costume to show, seen from the front. The head is large, and the
// feet are apart, so that they don't run into the head of the next in a chain.
pub fn doll() -> Path2D {
  head = "M0 100 A14 14 0 0 1 0 72 A14 14 0 0 1 0 100"
  left = "M-4 74 V69 L-32 63 Q-37 57 -31 53 L-11 56 V38 L-23 5 Q-20 0 -12 0 L0 27"
  right = "L12 0 Q20 0 23 5 L11 38 V56 L31 53 Q37 57 32 63 L4 69 V74"
  Path2D("{head} {left} {right} Z")
}

// Moves a figure so that its soles are at `feet`, and its top is at `head`. It's as broad as
// someone who stands `build` pixels tall.
pub fn leaning(shape: Path2D, feet: (F64, F64), head: (F64, F64), build: F64) -> Path2D {
  (run, rise) = ((head.0 - feet.0) / drawn_height, (feet.1 - head.1) / drawn_height)
  tilt = run.atan2(rise)
  placed = Path2D()
  placed.add_path(
    shape,
    a: build / drawn_height * tilt.cos(),
    b: build / drawn_height * tilt.sin(),
    c: run,
    d: -rise,
    e: feet.0,
    f: feet.1,
  )
  placed
}

pub fn standing(shape: Path2D, feet: (F64, F64), height: F64) -> Path2D {
  leaning(shape, feet, (feet.0, feet.1 - height), height)
}

pub fn fill(pen: Pen, shape: Path2D, color: Str) {
  pen.fill_style = color
  pen.fill(shape, :nonzero)
}
