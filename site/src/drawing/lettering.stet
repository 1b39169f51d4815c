// All the canvas's words go through this port, since a test can't read them from its pixels.
import browser

pub port Lettering {
  // `x` and `y` are the middle of the words.
  write(pen: CanvasRenderingContext2D, text: Str, x: F64, y: F64, width: F64)
}

pub data Painted {}

pub Painted is Lettering {
  fn write(self, pen: CanvasRenderingContext2D, text: Str, x: F64, y: F64, width: F64) {
    pen.text_align = :center
    pen.text_baseline = :middle
    pen.fill_text(text, x, y, width)
  }
}
