// Ways for the page tests to read the canvas.
import test_tabs { BrowserTab, TestColor, css }

pub const ink = TestColor { r: 0x17, g: 0x10, b: 0x29, a: 255 }
pub const crimson = TestColor { r: 0xb3, g: 0x12, b: 0x3f, a: 255 }

// The color that's `height` pixels above the foot of the wall, and `left` pixels left of the lamp.
pub fn wall_color(tab: BrowserTab, height: F64, left: F64 = 0.0) -> TestColor {
  box = tab.bounding_box(css("canvas"))
  tab.color_at(css("canvas"), box.width * 0.7 - left, box.height - 68.0 - height)
}

// Whether a shadow of this color ends within a few pixels of `height`.
pub fn has_shadow(tab: BrowserTab, height: F64, color: TestColor, left: F64 = 0.0) -> Bool {
  wall_color(tab, height - 3.0, left: left) == color
    and wall_color(tab, height + 3.0, left: left) != color
}
