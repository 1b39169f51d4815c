// The notches that the sliders' thumbs stand on. Each slider follows the other, so its setting
// often falls between two.
import ./tax { Rate }

// A thumb that's at an end can't be pushed further, so it may be there only if the setting is.
spec fn has_true_ends(notch: Int, last: Int, rate: Rate) -> Bool {
  (notch == 0) == (rate.part == 0) and (notch == last) == (rate.part == rate.whole)
}

pub fn tax_notch(rate: Rate) -> Int {
  claim has_true_ends(result, 100, rate)
  claim (result * rate.whole - 100 * rate.part).abs() < rate.whole

  nearest = Int((200 * i128(rate.part) + rate.whole) / (2 * i128(rate.whole)))
  with_true_ends(nearest, 100, rate)
}

// The notches are `step` cents apart. A mean of a cent or less has none between the ends.
pub fn dividend_notch(dividend: Int, rate: Rate, step: Int, last: Int) -> Int {
  require dividend >= 0 and step > 0 and last >= 0
  claim if last >= 2 { has_true_ends(result, last, rate) }
  claim if 0 < rate.part < rate.whole and 0 < dividend <= (last - 1) * step {
    0 <= result * step - dividend < step
  }

  with_true_ends(dividend.ceil_div(step), last, rate)
}

fn with_true_ends(notch: Int, last: Int, rate: Rate) -> Int {
  if rate.part == rate.whole { return last }
  if rate.part == 0 or last < 2 { return 0 }
  notch.clamp(1, last - 1)
}
