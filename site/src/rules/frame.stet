// One moment of the parade, as the street shows it.
import ./parade { Parade }

// `before` and `after` are the town before the tax and after it. `progress` and `skipped` are a
// March's. `last_lit` is the place of the walker at the lamp.
pub type Frame {
  pub readonly before: read Parade,
  pub readonly after: read Parade,
  pub readonly progress: F64,
  pub readonly skipped: Int,
  pub readonly last_lit: Int,
}
  claim @before.incomes.size == @after.incomes.size
  claim @last_lit == place_at(@progress, @before)

pub fn Frame.new(before: Parade, after: Parade, progress: F64, skipped: Int = 0) -> Frame {
  require before.incomes.size == after.incomes.size
  claim identical(result.before, before) and identical(result.after, after)
  claim result.last_lit == place_at(progress, before)
  claim never panics
  claim terminates

  Frame { before, after, progress, skipped, last_lit: place_at(progress, before) }
}

// A walker is lit from halfway through their step to the lamp, and stays so.
pub fn Frame.is_lit(self, place: Int) -> Bool { place <= @last_lit }

// `progress` is a place in the parade, or a point on the way from one place to the next.
pub fn place_at(progress: F64, parade: Parade) -> Int {
  claim 0 <= result < parade.incomes.size
  claim if 0.0 <= progress <= F64(parade.incomes.size - 1) {
    (F64(result) - progress).abs() <= 0.500001
  }

  progress.round().to_int_clamped(0, parade.people() - 1)
}
