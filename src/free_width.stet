// The width that's free at each millimeter of a core, and the searches for a place to cut. Closing,
// relocating, the conflicts and the available width all start from this.
import ./reserve { is_missing, width_left, width_taken }
import ./rock { Core, Cut, Depth, Window }
import ./series { Length, Series }

// The millimeters that one entry of `widest` covers.
const block = 64

// `missing` and `free` are by millimeter from the depth `top`. `free` is below zero just where a
// cut would have a conflict, which a later survey can cause. `widest` is empty until
// `index_blocks`.
pub type FreeWidth {
  pub readonly top: Depth,
  pub readonly missing: List<Bool>,
  pub readonly free: List<Int>,
  widest: List<Int> = [],
}
  claim @missing.size == @free.size
  claim every at, gone in @missing { not gone or @free[at] == -1 }
  claim @widest.is_empty() or @widest.size == (@free.size + block - 1) / block
  claim every at, width in @free { @widest.is_empty() or width <= @widest[at / block] }

pub spec fn FreeWidth.has_rock(self, depth: Int) -> Bool { @missing.get(depth - @top) == false }

pub spec fn FreeWidth.at(self, depth: Int) -> Int { @free.get(depth - @top) else -1 }

// Whether this much width is free, for this length from `top`.
pub spec fn FreeWidth.has_width(self, top: Int, length: Int, width: Int) -> Bool {
  every depth in top..top + length { @at(depth) >= width }
}

// Whether a sample of the series fits with its top at this depth.
pub spec fn FreeWidth.fits(self, series: Series, top: Int) -> Bool {
  @has_width(top, series.length_mm, series.width_mm)
}

// Whether this is just what the core has to give, once the cuts that were `granted` are taken out.
pub spec fn FreeWidth.is_left_of(self, core: Core, granted: [Cut]) -> Bool {
  every depth: Int {
    spare = width_left(core, granted, depth) - core.reserve_mm
    @has_rock(depth) == not is_missing(core, depth)
      and @at(depth) == if is_missing(core, depth) { -1 } else { spare }
  }
}

pub fn FreeWidth.new(core: Core, granted: [Cut]) -> FreeWidth {
  claim result.top == core.top_mm and result.free.size == core.bottom_mm - core.top_mm
  claim result.is_left_of(core, granted)

  missing = reserve.missing_rock(core)
  var free = reserve.spare_widths(core, granted)
  for at, gone in missing {
    if gone { free[at] = -1 }
  }

  FreeWidth { top: core.top_mm, missing, free }
}

// Has one millimeter free wherever this has rock at all.
pub fn FreeWidth.intact(self) -> FreeWidth {
  claim every depth: Int {
    result.at(depth) == if @has_rock(depth) { 1 } else { -1 }
  }

  FreeWidth { top: @top, missing: @missing, free: @missing.map(gone => if gone { -1 } else { 1 }) }
}

// From now on, keeps the widest millimeter of each block, so that a search can step over a block
// that's too narrow. Relocating needs that, since a survey can spoil kilometers at once. Closing
// does without, since its search moves cuts so often that keeping `widest` would cost more.
pub fn FreeWidth.index_blocks(edit self) {
  claim every depth: Int {
    @has_rock(depth) == (old self).has_rock(depth) and @at(depth) == (old self).at(depth)
  }

  @widest = List.filled_by((@free.size + block - 1) / block, number => widest_in(@free, number))
}

fn widest_in(free: [Int], number: Int) -> Int {
  require 0 <= number and number * block < free.size
  claim every at in number * block..min((number + 1) * block, free.size) { free[at] <= result }

  var widest = -1
  for at in number * block..min((number + 1) * block, free.size) { widest = max(widest, free[at]) }

  widest
}

// Frees this much width from `top` to `bottom`, or takes it if it's below zero. Missing rock never
// gains or loses any.
pub fn FreeWidth.add(edit self, top: Int, bottom: Int, width: Int) {
  claim every depth: Int { @has_rock(depth) == (old self).has_rock(depth) }
  claim every depth: Int {
    is_reached = top <= depth < bottom and @has_rock(depth)
    @at(depth) == (old self).at(depth) + if is_reached { width } else { 0 }
  }

  (start, end) = (max(top - @top, 0), min(bottom - @top, @free.size))
  if start >= end { return }
  for at in start..end {
    if not @missing[at] { @free[at] += width }
  }

  if @widest.is_empty() { return }
  for number in start / block..(end - 1) / block + 1 { @widest[number] = widest_in(@free, number) }
}

// Takes the width of one of the series' samples.
pub fn FreeWidth.claim_for(edit self, series: Series, top: Int) {
  @add(top, top + series.length_mm, -series.width_mm)
}

pub fn FreeWidth.release(edit self, series: Series, top: Int) {
  @add(top, top + series.length_mm, series.width_mm)
}

// Frees the width of some cuts, and takes that of others.
pub fn FreeWidth.exchange(edit self, freed: [Cut], taken: [Cut]) {
  claim every depth: Int { @has_rock(depth) == (old self).has_rock(depth) }
  claim every depth: Int {
    gained = width_taken(freed, depth) - width_taken(taken, depth)
    @at(depth) == (old self).at(depth) + if @has_rock(depth) { gained } else { 0 }
  }

  for cut in freed { @add(cut.top_mm, cut.bottom_mm, cut.width_mm) }
  for cut in taken { @add(cut.top_mm, cut.bottom_mm, -cut.width_mm) }
}

// The free widths from `top` to `bottom`, leaving out any part that's off the core.
pub fn FreeWidth.between(self, top: Int, bottom: Int) -> [Int] {
  start = (top - @top).clamp(0, @free.size)
  @free[start..(bottom - @top).clamp(start, @free.size)]
}

// Whether a cut whose width is already taken meets neither missing rock nor the reserve.
pub fn FreeWidth.is_sound(self, top: Depth, length: Length) -> Bool {
  claim result == @has_width(top, length, 0)

  widths = @between(top, top + length)
  widths.size == length and widths.all(width => width >= 0)
}

// The shallowest top in the window at which a sample of the series fits.
pub fn FreeWidth.first_fit(self, series: Series, window: Window) -> Int? {
  claim if result is some(top) { window.low <= top <= window.high and @fits(series, top) }
  claim every top in window.low..=window.high {
    if @fits(series, top) { result is some(first) and first <= top }
  }

  (length, width) = (series.length_mm, series.width_mm)
  var start = max(window.low - @top, 0)
  last_start = min(window.high - @top, @free.size - length)
  while start <= last_start {
    if @widest.get(start / block) is some(widest) and widest < width {
      start = (start / block + 1) * block
      continue
    }

    // The next try starts just past the deepest millimeter that's too narrow.
    narrow = @free[start..start + length].find_last_where(it => it < width) else return @top + start
    start += narrow + 1
  }

  none
}

// The deepest.
fn FreeWidth.last_fit(self, series: Series, window: Window) -> Int? {
  claim if result is some(top) { window.low <= top <= window.high and @fits(series, top) }
  claim every top in window.low..=window.high {
    if @fits(series, top) { result is some(last) and top <= last }
  }

  (length, width) = (series.length_mm, series.width_mm)
  var start = min(window.high - @top, @free.size - length)
  first_start = max(window.low - @top, 0)
  while start >= first_start {
    if @widest.get(start / block) is some(widest) and widest < width {
      start = start / block * block - 1
      continue
    }

    narrow = @free[start..start + length].find_where(it => it < width) else return @top + start
    start += narrow - length
  }

  none
}

// The nearest to `wanted`, or the shallower of two that are as near.
pub fn FreeWidth.nearest_fit(self, series: Series, window: Window, wanted: Int) -> Int? {
  claim if result is some(top) { window.low <= top <= window.high and @fits(series, top) }
  claim every top in window.low..=window.high {
    if @fits(series, top) {
      result is some(best) and ((best - wanted).abs(), best) <= ((top - wanted).abs(), top)
    }
  }

  above = @last_fit(series, Window { ..window, high: min(window.high, wanted) })
  high = if above is some(top) { min(window.high, 2 * wanted - top - 1) } else { window.high }
  @first_fit(series, Window { low: max(window.low, wanted), high }) else above
}

// The deepest top that fits, with some of those just above it that do too. A run is followed one
// millimeter at a time and can be meters long, while a caller often needs only its deepest tops. So
// this stops after a block, and a caller that needs more asks again.
pub fn FreeWidth.last_run(self, series: Series, window: Window) -> Window? {
  claim if result is some(run) {
    max(window.low, 0) <= run.low <= run.high <= window.high
      and every top in run.low..=run.high { @fits(series, top) }
  }

  high = try @last_fit(series, window)
  highest = max(max(window.low, @top), high - block)
  var low = high
  while low > highest and @free[low - 1 - @top] >= series.width_mm { low -= 1 }

  Window { low, high }
}
