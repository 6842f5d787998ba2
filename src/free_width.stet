// The width that's free down a core, when a later survey may have left less than has been granted.
import ./reserve { is_missing, width_left, width_taken }
import ./rock { Core, Cut, Depth, Width, Window }
import ./series { Length }

// A survey can spoil kilometers at once, so a search steps over this many millimeters at a time
// where none of them is wide enough.
const block = 64

// `free` and `missing` are by millimeter from the depth `top`, and `widest` is by block. `free` is
// below zero just where a cut would have a conflict.
pub type FreeWidth { top: Depth, missing: List<Bool>, free: List<Int>, widest: List<Int> }
  claim @missing.size == @free.size and @widest.size == (@free.size + block - 1) / block
  claim every at, width in @free { width <= @widest[at / block] }
  claim every at, gone in @missing { not gone or @free[at] == -1 }

pub spec fn FreeWidth.has_rock(self, depth: Int) -> Bool { @missing.get(depth - @top) == false }

pub spec fn FreeWidth.at(self, depth: Int) -> Int { @free.get(depth - @top) else -1 }

// Whether this much width is free, for this length from `top`.
pub spec fn FreeWidth.fits(self, top: Int, length: Int, width: Int) -> Bool {
  every depth in top..top + length { @at(depth) >= width }
}

// `granted` is what every round has taken.
pub fn FreeWidth.new(core: Core, granted: [Cut]) -> FreeWidth {
  claim every depth: Int { result.has_rock(depth) == not is_missing(core, depth) }
  claim every depth: Int {
    spare = width_left(core, granted, depth) - core.reserve_mm
    result.at(depth) == if is_missing(core, depth) { -1 } else { spare }
  }

  (missing, spare) = (reserve.missing_rock(core), reserve.spare_widths(core, granted))
  free = List.filled_by(spare.size, at => if missing[at] { -1 } else { spare[at] })
  widest = List.filled_by((free.size + block - 1) / block, number => widest_in(free, number))
  FreeWidth { top: core.top_mm, missing, free, widest }
}

fn widest_in(free: [Int], number: Int) -> Int {
  require 0 <= number and number * block < free.size
  claim every at in number * block..min((number + 1) * block, free.size) { free[at] <= result }

  var widest = -1
  for at in number * block..min((number + 1) * block, free.size) { widest = max(widest, free[at]) }

  widest
}

// Frees this much width along a cut, or takes it if it's below zero. Missing rock never gains any.
pub fn FreeWidth.add(edit self, cut: Cut, width: Int) {
  claim every depth: Int { @has_rock(depth) == (old self).has_rock(depth) }
  claim every depth: Int {
    is_reached = cut.top_mm <= depth < cut.bottom_mm and @has_rock(depth)
    @at(depth) == (old self).at(depth) + if is_reached { width } else { 0 }
  }

  (start, end) = (max(cut.top_mm - @top, 0), min(cut.bottom_mm - @top, @free.size))
  if start >= end { return }
  for at in start..end {
    if not @missing[at] { @free[at] += width }
  }

  for number in start / block..(end - 1) / block + 1 { @widest[number] = widest_in(@free, number) }
}

// Frees the width of some cuts, and takes that of others.
pub fn FreeWidth.exchange(edit self, freed: [Cut], taken: [Cut]) {
  claim every depth: Int { @has_rock(depth) == (old self).has_rock(depth) }
  claim every depth: Int {
    gained = width_taken(freed, depth) - width_taken(taken, depth)
    @at(depth) == (old self).at(depth) + if @has_rock(depth) { gained } else { 0 }
  }

  for cut in freed { @add(cut, cut.width_mm) }
  for cut in taken { @add(cut, -cut.width_mm) }
}

// The shallowest top in the window from which this much width is free.
pub fn FreeWidth.first_fit(self, window: Window, length: Length, width: Size) -> Int? {
  claim if result is some(top) {
    window.low <= top <= window.high and @fits(top, length, width)
  }

  claim every top in window.low..=window.high {
    if @fits(top, length, width) { result is some(first) and first <= top }
  }

  var start = max(window.low - @top, 0)
  last_start = min(window.high - @top, @free.size - length)
  while start <= last_start {
    if @widest[start / block] < width {
      start = (start / block + 1) * block
      continue
    }

    // The next try starts just past the deepest millimeter that's too narrow.
    narrow = @free[start..start + length].find_last_where(it => it < width) else return @top + start
    start += narrow + 1
  }

  none
}

// The deepest.
fn FreeWidth.last_fit(self, window: Window, length: Length, width: Size) -> Int? {
  claim if result is some(top) {
    window.low <= top <= window.high and @fits(top, length, width)
  }

  claim every top in window.low..=window.high {
    if @fits(top, length, width) { result is some(last) and top <= last }
  }

  var start = min(window.high - @top, @free.size - length)
  first_start = max(window.low - @top, 0)
  while start >= first_start {
    if @widest[start / block] < width {
      start = start / block * block - 1
      continue
    }

    narrow = @free[start..start + length].find_where(it => it < width) else return @top + start
    start += narrow - length
  }

  none
}

// The deepest top that fits, with up to a block of those just above it that do too.
pub fn FreeWidth.last_run(self, window: Window, length: Length, width: Width) -> Window? {
  high = try @last_fit(window, length, width)
  var low = high
  while low > max(max(window.low, @top), high - block) and @free[low - 1 - @top] >= width {
    low -= 1
  }

  Window { low, high }
}

// Whether a cut whose width is already taken meets neither missing rock nor the reserve.
pub fn FreeWidth.is_sound(self, top: Depth, length: Length) -> Bool {
  claim result == @fits(top, length, 0)

  @first_fit(Window { low: top, high: top }, length, 0) is not none
}

// The top in the window that's nearest to `wanted`, or the shallower of two that are as near.
pub fn FreeWidth.nearest_fit(
  self,
  window: Window,
  wanted: Int,
  length: Length,
  width: Width,
) -> Int? {
  claim if result is some(top) {
    window.low <= top <= window.high and @fits(top, length, width)
  }

  claim every top in window.low..=window.high {
    if @fits(top, length, width) {
      result is some(best) and ((best - wanted).abs(), best) <= ((top - wanted).abs(), top)
    }
  }

  above = @last_fit(Window { ..window, high: min(window.high, wanted) }, length, width)
  high = if above is some(top) { min(window.high, 2 * wanted - top - 1) } else { window.high }
  @first_fit(Window { low: max(window.low, wanted), high }, length, width) else above
}
