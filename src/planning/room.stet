// The width that's free at each millimeter of a core, and searches for a place to cut.
import /src/reserve { is_missing, width_left }
import /src/rock { Core, Cut, Window }
import /src/series { Series }

// A stretch of depth, which includes its top but not its bottom.
pub data Zone { top: Int, bottom: Int }

pub fn Zone.joined(self, other: Zone) -> Zone {
  Zone { top: min(@top, other.top), bottom: max(@bottom, other.bottom) }
}

pub fn Zone.size(self) -> Int { @bottom - @top }

// All the rock that a cut of this length might cover.
pub fn Zone.reached(window: Window, length: Int) -> Zone {
  Zone { top: window.low, bottom: window.high + length }
}

// `free` starts at the depth `top`, and is never below zero.
pub type Room { top: Int, free: List<Int> }

pub spec fn Room.width_at(self, depth: Int) -> Int { @free.get(depth - @top) else 0 }

// Whether a sample of the series fits with its top at this depth.
pub spec fn Room.fits(self, series: Series, top: Int) -> Bool {
  every depth in top..top + series.length_mm { @width_at(depth) >= series.width_mm }
}

// What the core has to give, after the cuts that earlier rounds `granted`.
pub fn Room.new(core: Core, granted: [Cut]) -> Room {
  claim every depth: Int {
    spare = width_left(core, granted, depth) - core.reserve_mm
    result.width_at(depth) == if is_missing(core, depth) { 0 } else { max(spare, 0) }
  }

  (missing, spare) = (reserve.missing_rock(core), reserve.spare_widths(core, granted))
  free = List.filled_by(spare.size, at => if missing[at] { 0 } else { max(spare[at], 0) })
  Room { top: core.top_mm, free }
}

// Has one millimeter free wherever there's rock at all.
pub fn Room.of_intact_rock(core: Core) -> Room {
  claim every depth: Int {
    result.width_at(depth) == if is_missing(core, depth) { 0 } else { 1 }
  }

  free = reserve.missing_rock(core).map(is_gone => if is_gone { 0 } else { 1 })
  Room { top: core.top_mm, free }
}

pub fn Room.claim_for(edit self, series: Series, top: Int) {
  claim every depth: Int {
    taken = if top <= depth < top + series.length_mm { series.width_mm } else { 0 }
    @width_at(depth) == (old self).width_at(depth) - taken
  }

  for edit width in @free[top - @top..top - @top + series.length_mm] { width -= series.width_mm }
}

pub fn Room.release(edit self, series: Series, top: Int) {
  claim every depth: Int {
    freed = if top <= depth < top + series.length_mm { series.width_mm } else { 0 }
    @width_at(depth) == (old self).width_at(depth) + freed
  }

  for edit width in @free[top - @top..top - @top + series.length_mm] { width += series.width_mm }
}

// The shallowest top in the window at which a sample of the series fits.
pub fn Room.first_fit(self, series: Series, window: Window) -> Int? {
  claim if result is some(top) { window.low <= top <= window.high and @fits(series, top) }
  claim every top in window.low..=window.high {
    if @fits(series, top) { result is some(first) and first <= top }
  }

  var start = max(window.low - @top, 0)
  last_start = min(window.high - @top, @free.size - series.length_mm)
  var at = start
  while start <= last_start {
    invariant every depth in @top + start..@top + at { @width_at(depth) >= series.width_mm }

    if at == start + series.length_mm { return @top + start }
    if @free[at] < series.width_mm { start = at + 1 }
    at += 1
  }

  none
}

// The deepest.
fn Room.last_fit(self, series: Series, window: Window) -> Int? {
  var start = min(window.high - @top, @free.size - series.length_mm)
  first_start = max(window.low - @top, 0)
  var at = start + series.length_mm
  while start >= first_start {
    if at == start { return @top + start }
    at -= 1
    if @free[at] < series.width_mm { start = at - series.length_mm }
  }

  none
}

// The nearest to `wanted`, or the shallower of two that are as near.
pub fn Room.nearest_fit(self, series: Series, window: Window, wanted: Int) -> Int? {
  above = @last_fit(series, Window { ..window, high: min(window.high, wanted) })
  high = if above is some(top) {
    min(window.high, wanted + (wanted - top) - 1)
  } else {
    window.high
  }

  @first_fit(series, Window { low: max(window.low, wanted), high }) else above
}

// The total length of the strips of this width that a zone has room for.
pub fn Room.strips(self, zone: Zone, width: Int) -> Int {
  (start, end) = (max(zone.top - @top, 0), min(zone.bottom - @top, @free.size))
  if start < end { @free[start..end].sum(free => free / width) } else { 0 }
}

// The free widths in a zone that lies within the core.
pub fn Room.widths(self, zone: Zone) -> List<u16> {
  @free[zone.top - @top..zone.bottom - @top].map(width => u16(width))
}
