// How much of a core's width may still be cut, and the check that keeps cuts off missing rock and
// out of the archive reserve.
import ./rock { Core, Cut }

// The width that these cuts take together at one depth.
pub spec fn width_taken(cuts: [Cut], depth: Int) -> Int {
  cuts.sum(cut => if cut.top_mm <= depth < cut.bottom_mm { cut.width_mm } else { 0 })
}

pub spec fn is_missing(core: Core, depth: Int) -> Bool {
  not (core.top_mm <= depth < core.bottom_mm)
    or any gap in core.missing { gap.top_mm <= depth < gap.bottom_mm }
}

// What's left at one depth after the surveyed samples and those that rounds have `granted`.
pub spec fn width_left(core: Core, granted: [Cut], depth: Int) -> Int {
  core.width_mm - width_taken(core.earlier_samples, depth) - width_taken(granted, depth)
}

// Whether there's rock at a depth, and this much `more` could be taken with the whole reserve left.
pub spec fn spares(core: Core, granted: [Cut], depth: Int, more: Int) -> Bool {
  not is_missing(core, depth) and width_left(core, granted, depth) - more >= core.reserve_mm
}

// Returns the width that the cuts take at each millimeter of the core, from its top. One cut may
// run the core's whole length, so this marks where each starts and ends, and then adds up.
fn coverage(core: Core, cuts: [Cut]) -> List<Int> {
  claim result.size == core.bottom_mm - core.top_mm
  claim every at in 0..result.size { result[at] == width_taken(cuts, core.top_mm + at) }

  size = core.bottom_mm - core.top_mm
  var widths = List.filled(size, 0)
  for done, cut in cuts {
    invariant widths[0] == width_taken(cuts[..done], core.top_mm)
    invariant every at in 1..size {
      widths[at]
        == width_taken(cuts[..done], core.top_mm + at)
          - width_taken(cuts[..done], core.top_mm + at - 1)
    }

    if cut.bottom_mm <= core.top_mm or cut.top_mm >= core.bottom_mm { continue }
    widths[max(cut.top_mm - core.top_mm, 0)] += cut.width_mm
    if cut.bottom_mm < core.bottom_mm { widths[cut.bottom_mm - core.top_mm] -= cut.width_mm }
  }

  for done in 1..size {
    invariant every at in 0..done { widths[at] == width_taken(cuts, core.top_mm + at) }

    widths[done] += widths[done - 1]
  }

  widths
}

// Returns whether each millimeter of the core, from its top, is missing.
pub fn missing_rock(core: Core) -> List<Bool> {
  claim result.size == core.bottom_mm - core.top_mm
  claim every at in 0..result.size { result[at] == is_missing(core, core.top_mm + at) }

  gaps = core.missing.map(gap => Cut { top_mm: gap.top_mm, bottom_mm: gap.bottom_mm, width_mm: 1 })
  coverage(core, gaps).map(count => count > 0)
}

// Returns the width that may still be cut at each millimeter of the core, from its top. It's below
// zero where the reserve is already broken, and it takes no account of missing rock.
pub fn spare_widths(core: Core, granted: [Cut]) -> List<Int> {
  claim result.size == core.bottom_mm - core.top_mm
  claim every at in 0..result.size {
    result[at] == width_left(core, granted, core.top_mm + at) - core.reserve_mm
  }

  var widths = coverage(core, core.earlier_samples + granted)
  for edit width in widths { width = core.width_mm - core.reserve_mm - width }

  widths
}

// Returns whether all of `cuts` may be made, on top of those that earlier rounds `granted`. This
// checks the cuts that a search of a `FreeWidth` has found, so it doesn't use one.
pub fn may_cut(core: Core, granted: [Cut], cuts: [Cut]) -> Bool {
  claim result == every cut in cuts {
    every depth in cut.top_mm..cut.bottom_mm {
      not is_missing(core, depth)
        and width_left(core, granted, depth) - width_taken(cuts, depth) >= core.reserve_mm
    }
  }

  // The harm, from the archive's side: at every depth, these cuts either leave the rock alone or
  // find it there and leave the whole reserve.
  claim if result {
    every depth: Int {
      width_taken(cuts, depth) == 0
        or (not is_missing(core, depth)
          and width_left(core, granted, depth) - width_taken(cuts, depth) >= core.reserve_mm)
    }
  }

  (missing, spare, wanted) = (missing_rock(core), spare_widths(core, granted), coverage(core, cuts))
  for cut in cuts {
    if cut.top_mm < core.top_mm or cut.bottom_mm > core.bottom_mm { return false }
    for depth in cut.top_mm..cut.bottom_mm {
      at = depth - core.top_mm
      if missing[at] or wanted[at] > spare[at] { return false }
    }
  }

  true
}
