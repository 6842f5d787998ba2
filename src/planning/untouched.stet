// The core before a round, which says why a sample can't be cut whatever its rivals ask for.
import /src/free_width { FreeWidth }
import /src/reserve { is_missing, width_left }
import /src/rock { Core, Cut }
import /src/series { Refusal, Series }

pub spec fn is_tolerated(series: Series, index: Int, top: Int) -> Bool {
  (top - (series.depth_mm + index * series.spacing_mm)).abs() <= series.tolerance_mm
}

// Whether a sample at `top` would lie on the core, and meet no gap.
spec fn is_intact(core: Core, series: Series, top: Int) -> Bool {
  every depth in top..top + series.length_mm { not is_missing(core, depth) }
}

// Whether it would also leave the reserve, if it were this round's only cut.
spec fn is_cuttable(core: Core, granted: [Cut], series: Series, top: Int) -> Bool {
  every depth in top..top + series.length_mm {
    not is_missing(core, depth)
      and width_left(core, granted, depth) - series.width_mm >= core.reserve_mm
  }
}

// What in the rock itself rules a sample out, if anything does.
pub spec fn obstacle(core: Core, granted: [Cut], series: Series, index: Int) -> Refusal? {
  opaque
  if not any top: Int {
    is_tolerated(series, index, top) and is_intact(core, series, top)
  } {
    return :missing_rock
  }

  if any top: Int {
    is_tolerated(series, index, top) and is_cuttable(core, granted, series, top)
  } {
    none
  } else {
    :archive_reserve
  }
}

pub type Untouched {
  pub readonly core: Core,
  pub readonly granted: List<Cut>,
  pub readonly spare: FreeWidth,
  intact: FreeWidth,
}
  claim @spare.is_left_of(@core, @granted)
  claim every depth: Int {
    @intact.at(depth) == if is_missing(@core, depth) { -1 } else { 1 }
  }

// `granted` is what earlier rounds have taken from the core.
pub fn Untouched.new(core: Core, granted: [Cut]) -> Untouched {
  claim result.core == core and result.granted == granted

  spare = FreeWidth(core, granted)
  intact = spare.intact()
  Untouched { core, granted, spare, intact }
}

pub fn Untouched.refusal(self, series: Series, index: Int) -> Refusal? {
  claim result == obstacle(@core, @granted, series, index)

  (window, sliver) = (series.tolerated(index), Series { ..series, width_mm: 1 })
  prove every top: Int { @intact.fits(sliver, top) == is_intact(@core, series, top) }
  prove every top: Int {
    @spare.fits(series, top) == is_cuttable(@core, @granted, series, top)
  }

  if @intact.first_fit(sliver, window) is none { return :missing_rock }
  if @spare.first_fit(series, window) is none { return :archive_reserve }
  none
}
