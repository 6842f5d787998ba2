// The conflicts that today's survey gives a closed round's cuts.
import ./free_width { FreeWidth }
import ./progress { is_pending, Placed, Progress, takes_rock }
import ./reserve { is_missing }
import ./rock { Core, Cut }
import ./series { Series }

// Why a pending cut shouldn't be made, now that the core has been surveyed again.
pub type Conflict = missing_rock | archive_reserve | below_minimum

// The core as it's surveyed today, by millimeter from its top, with every granted cut taken out.
// `spoiled` says where a cut has a conflict. This keeps flags and not a `FreeWidth`, since a
// cutting list can look through 200 million millimeters of cuts, and a flag is an eighth the size
// of a width.
pub type Today {
  pub readonly core: Core,
  pub readonly granted: List<Cut>,
  missing: List<Bool>,
  spoiled: List<Bool>,
}
  claim @missing.size == @core.bottom_mm - @core.top_mm and @spoiled.size == @missing.size
  claim every at, gone in @missing { gone == is_missing(@core, @core.top_mm + at) }
  claim every at, is_spoiled in @spoiled {
    is_spoiled == not reserve.spares(@core, @granted, @core.top_mm + at, 0)
  }

pub fn Today.new(core: Core, take granted: List<Cut>) -> Today {
  left = FreeWidth(core, granted)
  Today { core, granted, missing: left.missing, spoiled: left.free.map(width => width < 0) }
}

spec fn conflict_in(core: Core, granted: [Cut], top: Int, bottom: Int) -> Conflict? {
  opaque
  if any depth in top..bottom { is_missing(core, depth) } { return :missing_rock }
  if any depth in top..bottom { reserve.width_left(core, granted, depth) < core.reserve_mm } {
    return :archive_reserve
  }

  none
}

fn Today.conflict(self, top: Int, bottom: Int) -> Conflict? {
  proved require top < bottom
  claim result == conflict_in(@core, @granted, top, bottom)

  (start, end) = (top - @core.top_mm, bottom - @core.top_mm)
  if start < 0 or end > @missing.size or @missing[start..end].has(true) { return :missing_rock }
  if @spoiled[start..end].has(true) { :archive_reserve } else { none }
}

// How many of these samples are sawn, or are pending with no conflict of their own.
pub spec fn sound_cuts(core: Core, granted: [Cut], series: Series, samples: [Placed?]) -> Int {
  samples.count(placed => {
    placed is some(cut) and match cut.state {
      :pending => conflict_in(core, granted, cut.top_mm, cut.top_mm + series.length_mm) is none
      :sawn => true
      :cancelled => false
    }
  })
}

// The conflict that's shown for one of a proposal's samples, on the cutting list and in the result.
pub spec fn mark_in(core: Core, granted: [Cut], progress: Progress, index: Int) -> Conflict? {
  some(some(Placed { top_mm, state: :pending })) = progress.placed.get(index) else return none
  series = progress.award.series
  if conflict_in(core, granted, top_mm, top_mm + series.length_mm) is some(own) { return own }
  sound = sound_cuts(core, granted, series, progress.placed)
  if sound < series.minimum { :below_minimum } else { none }
}

pub fn Today.marks(self, progress: Progress) -> List<Conflict?> {
  claim result.size == progress.placed.size
  claim every index, mark in result { mark == mark_in(@core, @granted, progress, index) }

  series = progress.award.series
  sound = progress.placed.count(placed => {
    takes_rock(placed) and @own_conflict(series, placed) is none
  })

  progress.placed.map<Conflict?>(placed => {
    if @own_conflict(series, placed) is some(own) { return own }
    if is_pending(placed) and sound < series.minimum { :below_minimum } else { none }
  })
}

// Only a pending cut can have one.
fn Today.own_conflict(self, series: Series, placed: Placed?) -> Conflict? {
  some(Placed { top_mm, state: :pending }) = placed else return none
  @conflict(top_mm, top_mm + series.length_mm)
}

// For one proposal, it's much quicker to look at just the stretch of core that its series can
// reach.
pub fn marks_of(core: Core, take granted: List<Cut>, progress: Progress) -> List<Conflict?> {
  claim result.size == progress.placed.size
  claim every index, mark in result { mark == mark_in(core, old granted, progress, index) }

  Series { depth_mm, count, length_mm, tolerance_mm, .. } = progress.award.series
  deepest = progress.award.series.requested_top(count - 1) + tolerance_mm + length_mm
  top_mm = (depth_mm - tolerance_mm).clamp(core.top_mm, core.bottom_mm - 1)
  stretch = Core { ..core, top_mm, bottom_mm: deepest.clamp(top_mm + 1, core.bottom_mm) }
  prove every placed in progress.placed {
    if placed is some(cut) {
      depth_mm - tolerance_mm <= cut.top_mm and cut.top_mm + length_mm <= deepest
    }
  }

  prove every top in depth_mm - tolerance_mm..=deepest - length_mm {
    conflict_in(stretch, granted, top, top + length_mm)
      == conflict_in(core, granted, top, top + length_mm)
  }

  Today(stretch, granted).marks(progress)
}
