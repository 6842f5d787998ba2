// A core, and the pieces that are taken from it. Every measure is in whole millimeters. Depth grows
// downward, and a stretch includes its top but not its bottom, so two stretches may touch.
import json { Json }

// The deepest hole ever drilled is a little over 12 km.
pub type Depth = Int where 0 <= it <= 15_000_000
pub type Width = Int where 1 <= it <= 1_000
pub type Reserve = Int where 0 <= it <= 1_000

// Closing a round keeps a number for each millimeter of the core.
pub const longest_core = 2_000_000

// A crack, or a stretch that wasn't recovered.
pub data Gap is Json { top_mm: Depth, bottom_mm: Depth }
  where top_mm < bottom_mm, "must have its top above its bottom"

pub data Cut is Json { top_mm: Depth, bottom_mm: Depth, width_mm: Width }
  where top_mm < bottom_mm, "must have its top above its bottom"

// The depths that the top of a cut may have, including both ends.
pub data Window { low: Int, high: Int }

pub type Gaps = List<Gap> where it.size <= 5_000
pub type EarlierSamples = List<Cut> where it.size <= 5_000

// A core as the curator has surveyed it. `earlier_samples` were taken outside this service, and may
// already have gone into the reserve.
pub data Core is Json {
  top_mm: Depth,
  bottom_mm: Depth,
  width_mm: Width,
  reserve_mm: Reserve,
  missing: Gaps,
  earlier_samples: EarlierSamples,
}
  where top_mm < bottom_mm, "must have its top above its bottom",
    bottom_mm - top_mm <= longest_core, "can be at most 2 km long",
    reserve_mm <= width_mm, "can't reserve more than its width"

// A record that lies off the core is probably a typing mistake, which would leave the real crack
// unprotected.
pub fn Core.holds_its_records(self) -> Bool {
  @missing.all(gap => @top_mm <= gap.top_mm and gap.bottom_mm <= @bottom_mm)
    and @earlier_samples.all(cut => {
      @top_mm <= cut.top_mm and cut.bottom_mm <= @bottom_mm and cut.width_mm <= @width_mm
    })
}

pub spec fn Core.times_listed(self, sample: Cut) -> Int {
  @earlier_samples.count(cut => cut == sample)
}

// The earlier samples that this survey lists more often than the `saved` one. Each copy of an entry
// takes its own width, so a second copy is new.
pub fn Core.samples_added_to(self, saved: Core) -> Set<Cut> {
  claim every cut: Cut {
    result.has(cut) == (@times_listed(cut) > saved.times_listed(cut))
  }

  (now, was) = (tally(@earlier_samples), tally(saved.earlier_samples))
  Set.of(@earlier_samples.filter(cut => (now.get(cut) else 0) > (was.get(cut) else 0)))
}

fn tally(cuts: [Cut]) -> Map<Cut, Int> {
  claim every cut: Cut { (result.get(cut) else 0) == cuts.count(it => it == cut) }

  var counts = Map<Cut, Int>()
  for done, next in cuts {
    invariant every cut: Cut {
      (counts.get(cut) else 0) == cuts[..done].count(it => it == cut)
    }

    counts.increment(next)
  }

  counts
}
