// What a researcher asks for, and what they're awarded.
import json { Json }
import server/store
import ./reserve { is_missing, width_left, width_taken }
import ./rock { Core, Cut, Depth, Width, Window }

pub type Count = Int where 1 <= it <= 500
pub type Length = Int where 1 <= it <= 2_000
pub type Tolerance = Int where 0 <= it <= 2_000

// Samples of one size, at even steps down the core. `depth_mm` is the top of the first, and
// `spacing_mm` runs from one top to the next. Each may shift up or down by `tolerance_mm`.
pub data Series is Json {
  depth_mm: Depth,
  spacing_mm: Depth,
  count: Count,
  minimum: Count,
  length_mm: Length,
  width_mm: Width,
  tolerance_mm: Tolerance,
}
  where minimum <= count, "can't have a minimum above its count",
    count == 1 or spacing_mm >= length_mm, "must have a spacing of at least its length"

// Where the top of a sample is wanted. The first sample is at index 0.
pub fn Series.requested_top(self, index: Int) -> Int { @depth_mm + index * @spacing_mm }

// The tops that a sample's researcher accepts.
pub fn Series.tolerated(self, index: Int) -> Window {
  wanted = @requested_top(index)
  Window { low: wanted - @tolerance_mm, high: wanted + @tolerance_mm }
}

// Whether the series could be cut as it's written, if the core were whole and untouched.
pub fn Series.suits(self, core: Core) -> Bool {
  core.top_mm <= @depth_mm
    and @requested_top(@count - 1) + @length_mm <= core.bottom_mm
    and @width_mm <= core.width_mm - core.reserve_mm
}

// Why a sample was refused. README.md explains each.
pub type Refusal = missing_rock | archive_reserve | no_room | search_limit | below_minimum

// A granted sample has the depth of its top.
pub type Outcome = granted(Depth) | refused(Refusal)

// What became of each sample in a series. No award can break a researcher's terms.
pub type Award { pub readonly series: Series, pub readonly outcomes: List<Outcome> }
  claim @outcomes.size == @series.count
  claim every index, outcome in @outcomes {
    if outcome is :granted(top) {
      (top - (@series.depth_mm + index * @series.spacing_mm)).abs() <= @series.tolerance_mm
    }
  }
  claim @outcomes.count(outcome => outcome is :granted(_)) == 0
    or @outcomes.count(outcome => outcome is :granted(_)) >= @series.minimum
  // The samples keep their order, and none overlaps another.
  // allow(slow-guard): a series has 500 samples at most.
  claim every later, outcome in @outcomes {
    every earlier in 0..later {
      if @outcomes[earlier] is :granted(above) and outcome is :granted(top) {
        above + @series.length_mm <= top
      }
    }
  }

pub Award is store.Row

// Returns none if the outcomes break the series' terms.
pub fn Award.of(series: Series, take outcomes: List<Outcome>) -> Award? {
  claim if result is some(award) { award.series == series and award.outcomes == outcomes }

  if outcomes.size != series.count { return none }
  var bottom = 0
  for index, outcome in outcomes {
    invariant every at in 0..index {
      if outcomes[at] is :granted(above) { above + series.length_mm <= bottom }
    }

    :granted(top) = outcome else continue
    if (top - series.requested_top(index)).abs() > series.tolerance_mm { return none }
    if top < bottom { return none }
    bottom = top + series.length_mm
  }

  granted = outcomes.count(outcome => outcome is :granted(_))
  if 0 < granted < series.minimum { return none }
  Award { series, outcomes }
}

// The rock that one sample takes, if it was granted.
pub fn Award.cut(self, index: Int) -> Cut? {
  require 0 <= index < @outcomes.size
  claim (result is not none) == (@outcomes[index] is :granted(_))
  claim if result is some(cut) {
    @outcomes[index] == :granted(cut.top_mm)
      and (cut.top_mm - (@series.depth_mm + index * @series.spacing_mm)).abs()
        <= @series.tolerance_mm
      and cut.bottom_mm - cut.top_mm == @series.length_mm
      and cut.width_mm == @series.width_mm
  }

  :granted(top_mm) = @outcomes[index] else return none
  Cut { top_mm, bottom_mm: top_mm + @series.length_mm, width_mm: @series.width_mm }
}

// The width that the award's samples take at one depth.
pub spec fn Award.width_at(self, depth: Int) -> Int {
  @outcomes.sum(outcome => {
    if outcome is :granted(top) and top <= depth < top + @series.length_mm {
      @series.width_mm
    } else {
      0
    }
  })
}

// Whether this is the rock of one of the award's samples.
pub spec fn Award.grants(self, cut: Cut) -> Bool {
  @outcomes.has(:granted(cut.top_mm))
    and cut.bottom_mm == cut.top_mm + @series.length_mm
    and cut.width_mm == @series.width_mm
}

// All the rock that the award takes.
pub fn Award.cuts(self) -> List<Cut> {
  claim result.size == @outcomes.count(outcome => outcome is :granted(_))
  claim result.is_empty() or result.size >= @series.minimum
  claim every index in 0..@outcomes.size {
    if @cut(index) is some(cut) { result.has(cut) }
  }

  claim every cut in result { @grants(cut) }
  claim every depth: Int { width_taken(result, depth) == @width_at(depth) }

  var cuts = List<Cut>()
  for done in 0..@outcomes.size {
    invariant every depth: Int {
      width_taken(cuts, depth) == @outcomes[..done].sum(outcome => {
        if outcome is :granted(top) and top <= depth < top + @series.length_mm {
          @series.width_mm
        } else {
          0
        }
      })
    }

    if @cut(done) is some(cut) { cuts.push(cut) }
  }

  cuts
}

// The width that these awards take together at one depth.
pub spec fn width_awarded(awards: [Award], depth: Int) -> Int {
  awards.sum(award => award.width_at(depth))
}

// All the rock that the awards take, and no other.
pub fn cuts_of(awards: [Award]) -> List<Cut> {
  claim result.size == awards.sum(award => award.outcomes.count(outcome => outcome is :granted(_)))
  claim every cut in result {
    any award in awards { award.grants(cut) }
  }

  claim every depth: Int { width_taken(result, depth) == width_awarded(awards, depth) }

  var cuts = List<Cut>()
  for award in awards { cuts += award.cuts() }

  cuts
}

// Whether the awards spare missing rock and the reserve, on top of the cuts that were `granted`.
pub spec fn is_harmless(core: Core, granted: [Cut], awards: [Award]) -> Bool {
  every depth: Int {
    taken = width_awarded(awards, depth)
    taken == 0
      or (not is_missing(core, depth)
        and width_left(core, granted, depth) - taken >= core.reserve_mm)
  }
}
