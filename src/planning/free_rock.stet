// The most that a series can be given without moving any other cut. Finding that takes no search.
import /src/free_width { FreeWidth }
import /src/rock { Window }
import /src/series { Award, Series }

// Whether the award is for this series, and each of its samples fits in the room.
pub spec fn fits_in(room: FreeWidth, series: Series, award: Award) -> Bool {
  award.series == series and every outcome in award.outcomes {
    if outcome is :granted(top) { room.fits(series, top) }
  }
}

// How many of the samples from `start` on are granted at this depth or below it.
spec fn count_below(award: Award, start: Int, depth: Int) -> Int {
  decreases award.outcomes.size - start

  outcome = award.outcomes.get(start) else return 0
  count_below(award, start + 1, depth)
    + if outcome is :granted(top) and top >= depth { 1 } else { 0 }
}

// A cut that's no deeper than any of an award's remaining samples is in the way of just one.
proof fn costs_one_sample(award: Award, start: Int, from: Int, first: Int) {
  require 0 <= start,
    every at in start..award.outcomes.size {
      if award.outcomes[at] is :granted(top) and top >= from { top >= first }
    }

  decreases award.outcomes.size - start
  claim count_below(award, start, from)
    <= 1 + count_below(award, start + 1, first + award.series.length_mm)

  if start < award.outcomes.size { costs_one_sample(award, start + 1, from, first) }
}

// Takes each sample that fits, from the top down and as high as it goes. Returns the top of each,
// or none if it's left out. No selection does better.
pub fn free_spots(room: FreeWidth, series: Series) -> List<Int?> {
  claim result.size == series.count
  claim every other: Award {
    if fits_in(room, series, other) {
      other.outcomes.count(outcome => outcome is :granted(_))
        <= result.count(top => top is not none)
    }
  }

  var tops = List<Int?>(), bottom = 0
  for index in 0..series.count {
    // No other selection is ahead, once the samples that it has below `bottom` are set aside.
    invariant every other: Award {
      if fits_in(room, series, other) {
        count_below(other, 0, 0)
          <= tops.count(top => top is not none) + count_below(other, index, bottom)
      }
    }

    window = series.tolerated(index)
    spot = room.first_fit(series, Window { ..window, low: max(window.low, bottom) })
    tops.push(spot)
    top = spot else continue
    prove every other: Award {
      if fits_in(room, series, other) {
        count_below(other, index, bottom)
          <= 1 + count_below(other, index + 1, top + series.length_mm)
      }
    } by {
      costs_one_sample(other, index, bottom, top)
    }

    bottom = top + series.length_mm
  }

  tops
}
