// The ways to arrange a series' last cuts, which are found from the bottom of the series up.
//
// Say that cuts are 10 long and may shift by 50, and that all the rock from 1395 down is missing.
// A series ends with the cuts A at 1400 and B at 1410, so both are spoiled. These are their ways:
//
//     From B on    top 1410, moved 0    B stays.
//                  top 1385, moved 1    B moves to its deepest spot.
//     From A on    top 1400, moved 0    Both stay.
//                  top 1385, moved 1    A moves, and B stays.
//                  top 1375, moved 2    B moves to 1385, and A goes just above it.
//
// So a list says how many cuts can move for each amount of room that the cuts above leave them. If
// the cut before A is sound and ends at 1380, only A can move. Its first way then leaves more room
// than anything needs, so it isn't kept.
import /src/free_width { FreeWidth }
import /src/progress { Progress }
import /src/rock { Window }
import /src/series { Series }

// An arrangement in which `moved` cuts move, and none lies above `top`.
pub data Way { top: Int, moved: Int }

// A list has the deepest way first. Each later one needs more room, and is only kept since it moves
// more cuts.
pub spec fn are_sorted(ways: [Way]) -> Bool {
  every later in 0..ways.size {
    every earlier in 0..later {
      ways[earlier].top >= ways[later].top and ways[earlier].moved <= ways[later].moved
    }
  }
}

// Whether one of the ways moves at least this many cuts, with none above this depth.
pub spec fn has_way(ways: [Way], depth: Int, moved: Int) -> Bool {
  any way in ways { way.top >= depth and way.moved >= moved }
}

pub fn moving_most(ways: [Way]) -> Way { ways[ways.size - 1] }

// Of the ways that move at least this many cuts, the one that leaves the most room above it.
pub fn deepest_moving(ways: [Way], moved: Int) -> Way {
  proved require are_sorted(ways)
  claim has_way(ways, result.top, moved)
  claim every way in ways { way.moved < moved or way.top <= result.top }

  ways[ways.partition_point(way => way.moved < moved)]
}

// The position of the way that moves the most cuts, with none above this depth.
fn best_below(ways: [Way], depth: Int) -> Size? {
  Size.of(ways.partition_point(way => way.top >= depth) - 1)
}

// Whether a sample at this top would be within its tolerance, and have room.
pub spec fn is_spot(free: FreeWidth, series: Series, index: Int, top: Int) -> Bool {
  (top - series.requested_top(index)).abs() <= series.tolerance_mm and free.fits(series, top)
}

// Whether a way starts with this sample moving to a spot, and goes on as one of the ways `below`.
spec fn starts_by_moving(
  way: Way,
  free: FreeWidth,
  series: Series,
  index: Int,
  below: [Way],
) -> Bool {
  is_spot(free, series, index, way.top)
    and has_way(below, way.top + series.length_mm, way.moved - 1)
}

// Whether each of a sample's ways can really be taken, if the next sample's ways `below` can.
pub spec fn lead_on(
  ways: [Way],
  free: FreeWidth,
  progress: Progress,
  index: Int,
  is_spoiled: Bool,
  below: [Way],
) -> Bool {
  series = progress.award.series
  every way in ways {
    way.top >= 0
      and if progress.placed.get(index) is some(some(cut)) and cut.state is not :cancelled {
        (way.top == cut.top_mm and has_way(below, way.top + series.length_mm, way.moved))
          or (is_spoiled and starts_by_moving(way, free, series, index, below))
      } else {
        has_way(below, way.top, way.moved)
      }
  }
}

// Returns the ways to arrange the samples from each index on, and last the way to arrange none.
pub fn ways_from_each(free: FreeWidth, progress: Progress, spoiled: [Bool]) -> List<List<Way>> {
  require spoiled.size == progress.placed.size
  claim result.size == spoiled.size + 1
  claim every ways in result { are_sorted(ways) }
  claim every index, is_spoiled in spoiled {
    lead_on(result[index], free, progress, index, is_spoiled, result[index + 1])
  }

  series = progress.award.series
  ample = ample_depths(free, progress, spoiled)
  var ways = List.filled(spoiled.size + 1, List<Way>()), spots = Spots {}
  ways[spoiled.size].push(Way { top: Int.max_value(), moved: 0 })
  for index, is_spoiled in reverse spoiled {
    invariant ways.size == spoiled.size + 1 and every found in ways { are_sorted(found) }
    invariant every way in ways[index] { way.top >= 0 }
    invariant every at in index..spoiled.size {
      lead_on(ways[at], free, progress, at, spoiled[at], ways[at + 1])
    }

    invariant spots.are_free(free, series, series.requested_top(index) - series.tolerance_mm)

    cut = progress.cut(index) else {
      ways[index] = ways[index + 1]
      continue
    }

    below = ways[index + 1]
    var found = List<Way>()
    if is_spoiled { found = ways_moving(edit spots, free, series, index, below) }

    // Any cut may stay, if there's a way on from where it ends.
    if best_below(below, cut.bottom_mm) is some(at) {
      add_way(edit found, Way { top: cut.top_mm, moved: below[at].moved })
    }

    if ample[index] is some(depth) and best_below(found, depth) is some(at) {
      found.remove_range(0, at)
    }

    prove lead_on(found, free, progress, index, is_spoiled, below)
    ways[index] = found
  }

  ways
}

// For each sample, returns a depth that leaves the cuts before it all the room that they could use,
// so that only the best way below that depth need be kept. One is only known while each spoiled cut
// since the last sound one can move up. This just saves time: a long row that moves up would
// otherwise have a way for each cut at which it could stop.
fn ample_depths(free: FreeWidth, progress: Progress, spoiled: [Bool]) -> List<Int?> {
  series = progress.award.series
  var depths = List<Int?>(), bottom: Int? = 0
  for index, is_spoiled in spoiled {
    depths.push(bottom)
    cut = progress.cut(index) else continue
    if not is_spoiled {
      bottom = cut.bottom_mm
    } else if bottom is some(taken) {
      above = Window { low: max(taken, series.tolerated(index).low), high: cut.top_mm }
      bottom = free.first_fit(series, above).map(top => top + series.length_mm)
    }
  }

  depths
}

// Adds a way in place of those that it beats, unless one is as good.
fn add_way(edit ways: List<Way>, added: Way) {
  proved require are_sorted(ways)
  claim are_sorted(ways)
  claim every way in ways { way == added or (old ways).has(way) }

  if best_below(ways, added.top) is some(at) and ways[at].moved >= added.moved { return }
  start = ways.partition_point(way => way.top > added.top)
  ways.remove_range(start, ways.partition_point(way => way.moved <= added.moved))
  ways.insert(start, added)
}

// The ways in which a sample moves to its deepest spot above one of the ways `below`.
fn ways_moving(
  edit spots: Spots,
  free: FreeWidth,
  series: Series,
  index: Int,
  below: [Way],
) -> List<Way> {
  spec highest = series.requested_top(index) - series.tolerance_mm
  proved require are_sorted(below) and spots.are_free(free, series, highest)
  claim are_sorted(result) and spots.are_free(free, series, highest)
  claim every way in result {
    way.top >= 0 and starts_by_moving(way, free, series, index, below)
  }

  length = series.length_mm
  var window = series.tolerated(index)
  window.high = min(window.high, below[0].top - length)

  // A spot that clears even the way that needs the most room will do for all of them.
  spots.move_up(free, series, window, high_enough: moving_most(below).top - length)

  var ways = List<Way>(), at = 0
  ways.reserve(below.size + 1)
  for run in spots.runs {
    // Of the ways that leave room for the whole run, only the last is any use.
    high = min(run.high, window.high)
    while at + 1 < below.size and below[at + 1].top - length >= high { at += 1 }
    while at < below.size and below[at].top - length >= run.low {
      ways.push(Way { top: min(high, below[at].top - length), moved: below[at].moved + 1 })
      at += 1
    }
  }

  ways
}

// Neighbors ask about much the same rock, so the pass up a series keeps the runs of tops that it
// has found to fit, with the deepest first. It hasn't looked above `searched`.
type Spots { runs: List<Window> = [], searched: Int = Int.max_value() }
  claim every run in @runs { max(@searched, 0) <= run.low <= run.high }
  claim every later in 0..@runs.size {
    every earlier in 0..later { @runs[later].high < @runs[earlier].low }
  }

// Whether a sample fits at each top in the runs, and none of those is above `highest`.
spec fn Spots.are_free(self, free: FreeWidth, series: Series, highest: Int) -> Bool {
  every run in @runs {
    run.low >= highest and every top in run.low..=run.high { free.fits(series, top) }
  }
}

// Drops the runs below the window, and searches up it until a run has a top that's `high_enough`.
fn Spots.move_up(edit self, free: FreeWidth, series: Series, window: Window, high_enough: Int) {
  proved require @are_free(free, series, window.low)
  claim @are_free(free, series, window.low) and every run in @runs { run.low <= window.high }

  @runs.remove_range(0, @runs.partition_point(run => run.low > window.high))
  @searched = min(@searched, window.high + 1)
  while @searched > window.low and not (@runs.last() is some(last) and last.low <= high_enough) {
    found = free.last_run(series, Window { ..window, high: @searched - 1 })
    @searched = found?.low else window.low
    if found is some(run) { @runs.push(run) }
  }
}
