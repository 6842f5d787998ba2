// Chooses which of a series' spoiled cuts move, and where to. A pass up the series finds how many
// of the cuts below each depth can move. A pass down it then gives each cut the best spot that
// still lets that many move.
import /src/free_width { FreeWidth }
import /src/progress { Progress }
import /src/rock { Depth, Window }
import /src/series { Series }

// One way to arrange a series' last cuts, in which none lies above `top`. A list of ways has the
// deepest first, and leaves out any that moves no more cuts than a deeper one.
data Way { top: Int, moved: Int }

// Whether a sample at this top would be within its tolerance, and have room.
pub spec fn is_spot(free: FreeWidth, series: Series, index: Int, top: Int) -> Bool {
  (top - series.requested_top(index)).abs() <= series.tolerance_mm and free.fits(series, top)
}

// Returns the new top of each sample that moves. `free` includes the width of the series' own cuts.
pub fn best_moves(free: FreeWidth, progress: Progress, spoiled: [Bool]) -> List<Depth?> {
  require spoiled.size == progress.placed.size
  claim result.size == spoiled.size
  claim every index, spot in result {
    if spot is some(top) {
      spoiled[index] and is_spot(free, progress.award.series, index, top)
    }
  }

  series = progress.award.series
  ways = ways_from_each(free, progress, spoiled)
  var tops = List<Depth?>(), bottom = 0, left = ways[0][ways[0].size - 1].moved
  for index, is_spoiled in spoiled {
    var spot: Depth? = none
    if is_spoiled {
      below = ways[index + 1]
      rest = below[below.partition_point(way => way.moved < left - 1)]
      Window { low, high } = series.tolerated(index)
      open = Window { low: max(low, bottom), high: min(high, rest.top - series.length_mm) }
      wanted = series.requested_top(index)
      if free.nearest_fit(series, open, wanted) is some(top) {
        spot = top
        left -= 1
      }
    }

    if progress.cut(index) is some(cut) { bottom = (spot else cut.top_mm) + series.length_mm }
    tops.push(spot)
  }

  tops
}

// Returns the ways to arrange the samples from each index on, and last the way to arrange none.
fn ways_from_each(free: FreeWidth, progress: Progress, spoiled: [Bool]) -> List<List<Way>> {
  series = progress.award.series
  ample = ample_depths(free, progress, spoiled)
  var ways = List.filled(spoiled.size + 1, List<Way>()), spots = Spots {}
  ways[spoiled.size].push(Way { top: Int.max_value(), moved: 0 })
  for index, is_spoiled in reverse spoiled {
    cut = progress.cut(index) else {
      ways[index] = ways[index + 1]
      continue
    }

    below = ways[index + 1]
    var found = List<Way>()
    if is_spoiled {
      var window = series.tolerated(index)
      window.high = min(window.high, below[0].top - series.length_mm)
      spots.move_up(free, series, window, needed: below[below.size - 1].top - series.length_mm)
      found = ways_moving(spots.runs, window.high, series.length_mm, below)
    }

    if best_below(below, cut.bottom_mm) is some(at) {
      add_way(edit found, Way { top: cut.top_mm, moved: below[at].moved })
    }

    if ample[index] is some(depth) and best_below(found, depth) is some(at) {
      found.remove_range(0, at)
    }

    ways[index] = found
  }

  ways
}

// For each sample, returns a depth that leaves the cuts before it all the room that they could use.
// One is only known while each spoiled cut since the last sound one can move up. This just saves
// time: a long row that moves up would otherwise have a way for each cut at which it could stop.
fn ample_depths(free: FreeWidth, progress: Progress, spoiled: [Bool]) -> List<Int?> {
  series = progress.award.series
  var depths = List<Int?>(), bottom: Int? = 0
  for index, is_spoiled in spoiled {
    depths.push(bottom)
    cut = progress.cut(index) else continue
    if not is_spoiled {
      bottom = cut.bottom_mm
    } else if bottom is some(taken) {
      above = Window { low: max(taken, series.tolerated(index).low), high: cut.top_mm }
      bottom = free.first_fit(series, above).map(top => top + series.length_mm)
    }
  }

  depths
}

// The position of the way that moves the most cuts, with none above this depth.
fn best_below(ways: [Way], depth: Int) -> Size? {
  Size.of(ways.partition_point(way => way.top >= depth) - 1)
}

// Adds a way in place of those that it beats, unless one is as good.
fn add_way(edit ways: List<Way>, added: Way) {
  if best_below(ways, added.top) is some(at) and ways[at].moved >= added.moved { return }
  start = ways.partition_point(way => way.top > added.top)
  ways.remove_range(start, ways.partition_point(way => way.moved <= added.moved))
  ways.insert(start, added)
}

// The ways in which a sample moves to its deepest spot above one of the ways `below`. Its spots are
// those in the `runs`, down to `deepest`.
fn ways_moving(runs: [Window], deepest: Int, length: Int, below: [Way]) -> List<Way> {
  var ways = List<Way>(), at = 0
  ways.reserve(below.size + 1)
  for run in runs {
    // Of the ways that leave room for the whole run, only the last is any use.
    high = min(run.high, deepest)
    while at + 1 < below.size and below[at + 1].top - length >= high { at += 1 }
    while at < below.size and below[at].top - length >= run.low {
      ways.push(Way { top: min(high, below[at].top - length), moved: below[at].moved + 1 })
      at += 1
    }
  }

  ways
}

// Neighbors ask about much the same rock, so the pass up a series keeps the runs of tops that it
// has found to fit, with the deepest first. It hasn't looked above `searched`.
data Spots { runs: List<Window> = [], searched: Int = Int.max_value() }

// Has the runs start with the window's deepest, and go on until one reaches up to `needed`.
fn Spots.move_up(edit self, free: FreeWidth, series: Series, window: Window, needed: Int) {
  @runs.remove_range(0, @runs.partition_point(run => run.low > window.high))
  @searched = min(@searched, window.high + 1)
  while @searched > window.low and not (@runs.last() is some(last) and last.low <= needed) {
    found = free.last_run(series, Window { ..window, high: @searched - 1 })
    @searched = found?.low else window.low
    if found is some(run) { @runs.push(run) }
  }
}
