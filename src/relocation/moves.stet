// Chooses which of a series' spoiled cuts move, and where to. ways.stet goes up the series, and
// finds how many of the cuts below each depth can move. This then goes down it, and gives each cut
// the best spot that still lets that many move.
import /src/free_width { FreeWidth }
import /src/progress { is_pending, Progress, takes_rock }
import /src/rock { Depth, Window }
import ./ways { deepest_moving, has_way, is_spot, moving_most, ways_from_each }

// Returns the new top of each sample that moves. `free` includes the width of the series' own cuts.
pub fn best_moves(free: FreeWidth, progress: Progress, spoiled: [Bool]) -> List<Depth?> {
  require spoiled.size == progress.placed.size
  proved require every index, is_spoiled in spoiled {
    not is_spoiled or is_pending(progress.placed[index])
  }

  claim result.size == spoiled.size
  claim every index, spot in result {
    if spot is some(top) {
      spoiled[index] and is_spot(free, progress.award.series, index, top)
    }
  }

  claim progress.stays_in_order(result)

  series = progress.award.series
  ways = ways_from_each(free, progress, spoiled)

  // `bottom` is where the cuts so far end, and `to_move` is how many of the rest have to move.
  var tops = List<Depth?>(), bottom = 0, to_move = moving_most(ways[0]).moved
  for index, is_spoiled in spoiled {
    // There's always a way on, so a cut that finds no spot is still in order where it lies.
    invariant has_way(ways[index], bottom, to_move)
    invariant tops.size == index and progress.stays_in_order(tops)
    invariant every at, spot in tops {
      if takes_rock(progress.placed[at]) {
        progress.top_after(at, spot) + series.length_mm <= bottom
      }
    }

    var spot: Depth? = none
    if is_spoiled {
      // If this cut moves, one fewer has to below it, and it has to leave room for those.
      rest = deepest_moving(ways[index + 1], to_move - 1)
      Window { low, high } = series.tolerated(index)
      open = Window { low: max(low, bottom), high: min(high, rest.top - series.length_mm) }
      if free.nearest_fit(series, open, series.requested_top(index)) is some(top) {
        spot = top
        to_move -= 1
      }
    }

    if progress.cut(index) is some(cut) { bottom = (spot else cut.top_mm) + series.length_mm }
    tops.push(spot)
  }

  tops
}
