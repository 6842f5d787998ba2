// Moves spoiled cuts to sound rock, without disturbing any other.
import ./free_width { FreeWidth }
import ./planning/room { tolerated, Window }
import ./progress { is_pending, Placed, Progress, takes_rock, width_held }
import ./reserve { is_missing, width_left }
import ./rock { Core, Cut }

// Returns the awards after one pass through `ranked`, which has the best grade first. `granted` is
// what every round has taken, including these awards.
pub fn relocate(core: Core, granted: [Cut], ranked: [Progress]) -> List<Progress> {
  claim result.size == ranked.size
  claim every rank, earlier in ranked { result[rank].is_after(earlier) }

  // The harm: the pass never takes more of missing rock or the reserve, so no cut gains a conflict.
  claim every depth: Int {
    more = width_held(result, depth) - width_held(ranked, depth)
    more <= 0
      or (not is_missing(core, depth)
        and width_left(core, granted, depth) - more >= core.reserve_mm)
  }

  var free = FreeWidth(core, granted), done = List<Progress>()
  for earlier in ranked { done.push(take_turn(edit free, earlier)) }

  done
}

// Moves a series' spoiled cuts, unless that leaves it below its minimum. Its cuts never overlap, so
// one that's sound or spoiled at its own turn still is at the end of the series'.
fn take_turn(edit free: FreeWidth, earlier: Progress) -> Progress {
  var later = copy earlier, sound = 0
  for index, placed in earlier.placed {
    if not takes_rock(placed) { continue }
    if not is_pending(placed) or mend(edit free, edit later, index) { sound += 1 }
  }

  if sound >= earlier.award.series.minimum { return later }
  for index in 0..earlier.placed.size {
    if later.cut(index) is some(moved) and earlier.cut(index) is some(cut) and moved != cut {
      free.add(moved, moved.width_mm)
      free.add(cut, -cut.width_mm)
    }
  }

  earlier
}

// Moves a pending cut if it's spoiled and has a free spot. Returns whether it's then sound.
fn mend(edit free: FreeWidth, edit later: Progress, index: Int) -> Bool {
  series = later.award.series
  cut = later.cut(index) else panic("a pending cut takes rock")
  if free.is_sound(cut.top_mm, series.length_mm) { return true }

  free.add(cut, cut.width_mm)
  wanted = series.requested_top(index)
  spot = free.nearest_fit(open_window(later, index), wanted, series.length_mm, series.width_mm)
  if spot is some(top) { later.move(index, top) }
  free.add(later.cut(index) else panic("it's still pending"), -cut.width_mm)
  spot is not none
}

// The part of a sample's tolerance that lies between the pending or sawn cuts on either side of it.
fn open_window(award: Progress, index: Int) -> Window {
  require 0 <= index < award.placed.size
  claim every top: Int {
    (result.low <= top <= result.high) == award.may_lie_at(index, top)
  }

  length = award.award.series.length_mm
  var window = tolerated(award.award.series, index)
  if award.placed[..index].last_where(placed => takes_rock(placed)) is some(some(above)) {
    window.low = max(window.low, above.top_mm + length)
  }

  if award.placed[index + 1..].first_where(placed => takes_rock(placed)) is some(some(below)) {
    window.high = min(window.high, below.top_mm - length)
  }

  window
}
