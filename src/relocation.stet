// Moves spoiled cuts to sound rock, without disturbing any other.
import ./free_width { FreeWidth }
import ./planning/room { tolerated, Window }
import ./progress { is_pending, Placed, Progress, takes_rock, width_held }
import ./reserve { spares }
import ./rock { Core, Cut }

// Whether a series differs `later` only in cuts that have gone from a conflict at the `start` to
// none at the `end`.
spec fn moves_only_spoiled(
  earlier: Progress,
  later: Progress,
  start: FreeWidth,
  end: FreeWidth,
) -> Bool {
  length = earlier.award.series.length_mm
  later.award == earlier.award and every index, placed in earlier.placed {
    later.placed[index] == placed
      or (placed is some(Placed { top_mm: from, state: :pending })
        and later.placed[index] is some(Placed { top_mm: to, state: :pending })
        and not start.fits(from, length, 0)
        and end.fits(to, length, 0))
  }
}

// Whether the `end` has just the same rock, and nowhere a new or a worse conflict.
spec fn spoils_nothing(start: FreeWidth, end: FreeWidth) -> Bool {
  every depth: Int {
    end.has_rock(depth) == start.has_rock(depth) and end.at(depth) >= min(start.at(depth), 0)
  }
}

// Whether the two differ at this depth by the width that cuts have taken, which is none if there's
// no rock.
spec fn has_given(start: FreeWidth, end: FreeWidth, depth: Int, more: Int) -> Bool {
  if start.has_rock(depth) { end.at(depth) == start.at(depth) - more } else { more <= 0 }
}

// Returns the awards after one pass through `ranked`, which has the best grade first. `granted` is
// what every round has taken, including these awards.
pub fn relocate(core: Core, granted: [Cut], ranked: [Progress]) -> List<Progress> {
  claim result.size == ranked.size
  claim every rank, earlier in ranked { result[rank].is_after(earlier) }

  // A cut only changes by moving off missing rock or the reserve, to where it ends up with neither.
  claim every rank, earlier in ranked {
    length = earlier.award.series.length_mm
    every index, placed in earlier.placed {
      result[rank].placed[index] == placed
        or (placed is some(Placed { top_mm: from, state: :pending })
          and result[rank].placed[index] is some(Placed { top_mm: to, state: :pending })
          and (any depth in from..from + length { not spares(core, granted, depth, 0) })
          and every depth in to..to + length {
            spares(core, granted, depth, width_held(result, depth) - width_held(ranked, depth))
          })
    }
  }

  // The harm: the pass never takes more of missing rock or the reserve, so no cut gains a conflict.
  claim every depth: Int {
    more = width_held(result, depth) - width_held(ranked, depth)
    more <= 0 or spares(core, granted, depth, more)
  }

  var free = FreeWidth(core, granted), later = List<Progress>()
  spec start = free
  for done, earlier in ranked {
    invariant later.size == done and spoils_nothing(start, free)
    invariant every rank in 0..done { moves_only_spoiled(ranked[rank], later[rank], start, free) }
    invariant every depth: Int {
      has_given(start, free, depth, width_held(later, depth) - width_held(ranked[..done], depth))
    }

    later.push(take_turn(edit free, earlier))
  }

  later
}

// Moves a series' spoiled cuts, unless that leaves it below its minimum. Its cuts never overlap, so
// one that's sound or spoiled at its own turn still is at the end of the series'.
fn take_turn(edit free: FreeWidth, earlier: Progress) -> Progress {
  claim spoils_nothing(old free, free) and moves_only_spoiled(earlier, result, old free, free)
  claim every depth: Int {
    has_given(old free, free, depth, result.width_at(depth) - earlier.width_at(depth))
  }

  var later = copy earlier, sound = 0
  for index, placed in earlier.placed {
    invariant spoils_nothing(old free, free) and moves_only_spoiled(earlier, later, old free, free)

    if not takes_rock(placed) { continue }
    if not is_pending(placed) or mend(edit free, edit later, index) { sound += 1 }
  }

  if sound >= earlier.award.series.minimum or later == earlier { return later }
  free.exchange(later.cuts(), earlier.cuts())
  earlier
}

// Moves a pending cut if it's spoiled and has a free spot. Returns whether it's then sound.
fn mend(edit free: FreeWidth, edit later: Progress, index: Int) -> Bool {
  proved require 0 <= index < later.placed.size and is_pending(later.placed[index])
  claim spoils_nothing(old free, free) and moves_only_spoiled(old later, later, old free, free)
  claim every at, placed in (old later).placed { at == index or later.placed[at] == placed }
  claim every depth: Int {
    has_given(old free, free, depth, later.width_at(depth) - (old later).width_at(depth))
  }

  series = later.award.series
  cut = later.cut(index) else panic("a pending cut takes rock")
  if free.is_sound(cut.top_mm, series.length_mm) { return true }

  free.add(cut, cut.width_mm)
  wanted = series.requested_top(index)
  spot = free.nearest_fit(open_window(later, index), wanted, series.length_mm, series.width_mm)
  if spot is some(top) { later.move(index, top) }
  free.add(later.cut(index) else panic("it's still pending"), -cut.width_mm)
  spot is not none
}

// The part of a sample's tolerance that lies between the pending or sawn cuts on either side of it.
fn open_window(award: Progress, index: Int) -> Window {
  require 0 <= index < award.placed.size
  claim every top: Int {
    (result.low <= top <= result.high) == award.may_lie_at(index, top)
  }

  length = award.award.series.length_mm
  var window = tolerated(award.award.series, index)
  if award.placed[..index].last_where(placed => takes_rock(placed)) is some(some(above)) {
    window.low = max(window.low, above.top_mm + length)
  }

  if award.placed[index + 1..].first_where(placed => takes_rock(placed)) is some(some(below)) {
    window.high = min(window.high, below.top_mm - length)
  }

  window
}
