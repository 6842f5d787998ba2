// Moves spoiled cuts to sound rock, without disturbing any other.
import /src/free_width { FreeWidth }
import /src/progress { Placed, Progress, width_held }
import /src/reserve { spares }
import /src/rock { Core, Cut }
import ./moves

// Whether a series differs `later` only in cuts that have gone from a conflict at the `start` to
// none at the `end`.
spec fn moves_only_spoiled(
  earlier: Progress,
  later: Progress,
  start: FreeWidth,
  end: FreeWidth,
) -> Bool {
  length = earlier.award.series.length_mm
  later.award == earlier.award and every index, placed in earlier.placed {
    later.placed[index] == placed
      or (placed is some(Placed { top_mm: from, state: :pending })
        and later.placed[index] is some(Placed { top_mm: to, state: :pending })
        and not start.has_width(from, length, 0)
        and end.has_width(to, length, 0))
  }
}

// Whether the `end` has just the same rock, and nowhere a new or a worse conflict.
spec fn spoils_nothing(start: FreeWidth, end: FreeWidth) -> Bool {
  every depth: Int {
    end.has_rock(depth) == start.has_rock(depth) and end.at(depth) >= min(start.at(depth), 0)
  }
}

// Whether the two differ at this depth by the width that cuts have taken, which is none if there's
// no rock.
spec fn has_given(start: FreeWidth, end: FreeWidth, depth: Int, more: Int) -> Bool {
  if start.has_rock(depth) { end.at(depth) == start.at(depth) - more } else { more <= 0 }
}

// Returns each progress after one pass through `ranked`, which has the best grade first. `granted`
// is what every round has taken, including these.
pub fn relocate(core: Core, granted: [Cut], ranked: [Progress]) -> List<Progress> {
  claim result.size == ranked.size
  claim every rank, earlier in ranked { result[rank].is_after(earlier) }

  // A cut only changes by moving off missing rock or the reserve, to where it ends up with neither.
  claim every rank, earlier in ranked {
    length = earlier.award.series.length_mm
    every index, placed in earlier.placed {
      result[rank].placed[index] == placed
        or (placed is some(Placed { top_mm: from, state: :pending })
          and result[rank].placed[index] is some(Placed { top_mm: to, state: :pending })
          and (any depth in from..from + length { not spares(core, granted, depth, 0) })
          and every depth in to..to + length {
            spares(core, granted, depth, width_held(result, depth) - width_held(ranked, depth))
          })
    }
  }

  // The harm: the pass never takes more of missing rock or the reserve, so no cut gains a conflict.
  claim every depth: Int {
    more = width_held(result, depth) - width_held(ranked, depth)
    more <= 0 or spares(core, granted, depth, more)
  }

  var free = FreeWidth(core, granted), later = List<Progress>()
  free.index_blocks()
  spec start = free
  for done, earlier in ranked {
    invariant later.size == done and spoils_nothing(start, free)
    invariant every rank in 0..done { moves_only_spoiled(ranked[rank], later[rank], start, free) }
    invariant every depth: Int {
      has_given(start, free, depth, width_held(later, depth) - width_held(ranked[..done], depth))
    }

    later.push(take_turn(edit free, earlier))
  }

  later
}

// Moves as many of a series' spoiled cuts as can move together, unless that leaves it below its
// minimum.
fn take_turn(edit free: FreeWidth, earlier: Progress) -> Progress {
  claim spoils_nothing(old free, free) and moves_only_spoiled(earlier, result, old free, free)
  claim every depth: Int {
    has_given(old free, free, depth, result.width_at(depth) - earlier.width_at(depth))
  }

  series = earlier.award.series
  spoiled = earlier.placed.map(placed => {
    placed is some(Placed { top_mm, state: :pending })
      and not free.is_sound(top_mm, series.length_mm)
  })

  if not spoiled.has(true) { return earlier }
  cuts = earlier.cuts()
  free.exchange(cuts, [])
  tops = moves.best_moves(free, earlier, spoiled)
  sound = cuts.size - spoiled.count(it => it) + tops.count(top => top is not none)
  later = if sound < series.minimum { copy earlier } else { earlier.with_moved(tops) }

  // Wherever the series takes more than it did, one cut has moved there, and had room.
  proof progress.cuts_lie_alone(later)
  prove every depth: Int {
    later.width_at(depth) <= earlier.width_at(depth) or free.at(depth) >= series.width_mm
  }

  free.exchange([], later.cuts())
  later
}
