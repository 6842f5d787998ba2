// The check that a plan shifts no cut further than it has to, with the others where they are.
part of fairness

// Whether a sample that's cut at `from` could be at `top` instead, while every other cut stays.
spec fn could_move(
  core: Core,
  granted: [Cut],
  awards: [Award],
  award: Award,
  index: Int,
  from: Int,
  top: Int,
) -> Bool {
  keeps_order(award, index, top) and every depth in top..top + award.series.length_mm {
    more = if from <= depth < from + award.series.length_mm { 0 } else { award.series.width_mm }
    not is_missing(core, depth)
      and width_left(core, granted, depth) - width_awarded(awards, depth) - more >= core.reserve_mm
  }
}

// Whether none of an award's cuts has a free spot nearer its requested depth. `awards` are all of
// the round's, including this one.
pub spec fn is_settled(core: Core, granted: [Cut], awards: [Award], award: Award) -> Bool {
  every index, outcome in award.outcomes {
    wanted = award.series.depth_mm + index * award.series.spacing_mm
    outcome is not :granted(from) or every top: Int {
      if (top - wanted).abs() < (from - wanted).abs() {
        not could_move(core, granted, awards, award, index, from, top)
      }
    }
  }
}

pub fn are_settled(untouched: Untouched, awards: [Award]) -> Bool {
  claim if result {
    every award in awards { is_settled(untouched.core, untouched.granted, awards, award) }
  }

  var room = copy untouched.spare
  for award in awards { take_out(edit room, award) }

  for award in awards {
    if not is_settled_in(edit room, untouched, awards, award) { return false }
  }

  true
}

// `room` is what all the awards leave, and ends as it began.
fn is_settled_in(
  edit room: FreeWidth,
  untouched: Untouched,
  awards: [Award],
  award: Award,
) -> Bool {
  proved require is_left_by(room, untouched, awards)
  claim is_left_by(room, untouched, awards)
  claim if result { is_settled(untouched.core, untouched.granted, awards, award) }

  series = award.series
  for index, outcome in award.outcomes {
    :granted(from) = outcome else continue
    wanted = series.requested_top(index)
    (shift, open) = ((from - wanted).abs(), open_window(award, index))
    nearer = Window {
      low: max(open.low, wanted - shift + 1),
      high: min(open.high, wanted + shift - 1),
    }

    room.release(series, from)
    spot = room.first_fit(series, nearer)
    room.claim_for(series, from)
    if spot is not none { return false }
  }

  true
}
