// The check that a plan gives true reasons, and refuses nobody for the sake of a worse grade.
part nearness

import /src/free_width { FreeWidth }
import /src/reserve { is_missing, width_left }
import /src/rock { Core, Cut, Window }
import /src/series { Award, Outcome, Refusal, Series, width_awarded }
import ./free_rock { free_spots }
import ./untouched { is_tolerated, obstacle, Untouched }

// Whether a sample could be cut at `top` if the round's only other cuts were those of `better`.
spec fn is_free(core: Core, granted: [Cut], better: [Award], series: Series, top: Int) -> Bool {
  every depth in top..top + series.length_mm {
    not is_missing(core, depth)
      and width_left(core, granted, depth) - width_awarded(better, depth) - series.width_mm
        >= core.reserve_mm
  }
}

// Whether a sample at `top` would be in its turn among the others that the award has granted.
spec fn keeps_order(award: Award, index: Int, top: Int) -> Bool {
  every at, outcome in award.outcomes {
    if outcome is :granted(other) {
      if at < index {
        other + award.series.length_mm <= top
      } else {
        at == index or top + award.series.length_mm <= other
      }
    }
  }
}

// Whether a refusal means what README.md says.
spec fn is_true(
  reason: Refusal,
  core: Core,
  granted: [Cut],
  better: [Award],
  award: Award,
  index: Int,
) -> Bool {
  if obstacle(core, granted, award.series, index) is some(in_rock) { return reason == in_rock }
  match reason {
    :missing_rock | :archive_reserve => false
    :no_room => every top: Int {
      if is_tolerated(award.series, index, top) and keeps_order(award, index, top) {
        not is_free(core, granted, better, award.series, top)
      }
    }
    :below_minimum => award.outcomes.count(outcome => outcome is :granted(_)) == 0
      and not can_be_served(core, granted, better, award.series)
    :search_limit => true
  }
}

// Whether the series could be given its minimum in the rock that `better` leaves.
pub spec fn can_be_served(core: Core, granted: [Cut], better: [Award], series: Series) -> Bool {
  any other: Award {
    other.series == series
      and other.outcomes.count(outcome => outcome is :granted(_)) > 0
      and every outcome in other.outcomes {
        if outcome is :granted(top) { is_free(core, granted, better, series, top) }
      }
  }
}

// Whether the award is fair, judged as if no proposal had a worse grade.
pub spec fn is_fair(core: Core, granted: [Cut], better: [Award], award: Award) -> Bool {
  (every index, outcome in award.outcomes {
    if outcome is :refused(reason) { is_true(reason, core, granted, better, award, index) }
  })
    and (award.outcomes.count(outcome => outcome is :granted(_)) > 0
      or award.outcomes.has(:refused(:search_limit))
      or not can_be_served(core, granted, better, award.series))
}

// Whether the room is just what these awards leave of the core.
spec fn is_left_by(room: FreeWidth, untouched: Untouched, awards: [Award]) -> Bool {
  every depth: Int {
    taken = if room.has_rock(depth) { width_awarded(awards, depth) } else { 0 }
    room.has_rock(depth) == untouched.spare.has_rock(depth)
      and room.at(depth) == untouched.spare.at(depth) - taken
  }
}

// `awards` has the best grade first.
pub fn are_fair(untouched: Untouched, awards: [Award]) -> Bool {
  spec core = untouched.core
  spec granted = untouched.granted
  claim if result {
    every rank, award in awards { is_fair(core, granted, awards[..rank], award) }
  }

  var room = copy untouched.spare
  for done, award in awards {
    invariant is_left_by(room, untouched, awards[..done])

    if not is_fair_in(room, untouched, proof_only(awards[..done]), award) { return false }
    take_out(edit room, award)
  }

  true
}

fn take_out(edit room: FreeWidth, award: Award) {
  claim every depth: Int {
    taken = if room.has_rock(depth) { award.width_at(depth) } else { 0 }
    room.has_rock(depth) == (old room).has_rock(depth)
      and room.at(depth) == (old room).at(depth) - taken
  }

  for outcome in award.outcomes {
    if outcome is :granted(top) { room.claim_for(award.series, top) }
  }
}

// `room` is what the `better` awards leave.
fn is_fair_in(
  room: FreeWidth,
  untouched: Untouched,
  better: ProofOnly<List<Award>>,
  award: Award,
) -> Bool {
  spec core = untouched.core
  spec granted = untouched.granted
  proved require every top: Int {
    if is_free(core, granted, better, award.series, top) { room.fits(award.series, top) }
  }

  claim if result { is_fair(core, granted, better, award) }

  series = award.series
  has_rock = award.outcomes.count(outcome => outcome is :granted(_)) > 0
  is_short =
    not has_rock and free_spots(room, series).count(top => top is not none) < series.minimum
  for index, outcome in award.outcomes {
    :refused(reason) = outcome else continue
    holds = match (untouched.refusal(series, index), reason) {
      (some(in_rock), _) => reason == in_rock
      (none, :missing_rock) | (none, :archive_reserve) => false
      (none, :no_room) => room.first_fit(series, open_window(award, index)) is none
      (none, :below_minimum) => is_short
      (none, :search_limit) => true
    }

    if not holds { return false }
  }

  has_rock or is_short or award.outcomes.has(:refused(:search_limit))
}

// The part of a sample's tolerance that lies between the granted samples on either side of it.
fn open_window(award: Award, index: Int) -> Window {
  claim every top: Int {
    if is_tolerated(award.series, index, top) and keeps_order(award, index, top) {
      result.low <= top <= result.high
    }
  }

  var window = award.series.tolerated(index)
  for at, outcome in award.outcomes {
    :granted(other) = outcome else continue
    if at < index {
      window.low = max(window.low, other + award.series.length_mm)
    } else if at > index {
      window.high = min(window.high, other - award.series.length_mm)
    }
  }

  window
}
