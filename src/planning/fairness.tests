import /src/rock { Gap }

// A meter of core with 20 mm of its width to give, a crack at 1500 and a used-up stretch at 1800.
fn cracked_core() -> Untouched {
  core = Core {
    top_mm: 1000,
    bottom_mm: 2000,
    width_mm: 60,
    reserve_mm: 40,
    missing: [Gap { top_mm: 1500, bottom_mm: 1501 }],
    earlier_samples: [],
  }

  Untouched(core, [Cut { top_mm: 1800, bottom_mm: 1850, width_mm: 1 }])
}

// An award of samples that are 10 mm long, end to end, and take all of the spare width.
fn award(depth_mm: Int, tolerance_mm: Int, outcomes: [Outcome], minimum: Int = 1) -> Award {
  series = Series {
    depth_mm,
    spacing_mm: 10,
    count: outcomes.size,
    minimum,
    length_mm: 10,
    width_mm: 20,
    tolerance_mm,
  }

  Award.of(series, outcomes) else panic("it's on the terms")
}

test "rock may go to a better grade, but not to a worse one" {
  (won, lost) = (award(1100, 0, [:granted(1100)]), award(1100, 0, [:refused(:no_room)]))
  expect are_fair(cracked_core(), [won, lost])
  expect not are_fair(cracked_core(), [lost, won])
}

test "a sample has room if the very end of its tolerance is free" {
  (tolerance, has_room) = each((9, false), (10, true))
  plan = [award(1100, 0, [:granted(1100)]), award(1100, tolerance, [:refused(:no_room)])]
  expect are_fair(cracked_core(), plan) == not has_room
}

test "a free spot is no use to a sample if its own series is in between" {
  (first, has_room) = each((1111, false), (1110, true))
  plan = [award(1100, 11, [:granted(first), :refused(:no_room)])]
  expect are_fair(cracked_core(), [award(1130, 0, [:granted(1130)])] + plan) == not has_room
}

test "the rock is blamed just when it's at fault" {
  reason = each(Refusal.all)
  for (depth, true_reason) in [(1495, Refusal.missing_rock), (1810, :archive_reserve)] {
    expect are_fair(cracked_core(), [award(depth, 4, [:refused(reason)])])
      == (reason == true_reason)
  }

  expect are_fair(cracked_core(), [award(1495, 5, [:refused(reason)])]) == (reason == :search_limit)
}

test "a series falls short only if the better grades leave too little for its minimum" {
  (minimum, is_short) = each((2, false), (3, true))
  short = award(1100, 0, List.filled(3, Outcome.refused(:below_minimum)), minimum)
  rival = award(1110, 0, [:granted(1110)])
  expect are_fair(cracked_core(), [rival, short]) == is_short
  expect not are_fair(cracked_core(), [short, rival])
  partly = award(1100, 0, [:granted(1100), :refused(:below_minimum)])
  expect not are_fair(cracked_core(), [rival, partly])
}

test "a search that ran out on one sample doesn't show that its series falls short" {
  (minimum, is_short) = each((2, false), (3, true))
  outcomes: List<Outcome> = [
    :refused(:below_minimum),
    :refused(:search_limit),
    :refused(:below_minimum),
  ]
  plan = [award(1110, 0, [:granted(1110)]), award(1100, 0, outcomes, minimum)]
  expect are_fair(cracked_core(), plan) == is_short
}

test "a cut is settled unless it has a nearer spot, counting the rock that it would give up" {
  (top, is_nearest) = each((1490, true), (1489, false), (1501, false), (1502, false))
  expect are_settled(cracked_core(), [award(1495, 9, [:granted(top)])]) == is_nearest
  expect are_settled(cracked_core(), [award(1795, 9, [:granted(1790)])])
}

test "a cut may be kept from its depth by any grade, or by the order of its own series" {
  (shifted, rival) = (award(1100, 9, [:granted(1105)]), award(1095, 0, [:granted(1095)]))
  expect are_settled(cracked_core(), [shifted, rival])
  expect not are_settled(cracked_core(), [shifted, award(1094, 0, [:granted(1094)])])

  // There's width for the second sample at its own depth, but the first is there.
  blocker = award(1100, 0, [:granted(1100)])
  series = Series { ..blocker.series, count: 2, tolerance_mm: 20, width_mm: 1 }
  pair = Award.of(series, [:granted(1110), :granted(1120)]) else panic("it's on the terms")
  expect are_settled(cracked_core(), [blocker, pair])
}
