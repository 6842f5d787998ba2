import random
import /src/rock { Gap }
import ./model { Model }

// A meter of core with 20 mm of its width to give.
fn whole_core() -> Core {
  Core {
    top_mm: 1000,
    bottom_mm: 2000,
    width_mm: 60,
    reserve_mm: 40,
    missing: [],
    earlier_samples: [],
  }
}

fn cracked_at(top_mm: Int, bottom_mm: Int) -> Core {
  Core { ..whole_core(), missing: [Gap { top_mm, bottom_mm }] }
}

// A sample of 10 mm, which by default takes all of the spare width.
fn one(depth_mm: Int, tolerance_mm: Int, width_mm: Int = 20) -> Series {
  Series { depth_mm, spacing_mm: 10, count: 1, minimum: 1, length_mm: 10, width_mm, tolerance_mm }
}

// The plan as a text, with a bar between series.
fn planned(core: Core, ranked: [Series], granted: [Cut] = []) -> Text {
  plan(core, granted, ranked)
    .map(
      award => award.outcomes
        .map(outcome => match outcome {
          :granted(top) => "{top}"
          :refused(refusal) => "{refusal.name}"
        })
        .join(" ")
    )
    .join(" | ")
}

test "samples that fit are cut where they were asked for" {
  expect planned(whole_core(), []) == ""
  series = Series { ..one(1000, 5), spacing_mm: 495, count: 3 }
  expect planned(whole_core(), [series, one(1010, 5)]) == "1000 1495 1990 | 1010"
}

test "a sample slides to the nearer side of a crack, or upward in a tie" {
  expect planned(cracked_at(1508, 1509), [one(1500, 9)]) == "1498"
  expect planned(cracked_at(1501, 1502), [one(1500, 9)]) == "1502"
  expect planned(cracked_at(1504, 1506), [one(1500, 6)]) == "1494"
  expect planned(cracked_at(1504, 1506), [one(1500, 5)]) == "missing_rock"
}

test "a sample never slides off the core" {
  expect planned(cracked_at(1009, 1020), [one(1000, 19)]) == "missing_rock"
  expect planned(cracked_at(1980, 1991), [one(1990, 19)]) == "missing_rock"
  expect planned(whole_core(), [one(0, 5), one(15_000_000, 5)]) == "missing_rock | missing_rock"
}

test "earlier sampling counts, whether it was surveyed or granted here" {
  earlier = Cut { top_mm: 1500, bottom_mm: 1510, width_mm: 8 }
  core = Core { ..whole_core(), earlier_samples: [earlier] }
  expect planned(core, [one(1500, 0, 5)], [earlier]) == "archive_reserve"
  expect planned(core, [one(1500, 0, 4)], [earlier]) == "1500"
  expect planned(core, [one(1501, 9)]) == "1510"
}

test "rivals share a depth while there's width, and then the better grade wins" {
  rivals = [one(1500, 0, 12), one(1500, 0, 12), one(1500, 0, 8)]
  expect planned(whole_core(), rivals) == "1500 | no_room | 1500"
}

test "a series that falls short leaves its rock to the next" {
  series = Series { ..one(1490, 0), count: 3, minimum: 3 }
  expect planned(cracked_at(1505, 1506), [series, one(1490, 0)])
    == "below_minimum missing_rock below_minimum | 1490"
  expect planned(cracked_at(1505, 1506), [Series { ..series, minimum: 2 }, one(1490, 0)])
    == "1490 missing_rock 1510 | no_room"
}

test "samples of one series never overlap, even where there's width for both" {
  series = Series { ..one(1500, 8, 5), count: 2 }
  expect planned(cracked_at(1500, 1503), [series]) == "1503 1513"
}

test "a flexible cut moves aside for a rigid one with a worse grade" {
  expect planned(whole_core(), [one(1500, 10), one(1498, 0)]) == "1508 | 1498"
  expect planned(whole_core(), [one(1500, 7), one(1498, 0)]) == "1500 | no_room"
}

test "a cut stays put if the newcomer can slide instead" {
  expect planned(whole_core(), [one(1500, 10), one(1498, 8)]) == "1500 | 1490"
}

test "when two cuts have to shift, the better grade shifts as little as it can" {
  expect planned(whole_core(), [one(1500, 20), one(1500, 7)]) == "1497 | 1507"
}

test "a long chain of cuts is pushed along to make room" {
  chain = Series { ..one(1000, 3), count: 90, minimum: 90 }
  awards = plan(whole_core(), [], [chain, Series { ..one(1000, 0), length_mm: 3 }])
  expect awards[0].cuts().map(cut => cut.top_mm) == List.filled_by(90, at => 1003 + 10 * at)
  expect awards[1].outcomes == [:granted(1000)]
}

test "a series that falls short undoes the moves that it caused" {
  short = Series { ..one(1498, 0), spacing_mm: 100, count: 2, minimum: 2 }
  expect planned(cracked_at(1600, 1601), [one(1500, 10), short])
    == "1500 | below_minimum missing_rock"
}

test "a crowd that wants the same spot is packed until it's full" {
  awards = plan(whole_core(), [], List.filled(40, one(1500, 45, 10)))
  expect awards[..20].all(award => award.outcomes[0] is :granted(_))
  expect awards[20..].all(award => award.outcomes == [:refused(:no_room)])
}

test "a sample is given up if that gets its series to the minimum" {
  // The long cut has to cover either the first sample, or the other two.
  long = Series { ..one(1500, 10), length_mm: 20 }
  series = Series { ..one(1500, 0), count: 3, minimum: 2 }
  expect planned(whole_core(), [long, series]) == "1490 | no_room 1510 1520"
  expect planned(whole_core(), [long, Series { ..series, minimum: 1 }])
    == "1510 | 1500 no_room no_room"
  expect planned(whole_core(), [long, Series { ..series, minimum: 3 }])
    == "1500 | below_minimum below_minimum below_minimum"
}

// A few centimeters of core that several series compete for.
fn small_round(edit rng: random.Rng) -> Model {
  (top_mm, size) = (rng.below(4), 8 + rng.below(14))
  stretches = List.filled_by(3, _ => List.filled_by(rng.below(3) / 2 + rng.below(3) / 2, _ => {
    top = top_mm + rng.below(size - 3)
    Cut { top_mm: top, bottom_mm: top + 1 + rng.below(3), width_mm: 1 + rng.below(3) }
  }))

  core = Core {
    top_mm,
    bottom_mm: top_mm + size,
    width_mm: 6,
    reserve_mm: 1 + rng.below(3),
    missing: stretches[0].map(cut => Gap { top_mm: cut.top_mm, bottom_mm: cut.bottom_mm }),
    earlier_samples: stretches[1],
  }

  ranked = List.filled_by(2 + rng.below(4), _ => {
    (count, length_mm) = (1 + rng.below(4), 1 + rng.below(4))
    Series {
      depth_mm: rng.below(size),
      spacing_mm: length_mm + rng.below(3),
      count,
      minimum: 1 + rng.below(count),
      length_mm,
      width_mm: 1 + rng.below(4),
      tolerance_mm: rng.below(4),
    }
  })

  Model { core, granted: stretches[2], ranked }
}

fn tops_in(awards: [Award]) -> List<List<Int?>> {
  awards.map(award => List.filled_by<Int?>(award.outcomes.size, index => award.cut(index)?.top_mm))
}

test "it gives the samples, depths and reasons that a search of every arrangement does" {
  set_time_limit(120s)
  var rng = random.new(1), reasons = Set<Text>()
  for _ in 0..8_000 {
    model = small_round(edit rng)
    outcomes = plan(model.core, model.granted, model.ranked).map(award => copy award.outcomes)
    expect outcomes == model.outcomes()
    for outcome in outcomes.flat_map(row => copy row) {
      if outcome is :refused(reason) { reasons.add(reason.name) }
    }
  }

  expect reasons.keys().sorted() == ["archive_reserve", "below_minimum", "missing_rock", "no_room"]
}

test "wherever the search stops, no arrangement disproves a no_room or a below_minimum" {
  set_time_limit(120s)
  steps = each(0, 3_000, 10_000)
  var rng = random.new(6), limited = 0
  for _ in 0..4_000 {
    model = small_round(edit rng)
    outcomes =
      plan(model.core, model.granted, model.ranked, steps).map(award => copy award.outcomes)
    for rank, row in outcomes {
      if row.has(:refused(:search_limit)) { limited += 1 }
      for index in 0..row.size { expect model.upholds(outcomes, rank, index) }
    }
  }

  expect limited > 100
}

test "a search that runs out says so, and a free spot needs no search" {
  awards = plan(whole_core(), [], [one(1500, 10), one(1498, 0), one(1502, 10)], steps: 0)
  expect awards.flat_map(award => copy award.outcomes)
    == [:granted(1500), :refused(:search_limit), :granted(1510)]
}

test "a series isn't told that its minimum is out of reach when the search just ran out" {
  ranked = [one(1500, 10), Series { ..one(1498, 0), spacing_mm: 100, count: 2, minimum: 2 }]
  expect planned(whole_core(), ranked) == "1508 | 1498 1598"
  expect plan(whole_core(), [], ranked, steps: 0)[1].outcomes
    == [:refused(:search_limit), :refused(:search_limit)]
}

test "a series that fits beside the cracks is served, however much search that would take" {
  cracks = List.filled_by(11, at => Gap { top_mm: 1255 + 255 * at, bottom_mm: 1256 + 255 * at })
  core = Core { ..whole_core(), top_mm: 0, bottom_mm: 4000, missing: cracks }
  slices = Series { ..one(1000, 2000), count: 300, minimum: 300 }
  expect plan(core, [], [slices, one(2000, 0)])[0].cuts().size == 300
}

test "a long series is served if one nudge makes room for its only contested sample" {
  core = Core { ..whole_core(), bottom_mm: 12_000 }
  above = Series { ..one(1100, 20), count: 500, minimum: 500 }
  below = Series { ..one(6097, 0), count: 500, minimum: 500 }
  expect plan(core, [], [above, below, one(7000, 0)]).map(award => award.cuts().size)
    == [500, 500, 0]
}

test "a long series has the search to give up a sample for its minimum" {
  core = Core { ..whole_core(), bottom_mm: 12_000 }
  long = Series { ..one(1500, 10), length_mm: 20 }
  series = Series { ..one(1500, 0), count: 500, minimum: 499 }
  expect plan(core, [], [long, series], steps: 100_000)[1].cuts().size == 499
}

// A bare core from the surface down, with 30 mm of its width to give.
fn core_down_to(bottom_mm: Int) -> Core {
  Core { ..whole_core(), top_mm: 0, bottom_mm, reserve_mm: 30 }
}

test "the best grade gets its own depth back when a rival's cut moves away from it" {
  hers = Series { ..one(1010, 50), spacing_mm: 25, count: 50, length_mm: 5 }
  his = Series { ..one(1050, 50), spacing_mm: 20, count: 20, length_mm: 20 }
  awards = plan(core_down_to(3000), [], [hers, his])
  expect cuts_of(awards).size == 70 and awards[0].outcomes[0] == :granted(1010)
}

test "a series that's alone among cracks has no sample with a nearer spot between its neighbors" {
  cracks = List.filled_by(13, at => Gap { top_mm: 3100 + 155 * at, bottom_mm: 3101 + 155 * at })
  core = Core { ..core_down_to(12_000), missing: cracks }
  cuts = plan(core, [], [Series { ..one(3000, 50), count: 200 }])[0].cuts()
  expect cuts.size == 200
  for index, cut in cuts {
    wanted = 3000 + 10 * index
    low = cuts.get(index - 1)?.bottom_mm else core.top_mm
    high = (cuts.get(index + 1)?.top_mm else core.bottom_mm) - 10
    for top in low..=high {
      if cracks.any(crack => top <= crack.top_mm < top + 10) { continue }
      expect (top - wanted).abs() >= (cut.top_mm - wanted).abs()
    }
  }
}

// `plan` checks that no cut has a nearer spot, and panics if one does.
test "wherever the search stops, long series that push each other along come to rest" {
  set_time_limit(120s)
  steps = each(0, 100_000, 1_000_000)
  var rng = random.new(7), moved = 0
  for _ in 0..2_000 {
    missing = List.filled_by(rng.below(12), _ => {
      top_mm = 1000 + rng.below(600)
      Gap { top_mm, bottom_mm: top_mm + 1 + rng.below(3) }
    })

    ranked = List.filled_by(1 + rng.below(5), _ => {
      length_mm = 1 + rng.below(12)
      Series {
        ..one(1000 + rng.below(200), rng.below(80), 5 * (1 + rng.below(4))),
        spacing_mm: length_mm + rng.below(3) * rng.below(8),
        count: 1 + rng.below(60),
        length_mm,
      }
    })

    for award in plan(Core { ..whole_core(), reserve_mm: 30, missing }, [], ranked, steps) {
      for index, outcome in award.outcomes {
        if outcome is :granted(top) and top != award.series.requested_top(index) { moved += 1 }
      }
    }
  }

  expect moved > 1_000
}

// The rock that the first rows of the board take, where it lies now.
fn cuts_on(board: Board, rows: [Series]) -> List<Cut> {
  var cuts = List<Cut>()
  for row, Series { length_mm, width_mm, .. } in rows {
    for (_, top_mm) in board.samples(row) {
      cuts.push(Cut { top_mm, bottom_mm: top_mm + length_mm, width_mm })
    }
  }

  cuts
}

// The proof takes the board's word for what's free, so this works that out from the cuts.
test "a series that runs out of search gets as many samples as fit with nothing moved" {
  set_time_limit(120s)
  steps = each(0, 3_000, 10_000)
  var rng = random.new(4), limited = 0
  for _ in 0..4_000 {
    Model { core, granted, ranked } = small_round(edit rng)
    untouched = Untouched(core, granted)
    var board = Board(untouched.spare)
    for rank, series in ranked {
      alone = Model { core, granted: granted + cuts_on(board, ranked[..rank]), ranked: [series] }
      verdicts = decide(edit board, untouched, series, steps)
      if not verdicts.has(some(:search_limit)) { continue }
      limited += 1
      expect verdicts.count(verdict => verdict is none)
        >= alone.outcomes()[0].count(outcome => outcome is :granted(_))
    }
  }

  expect limited > 100
}

// Twenty series that all cross the middle of the core, which is too many for the model.
fn crowded_round(edit rng: random.Rng) -> List<Series> {
  List.filled_by(20, _ => {
    (count, length_mm) = (1 + rng.below(12), 5 + rng.below(15))
    spacing_mm = length_mm + rng.below(20)
    Series {
      depth_mm: 1500 - rng.below(count * spacing_mm),
      spacing_mm,
      count,
      minimum: 1 + rng.below(count),
      length_mm,
      width_mm: 5 * (1 + rng.below(4)),
      tolerance_mm: rng.below(30),
    }
  })
}

fn granted_in(awards: [Award]) -> List<List<Bool>> {
  tops_in(awards).map(row => row.map(top => top is not none))
}

// `plan` checks its own answer too, so this also shows that a search is safe to stop anywhere.
test "wherever the search stops, worse grades and failed series cost nobody a sample" {
  set_time_limit(120s)
  var rng = random.new(2)
  core = cracked_at(1480, 1483)
  for steps in [1_000, 20_000, 300_000] {
    for _ in 0..10 {
      ranked = crowded_round(edit rng)
      awards = plan(core, [], ranked, steps)
      expect granted_in(plan(core, [], ranked[..10], steps)) == granted_in(awards[..10])
      winners = awards.filter(award => not award.cuts().is_empty())
      expect plan(core, [], winners.map(award => award.series), steps) == winners
      for award in winners {
        cuts = award.cuts()
        expect every at in 1..cuts.size { cuts[at - 1].bottom_mm <= cuts[at].top_mm }
      }
    }
  }
}

test "asking for more samples in free rock never changes what a series gets of contested rock" {
  set_time_limit(120s)
  var rng = random.new(5), refused = 0
  core = Core { ..cracked_at(1480, 1483), bottom_mm: 30_000 }
  for steps in [20_000, 300_000] {
    for _ in 0..30 {
      [drawn, ..] = crowded_round(edit rng) else panic("there are twenty")
      rivals = crowded_round(edit rng)[..5]

      // No rival can reach as deep as 2,100.
      count = (2_100 - drawn.depth_mm) / drawn.spacing_mm + 1
      short = Series { ..drawn, count, minimum: 1 }
      had = granted_in(plan(core, [], rivals + [short], steps))[5]
      has = granted_in(plan(core, [], rivals + [Series { ..short, count: 500 }], steps))[5]
      expect has == had + List.filled(500 - count, true)
      refused += had.count(is_granted => not is_granted)
    }
  }

  expect refused > 20
}

// Series of an everyday size, which each run the length of 1.5 m of core.
fn everyday_round(edit rng: random.Rng, size: Int) -> List<Series> {
  List.filled_by(size, _ => {
    length_mm = 5 + rng.below(16)
    (spacing_mm, depth_mm) = (max(length_mm, 10 + rng.below(91)), rng.below(100))
    count = (1500 - depth_mm - length_mm) / spacing_mm + 1
    Series {
      depth_mm,
      spacing_mm,
      count,
      minimum: 1 + rng.below(count),
      length_mm,
      width_mm: 8 + rng.below(9),
      tolerance_mm: rng.below(21),
    }
  })
}

// The search counts steps and not time, so these are today's exact figures, which README.md quotes.
// Tighten them when the search improves.
test "the search runs out no more often than it does today" {
  set_time_limit(5m)
  (size, rounds, most_rounds, most_samples, least_granted) =
    each((4, 100, 2, 228, 13_465), (10, 40, 31, 1_822, 10_552))
  core = Core { ..whole_core(), top_mm: 0, bottom_mm: 1500, width_mm: 66, reserve_mm: 33 }
  var rng = random.new(3), limited = List<Int>(), granted = 0
  for _ in 0..rounds {
    awards = plan(core, [], everyday_round(edit rng, size))
    outcomes = awards.flat_map(award => copy award.outcomes)
    limited.push(outcomes.count(outcome => outcome == :refused(:search_limit)))
    granted += cuts_of(awards).size
  }

  expect limited.count(samples => samples > 0) <= most_rounds
  expect limited.sum() <= most_samples
  expect granted >= least_granted
}
