import random
import ./progress { cuts_held }
import ./rock { Gap }
import ./series { Award, Outcome, Series }

// A slow version of the pass, which is written from the ticket and shares no code with the real
// one. `others` are the cuts of other rounds.
data Model { core: Core, others: List<Cut>, asked: List<Series>, samples: List<List<Placed?>> }

fn Model.is_live(self, rank: Int, index: Int) -> Bool {
  @samples[rank][index] is some(cut) and cut.state != :cancelled
}

// Whether a sample at `top` would be clear of missing rock and the reserve.
fn Model.is_clear(self, rank: Int, index: Int, top: Int) -> Bool {
  for depth in top..top + @asked[rank].length_mm {
    if depth < @core.top_mm or depth >= @core.bottom_mm { return false }
    if @core.missing.any(gap => gap.top_mm <= depth < gap.bottom_mm) { return false }
    var left = @core.width_mm - @asked[rank].width_mm
    for cut in @others + @core.earlier_samples {
      if cut.top_mm <= depth < cut.bottom_mm { left -= cut.width_mm }
    }

    for row, series in @asked {
      for at, sample in @samples[row] {
        if (row, at) == (rank, index) or not @is_live(row, at) { continue }
        if sample is some(cut) and cut.top_mm <= depth < cut.top_mm + series.length_mm {
          left -= series.width_mm
        }
      }
    }

    if left < @core.reserve_mm { return false }
  }

  true
}

fn Model.is_in_order(self, rank: Int, index: Int, top: Int) -> Bool {
  length = @asked[rank].length_mm
  for at, sample in @samples[rank] {
    if sample is not some(cut) or not @is_live(rank, at) { continue }
    if at < index and cut.top_mm + length > top { return false }
    if at > index and top + length > cut.top_mm { return false }
  }

  true
}

// Returns how many series had their moves undone.
fn Model.relocate(edit self) -> Int {
  var undone = 0
  for rank, series in copy @asked {
    before = copy @samples[rank]
    for index, sample in before {
      some(Placed { top_mm, state: :pending }) = sample else continue
      if @is_clear(rank, index, top_mm) { continue }
      for turn in 0..=2 * series.tolerance_mm {
        shift = if turn % 2 == 0 { turn / 2 } else { -(turn + 1) / 2 }
        top = series.depth_mm + index * series.spacing_mm + shift
        if @is_in_order(rank, index, top) and @is_clear(rank, index, top) {
          @samples[rank][index] = Placed { top_mm: top, state: :pending }
          break
        }
      }
    }

    var sound = 0
    for index, sample in @samples[rank] {
      if sample is not some(cut) or cut.state == :cancelled { continue }
      if cut.state == :sawn or @is_clear(rank, index, cut.top_mm) { sound += 1 }
    }

    if sound < series.minimum and @samples[rank] != before {
      @samples[rank] = before
      undone += 1
    }
  }

  undone
}

fn draw_cuts(edit rng: random.Rng, most: Int) -> List<Cut> {
  List.filled_by(rng.below(most + 1), _ => {
    top_mm = 100 + rng.below(60)
    Cut { top_mm, bottom_mm: top_mm + 1 + rng.below(8), width_mm: 1 + rng.below(8) }
  })
}

// Its ends vary, so some cuts lie off it.
fn draw_core(edit rng: random.Rng) -> Core {
  Core {
    top_mm: 90 + rng.below(15),
    bottom_mm: 140 + rng.below(40),
    width_mm: 20,
    reserve_mm: 6 + rng.below(6),
    missing: draw_cuts(edit rng, 3)
      .map(cut => Gap { top_mm: cut.top_mm, bottom_mm: cut.bottom_mm }),
    earlier_samples: draw_cuts(edit rng, 3),
  }
}

// A series as it was requested, less one sample that may have been refused.
fn draw_award(edit rng: random.Rng) -> Progress {
  (count, length_mm) = (1 + rng.below(5), 1 + rng.below(6))
  refused = if count > 1 { rng.below(2 * count) } else { count }
  series = Series {
    depth_mm: 100 + rng.below(20),
    spacing_mm: length_mm + rng.below(6),
    count,
    minimum: 1 + rng.below(if refused < count { count - 1 } else { count }),
    length_mm,
    width_mm: 1 + rng.below(8),
    tolerance_mm: rng.below(14),
  }

  outcomes = List.filled_by<Outcome>(count, index => {
    if index == refused { :refused(:no_room) } else { :granted(series.requested_top(index)) }
  })

  Progress(Award.of(series, outcomes) else panic("it's on the terms"))
}

test "the pass agrees with a slow model, through surveys, sawing and cancelling" {
  var rng = random.new(each(0..4)), moved = 0, undone = 0
  for _ in 0..500 {
    var awards = List.filled_by(1 + rng.below(4), _ => draw_award(edit rng))
    others = draw_cuts(edit rng, 3)
    for _ in 0..4 {
      core = draw_core(edit rng)
      asked = awards.map(award => award.award.series)
      var model = Model { core, others, asked, samples: awards.map(award => copy award.placed) }
      undone += model.relocate()
      later = relocate(core, others + cuts_held(awards), awards)
      expect later.map(award => copy award.placed) == model.samples
      if later != awards { moved += 1 }

      awards = later.map(award => {
        sawn = award.with_sawn([rng.below(12)])
        sawn.with_cancelled([rng.below(8)]) else sawn
      })
    }
  }

  expect moved > 500 and undone > 50
}
