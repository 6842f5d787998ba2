// Slow versions of relocating and restoring, which are written from README.md and NOTES.md and
// share no code with the real ones, and small rounds to try them on.
import random
import ./progress { Placed, Progress }
import ./rock { Core, Cut, Gap }
import ./series { Award, Outcome, Series }

// `others` are the cuts of other rounds.
pub data Model { core: Core, others: List<Cut>, asked: List<Series>, samples: List<List<Placed?>> }

fn Model.is_live(self, rank: Int, index: Int) -> Bool {
  @samples[rank][index] is some(cut) and cut.state != :cancelled
}

// Whether a sample at `top` would be clear of missing rock and the reserve.
fn Model.is_clear(self, rank: Int, index: Int, top: Int) -> Bool {
  for depth in top..top + @asked[rank].length_mm {
    if depth < @core.top_mm or depth >= @core.bottom_mm { return false }
    if @core.missing.any(gap => gap.top_mm <= depth < gap.bottom_mm) { return false }
    var left = @core.width_mm - @asked[rank].width_mm
    for cut in @others + @core.earlier_samples {
      if cut.top_mm <= depth < cut.bottom_mm { left -= cut.width_mm }
    }

    for row, series in @asked {
      for at, sample in @samples[row] {
        if (row, at) == (rank, index) or not @is_live(row, at) { continue }
        if sample is some(cut) and cut.top_mm <= depth < cut.top_mm + series.length_mm {
          left -= series.width_mm
        }
      }
    }

    if left < @core.reserve_mm { return false }
  }

  true
}

fn Model.is_in_order(self, rank: Int, index: Int, top: Int) -> Bool {
  length = @asked[rank].length_mm
  for at, sample in @samples[rank] {
    if sample is not some(cut) or not @is_live(rank, at) { continue }
    if at < index and cut.top_mm + length > top { return false }
    if at > index and top + length > cut.top_mm { return false }
  }

  true
}

// What one sample does: whether it stays, how far it then lies from its requested depth, and its
// top. The least is the best.
type Choice = (Bool, Int, Int)

// Everything that each of a series' pending and sawn cuts could do, if the others weren't there.
fn Model.choices(self, rank: Int) -> List<List<Choice>> {
  var others = copy self, all = List<List<Choice>>()
  others.samples[rank] = []
  series = @asked[rank]
  for index, sample in @samples[rank] {
    if sample is not some(cut) or cut.state == :cancelled { continue }
    wanted = series.depth_mm + index * series.spacing_mm
    var choices: List<Choice> = [(true, (cut.top_mm - wanted).abs(), cut.top_mm)]
    if cut.state == :pending and not @is_clear(rank, index, cut.top_mm) {
      for top in wanted - series.tolerance_mm..=wanted + series.tolerance_mm {
        if others.is_clear(rank, index, top) { choices.push((false, (top - wanted).abs(), top)) }
      }
    }

    all.push(choices)
  }

  all
}

// Of all the ways to make a choice for each cut that keep them in order, the one where the fewest
// stay, and then the least. Of those that end at the same top, only the best is worth going on
// with.
fn best_way(all: [List<Choice>], length: Int) -> List<Choice> {
  var ways: List<(Int, List<Choice>)> = [(0, [])]
  for choices in all {
    ways = choices.filter_map(choice => {
      above = ways.filter(((_, way)) => way.all(earlier => earlier.2 + length <= choice.2))
      (stays, way) = try above.sorted().first()
      (stays + if choice.0 { 1 } else { 0 }, way + [choice])
    })
  }

  ways.sorted()[0].1
}

// Returns how many series had their moves undone.
pub fn Model.relocate(edit self) -> Int {
  var undone = 0
  for rank, series in copy @asked {
    before = copy @samples[rank]
    var way = best_way(@choices(rank), series.length_mm)
    for index, sample in before {
      if sample is some(cut) and cut.state != :cancelled {
        @samples[rank][index] = Placed { ..cut, top_mm: way.remove(0).2 }
      }
    }

    var sound = 0
    for index, sample in @samples[rank] {
      if sample is not some(cut) or cut.state == :cancelled { continue }
      if cut.state == :sawn or @is_clear(rank, index, cut.top_mm) { sound += 1 }
    }

    if sound < series.minimum and @samples[rank] != before {
      @samples[rank] = before
      undone += 1
    }
  }

  undone
}

// Takes the rank and index of each cancelled cut to restore. Returns "restored", or else the error.
pub fn Model.restore(edit self, named: [(Int, Int)]) -> Text {
  var later = copy self, tops = List<Int>()
  for (rank, index) in named {
    cut = @samples[rank][index] else panic("it's cancelled")
    later.samples[rank][index] = Placed { ..cut, state: :pending }
    tops.push(cut.top_mm)
  }

  for (rank, _) in named {
    live = later.samples[rank].count(sample => sample is some(cut) and cut.state != :cancelled)
    if live < @asked[rank].minimum { return "below_minimum" }
  }

  for at, (rank, index) in named {
    if not later.is_in_order(rank, index, tops[at]) { return "out_of_order" }
  }

  for at, (rank, index) in named {
    if not later.is_clear(rank, index, tops[at]) { return "cut_in_conflict" }
  }

  @samples = later.samples
  "restored"
}

pub fn draw_cuts(edit rng: random.Rng, most: Int) -> List<Cut> {
  List.filled_by(rng.below(most + 1), _ => {
    top_mm = 100 + rng.below(60)
    Cut { top_mm, bottom_mm: top_mm + 1 + rng.below(8), width_mm: 1 + rng.below(8) }
  })
}

// Its ends vary, so some cuts lie off it.
pub fn draw_core(edit rng: random.Rng, most_gaps: Int = 3) -> Core {
  Core {
    top_mm: 90 + rng.below(15),
    bottom_mm: 140 + rng.below(40),
    width_mm: 20,
    reserve_mm: 6 + rng.below(6),
    missing: draw_cuts(edit rng, most_gaps)
      .map(cut => Gap { top_mm: cut.top_mm, bottom_mm: cut.bottom_mm }),
    earlier_samples: draw_cuts(edit rng, 3),
  }
}

// A series as it was requested, less one sample that may have been refused.
pub fn draw_progress(edit rng: random.Rng, most: Int = 5, longest: Int = 6) -> Progress {
  (count, length_mm) = (1 + rng.below(most), 1 + rng.below(longest))
  refused = if count > 1 { rng.below(2 * count) } else { count }
  series = Series {
    depth_mm: 100 + rng.below(20),
    spacing_mm: length_mm + rng.below(longest),
    count,
    minimum: 1 + rng.below(if refused < count { count - 1 } else { count }),
    length_mm,
    width_mm: 1 + rng.below(8),
    tolerance_mm: rng.below(14),
  }

  outcomes = List.filled_by<Outcome>(count, index => {
    if index == refused { :refused(:no_room) } else { :granted(series.requested_top(index)) }
  })

  Progress(Award.of(series, outcomes) else panic("it's on the terms"))
}

// Saws some cuts, and then cancels others unless that would leave the series short.
pub fn saw_and_cancel(progress: Progress, sawn: [Int], cancelled: [Int]) -> Progress {
  later = progress.with_sawn(sawn)
  if later.would_be_short(cancelled, :pending, :cancelled) { return later }
  later.with_cancelled(cancelled)
}
