// A slow version of the planner, which tries every selection of samples in every position. It's
// written from README.md's rules, and shares no code with the real one.
import /src/rock { Core, Cut }
import /src/series { Outcome, Refusal, Series }

// A sample, by its series' rank and its own index.
data Sample { rank: Int, index: Int }

pub data Model { core: Core, granted: List<Cut>, ranked: List<Series> }

fn Model.wanted(self, sample: Sample) -> Int {
  @ranked[sample.rank].depth_mm + sample.index * @ranked[sample.rank].spacing_mm
}

// Whether a sample may go at `top`, when the samples before it are at `tops`.
fn Model.allows(self, samples: [Sample], tops: [Int], top: Int) -> Bool {
  sample = samples[tops.size]
  series = @ranked[sample.rank]
  for at, other in tops {
    if samples[at].rank == sample.rank and top < other + series.length_mm { return false }
  }

  for depth in top..top + series.length_mm {
    if depth < @core.top_mm or depth >= @core.bottom_mm { return false }
    if @core.missing.any(gap => gap.top_mm <= depth < gap.bottom_mm) { return false }
    var left = @core.width_mm - series.width_mm
    for cut in @granted {
      if cut.top_mm <= depth < cut.bottom_mm { left -= cut.width_mm }
    }

    for cut in @core.earlier_samples {
      if cut.top_mm <= depth < cut.bottom_mm { left -= cut.width_mm }
    }

    for at, other in tops {
      rival = @ranked[samples[at].rank]
      if other <= depth < other + rival.length_mm { left -= rival.width_mm }
    }

    if left < @core.reserve_mm { return false }
  }

  true
}

// Finds tops for the rest of the samples. Each tries shifts of 0, -1, 1, -2 and so on, so the first
// answer favors the better grade.
fn Model.arrange(self, samples: [Sample], edit tops: List<Int>) -> Bool {
  sample = samples.get(tops.size) else return true
  for turn in 0..=2 * @ranked[sample.rank].tolerance_mm {
    top = @wanted(sample) + if turn % 2 == 0 { turn / 2 } else { -(turn + 1) / 2 }
    if not @allows(samples, tops, top) { continue }
    tops.push(top)
    if @arrange(samples, edit tops) { return true }
    _ = tops.pop()
  }

  false
}

// Whether the sample can be cut along with these others, which are of better-ranked series.
fn Model.can_add(self, others: [Sample], sample: Sample) -> Bool {
  var tops = List<Int>()
  @arrange(others + [sample], edit tops)
}

// Why a sample isn't among those that were `chosen`.
fn Model.reason(self, chosen: [Sample], sample: Sample) -> Refusal {
  series = @ranked[sample.rank]
  var uncut = Model { ..self, granted: [] }
  uncut.core = Core { ..@core, width_mm: 1_000, reserve_mm: 0, earlier_samples: [] }
  if not uncut.can_add([], sample) { return :missing_rock }
  if not @can_add([], sample) { return :archive_reserve }
  if chosen.any(other => other.rank == sample.rank) { return :no_room }

  // A series that would fall short even with no rivals isn't told about them.
  own = List.filled_by(series.count, index => Sample { ..sample, index })
  if own.count(each => @can_add([], each)) < series.minimum { return :below_minimum }
  better = chosen.filter(other => other.rank < sample.rank)
  if @can_add(better, sample) { :below_minimum } else { :no_room }
}

// Whether sliding the samples that a plan has granted can't prove one of its refusals wrong.
pub fn Model.upholds(self, plan: [List<Outcome>], rank: Int, index: Int) -> Bool {
  var better = List<Sample>(), tops = List<Int>()
  for row, outcomes in plan[..rank] {
    for at, outcome in outcomes {
      if outcome is :granted(_) { better.push(Sample { rank: row, index: at }) }
    }
  }

  own = List.filled_by(plan[rank].size, at => Sample { rank, index: at })
  match plan[rank][index] {
    :refused(:no_room) => {
      with_it = own.filter(each => each.index == index or plan[rank][each.index] is :granted(_))
      not @arrange(better + with_it, edit tops)
    }
    :refused(:below_minimum) => {
      for bits in 0..1 << own.size {
        chosen = own.filter(each => ((bits >> each.index) & 1) == 1)
        if chosen.size >= @ranked[rank].minimum and @arrange(better + chosen, edit tops) {
          return false
        }
      }

      true
    }
    else => true
  }
}

// Returns what becomes of each sample in each series.
pub fn Model.outcomes(self) -> List<List<Outcome>> {
  var samples = List<Sample>(), tops = List<Int>()
  for rank, series in @ranked {
    // The highest bit is the shallowest sample, so counting down prefers those.
    for bits in reverse 0..1 << series.count {
      chosen = List
        .filled_by(series.count, index => Sample { rank, index })
        .filter(sample => ((bits >> (series.count - 1 - sample.index)) & 1) == 1)
      var tried = List<Int>()
      if chosen.size >= series.minimum and @arrange(samples + chosen, edit tried) {
        samples += chosen
        tops = tried
        break
      }
    }
  }

  List.filled_by(@ranked.size, rank => List.filled_by(@ranked[rank].count, index => {
    sample = Sample { rank, index }
    if samples.find(sample) is some(at) {
      Outcome.granted(tops[at])
    } else {
      Outcome.refused(@reason(samples, sample))
    }
  }))
}
