// What has become of a proposal's cuts since its round closed. An award is only ever what closing
// gave, which never changes. A progress is an award along with where its cuts stand now.
import server/store
import ./reserve { width_taken }
import ./rock { Cut, Depth }
import ./series { Award, Series }

pub type CutState = pending | sawn | cancelled

// Where a granted sample lies now. A cancelled one keeps the last depth that it had.
pub data Placed { top_mm: Depth, state: CutState }

pub fn is_pending(placed: Placed?) -> Bool { placed is some(cut) and cut.state is :pending }

// Whether a sample takes rock, as a pending or a sawn cut does.
pub fn takes_rock(placed: Placed?) -> Bool { placed is some(cut) and cut.state is not :cancelled }

// `award` is as closing gave it, and `placed` has none for each sample that it refused. Nothing
// that happens after closing can break a researcher's terms.
pub type Progress { pub readonly award: Award, pub readonly placed: List<Placed?> }
  claim @placed.size == @award.outcomes.size
  claim every index, placed in @placed {
    (placed is not none) == (@award.outcomes.get(index) is some(:granted(_)))
  }
  claim every index, placed in @placed {
    if placed is some(cut) {
      (cut.top_mm - (@award.series.depth_mm + index * @award.series.spacing_mm)).abs()
        <= @award.series.tolerance_mm
    }
  }
  claim @placed.count(placed => is_pending(placed)) == 0
    or @placed.count(placed => takes_rock(placed)) >= @award.series.minimum
  // The pending and sawn cuts keep their order, and none overlaps another. Every row is tested at
  // startup, so this first looks for the usual case: none has moved, and the award vouches for
  // them.
  // allow(slow-guard): a series has 500 samples at most.
  claim (every index, placed in @placed {
    if placed is some(cut) { @award.outcomes.get(index) == some(:granted(cut.top_mm)) }
  })
    or every later, placed in @placed {
      if placed is some(cut) and cut.state is not :cancelled {
        every earlier in 0..later {
          if @placed[earlier] is some(above) and above.state is not :cancelled {
            above.top_mm + @award.series.length_mm <= cut.top_mm
          }
        }
      }
    }

// Before cuts had states, a row was just the award.
pub Progress is store.Row {
  version = 2
  fn upgrade(take old: Award) -> Progress { Progress(old) }
}

pub fn Progress.new(take award: Award) -> Progress {
  claim result.award == old award and result.is_as_awarded()
  claim every depth: Int { result.width_at(depth) == (old award).width_at(depth) }

  placed = award.outcomes.map<Placed?>(outcome => {
    if outcome is :granted(top_mm) { Placed { top_mm, state: :pending } } else { none }
  })

  Progress { award, placed }
}

// Whether every cut is still pending, where closing put it.
pub fn Progress.is_as_awarded(self) -> Bool {
  for index, placed in @placed {
    cut = placed else continue
    if cut.state is not :pending or @award.outcomes[index] != :granted(cut.top_mm) { return false }
  }

  true
}

// The depth that closing gave a sample, while it lies elsewhere.
pub fn Progress.original_top(self, index: Int) -> Int? {
  require 0 <= index < @placed.size
  claim match (@award.outcomes[index], @placed[index]) {
    (:granted(top), some(cut)) if top != cut.top_mm => result == top
    else => result is none
  }

  :granted(top) = @award.outcomes[index] else return none
  if @placed[index]?.top_mm == top { none } else { top }
}

// The rock that one sample takes, if it's pending or sawn.
pub fn Progress.cut(self, index: Int) -> Cut? {
  require 0 <= index < @placed.size
  claim (result is not none) == takes_rock(@placed[index])
  claim if result is some(cut) {
    @placed[index]?.top_mm == cut.top_mm
      and cut.bottom_mm - cut.top_mm == @award.series.length_mm
      and cut.width_mm == @award.series.width_mm
  }

  Placed { top_mm, state } = try @placed[index]
  if state is :cancelled { return none }
  Cut { top_mm, bottom_mm: top_mm + @award.series.length_mm, width_mm: @award.series.width_mm }
}

// Whether this is just the rock of one of the sawn cuts.
pub spec fn Progress.has_sawn(self, cut: Cut) -> Bool {
  @placed.has(Placed { top_mm: cut.top_mm, state: :sawn })
    and cut.bottom_mm == cut.top_mm + @award.series.length_mm
    and cut.width_mm == @award.series.width_mm
}

pub fn Progress.sawn_among(self, cuts: Set<Cut>) -> Cut? {
  claim if result is some(cut) {
    cuts.has(cut) and @has_sawn(cut)
  } else {
    every cut in cuts { not @has_sawn(cut) }
  }

  for index, placed in @placed {
    if placed?.state == :sawn and @cut(index) is some(cut) and cuts.has(cut) { return cut }
  }

  none
}

// The width that one sample of a series takes at a depth.
pub spec fn width_of(placed: Placed?, series: Series, depth: Int) -> Int {
  cut = placed else return 0
  is_there = cut.top_mm <= depth < cut.top_mm + series.length_mm
  if is_there and cut.state is not :cancelled { series.width_mm } else { 0 }
}

pub spec fn Progress.width_at(self, depth: Int) -> Int {
  @placed.sum(placed => width_of(placed, @award.series, depth))
}

// A series' cuts never overlap, so where one of them lies, it's all that the series takes.
pub proof fn cuts_lie_alone(progress: Progress) {
  claim every depth: Int {
    0 <= progress.width_at(depth) <= progress.award.series.width_mm
  } by {
    first_cuts_lie_alone(progress, progress.placed.size, depth)
  }
}

proof fn first_cuts_lie_alone(progress: Progress, count: Int, depth: Int) {
  require 0 <= count <= progress.placed.size

  spec series = progress.award.series
  spec taken = progress.placed[..count].sum(placed => width_of(placed, series, depth))
  claim taken == 0
    or (taken == series.width_mm
      and any at in 0..count { width_of(progress.placed[at], series, depth) > 0 })

  if count > 0 { first_cuts_lie_alone(progress, count - 1, depth) }
}

// The rock of all the pending and sawn cuts.
pub fn Progress.cuts(self) -> List<Cut> {
  claim every depth: Int { width_taken(result, depth) == @width_at(depth) }

  var cuts = List<Cut>()
  for done in 0..@placed.size {
    invariant every depth: Int {
      width_taken(cuts, depth) == @placed[..done].sum(it => width_of(it, @award.series, depth))
    }

    if @cut(done) is some(cut) { cuts.push(cut) }
  }

  cuts
}

// The rock of the pending and sawn cuts that took none `earlier`.
pub fn Progress.cuts_regained(self, earlier: Progress) -> List<Cut> {
  require earlier.placed.size == @placed.size
  spec series = @award.series
  spec only_gains = earlier.award == @award
    and every index, placed in earlier.placed { not takes_rock(placed) or @placed[index] == placed }

  claim if only_gains {
    every depth: Int {
      width_taken(result, depth) == @width_at(depth) - earlier.width_at(depth)
    }
  }

  var cuts = List<Cut>()
  for done, placed in earlier.placed {
    invariant if only_gains {
      every depth: Int {
        width_taken(cuts, depth)
          == @placed[..done].sum(it => width_of(it, series, depth))
            - earlier.placed[..done].sum(it => width_of(it, series, depth))
      }
    }

    if not takes_rock(placed) and @cut(done) is some(cut) { cuts.push(cut) }
  }

  cuts
}

// The width that all of these pending and sawn cuts take together at one depth.
pub spec fn width_held(progresses: [Progress], depth: Int) -> Int {
  progresses.sum(progress => progress.width_at(depth))
}

pub fn cuts_held(progresses: [Progress]) -> List<Cut> {
  claim every depth: Int { width_taken(result, depth) == width_held(progresses, depth) }

  var cuts = List<Cut>()
  for progress in progresses { cuts += progress.cuts() }

  cuts
}

// Whether one sample may go from the first to the second. A pending cut either moves or is finished
// where it lies, and a cancelled one may be restored where it lay.
fn cut_may_follow(earlier: Placed?, later: Placed?) -> Bool {
  earlier == later or match (earlier, later) {
    (some(was), some(now)) => match was.state {
      :pending => now.state is :pending or now.top_mm == was.top_mm
      :cancelled => now.state is :pending and now.top_mm == was.top_mm
      :sawn => false
    }
    else => false
  }
}

pub spec fn Progress.is_after(self, earlier: Progress) -> Bool {
  @award == earlier.award
    and every index, placed in earlier.placed { cut_may_follow(placed, @placed[index]) }
}

// Whether this may be saved in place of `earlier`.
pub fn Progress.follows(self, earlier: Progress) -> Bool {
  claim result == @is_after(earlier)

  // The harm: a cut that's sawn or cancelled stays just where it is. It's sawn if and only if it
  // was, and a refused sample stays refused.
  claim if result {
    every index, placed in earlier.placed {
      if not is_pending(placed) {
        @placed[index]?.top_mm == placed?.top_mm
          and (@placed[index]?.state == :sawn) == (placed?.state == :sawn)
      }
    }
  }

  if @award != earlier.award { return false }
  for index, placed in earlier.placed {
    if not cut_may_follow(placed, @placed[index]) { return false }
  }

  true
}

// Whether those of the cuts at these indexes that have the state `from` have `to` `later`, and
// nothing else has changed.
pub spec fn Progress.is_changed_in(
  self,
  later: [Placed?],
  indexes: [Int],
  from: CutState,
  to: CutState,
) -> Bool {
  later.size == @placed.size and every index, placed in @placed {
    if placed is some(cut) and cut.state == from and indexes.has(index) {
      later[index] == Placed { ..cut, state: to }
    } else {
      later[index] == placed
    }
  }
}

fn Progress.changed(self, indexes: [Int], from: CutState, to: CutState) -> List<Placed?> {
  claim @is_changed_in(result, indexes, from, to)

  List.filled_by<Placed?>(@placed.size, index => {
    cut = try @placed[index]
    if cut.state == from and indexes.has(index) { Placed { ..cut, state: to } } else { cut }
  })
}

// Whether that change would leave a pending cut, but fewer pending and sawn cuts than the minimum.
pub fn Progress.would_be_short(self, indexes: [Int], from: CutState, to: CutState) -> Bool {
  // All of a series' pending cuts can always be cancelled together.
  claim if from is :pending and to is :cancelled and result {
    any index, placed in @placed { is_pending(placed) and not indexes.has(index) }
  }

  placed = @changed(indexes, from, to)
  placed.count(it => takes_rock(it)) < @award.series.minimum
    and placed.count(it => is_pending(it)) > 0
}

pub fn Progress.with_sawn(self, indexes: [Int]) -> Progress {
  claim result.is_after(self) and @is_changed_in(result.placed, indexes, :pending, :sawn)
  claim every depth: Int { result.width_at(depth) == @width_at(depth) }

  Progress { award: @award, placed: @changed(indexes, :pending, :sawn) }
}

pub fn Progress.with_cancelled(self, indexes: [Int]) -> Progress {
  proved require not @would_be_short(indexes, :pending, :cancelled)
  claim result.is_after(self) and @is_changed_in(result.placed, indexes, :pending, :cancelled)
  claim every depth: Int { result.width_at(depth) <= @width_at(depth) }

  Progress { award: @award, placed: @changed(indexes, :pending, :cancelled) }
}

// Returns none if the series' cuts would then overlap or be out of order. That can happen once one
// has been relocated while another was cancelled.
pub fn Progress.with_restored(self, indexes: [Int]) -> Progress? {
  proved require not @would_be_short(indexes, :cancelled, :pending)
  claim if result is some(later) {
    later.is_after(self) and @is_changed_in(later.placed, indexes, :cancelled, :pending)
  }

  placed = @changed(indexes, :cancelled, :pending)
  if not are_in_order(@award.series, placed) { return none }
  Progress { award: @award, placed }
}

// Whether the pending and sawn cuts keep their order, and none overlaps another.
fn are_in_order(series: Series, placed: [Placed?]) -> Bool {
  var bottom = 0
  for done, sample in placed {
    invariant every at in 0..done {
      if placed[at] is some(above) and above.state is not :cancelled {
        above.top_mm + series.length_mm <= bottom
      }
    }

    if sample is not some(cut) or cut.state is :cancelled { continue }
    if cut.top_mm < bottom { return false }
    bottom = cut.top_mm + series.length_mm
  }

  true
}

// Where a cut lies once it has moved to this spot, or stayed if there's none.
pub spec fn Progress.top_after(self, index: Int, spot: Depth?) -> Int {
  if spot is some(top) { return top }
  if @placed.get(index) is some(some(cut)) { cut.top_mm } else { 0 }
}

// Whether the pending and sawn cuts that `tops` covers would keep their order, and not overlap.
pub spec fn Progress.stays_in_order(self, tops: [Depth?]) -> Bool {
  tops.size <= @placed.size and every later, spot in tops {
    every earlier in 0..later {
      if takes_rock(@placed[earlier]) and takes_rock(@placed[later]) {
        @top_after(earlier, tops[earlier]) + @award.series.length_mm <= @top_after(later, spot)
      }
    }
  }
}

// `tops` has a new top for each sample that moves.
pub fn Progress.with_moved(self, tops: [Depth?]) -> Progress {
  spec series = @award.series
  proved require tops.size == @placed.size and every index, spot in tops {
    if spot is some(top) {
      is_pending(@placed[index])
        and (top - series.requested_top(index)).abs() <= series.tolerance_mm
    }
  }

  proved require @stays_in_order(tops)
  claim result.award == @award and every index, spot in tops {
    result.placed[index]
      == if spot is some(top_mm) {
        some(Placed { top_mm, state: :pending })
      } else {
        @placed[index]
      }
  }

  placed = List.filled_by<Placed?>(@placed.size, index => {
    if tops[index] is some(top_mm) { Placed { top_mm, state: :pending } } else { @placed[index] }
  })

  Progress { award: @award, placed }
}
