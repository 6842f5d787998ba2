// What a closed round tells each researcher, and the curator.
import error
import json { Json }
import server/http { Request, SignedIn }
import server/private_rows
import server/verbs { Verbs }
import ./access { Curator, Entry }
import ./reserve { is_missing, width_taken }
import ./rock { Core, Cut }
import ./series { Award, Outcome, Refusal, Series }
import ./state { database, State }

pub fn add_routes(edit router: http.Router<Text>) {
  router.read("GET /rounds/:round/proposals/:id/result", show_result)
  router.read("GET /rounds/:id/cutting-list", show_cutting_list)
}

pub type Status = as_requested | moved | refused

// Samples are numbered from 1. A shift is positive if it's downward.
pub data SampleView {
  sample: Int,
  requested_top_mm: Int,
  status: Status,
  top_mm: Int? = none,
  shift_mm: Int? = none,
  reason: Refusal? = none,
  conflict: Conflict? = none,
}

fn sample_view(award: Award, index: Int, conflict: Conflict?) -> SampleView {
  require 0 <= index < award.outcomes.size
  spec wanted = award.series.depth_mm + index * award.series.spacing_mm
  claim result.sample == index + 1 and result.requested_top_mm == wanted
  claim result.conflict == conflict
  claim match award.outcomes[index] {
    :refused(reason) =>
      result.status is :refused and result.reason == reason and result.top_mm is none
    :granted(top) => result.top_mm == top
      and result.shift_mm is some(shift)
      and wanted + shift == top
      and result.status == if top == wanted { :as_requested } else { :moved }
  }

  (sample, requested_top_mm) = (index + 1, award.series.requested_top(index))
  match award.outcomes[index] {
    :refused(reason) => SampleView { sample, requested_top_mm, status: :refused, reason, conflict }
    :granted(top_mm) => {
      shift_mm = top_mm - requested_top_mm
      status: Status = if shift_mm == 0 { :as_requested } else { :moved }
      SampleView { sample, requested_top_mm, status, top_mm, shift_mm, conflict }
    }
  }
}

pub data ResultView is Json { title: Text, granted: Int, samples: List<SampleView> }

// privacy.stet proves what this reply can't depend on, so put any new logic in it.
pub fn result_of(state: State, caller: SignedIn<Text>, round: Str, id: Str) -> ResultView {
  claim if succeeds {
    state.awards.row((round, id)) is some(stored)
      and (stored.owner == caller.id or caller.role >= access.curator_role)
      and stored.read(private_rows.read_as(stored.owner)) is some(award)
      and result.granted == award.outcomes.count(outcome => outcome is :granted(_))
      and result.samples.size == award.outcomes.size
      and state.rounds.row(round) is some(row)
      and every index, sample in result.samples {
        mark = mark_in(state.core_of(row), state.granted_on(row.core), award, index)
        sample == sample_view(award, index, mark)
      }
  }

  proposal = error.found(access.read_proposal(state, caller, round, id))
  closed = state.round_at(round, :closed)
  award = error.found(access.read_award(state, caller, round, id))
  marks = marks_of(state.core_of(closed), state.granted_on(closed.core), award)
  samples = List.filled_by(marks.size, index => sample_view(award, index, marks[index]))
  ResultView { title: proposal.title, granted: award.cuts().size, samples }
}

fn show_result(caller: SignedIn<Text>, request: Request, round: Str, id: Str) -> ResultView {
  database.read(request, state => result_of(state, caller, round, id))
}

// Why a granted cut shouldn't be made, now that the core has been surveyed again.
pub type Conflict = missing_rock | archive_reserve | below_minimum

data Line {
  top_mm: Int,
  bottom_mm: Int,
  width_mm: Int,
  researcher: Text,
  proposal: Text,
  sample: Int,
  conflict: Conflict?,
}

data CuttingList is Json { core: Text, cuts: List<Line> }

// The core as it's surveyed today, by millimeter from its top, with every granted cut taken out.
type Today { core: Core, granted: List<Cut>, missing: List<Bool>, spare: List<Int> }
  claim @missing.size == @core.bottom_mm - @core.top_mm and @spare.size == @missing.size
  claim every at, gone in @missing { gone == is_missing(@core, @core.top_mm + at) }
  claim every at, width in @spare {
    width == reserve.width_left(@core, @granted, @core.top_mm + at) - @core.reserve_mm
  }

fn Today.new(core: Core, take granted: List<Cut>) -> Today {
  (missing, spare) = (reserve.missing_rock(core), reserve.spare_widths(core, granted))
  Today { core, granted, missing, spare }
}

spec fn conflict_in(core: Core, granted: [Cut], top: Int, bottom: Int) -> Conflict? {
  opaque
  if any depth in top..bottom { is_missing(core, depth) } { return :missing_rock }
  if any depth in top..bottom { reserve.width_left(core, granted, depth) < core.reserve_mm } {
    return :archive_reserve
  }

  none
}

fn Today.conflict(self, cut: Cut) -> Conflict? {
  claim result == conflict_in(@core, @granted, cut.top_mm, cut.bottom_mm)

  (start, end) = (cut.top_mm - @core.top_mm, cut.bottom_mm - @core.top_mm)
  if start < 0 or end > @missing.size or @missing[start..end].has(true) { return :missing_rock }
  if @spare[start..end].any(width => width < 0) { :archive_reserve } else { none }
}

// How many of these samples were granted, and have no conflict of their own.
spec fn sound_cuts(core: Core, granted: [Cut], series: Series, outcomes: [Outcome]) -> Int {
  outcomes.count(outcome => {
    outcome is :granted(top) and conflict_in(core, granted, top, top + series.length_mm) is none
  })
}

// The conflict that's shown for one of an award's samples, on the cutting list and in the result.
spec fn mark_in(core: Core, granted: [Cut], award: Award, index: Int) -> Conflict? {
  some(:granted(top)) = award.outcomes.get(index) else return none
  if conflict_in(core, granted, top, top + award.series.length_mm) is some(own) { return own }
  sound = sound_cuts(core, granted, award.series, award.outcomes)
  if sound < award.series.minimum { :below_minimum } else { none }
}

fn Today.marks(self, award: Award) -> List<Conflict?> {
  claim result.size == award.outcomes.size
  claim every index, mark in result { mark == mark_in(@core, @granted, award, index) }

  is_short = award.cuts().count(cut => @conflict(cut) is none) < award.series.minimum
  List.filled_by<Conflict?>(award.outcomes.size, index => {
    if @conflict(try award.cut(index)) is some(own) { return own }
    if is_short { :below_minimum } else { none }
  })
}

// For one award, it's much quicker to look at just the stretch of core that its series can reach.
fn marks_of(core: Core, take granted: List<Cut>, award: Award) -> List<Conflict?> {
  claim result.size == award.outcomes.size
  claim every index, mark in result { mark == mark_in(core, old granted, award, index) }

  Series { depth_mm, count, length_mm, tolerance_mm, .. } = award.series
  deepest = award.series.requested_top(count - 1) + tolerance_mm + length_mm
  top_mm = (depth_mm - tolerance_mm).clamp(core.top_mm, core.bottom_mm - 1)
  stretch = Core { ..core, top_mm, bottom_mm: deepest.clamp(top_mm + 1, core.bottom_mm) }
  prove every outcome in award.outcomes {
    if outcome is :granted(top) {
      depth_mm - tolerance_mm <= top and top + length_mm <= deepest
    }
  }

  prove every top in depth_mm - tolerance_mm..=deepest - length_mm {
    conflict_in(stretch, granted, top, top + length_mm)
      == conflict_in(core, granted, top, top + length_mm)
  }

  Today(stretch, granted).marks(award)
}

// Whether the line names one of the award's granted samples, and has just that sample's rock.
spec fn Line.is_sample_of(self, award: Award) -> Bool {
  award.outcomes.get(@sample - 1) is some(:granted(top))
    and @top_mm == top
    and @bottom_mm == top + award.series.length_mm
    and @width_mm == award.series.width_mm
}

// A line for each of an award's granted samples.
fn lines_for(entry: Entry, award: Award, today: Today) -> List<Line> {
  claim every line in result {
    line.proposal == entry.id
      and line.researcher == entry.researcher
      and line.is_sample_of(award)
      and line.conflict == mark_in(today.core, today.granted, award, line.sample - 1)
  }

  claim every index, outcome in award.outcomes {
    if outcome is :granted(_) {
      any line in result { line.sample == index + 1 }
    }
  }

  claim result.all_distinct(line => line.sample)
  claim result.count(line => line.conflict is none) == 0
    or result.count(line => line.conflict is none) >= award.series.minimum

  spec is_short =
    sound_cuts(today.core, today.granted, award.series, award.outcomes) < award.series.minimum
  var lines = List<Line>()
  for index, conflict in today.marks(award) {
    invariant every line in lines { line.sample <= index }
    invariant lines.count(line => line.conflict is none)
      == if is_short {
        0
      } else {
        sound_cuts(today.core, today.granted, award.series, award.outcomes[..index])
      }

    cut = award.cut(index) else continue
    lines.push(Line {
      top_mm: cut.top_mm,
      bottom_mm: cut.bottom_mm,
      width_mm: cut.width_mm,
      researcher: entry.researcher,
      proposal: entry.id,
      sample: index + 1,
      conflict,
    })
  }

  lines
}

// Whether the line is a sample that the round granted, under the name of the researcher who asked.
spec fn Line.is_granted(self, state: State, round: Str) -> Bool {
  access.saved_award(state, round, @proposal) is some(award)
    and @is_sample_of(award)
    and access.saved_proposal(state, round, @proposal)?.researcher == @researcher
}

spec fn Line.has_its_mark(self, state: State, round: Str, today: Today) -> Bool {
  access.saved_award(state, round, @proposal) is some(award)
    and @conflict == mark_in(today.core, today.granted, award, @sample - 1)
}

// Whether every sample that the round granted to a proposal has a line.
spec fn has_lines_for(lines: [Line], state: State, round: Str, id: Str) -> Bool {
  access.saved_award(state, round, id) is not some(award)
    or every index, outcome in award.outcomes {
      if outcome is :granted(_) {
        any line in lines { line.proposal == id and line.sample == index + 1 }
      }
    }
}

// Whether sawing a proposal's unmarked lines would give its series either nothing or its minimum.
spec fn wastes_no_rock(lines: [Line], state: State, round: Str, id: Str) -> Bool {
  sawn = lines.count(line => line.proposal == id and line.conflict is none)
  sawn == 0
    or (access.saved_award(state, round, id) is some(award) and sawn >= award.series.minimum)
}

// The cuts are in order of depth, and side by side in the order that they were proposed.
fn lines_of(state: State, curator: Curator, round: Str, today: Today) -> List<Line> {
  proved require state.rounds.row(round) is some(row)
    and row.stage is :closed
    and state.cores.row(row.core)?.survey == today.core
    and every depth: Int {
      width_taken(today.granted, depth) == state.width_granted(row.core, depth)
    }

  claim every line in result { line.is_granted(state, round) }
  claim every id: Text { has_lines_for(result, state, round, id) }
  claim every id: Text { wastes_no_rock(result, state, round, id) }
  claim result.all_distinct(line => (line.proposal, line.sample))
  claim every at in 1..result.size { result[at - 1].top_mm <= result[at].top_mm }
  claim every line in result { line.has_its_mark(state, round, today) }

  awards = access.awards(state, curator, round)
  var lines = List<Line>()
  for done, (entry, award) in awards {
    invariant every line in lines { line.is_granted(state, round) }
    invariant every line in lines { line.has_its_mark(state, round, today) }
    invariant every id: Text { wastes_no_rock(lines, state, round, id) }
    invariant every line in lines {
      every at in done..awards.size { line.proposal != awards[at].0.id }
    }

    invariant every at in 0..done { has_lines_for(lines, state, round, awards[at].0.id) }
    invariant lines.all_distinct(line => (line.proposal, line.sample))

    added = lines_for(entry, award, today)
    prove every id: Text {
      added.count(line => line.proposal == id and line.conflict is none)
        == if id == entry.id { added.count(line => line.conflict is none) } else { 0 }
    }

    prove lines.count(line => line.proposal == entry.id and line.conflict is none) == 0
    lines += added
  }

  spec unsorted = lines
  prove every id: Text { has_lines_for(lines, state, round, id) }
  lines.sort_by_int(line => line.top_mm)
  proof permutation_has_same_items(lines, unsorted)
  lines
}

fn show_cutting_list(curator: Curator, request: Request, id: Str) -> CuttingList {
  database.read(request, state => {
    round = state.round_at(id, :closed)
    today = Today(state.core_of(round), state.granted_on(round.core))
    CuttingList { core: round.core, cuts: lines_of(state, curator, id, today) }
  })
}
