// What a closed round tells each researcher, and the curator.
import error
import json { Json }
import server/http { Request, SignedIn }
import server/private_rows
import server/verbs { Verbs }
import ./access { Curator, Entry }
import ./marks { Conflict, mark_in, marks_of, sound_cuts, Today }
import ./progress { CutState, is_pending, Placed, Progress, takes_rock }
import ./reserve { is_missing, width_taken }
import ./series { Refusal, Series }
import ./state { database, State }

pub fn add_routes(edit router: http.Router<Text>) {
  router.read("GET /rounds/:round/proposals/:id/result", show_result)
  router.read("GET /rounds/:id/cutting-list", show_cutting_list)
}

pub type Status = as_requested | moved | refused

// Samples are numbered from 1. A shift is positive if it's downward.
pub data SampleView {
  sample: Int,
  requested_top_mm: Int,
  status: Status,
  top_mm: Int? = none,
  shift_mm: Int? = none,
  original_top_mm: Int? = none,
  state: CutState? = none,
  reason: Refusal? = none,
  conflict: Conflict? = none,
}

fn sample_view(progress: Progress, index: Int, conflict: Conflict?) -> SampleView {
  require 0 <= index < progress.placed.size
  spec wanted = progress.award.series.depth_mm + index * progress.award.series.spacing_mm
  claim result.sample == index + 1 and result.requested_top_mm == wanted
  claim result.conflict == conflict and result.original_top_mm == progress.original_top(index)
  claim if progress.award.outcomes[index] is :refused(reason) {
    result.status is :refused
      and result.reason == reason
      and result.top_mm is none
      and result.state is none
  }

  claim if progress.placed[index] is some(cut) {
    result.top_mm == cut.top_mm
      and result.state == cut.state
      and result.shift_mm is some(shift)
      and wanted + shift == cut.top_mm
      and result.status == if cut.top_mm == wanted { :as_requested } else { :moved }
  }

  (sample, requested_top_mm) = (index + 1, progress.award.series.requested_top(index))
  if progress.award.outcomes[index] is :refused(reason) {
    return SampleView { sample, requested_top_mm, status: :refused, reason, conflict }
  }

  Placed { top_mm, state } = progress.placed[index] else panic("a granted sample has a place")
  shift_mm = top_mm - requested_top_mm
  SampleView {
    sample,
    requested_top_mm,
    status: if shift_mm == 0 { :as_requested } else { :moved },
    top_mm,
    shift_mm,
    original_top_mm: progress.original_top(index),
    state,
    conflict,
  }
}

pub data ResultView is Json { title: Text, granted: Int, samples: List<SampleView> }

// privacy.stet proves what this reply can't depend on, so put any new logic in it.
pub fn result_of(state: State, caller: SignedIn<Text>, round: Str, id: Str) -> ResultView {
  claim if succeeds {
    state.progresses.row((round, id)) is some(stored)
      and (stored.owner == caller.id or caller.role >= access.curator_role)
      and stored.read(private_rows.read_as(stored.owner)) is some(progress)
      and result.granted == progress.placed.count(placed => takes_rock(placed))
      and result.samples.size == progress.placed.size
      and state.rounds.row(round) is some(row)
      and every index, sample in result.samples {
        mark = mark_in(state.core_of(row), state.granted_on(row.core), progress, index)
        sample == sample_view(progress, index, mark)
      }
  }

  proposal = error.found(access.read_proposal(state, caller, round, id))
  closed = state.round_at(round, :closed)
  progress = error.found(access.read_progress(state, caller, round, id))
  marks = marks_of(state.core_of(closed), state.granted_on(closed.core), progress)
  samples = List.filled_by(marks.size, index => sample_view(progress, index, marks[index]))
  granted = progress.placed.count(placed => takes_rock(placed))
  ResultView { title: proposal.title, granted, samples }
}

fn show_result(caller: SignedIn<Text>, request: Request, round: Str, id: Str) -> ResultView {
  database.read(request, state => result_of(state, caller, round, id))
}

data Line {
  top_mm: Int,
  bottom_mm: Int,
  width_mm: Int,
  researcher: Text,
  proposal: Text,
  sample: Int,
  original_top_mm: Int?,
  state: CutState,
  conflict: Conflict?,
}

data CuttingList is Json { core: Text, cuts: List<Line> }

// Whether the line names one of the proposal's pending or sawn cuts, and has just that cut's rock.
spec fn Line.is_sample_of(self, progress: Progress) -> Bool {
  progress.placed.get(@sample - 1) is some(some(cut))
    and cut.state is not :cancelled
    and @state == cut.state
    and @top_mm == cut.top_mm
    and @bottom_mm == cut.top_mm + progress.award.series.length_mm
    and @width_mm == progress.award.series.width_mm
    and progress.award.outcomes.get(@sample - 1) is some(:granted(original))
    and if original == @top_mm { @original_top_mm is none } else { @original_top_mm == original }
}

// Whether the line tells the curator to saw it.
spec fn Line.is_due(self) -> Bool { @state is :pending and @conflict is none }

// Whether the researcher has it, or will once the curator has sawn what's due.
spec fn Line.is_delivered(self) -> Bool { @state is :sawn or @is_due() }

// A line for each of a proposal's pending and sawn cuts.
fn lines_for(entry: Entry, progress: Progress, today: Today) -> List<Line> {
  spec series = progress.award.series
  claim every line in result {
    line.proposal == entry.id
      and line.researcher == entry.researcher
      and line.is_sample_of(progress)
      and line.conflict == mark_in(today.core, today.granted, progress, line.sample - 1)
  }

  claim every index, placed in progress.placed {
    if takes_rock(placed) {
      any line in result { line.sample == index + 1 }
    }
  }

  claim result.all_distinct(line => line.sample)
  claim result.count(line => line.is_due()) == 0
    or result.count(line => line.is_delivered()) >= series.minimum

  spec is_short = sound_cuts(today.core, today.granted, series, progress.placed) < series.minimum
  var lines = List<Line>()
  for index, conflict in today.marks(progress) {
    invariant every line in lines { line.sample <= index }
    invariant if is_short {
      lines.count(line => line.is_due()) == 0
    } else {
      lines.count(line => line.is_delivered())
        == sound_cuts(today.core, today.granted, series, progress.placed[..index])
    }

    placed = progress.placed[index] else continue
    cut = progress.cut(index) else continue
    lines.push(Line {
      top_mm: cut.top_mm,
      bottom_mm: cut.bottom_mm,
      width_mm: cut.width_mm,
      researcher: entry.researcher,
      proposal: entry.id,
      sample: index + 1,
      original_top_mm: progress.original_top(index),
      state: placed.state,
      conflict,
    })
  }

  lines
}

// Whether the line is a sample that the round granted, under the name of the researcher who asked.
spec fn Line.is_granted(self, state: State, round: Str) -> Bool {
  access.saved_progress(state, round, @proposal) is some(progress)
    and @is_sample_of(progress)
    and access.saved_proposal(state, round, @proposal)?.researcher == @researcher
}

spec fn Line.has_its_mark(self, state: State, round: Str, today: Today) -> Bool {
  access.saved_progress(state, round, @proposal) is some(progress)
    and @conflict == mark_in(today.core, today.granted, progress, @sample - 1)
}

// Whether each of a proposal's pending and sawn cuts has a line.
spec fn has_lines_for(lines: [Line], state: State, round: Str, id: Str) -> Bool {
  access.saved_progress(state, round, id) is not some(progress)
    or every index, placed in progress.placed {
      if takes_rock(placed) {
        any line in lines { line.proposal == id and line.sample == index + 1 }
      }
    }
}

// Whether a proposal has lines that are due only if sawing them would get it to its minimum.
spec fn wastes_no_rock(lines: [Line], state: State, round: Str, id: Str) -> Bool {
  lines.count(line => line.proposal == id and line.is_due()) == 0
    or (access.saved_progress(state, round, id) is some(progress)
      and lines.count(line => line.proposal == id and line.is_delivered())
        >= progress.award.series.minimum)
}

// The cuts are in order of depth, and side by side in the order that they were proposed.
fn lines_of(state: State, curator: Curator, round: Str, today: Today) -> List<Line> {
  proved require state.rounds.row(round) is some(row)
    and row.stage is :closed
    and state.cores.row(row.core)?.survey == today.core
    and every depth: Int {
      width_taken(today.granted, depth) == state.granted_width_on_core(row.core, depth)
    }

  claim every line in result { line.is_granted(state, round) }
  claim every id: Text { has_lines_for(result, state, round, id) }
  claim every id: Text { wastes_no_rock(result, state, round, id) }
  claim result.all_distinct(line => (line.proposal, line.sample))
  claim every at in 1..result.size { result[at - 1].top_mm <= result[at].top_mm }
  claim every line in result { line.has_its_mark(state, round, today) }

  entries = access.entries(state, curator, round)
  progresses = access.progresses(state, curator, round, entries)
  var lines = List<Line>()
  for done, entry in entries {
    invariant every line in lines { line.is_granted(state, round) }
    invariant every line in lines { line.has_its_mark(state, round, today) }
    invariant every id: Text { wastes_no_rock(lines, state, round, id) }
    invariant every line in lines {
      every at in done..entries.size { line.proposal != entries[at].id }
    }

    invariant every at in 0..done { has_lines_for(lines, state, round, entries[at].id) }
    invariant lines.all_distinct(line => (line.proposal, line.sample))

    added = lines_for(entry, progresses[done], today)
    prove every id: Text {
      added.count(line => line.proposal == id and line.is_due())
        == if id == entry.id { added.count(line => line.is_due()) } else { 0 }
    }

    prove added.count(line => line.proposal == entry.id and line.is_delivered())
      == added.count(line => line.is_delivered())
    prove lines.count(line => line.proposal == entry.id and line.is_due()) == 0
    lines += added
  }

  spec unsorted = lines
  prove every id: Text { has_lines_for(lines, state, round, id) }
  lines.sort_by_int(line => line.top_mm)
  proof permutation_has_same_items(lines, unsorted)
  lines
}

fn show_cutting_list(curator: Curator, request: Request, id: Str) -> CuttingList {
  database.read(request, state => {
    round = state.round_at(id, :closed)
    today = Today(state.core_of(round), state.granted_on(round.core))
    CuttingList { core: round.core, cuts: lines_of(state, curator, id, today) }
  })
}
