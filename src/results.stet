// What a closed round tells each researcher, and the curator.
import error
import json { Json }
import server/http { Request, SignedIn }
import server/verbs { Verbs }
import ./access { Curator }
import ./reserve
import ./rock { Cut }
import ./series { Award, Refusal }
import ./state { database }

pub fn add_routes(edit router: http.Router<Text>) {
  router.read("GET /rounds/:round/proposals/:id/result", show_result)
  router.read("GET /rounds/:id/cutting-list", show_cutting_list)
}

type Status = as_requested | moved | refused

// Samples are numbered from 1. A shift is positive if it's downward.
data SampleView {
  sample: Int,
  requested_top_mm: Int,
  status: Status,
  top_mm: Int? = none,
  shift_mm: Int? = none,
  reason: Refusal? = none,
}

fn sample_view(award: Award, index: Int) -> SampleView {
  (sample, requested_top_mm) = (index + 1, award.series.requested_top(index))
  match award.outcomes[index] {
    :refused(reason) => SampleView { sample, requested_top_mm, status: :refused, reason }
    :granted(top_mm) => {
      shift_mm = top_mm - requested_top_mm
      status: Status = if shift_mm == 0 { :as_requested } else { :moved }
      SampleView { sample, requested_top_mm, status, top_mm, shift_mm }
    }
  }
}

data ResultView is Json { title: Text, granted: Int, samples: List<SampleView> }

fn show_result(caller: SignedIn<Text>, request: Request, round: Str, id: Str) -> ResultView {
  database.read(request, state => {
    proposal = error.found(access.read_proposal(state, caller, round, id))
    _ = state.round_at(round, :closed)
    award = error.found(access.read_award(state, caller, round, id))
    samples = List.filled_by(award.outcomes.size, index => sample_view(award, index))
    ResultView { title: proposal.title, granted: award.cuts().size, samples }
  })
}

// Why a granted cut shouldn't be made, now that the core has been surveyed again.
type Conflict = missing_rock | archive_reserve

data Line {
  top_mm: Int,
  bottom_mm: Int,
  width_mm: Int,
  researcher: Text,
  proposal: Text,
  sample: Int,
  conflict: Conflict?,
}

data CuttingList is Json { core: Text, cuts: List<Line> }

// The core as it's surveyed today, by millimeter from `top`, with every granted cut taken out.
data Today { top: Int, missing: List<Bool>, spare: List<Int> }

fn Today.conflict(self, cut: Cut) -> Conflict? {
  (start, end) = (cut.top_mm - @top, cut.bottom_mm - @top)
  if start < 0 or end > @missing.size or @missing[start..end].has(true) { return :missing_rock }
  if @spare[start..end].any(width => width < 0) { :archive_reserve } else { none }
}

// The cuts are in order of depth, and side by side in the order that they were proposed.
fn show_cutting_list(curator: Curator, request: Request, id: Str) -> CuttingList {
  database.read(request, state => {
    round = state.round_at(id, :closed)
    core = state.core_of(round)
    spare = reserve.spare_widths(core, state.granted_on(round.core))
    today = Today { top: core.top_mm, missing: reserve.missing_rock(core), spare }

    var cuts = List<Line>()
    for (entry, award) in access.awards(state, curator, id) {
      for index in 0..award.outcomes.size {
        cut = award.cut(index) else continue
        cuts.push(Line {
          top_mm: cut.top_mm,
          bottom_mm: cut.bottom_mm,
          width_mm: cut.width_mm,
          researcher: entry.researcher,
          proposal: entry.id,
          sample: index + 1,
          conflict: today.conflict(cut),
        })
      }
    }

    cuts.sort_by_int(line => line.top_mm)
    CuttingList { core: round.core, cuts }
  })
}
