// What a closed round tells each researcher, and the curator.
import error
import json { Json }
import server/http { Request, SignedIn }
import server/verbs { Verbs }
import ./access
import ./series { Award, Refusal }
import ./state { database }

pub fn add_routes(edit router: http.Router<Text>) {
  router.read("GET /rounds/:round/proposals/:id/result", show_result)
}

type Status = as_requested | moved | refused

// Samples are numbered from 1. A shift is positive if it's downward.
data SampleView {
  sample: Int,
  requested_top_mm: Int,
  status: Status,
  top_mm: Int? = none,
  shift_mm: Int? = none,
  reason: Refusal? = none,
}

fn sample_view(award: Award, index: Int) -> SampleView {
  (sample, requested_top_mm) = (index + 1, award.series.requested_top(index))
  match award.outcomes[index] {
    :refused(reason) => SampleView { sample, requested_top_mm, status: :refused, reason }
    :granted(top_mm) => {
      shift_mm = top_mm - requested_top_mm
      status: Status = if shift_mm == 0 { :as_requested } else { :moved }
      SampleView { sample, requested_top_mm, status, top_mm, shift_mm }
    }
  }
}

data ResultView is Json { granted: Int, samples: List<SampleView> }

fn show_result(caller: SignedIn<Text>, request: Request, round: Str, id: Str) -> ResultView {
  database.read(request, state => {
    _ = error.found(access.read_proposal(state, caller, round, id))
    _ = state.round_at(round, :closed)
    award = error.found(access.read_award(state, caller, round, id))
    samples = List.filled_by(award.outcomes.size, index => sample_view(award, index))
    ResultView { granted: award.cuts().size, samples }
  })
}
