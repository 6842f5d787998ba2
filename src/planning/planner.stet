// Decides which samples are granted, and where they're cut. Nothing here is trusted: `Award.of`,
// `reserve.may_cut`, `are_fair` and `are_settled` check the plan before it's returned.
part precedence

import /src/free_width { FreeWidth }
import /src/reserve
import /src/rock { Core, Cut }
import /src/series { Award, cuts_of, is_harmless, Outcome, Refusal, Series }
import ./board { Board, Effort, Fit }
import ./fairness { are_fair, are_settled, can_be_served, is_fair, is_settled }
import ./free_rock { fits_in, free_spots }
import ./untouched { Untouched }

// The steps that a series may use in each stage of the search. It's the same for all, so that
// nobody's request can use up another's share.
const steps_per_series = 50_000_000

// Returns an award for each series in `ranked`, which has the best grade first. `granted` is what
// earlier rounds have taken from the core.
pub fn plan(
  core: Core,
  granted: [Cut],
  ranked: [Series],
  steps: Int = steps_per_series,
) -> List<Award> {
  claim result.size == ranked.size
  claim every row, award in result { award.series == ranked[row] }
  claim reserve.may_cut(core, granted, cuts_of(result))
  claim is_harmless(core, granted, result)
  claim every rank, award in result { is_fair(core, granted, result[..rank], award) }
  claim every award in result { is_settled(core, granted, result, award) }

  // A series' refusals are decided from it and the better ones alone.
  claim every rank, award in result {
    served(Untouched(core, granted), ranked[..rank + 1], steps) is some((_, verdicts))
      and refusals_in(award.outcomes) == verdicts
  }

  // The best-ranked series gets rock whenever the core can give it its minimum.
  claim if ranked.size > 0 and can_be_served(core, granted, [], ranked[0]) {
    result[0].outcomes.count(outcome => outcome is :granted(_)) > 0
  }

  untouched = Untouched(core, granted)
  var awards = List<Award>()
  for row, outcomes in propose(untouched, ranked, steps) {
    awards.push(Award.of(ranked[row], outcomes) else panic("the plan breaks a series' terms"))
  }

  if awards.size != ranked.size { panic("the plan leaves out a series") }
  if not reserve.may_cut(core, granted, cuts_of(awards)) { panic("the plan harms the core") }
  if not are_fair(untouched, awards) { panic("the plan refuses a sample for a false reason") }
  if not are_settled(untouched, awards) { panic("the plan shifts a sample needlessly") }
  prove if ranked.size > 0 and can_be_served(core, granted, [], ranked[0]) {
    awards[0].outcomes.count(outcome => outcome is :granted(_)) > 0
  } by {
    first_is_served(untouched, awards[0], steps)
  }

  awards
}

// For each sample of a series, why it's refused, or none if it's granted.
type Verdicts = List<Refusal?>

fn propose(untouched: Untouched, ranked: [Series], steps: Int) -> List<List<Outcome>> {
  claim result.size == ranked.size
  claim every row, outcomes in result {
    served(untouched, ranked[..row + 1], steps) is some((_, verdicts))
      and refusals_in(outcomes) == verdicts
  }

  var board = Board(untouched.spare), decided = List<Verdicts>()
  for done, series in ranked {
    invariant decided.size == done
    invariant served(untouched, ranked[..done], steps) is some((so_far, _))
      and identical(so_far, board)
    invariant every row in 0..done {
      served(untouched, ranked[..row + 1], steps) is some((_, verdicts))
        and decided[row] == verdicts
    }

    // This tells the proof that the next line does what `after_deciding` does.
    spec next = after_deciding(board, untouched, series, steps)
    decided.push(decide(edit board, untouched, series, steps))
  }

  board.settle(steps)
  List.filled_by(ranked.size, row => outcomes_of(decided[row], board.samples(row)))
}

// Whether a series that's told `search_limit` still has as many samples as any award that fits in
// the room.
spec fn loses_no_free_rock(room: FreeWidth, series: Series, verdicts: [Refusal?]) -> Bool {
  every other: Award {
    if verdicts.has(some(:search_limit)) and fits_in(room, series, other) {
      other.outcomes.count(outcome => outcome is :granted(_))
        <= verdicts.count(verdict => verdict is none)
    }
  }
}

// Adds a series to the board. Nothing that happens later changes its verdicts.
fn decide(edit board: Board, untouched: Untouched, series: Series, steps: Int) -> Verdicts {
  claim loses_no_free_rock((old board).room, series, result)

  spots = free_spots(board.room, series)
  var verdicts = serve(edit board, untouched, series, spots, steps).map(refusal => some(refusal))
  for (index, _) in board.latest_samples() { verdicts[index] = none }

  // A search that ran out may have found less than was there for the taking.
  (found, free) = (verdicts.count(verdict => verdict is none), spots.count(top => top is not none))
  if verdicts.has(some(:search_limit)) and free > found and free >= series.minimum {
    board.replace_latest(spots)
    return List.filled_by<Refusal?>(spots.size, index => {
      if spots[index] is none { untouched.refusal(series, index) else :search_limit } else { none }
    })
  }

  verdicts
}

// `samples` has the index and the final top of each that's granted.
fn outcomes_of(verdicts: [Refusal?], samples: [(Int, Int)]) -> List<Outcome> {
  claim refusals_in(result) == verdicts

  tops = Map.of_pairs(samples)
  List.filled_by<Outcome>(verdicts.size, index => match verdicts[index] {
    some(reason) => :refused(reason)
    none => :granted(tops.get(index) else panic("the plan drops a granted sample"))
  })
}

// Adds a series to the board. Returns a refusal for each sample, which applies unless it's there.
// `spots` are its free spots.
fn serve(
  edit board: Board,
  untouched: Untouched,
  series: Series,
  spots: [Int?],
  steps: Int,
) -> List<Refusal> {
  board.add_row(series)
  start = board.mark()
  var refusals = List<Refusal>(), possible = List<Int>()
  for index in 0..series.count {
    refusal = untouched.refusal(series, index)
    refusals.push(refusal else :below_minimum)
    if refusal is none { possible.push(index) }
  }

  if possible.size < series.minimum { return refusals }

  // A sample shares what's left of the search with just the later ones that have no free spot,
  // since the others seldom need any.
  contested = possible.filter(index => spots[index] is none)
  parts = List.filled_by(series.count, index => 1 + contested.count(later => later > index))

  // Nearly always, it's enough to take each sample that fits, from the top down.
  var effort = Effort { steps }, granted = 0
  for index in possible {
    fit = effort.share(parts[index], share => board.add_sample(index, edit share))
    if fit is :fits { granted += 1 } else { refusals[index] = refusal_for(fit) }
  }

  if granted >= series.minimum { return refusals }
  board.go_back(start)
  if granted == 0 { return refusals }

  // One of those may have kept out several later ones. So find those that may fit by themselves,
  // and look for a better selection.
  effort = Effort { steps }
  var candidates = List<Int>()
  for index in possible {
    if refusals[index] is not :below_minimum {
      fit = effort.share(2 * parts[index], share => board.add_sample(index, edit share))
      board.go_back(start)
      refusals[index] = refusal_for(fit)
    }

    // One that the search hasn't ruled out may still count toward the minimum.
    if refusals[index] is not :no_room { candidates.push(index) }
  }

  var reasons = copy refusals
  match select(edit board, candidates, parts, series.minimum, edit reasons, edit effort) {
    :fits => return reasons
    :cannot_fit => {}
    :unknown => for index in candidates { refusals[index] = :search_limit }
  }

  refusals
}

// A sample that fits is refused only if its whole series is.
table refusal_for(fit: Fit) -> Refusal {
  :fits       => :below_minimum
  :cannot_fit => :no_room
  :unknown    => :search_limit
}

// Adds at least `needed` of the candidates, or else none. It leaves out one that fits only if that
// gets the series to its minimum. On success, `reasons` says why each of the others was left out.
// `parts` says, by index, how many ways the remaining effort is split at a sample's turn.
fn select(
  edit board: Board,
  candidates: [Int],
  parts: [Int],
  needed: Int,
  edit reasons: List<Refusal>,
  edit effort: Effort,
) -> Fit {
  if candidates.size < needed { return :cannot_fit }
  [index, ..] = candidates else return :fits
  if needed > 0 and effort.is_spent() { return :unknown }

  mark = board.mark()
  var with_it = effort.share(parts[index], share => board.add_sample(index, edit share))
  if with_it is :fits {
    // allow(may-not-terminate): each call has one candidate fewer, and a series has 500 at most.
    with_it = select(edit board, candidates[1..], parts, needed - 1, edit reasons, edit effort)
    if with_it is :fits { return :fits }
    board.go_back(mark)
  }

  reasons[index] = refusal_for(with_it)
  without_it = select(edit board, candidates[1..], parts, needed, edit reasons, edit effort)
  if without_it is :cannot_fit { with_it } else { without_it }
}
