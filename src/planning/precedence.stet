// The proof that nobody loses a sample to a worse grade. None of this runs.
part of planner

// Proposals with a worse grade make no difference to which of a series' samples are refused, or
// why, however many there are and whatever they ask for. This holds even if a search runs out.
pub proof fn worse_grades_cost_nothing(
  core: Core,
  granted: [Cut],
  ranked: [Series],
  others: [Series],
  rank: Int,
  steps: Int,
) {
  require 0 <= rank < ranked.size, rank < others.size, ranked[..rank + 1] == others[..rank + 1]
  claim if plan(core, granted, ranked, steps) returns awards {
    if plan(core, granted, others, steps) returns other_awards {
      refusals_in(awards[rank].outcomes) == refusals_in(other_awards[rank].outcomes)
    }
  }
}

// With no cuts ahead of it, a series that the core can serve gets rock, whether or not its search
// runs out.
proof fn first_is_served(untouched: Untouched, award: Award, steps: Int) {
  spec core = untouched.core
  spec granted = untouched.granted

  require can_be_served(core, granted, [], award.series),
    is_fair(core, granted, [], award),
    served(untouched, [award.series], steps) is some((_, verdicts))
      and refusals_in(award.outcomes) == verdicts

  claim award.outcomes.count(outcome => outcome is :granted(_)) > 0

  prove loses_no_free_rock(untouched.spare, award.series, refusals_in(award.outcomes))
}

spec fn refusals_in(outcomes: [Outcome]) -> Verdicts {
  outcomes.map(outcome => if outcome is :refused(reason) { some(reason) } else { none })
}

// The board once these series have been served, and the verdicts on the last of them.
spec fn served(untouched: Untouched, ranked: [Series], steps: Int) -> (Board, Verdicts)? {
  series = ranked.last() else return (Board(untouched.spare), [])
  (board, _) = try served(untouched, ranked[..ranked.size - 1], steps)
  after_deciding(board, untouched, series, steps)
}

// This is `decide` in a form that a claim can call. To a proof, it's none if that panics.
fn after_deciding(
  board: Board,
  untouched: Untouched,
  series: Series,
  steps: Int,
) -> (Board, Verdicts)? {
  claim if result is some((_, verdicts)) { loses_no_free_rock(board.room, series, verdicts) }

  var next = copy board
  verdicts = decide(edit next, untouched, series, steps)
  (next, verdicts)
}
