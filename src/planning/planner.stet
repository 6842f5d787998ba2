// Decides which samples are granted, and where they're cut. Nothing here is trusted: `Award.of` and
// `reserve.may_cut` check the plan before it's returned.
import /src/reserve
import /src/rock { Core, Cut }
import /src/series { Award, Outcome, Refusal, Series }
import ./board { Board, Effort, tolerated }
import ./room { Room }

// The steps of search that each series may use. It's the same for all, so that nobody's request
// can use up another's share.
const steps_per_series = 50_000_000

pub fn cuts_of(awards: [Award]) -> List<Cut> { awards.flat_map(award => award.cuts()) }

// Returns an award for each series in `ranked`, which has the best grade first. `granted` is what
// earlier rounds have taken from the core.
pub fn plan(core: Core, granted: [Cut], ranked: [Series]) -> List<Award> {
  claim result.size == ranked.size
  claim every row, award in result { award.series == ranked[row] }
  claim reserve.may_cut(core, granted, cuts_of(result))

  var awards = List<Award>()
  for row, outcomes in propose(core, granted, ranked) {
    awards.push(Award.of(ranked[row], outcomes) else panic("the plan breaks a series' terms"))
  }

  if awards.size != ranked.size { panic("the plan leaves out a series") }
  if not reserve.may_cut(core, granted, cuts_of(awards)) { panic("the plan harms the core") }
  awards
}

// The core before this round, which says why a sample can't be cut whatever its rivals ask for.
data Untouched { intact: Room, spare: Room }

fn Untouched.refusal(self, series: Series, index: Int) -> Refusal? {
  window = tolerated(series, index)
  if @intact.first_fit(Series { ..series, width_mm: 1 }, window) is none { return :missing_rock }
  if @spare.first_fit(series, window) is none { return :archive_reserve }
  none
}

fn propose(core: Core, granted: [Cut], ranked: [Series]) -> List<List<Outcome>> {
  untouched = Untouched { intact: Room.of_intact_rock(core), spare: Room(core, granted) }
  var board = Board(untouched.spare)
  refusals = ranked.map(series => serve(edit board, untouched, series))

  List.filled_by(ranked.size, row => {
    var outcomes = refusals[row].map(refusal => Outcome.refused(refusal))
    for (index, top) in board.samples(row) { outcomes[index] = :granted(top) }
    outcomes
  })
}

// Adds a series to the board. Returns a refusal for each sample, which applies unless it's there.
fn serve(edit board: Board, untouched: Untouched, series: Series) -> List<Refusal> {
  board.add_row(series)
  start = board.mark()
  var effort = Effort { steps: steps_per_series }
  refusals = List.filled_by(series.count, index => {
    if untouched.refusal(series, index) is some(refusal) { return refusal }
    match effort.share(series.count - index, share => board.add_sample(index, edit share)) {
      :fits => Refusal.below_minimum
      :cannot_fit => Refusal.no_room
      :unknown => Refusal.search_limit
    }
  })

  if refusals.count(refusal => refusal is :below_minimum) < series.minimum { board.go_back(start) }
  refusals
}
