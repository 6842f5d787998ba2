// The routes that open a round and end its submissions.
import error
import json { Json }
import server/http { Created, Reply, Request, Response, SignedIn }
import server/verbs { Verbs }
import ./access { Curator }
import ./paging { Wanted }
import ./state { database, Name, Round, Stage }

pub fn add_routes(edit router: http.Router<Text>) {
  router.read("GET /rounds", list)
  router.read("GET /rounds/:id", show)
  router.write("POST /rounds", open)
  router.write("POST /rounds/:id/review", start_review)
}

pub data RoundView is Json { id: Text, core: Text, title: Text, stage: Stage }

pub fn view(id: Str, round: Round) -> RoundView {
  RoundView { id, core: round.core, title: round.title, stage: round.stage }
}

data NewRound is Json { core: Text, title: Name }

fn open(curator: Curator, request: Request, new: NewRound) -> Response {
  database.write(request, curator, (state, tx) => {
    access.check_is_curator(tx)
    if not state.cores.has(new.core) { fail error.new(404, "there's no such core") }
    (id, round) = (tx.new_id(), Round { core: new.core, title: new.title })
    if state.rounds.has_conflict(id, round) {
      fail error.conflict("the core already has a round under way", code: "round_under_way")
    }

    state.rounds.insert(id, round)
    Created(view(id, round)).respond()
  })
}

fn start_review(curator: Curator, request: Request, id: Str) -> Response {
  database.write(request, curator, (state, tx) => {
    access.check_is_curator(tx)
    round = Round { ..state.round_at(id, :open), stage: :reviewing }
    state.rounds.put(id, round)
    http.json_of(200, view(id, round))
  })
}

fn show(_: SignedIn<Text>, request: Request, id: Str) -> RoundView {
  database.read(request, state => view(id, error.found(state.rounds.get(id))))
}

data RoundList is Json { rounds: List<RoundView>, next: Text? }

// The newest is first.
fn list(_: SignedIn<Text>, request: Request, wanted: Wanted) -> RoundList {
  database.read(request, state => {
    rows = state.rounds.all().reversed()
    page = rows.page(wanted.from, wanted.limit, (id, round) => view(id, round))
    RoundList { rounds: page.items, next: page.next }
  })
}
