// The routes for researchers' sealed proposals.
import error
import json { Json }
import server/http { Created, Reply, Request, Response, SignedIn }
import server/private_rows { Private }
import server/verbs { Verbs }
import ./access { Disclosed }
import ./series { Series }
import ./state { database, Name, Proposal, Purpose, State, wrong_stage }

// These keep the largest closing to seconds.
const most_in_round = 200
const most_per_researcher = 10

pub fn add_routes(edit router: http.Router<Text>) {
  router.read("GET /rounds/:round/proposals", list)
  router.read("GET /rounds/:round/proposals/:id", show)
  router.write("POST /rounds/:round/proposals", submit)
  router.write("DELETE /rounds/:round/proposals/:id", withdraw)
}

pub data GradeView { reviewer: Text, grade: Int }

pub data ProposalView is Json {
  id: Text,
  researcher: Text?,
  title: Text,
  purpose: Text,
  series: Series,
  grades: List<GradeView>,
}

// Returns none if the caller may not read it.
pub fn view(state: State, caller: SignedIn<Text>, round: Str, id: Str) -> ProposalView? {
  claim if result is some(seen) { seen.id == id }
  claim if result?.researcher is not none {
    state.proposals.row((round, id))?.owner == caller.id or caller.role >= access.curator_role
  }

  // Anyone but a curator sees only grades that they gave.
  claim if result is some(seen) and caller.role < access.curator_role {
    every given in seen.grades {
      state.grades.row((round, id, caller.id)) is some(own) and given.grade == own
    }
  }

  Disclosed { researcher, title, purpose, series } =
    try access.read_proposal(state, caller, round, id)
  grades = (try state.rounds.get(round)).reviewers.filter_map(reviewer => {
    if not access.may_see_grade(caller, reviewer) { return none }
    GradeView { reviewer: reviewer.name, grade: try state.grades.get((round, id, reviewer.id)) }
  })

  ProposalView { id, researcher, title, purpose, series, grades }
}

data NewProposal is Json { title: Name, purpose: Purpose = "", series: Series }

fn submit(caller: SignedIn<Text>, request: Request, round: Str, new: NewProposal) -> Response {
  database.write(request, caller, (state, tx) => {
    access.check_may_propose(tx)
    core = state.core_of(state.round_at(round, :open))
    error.check(new.series.suits(core), "the series runs off the core, or is too wide for it")
    if state.proposals_by(round, tx.user_id) >= most_per_researcher {
      fail error.conflict("you have too many proposals in this round", code: "too_many_proposals")
    }

    if state.proposals.count_under(round) >= most_in_round {
      fail error.conflict("the round can take no more proposals", code: "round_full")
    }

    author = tx.members.get(tx.user_id) else panic("a caller is a member")
    id = tx.new_id()
    proposal = Proposal {
      researcher: author.name,
      title: new.title,
      purpose: new.purpose,
      series: new.series,
    }

    state.proposals.insert((round, id), Private(tx.user_id, proposal))
    Created(view(state, caller, round, id) else panic("its author may read it")).respond()
  })
}

// This is allowed during review too, since rock that's no longer wanted shouldn't be cut.
fn withdraw(caller: SignedIn<Text>, request: Request, round: Str, id: Str) -> Response {
  database.write(request, caller, (state, tx) => {
    access.check_is_author(state, tx, round, id)
    if state.is_at(round, :closed) { fail wrong_stage(:closed) }
    remove(edit state, round, id)
    http.empty(204)
  })
}

fn remove(edit state: State, round: Str, id: Str) {
  claim if (old state).has_no_stray_grades() { state.has_no_stray_grades() }
  claim if (old state).has_impartial_reviewers() { state.has_impartial_reviewers() }

  state.proposals.remove((round, id))
  _ = state.grades.remove_range(:under((round, id)))
}

// privacy.stet proves what this reply can't depend on, so put any new logic in it.
pub fn shown(state: State, caller: SignedIn<Text>, round: Str, id: Str) -> ProposalView {
  error.found(view(state, caller, round, id))
}

pub data ProposalList is Json { proposals: List<ProposalView> }

// Those that the caller may read, in the order that they were submitted. Returns none if there's no
// such round. privacy.stet covers this too.
pub fn listed(state: State, caller: SignedIn<Text>, round: Str) -> ProposalList? {
  claim (result is none) == (state.rounds.row(round) is none)
  claim if result is some(list) {
    identical(
      list.proposals,
      state.proposals.all()
        .under(round)
        .keys()
        .filter_map(((_, id)) => view(state, caller, round, id)),
    )
  }

  if not state.rounds.has(round) { return none }
  keys = state.proposals.all().under(round).keys()
  ProposalList { proposals: keys.filter_map(((_, id)) => view(state, caller, round, id)) }
}

fn show(caller: SignedIn<Text>, request: Request, round: Str, id: Str) -> ProposalView {
  database.read(request, state => shown(state, caller, round, id))
}

fn list(caller: SignedIn<Text>, request: Request, round: Str) -> ProposalList {
  database.read(request, state => error.found(listed(state, caller, round)))
}
