// The routes that appoint a round's reviewers, and take their grades.
import error
import json { Json }
import server/http { Request, Response, SignedIn }
import server/verbs { Verbs }
import ./access { Curator }
import ./ranking { Grade, most_reviewers }
import ./state { State, database, Reviewer }

pub fn add_routes(edit router: http.Router<Text>) {
  router.read("GET /rounds/:round/reviewers", list)
  router.write("PUT /rounds/:round/reviewers/:name", appoint)
  router.write("DELETE /rounds/:round/reviewers/:name", dismiss)
  router.write("PUT /rounds/:round/proposals/:id/grade", set_grade)
}

data ReviewerList is Json { reviewers: List<Text> }

fn list(_: Curator, request: Request, round: Str) -> ReviewerList {
  database.read(request, state => {
    reviewers = error.found(state.rounds.get(round)).reviewers
    ReviewerList { reviewers: reviewers.map(reviewer => copy reviewer.name) }
  })
}

// Reviewers are appointed once submissions have ended, so none of them can go on to propose.
fn appoint(curator: Curator, request: Request, round: Str, name: Str) -> Response {
  database.write(request, curator, (state, tx) => {
    access.check_is_curator(tx)
    var row = state.round_at(round, :reviewing)
    member = error.found(tx.members.by_name(name))
    if row.has_reviewer(member.id) { return http.empty(204) }
    if state.proposals_by(round, member.id) > 0 {
      fail error.conflict("they have a proposal in this round", code: "conflict_of_interest")
    }

    if row.reviewers.size == most_reviewers {
      fail error.conflict("the round can have no more reviewers", code: "too_many_reviewers")
    }

    row.reviewers.push(Reviewer { id: member.id, name: member.name })
    state.rounds.put(round, row)
    http.empty(204)
  })
}

// Their grades go with them.
fn dismiss(curator: Curator, request: Request, round: Str, name: Str) -> Response {
  database.write(request, curator, (state, tx) => {
    access.check_is_curator(tx)
    state.check_is_at(round, :reviewing)
    unseat(edit state, round, error.found(tx.members.by_name(name)).id)
    http.empty(204)
  })
}

fn unseat(edit state: State, round: Str, member: Str) {
  claim if (old state).has_no_stray_grades() { state.has_no_stray_grades() }
  claim if (old state).has_impartial_reviewers() { state.has_impartial_reviewers() }

  var row = state.rounds.get(round) else return
  row.reviewers.retain(reviewer => reviewer.id != member)
  state.rounds.put(round, row)
  keys = state.proposals.all().under(round).keys()
  for done, (_, id) in keys {
    invariant every at in 0..done { state.grades.row((round, keys[at].1, member)) is none }
    invariant every key: (Text, Text, Text) {
      state.grades.row(key) is none or (old state).grades.row(key) is not none
    }

    state.grades.remove((round, id, member))
  }
}

data NewGrade is Json { grade: Grade }

fn set_grade(
  caller: SignedIn<Text>,
  request: Request,
  round: Str,
  id: Str,
  new: NewGrade,
) -> Response {
  database.write(request, caller, (state, tx) => {
    access.check_may_grade(state, tx, round)
    state.check_is_at(round, :reviewing)
    if not state.proposals.has((round, id)) { fail error.not_found() }
    state.grades.put((round, id, tx.user_id), new.grade)
    http.empty(204)
  })
}
