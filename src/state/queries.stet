// Questions about rounds, proposals and grades.
part of state

pub fn State.core_of(self, round: Round) -> Core {
  (@cores.get(round.core) else panic("a round's core is never removed")).survey
}

// The grades that are saved for one proposal.
pub spec fn State.saved_grades(self, round: Str, id: Str) -> List<Grade> {
  @grades.entries().filter(row => row.0.0 == round and row.0.1 == id).map(row => row.1)
}

pub fn State.grades_of(self, round: Str, id: Str) -> List<Grade> {
  claim result == @saved_grades(round, id)

  rows = @grades.all().under((round, id)).to_list()
  spec saved = @grades.entries().filter(row => row.0.0 == round and row.0.1 == id)
  proof same_members_sorted(rows, saved, (a, b) => a.0.2 < b.0.2)
  rows.map(row => row.1)
}

spec fn is_reviewer(state: State, round: Str, member: Str) -> Bool {
  state.rounds.row(round) is some(row) and any reviewer in row.reviewers { reviewer.id == member }
}

// Whether each of a round's reviewers has graded each of its proposals.
pub spec fn State.is_fully_graded(self, round: Str) -> Bool {
  every id: Text, member: Text {
    if @proposals.row((round, id)) is not none and is_reviewer(self, round, member) {
      @grades.row((round, id, member)) is not none
    }
  }
}

// The first of a round's reviewers who has left a proposal ungraded.
pub fn State.still_grading(self, round: Str) -> Reviewer? {
  claim (result is none) == @is_fully_graded(round)

  keys = @proposals.all().under(round).keys()
  (try @rounds.get(round)).reviewers.first_where(reviewer => {
    keys.any(((_, id)) => not @grades.has((round, id, reviewer.id)))
  })
}

pub fn State.proposals_by(self, round: Str, member: Str) -> Int {
  claim result >= 0
  claim (result == 0) == every id: Text { @proposals.row((round, id))?.owner != member }

  @proposals.count_by(it => it.author, (round, member))
}

pub fn State.is_at(self, round: Str, stage: Stage) -> Bool {
  // The rules and the routes share this, so only this claim would notice a slip in it.
  claim result == (@rounds.row(round) is some(row) and row.stage == stage)

  @rounds.get(round)?.stage == stage
}

// Returns the round, which has to be at this stage.
pub fn State.round_at(self, id: Str, stage: Stage) -> Round {
  round = error.found(@rounds.get(id))
  if round.stage == stage { return round }
  fail wrong_stage(round.stage)
}

pub fn State.check_is_at(self, id: Str, stage: Stage) { _ = @round_at(id, stage) }

// The error for a request that can't be served while its round is at this stage.
pub fn wrong_stage(stage: Stage) -> error.Error {
  match stage {
    :open => error.conflict("the round is still taking proposals", code: "round_open")
    :reviewing => error.conflict("the round is in review", code: "round_in_review")
    :closed => error.conflict("the round is closed", code: "round_closed")
  }
}
