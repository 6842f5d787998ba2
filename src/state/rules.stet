// The rules that every change has to pass before it's saved.
part of state

pub State is saved_state.Stored {
  keeps_members = true

  fn rules(before: State, after: State, edit tx: Tx) {
    // A new table won't compile until it's listed here, so give it a rule.
    State { cores: _, rounds: _, proposals: _, grades: _, progresses: _, granted: _ } = after
    is_curator = tx.role >= access.curator_role

    kept_cores = tx.keeps_rule(
      "only a curator surveys a core, and none is removed",
      cores_may_change(before, after, is_curator),
    )
    proved require kept_cores

    kept_rounds = tx.keeps_rule(
      "only a curator moves a round on, and a closed one never changes",
      rounds_may_change(before, after, is_curator),
    )
    proved require kept_rounds

    kept_proposals = tx.keeps_rule(
      "only its author adds or withdraws a proposal, in time, and nobody edits it",
      proposals_may_change(before, after, tx.user_id, tx.role),
    )
    proved require kept_proposals

    impartial = seats_no_competitor(before, after)
    tx.guard_rule("nobody reviews a round that they compete in", impartial)

    by_reviewer = grades_may_change(before, after, tx.user_id)
    tx.guard_rule(
      "a grade is its reviewer's own, and goes only with them or the proposal",
      by_reviewer,
    )

    kept_rock = tx.keeps_rule(
      "a round first takes rock as it closes, and only a curator changes how much",
      rock_may_change(before, after, is_curator),
    )
    proved require kept_rock

    kept_cuts = tx.keeps_rule(
      "an award is for good, but a curator may change its pending cuts, and restore cancelled ones",
      cuts_may_change(before, after, is_curator),
    )
    proved require kept_cuts

    tx.guard_rule(
      "a round has taken just its pending and sawn cuts",
      revised_rounds(before, after).all(id => passes_rock_check(after, id)),
    )

    tx.guard_rule(
      "a closing answers every proposal, and spares missing rock and the reserve",
      closings_are_sound(before, after),
    )

    // Only tests skip proofs, when they break a rule on purpose.
    if not tx.skips_proof {
      proved require after.spares_cores(before)
      proved require after.recounts_no_cut(before)
      proved require if before.is_valid() { impartial }
      proved require if before.is_valid() { by_reviewer }
      proved require if before.is_valid() { after.has_impartial_reviewers() }
      proved require if before.is_valid() { after.has_no_stray_grades() }
      proved require if before.is_valid() { after.answers_closed_rounds() }
      proved require if before.is_valid() { after.rock_matches_cuts() }
    }
  }
}

fn cores_may_change(before: State, after: State, is_curator: Bool) -> Bool {
  after.cores.all_changes(before.cores, (_, _, entry) => is_curator and entry is not none)
}

fn rounds_may_change(before: State, after: State, is_curator: Bool) -> Bool {
  after.rounds.all_changes(before.rounds, (_, earlier, later) => {
    is_curator
      and stage_may_follow(earlier?.stage, later?.stage)
      and (earlier is none or earlier?.core == later?.core)
  })
}

// None stands for a round that doesn't exist.
table stage_may_follow(earlier: Stage?, later: Stage?) -> Bool {
  none             | some(:open)                       => true
  some(:open)      | some(:reviewing)                  => true
  some(:reviewing) | some(:reviewing) or some(:closed) => true
  _                | _                                 => false
}

fn proposals_may_change(before: State, after: State, user: Str, role: Int) -> Bool {
  after.proposals.all_changes(before.proposals, ((round, _), earlier, later) => {
    match (earlier, later) {
      (none, some(added)) =>
        added.owner == user and role == access.researcher_role and after.is_at(round, :open)
      (some(removed), none) => removed.owner == user and not after.is_at(round, :closed)
      else => false
    }
  })
}

// A new proposal can't break this, since an open round has no reviewers.
fn seats_no_competitor(before: State, after: State) -> Bool {
  after.rounds.all_changes(before.rounds, (id, _, later) => {
    later is not some(round) or round.reviewers.all(reviewer => {
      round.stage is not :open and after.proposals_by(id, reviewer.id) == 0
    })
  })
}

fn grades_may_change(before: State, after: State, user: Str) -> Bool {
  after.grades.all_changes(before.grades, ((round, id, reviewer), _, later) => {
    may_stand =
      after.proposals.has((round, id)) and after.rounds.get(round)?.has_reviewer(reviewer) == true
    after.is_at(round, :reviewing)
      and if later is none { not may_stand } else { may_stand and reviewer == user }
  })
}

fn rock_may_change(before: State, after: State, is_curator: Bool) -> Bool {
  after.progresses.all_changes(before.progresses, ((round, _), earlier, _) => {
    earlier is not none or (before.is_at(round, :reviewing) and after.is_at(round, :closed))
  })
    and after.granted.all_changes(before.granted, ((core, round), earlier, later) => {
      (earlier is not none or before.is_at(round, :reviewing))
        and later is not none
        and is_curator
        and after.is_at(round, :closed)
        and after.rounds.get(round)?.core == core
    })
}

fn cuts_may_change(before: State, after: State, is_curator: Bool) -> Bool {
  after.progresses.all_changes(before.progresses, (_, earlier, later) => {
    earlier is not some(was)
      or (is_curator and later is some(now) and passes_later_row_check(was, now))
  })
}

fn passes_later_row_check(earlier: Private<Progress>, later: Private<Progress>) -> Bool {
  claim result == is_later_row(earlier, later)

  reader = private_rows.read_as(earlier.owner)
  earlier.read(reader) is some(was) and later.read(reader) is some(now) and now.follows(was)
}

// Whether one round is as `State.rock_matches_cuts` says that all are.
fn passes_rock_check(state: State, id: Str) -> Bool {
  round = state.rounds.get(id) else return false
  progresses = state.progresses.all().under(id).values().map(stored => {
    copy (stored.read(private_rows.read_as(stored.owner)) else panic("that's its owner"))
  })

  state.granted.get((round.core, id)) == Granted.of(cuts_held(progresses))
}

// The rounds whose cuts or rock were already saved, and have changed.
fn revised_rounds(before: State, after: State) -> List<Text> {
  var ids = Set<Text>()
  _ = after.progresses.all_changes(before.progresses, ((round, _), earlier, _) => {
    if earlier is not none { ids.add(round) }
    true
  })

  _ = after.granted.all_changes(before.granted, ((_, round), earlier, _) => {
    if earlier is not none { ids.add(round) }
    true
  })

  ids.keys()
}

fn closings_are_sound(before: State, after: State) -> Bool {
  after.rounds.all_changes(before.rounds, (id, _, later) => {
    later is not some(round)
      or round.stage is not :closed
      or closes_soundly(before, after, id, round)
  })
}

// Whether a round that has just closed answers each proposal on its own terms, records all that it
// gave out, and does the core no harm.
fn closes_soundly(before: State, after: State, id: Str, round: Round) -> Bool {
  var awards = List<Award>()
  for (key, stored) in after.proposals.all().under(id).to_list() {
    reader = private_rows.read_as(stored.owner)
    row = after.progresses.get(key) else return false
    progress = row.read(reader) else return false
    if stored.read(reader)?.series != progress.award.series { return false }
    if not progress.is_as_awarded() { return false }
    awards.push(progress.award)
  }

  cuts = cuts_of(awards)
  after.progresses.count_under(id) == awards.size
    and after.granted.get((round.core, id)) == Granted.of(cuts)
    and reserve.may_cut(after.core_of(round), before.granted_on(round.core), cuts)
}
