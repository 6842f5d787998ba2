// The rules that every change has to pass before it's saved.
part of state

// None stands for a round that doesn't exist.
table stage_may_follow(earlier: Stage?, later: Stage?) -> Bool {
  none             | some(:open)                       => true
  some(:open)      | some(:reviewing)                  => true
  some(:reviewing) | some(:reviewing) or some(:closed) => true
  _                | _                                 => false
}

// Whether a round that has just closed answers each proposal on its own terms, records all that it
// gave out, and does the core no harm.
fn closes_soundly(before: State, after: State, id: Str, round: Round) -> Bool {
  var awards = List<Award>()
  for (key, stored) in after.proposals.all().under(id).to_list() {
    reader = private_rows.read_as(stored.owner)
    awarded = after.awards.get(key) else return false
    progress = awarded.read(reader) else return false
    if stored.read(reader)?.series != progress.award.series { return false }
    if not progress.is_as_awarded() { return false }
    awards.push(progress.award)
  }

  cuts = cuts_of(awards)
  after.awards.count_under(id) == awards.size
    and after.granted.get((round.core, id)) == Granted.of(cuts)
    and reserve.may_cut(after.core_of(round), before.granted_on(round.core), cuts)
}

fn passes_later_row_check(earlier: Private<Progress>, later: Private<Progress>) -> Bool {
  claim result == is_later_row(earlier, later)

  reader = private_rows.read_as(earlier.owner)
  earlier.read(reader) is some(was) and later.read(reader) is some(now) and now.follows(was)
}

// Whether one round is as `State.rock_matches_cuts` says that all are.
fn passes_rock_check(state: State, id: Str) -> Bool {
  round = state.rounds.get(id) else return false
  awards = state.awards.all().under(id).values().map(stored => {
    copy (stored.read(private_rows.read_as(stored.owner)) else panic("that's its owner"))
  })

  state.granted.get((round.core, id)) == Granted.of(cuts_held(awards))
}

// The rounds whose awards or rock were already saved, and have changed.
fn revised_rounds(before: State, after: State) -> List<Text> {
  var ids = Set<Text>()
  _ = after.awards.all_changes(before.awards, ((round, _), earlier, _) => {
    if earlier is not none { ids.add(round) }
    true
  })

  _ = after.granted.all_changes(before.granted, ((_, round), earlier, _) => {
    if earlier is not none { ids.add(round) }
    true
  })

  ids.keys()
}

pub State is saved_state.Stored {
  keeps_members = true

  fn rules(before: State, after: State, edit tx: Tx) {
    // A new table won't compile until it's listed here.
    State { cores, rounds, proposals, grades, awards, granted } = after
    is_curator = tx.role >= access.curator_role

    by_curator = cores.all_changes(before.cores, (_, _, entry) => is_curator and entry is not none)
    kept_by_curator =
      tx.keeps_rule("only a curator surveys a core, and none is removed", by_curator)
    proved require kept_by_curator

    moves_forward = rounds.all_changes(before.rounds, (_, earlier, later) => {
      is_curator
        and stage_may_follow(earlier?.stage, later?.stage)
        and (earlier is none or earlier?.core == later?.core)
    })

    kept_moves_forward = tx.keeps_rule(
      "only a curator moves a round on, and a closed one never changes",
      moves_forward,
    )
    proved require kept_moves_forward

    by_author = proposals.all_changes(before.proposals, ((round, _), earlier, later) => {
      match (earlier, later) {
        (none, some(added)) => added.owner == tx.user_id
          and tx.role == access.researcher_role
          and after.is_at(round, :open)
        (some(removed), none) => removed.owner == tx.user_id and not after.is_at(round, :closed)
        else => false
      }
    })

    kept_by_author = tx.keeps_rule(
      "only its author adds or withdraws a proposal, in time, and nobody edits it",
      by_author,
    )
    proved require kept_by_author

    // A new proposal can't break this, since an open round has no reviewers.
    impartial = rounds.all_changes(before.rounds, (id, _, later) => {
      later is not some(round) or round.reviewers.all(reviewer => {
        round.stage is not :open and after.proposals_by(id, reviewer.id) == 0
      })
    })

    tx.guard_rule("nobody reviews a round that they compete in", impartial)

    by_reviewer = grades.all_changes(before.grades, ((round, id, reviewer), _, later) => {
      may_stand = proposals.has((round, id)) and rounds.get(round)?.has_reviewer(reviewer) == true
      after.is_at(round, :reviewing)
        and if later is none { not may_stand } else { may_stand and reviewer == tx.user_id }
    })

    tx.guard_rule(
      "a grade is its reviewer's own, and goes only with them or the proposal",
      by_reviewer,
    )

    at_closing = awards.all_changes(before.awards, ((round, _), earlier, _) => {
      earlier is not none or (before.is_at(round, :reviewing) and after.is_at(round, :closed))
    })
      and granted.all_changes(before.granted, ((core, round), earlier, later) => {
        (earlier is not none or before.is_at(round, :reviewing))
          and later is not none
          and is_curator
          and after.is_at(round, :closed)
          and rounds.get(round)?.core == core
      })

    kept_at_closing = tx.keeps_rule(
      "a round first takes rock as it closes, and only a curator changes how much",
      at_closing,
    )
    proved require kept_at_closing

    only_unsawn = awards.all_changes(before.awards, (_, earlier, later) => {
      earlier is not some(was)
        or (is_curator and later is some(now) and passes_later_row_check(was, now))
    })

    kept_only_unsawn = tx.keeps_rule(
      "an award is for good, but a curator may change its pending cuts, and restore cancelled ones",
      only_unsawn,
    )
    proved require kept_only_unsawn

    is_exact = revised_rounds(before, after).all(id => passes_rock_check(after, id))
    tx.guard_rule("a round has taken just its pending and sawn cuts", is_exact)

    is_sound = rounds.all_changes(before.rounds, (id, _, later) => {
      later is not some(round)
        or round.stage is not :closed
        or closes_soundly(before, after, id, round)
    })

    tx.guard_rule(
      "a closing answers every proposal, and spares missing rock and the reserve",
      is_sound,
    )

    // Only tests skip proofs, when they break a rule on purpose.
    if not tx.skips_proof {
      proved require after.spares_cores(before)
      proved require after.recounts_no_cut(before)
      proved require if before.is_valid() { after.has_impartial_reviewers() }
      proved require if before.is_valid() { after.has_no_stray_grades() }
      proved require if before.is_valid() { after.answers_closed_rounds() }
      proved require if before.is_valid() { after.rock_matches_cuts() }
      proved require if before.is_valid() { impartial }
      proved require if before.is_valid() { by_reviewer }
    }
  }
}
