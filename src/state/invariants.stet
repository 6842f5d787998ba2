// What's proved of the saved rows, and of every change to them. None of this runs.
part of state

// Nobody reviews a round that they compete in, or could still enter.
pub spec fn State.has_impartial_reviewers(self) -> Bool {
  (every id: Text {
    if @rounds.row(id) is some(round) and round.stage is :open { round.reviewers.is_empty() }
  })
    and every key: ProposalKey {
      if @proposals.row(key) is some(stored) { not is_reviewer(self, key.0, stored.owner) }
    }
}

// Closing counts every saved grade, so none may outlast its proposal or its reviewer's seat.
pub spec fn State.has_no_stray_grades(self) -> Bool {
  every key: (Text, Text, Text) {
    if @grades.row(key) is not none {
      @proposals.row((key.0, key.1)) is not none and is_reviewer(self, key.0, key.2)
    }
  }
}

// Each proposal in a closed round has a progress, which is its author's and on its own terms. No
// other proposal has one.
pub spec fn State.answers_closed_rounds(self) -> Bool {
  every key: ProposalKey {
    if @proposals.row(key) is some(stored) and @rounds.row(key.0)?.stage == :closed {
      reader = private_rows.read_as(stored.owner)
      @progresses.row(key) is some(row)
        and row.read(reader) is some(progress)
        and stored.read(reader)?.series == progress.award.series
    } else {
      @progresses.row(key) is none
    }
  }
}

// Wherever the width that's granted has grown, the rock is there and the whole reserve is left.
pub spec fn State.spares_cores(self, before: State) -> Bool {
  every id: Text, depth: Int {
    granted = @granted_width_on_core(id, depth)
    if granted > before.granted_width_on_core(id, depth) {
      @cores.row(id)?.survey is some(core)
        and not is_missing(core, depth)
        and core.width_mm - width_taken(core.earlier_samples, depth) - granted >= core.reserve_mm
    }
  }
}

pub spec fn State.round_has_sawn(self, round: Str, cut: Cut) -> Bool {
  @rounds.row(round)?.stage == :closed and any id: Text {
    access.saved_progress(self, round, id) is some(progress) and progress.has_sawn(cut)
  }
}

// Whether any round has sawn just this piece from the core.
pub spec fn State.has_sawn(self, core: Str, cut: Cut) -> Bool {
  any round: Text {
    @rounds.row(round)?.core == core and @round_has_sawn(round, cut)
  }
}

// No survey has gained an earlier sample that was already counted as a sawn cut.
spec fn State.recounts_no_cut(self, before: State) -> Bool {
  every id: Text, cut: Cut {
    if before.cores.row(id) is some(was) and @cores.row(id) is some(now) {
      now.survey.times_listed(cut) <= was.survey.times_listed(cut) or not before.has_sawn(id, cut)
    }
  }
}

// The rock that each round has taken is exactly its pending and sawn cuts. This is the spec, and
// `passes_rock_check` tests a round for it as the server runs.
pub spec fn State.rock_matches_cuts(self) -> Bool {
  every id: Text, depth: Int {
    @granted_width_in_round(id, depth) == @cut_width_in_round(id, depth)
  }
}

// Whether a progress is still its researcher's, and only cuts that weren't sawn have changed.
pub spec fn is_later_row(earlier: Private<Progress>, later: Private<Progress>) -> Bool {
  reader = private_rows.read_as(earlier.owner)
  earlier.read(reader) is some(was) and later.read(reader) is some(now) and now.is_after(was)
}

// What's true of all the saved rows. The rules prove that every change keeps it so.
spec fn State.is_valid(self) -> Bool {
  @has_impartial_reviewers()
    and @has_no_stray_grades()
    and @answers_closed_rounds()
    and @rock_matches_cuts()
}

pub proof fn new_state_is_valid() { claim State {}.is_valid() }
