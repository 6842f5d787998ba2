// The stored data, and the rules that every change to it has to pass.
import error
import server/private_rows { Private }
import server/saved_state { Tx }
import server/store
import ./access
import ./progress { cuts_held, Progress }
import ./ranking { Grade, most_reviewers }
import ./reserve { is_missing, width_taken }
import ./rock { Core, Cut }
import ./series { Award, cuts_of, Series }

pub type Name = Text where 1 <= it.char_count() <= 200
pub type Purpose = Text where it.char_count() <= 4_000

// `revision` counts the surveys, so that one curator can't overwrite another's by accident.
pub data CatalogEntry { name: Name, revision: Int, survey: Core }

pub type Stage = open | reviewing | closed

pub data Reviewer { id: Text, name: Text }
pub type Reviewers = List<Reviewer> where it.size <= most_reviewers

// One competition for one core.
pub data Round { core: Text, title: Name, stage: Stage = :open, reviewers: Reviewers = [] }

pub fn Round.has_reviewer(self, member: Str) -> Bool {
  claim result == any reviewer in @reviewers { reviewer.id == member }

  @reviewers.any(reviewer => reviewer.id == member)
}

// A core has one unfinished round at most, or a reviewer of one could use what they read in
// another.
pub data RoundIndexes { unfinished: store.Index<Text> }

pub RoundIndexes is store.Indexes<Text, Round> {
  fn add_keys(edit self, _id: Text, round: Round) {
    if round.stage is not :closed { @unfinished.add_unique(round.core) }
  }
}

// `researcher` is the author's name.
pub data Proposal { researcher: Text, title: Name, purpose: Purpose, series: Series }

// A round's id and a proposal's. Ids are in the order that they were made.
pub type ProposalKey = (Text, Text)

pub data ProposalIndexes { author: store.Index<(Text, Text)> }

pub ProposalIndexes is store.Indexes<ProposalKey, Private<Proposal>> {
  fn add_keys(edit self, key: ProposalKey, stored: Private<Proposal>) {
    @author.add((key.0, stored.owner))
  }
}

// The rock of one round's pending and sawn cuts, with nothing to say who got it.
pub data Granted { cuts: List<Cut> }

pub fn Granted.of(cuts: [Cut]) -> Granted {
  claim is_permutation(result.cuts, cuts)

  Granted { cuts: cuts.sorted_by(cut => (cut.top_mm, cut.bottom_mm, cut.width_mm)) }
}

pub type State {
  pub cores: store.Table<Text, CatalogEntry> = store.Table(),
  pub rounds: store.Table<Text, Round, store.InMemory, RoundIndexes> = store.Table(),
  pub proposals: store.Table<ProposalKey, Private<Proposal>, store.InMemory, ProposalIndexes> =
    store.Table(),
  // by round, proposal and reviewer
  pub grades: store.Table<(Text, Text, Text), Grade> = store.Table(),
  pub awards: store.Table<ProposalKey, Private<Progress>> = store.Table(),
  pub granted: store.Table<(Text, Text), Granted> = store.Table(),  // by core and round
}

pub State is store.Tables

pub const database = saved_state.Database<State>.new()

pub fn State.core_of(self, round: Round) -> Core {
  (@cores.get(round.core) else panic("a round's core is never removed")).survey
}

// Rock is saved twice: each proposal has its own cuts, and `granted` has each round's total. The
// `granted_width` functions read that table, and the `cut_width` functions read the cuts.

// The width that all the closed rounds have taken from a core at one depth.
pub spec fn State.granted_width_on_core(self, core: Str, depth: Int) -> Int {
  @granted.entries().sum(row => if row.0.0 == core { width_taken(row.1.cuts, depth) } else { 0 })
}

// The width that's on record as taken by one round, at one depth.
pub spec fn State.granted_width_in_round(self, round: Str, depth: Int) -> Int {
  @granted.entries().sum(row => if row.0.1 == round { width_taken(row.1.cuts, depth) } else { 0 })
}

// The width that one round's pending and sawn cuts take, at one depth.
pub spec fn State.cut_width_in_round(self, round: Str, depth: Int) -> Int {
  @awards.entries().sum(row => if row.0.0 == round { cut_width_in_row(row.1, depth) } else { 0 })
}

// The same for one proposal.
pub spec fn cut_width_in_row(stored: Private<Progress>, depth: Int) -> Int {
  progress = stored.read(private_rows.read_as(stored.owner)) else return 0
  progress.width_at(depth)
}

// What all the closed rounds have taken from a core.
pub fn State.granted_on(self, core: Str) -> List<Cut> {
  claim every depth: Int {
    width_taken(result, depth) == @granted_width_on_core(core, depth)
  }

  rows = @granted.all().under(core).to_list()
  spec saved = @granted.entries().filter(row => row.0.0 == core)
  proof same_members_sorted(rows, saved, (a, b) => a.0.1 < b.0.1)
  var cuts = List<Cut>()
  for done, (_, granted) in rows {
    invariant every depth: Int {
      width_taken(cuts, depth) == rows[..done].sum(row => width_taken(row.1.cuts, depth))
    }

    cuts += granted.cuts
  }

  cuts
}

// Records what a round has taken from its core.
pub fn State.grant(edit self, core: Str, round: Str, cuts: [Cut]) {
  claim identical(self, State { ..old self, granted: @granted })
  claim every id: Text, depth: Int {
    @granted_width_on_core(id, depth) - (old self).granted_width_on_core(id, depth)
      == if id == core { width_taken(cuts, depth) } else { 0 }
  }

  claim every id: Text, depth: Int {
    @granted_width_in_round(id, depth) - (old self).granted_width_in_round(id, depth)
      == if id == round { width_taken(cuts, depth) } else { 0 }
  }

  granted = Granted.of(cuts)
  @granted.insert((core, round), granted)
}

// Replaces what a closed round has taken from its core.
pub fn State.regrant(edit self, core: Str, round: Str, earlier: [Cut], later: [Cut]) {
  claim identical(self, State { ..old self, granted: @granted })
  claim @granted.differs_only_at(old @granted, (core, round))
  claim (old @granted).row((core, round)) is not none
  claim @granted.row((core, round)) is some(row)
    and every depth: Int { width_taken(row.cuts, depth) == width_taken(later, depth) }

  claim every id: Text, depth: Int {
    @granted_width_on_core(id, depth) - (old self).granted_width_on_core(id, depth)
      == if id == core { width_taken(later, depth) - width_taken(earlier, depth) } else { 0 }
  }

  claim every id: Text, depth: Int {
    @granted_width_in_round(id, depth) - (old self).granted_width_in_round(id, depth)
      == if id == round { width_taken(later, depth) - width_taken(earlier, depth) } else { 0 }
  }

  (was, now) = (Granted.of(earlier), Granted.of(later))
  if @granted.get((core, round)) != was { panic("a round has taken just its own cuts") }
  prove every depth: Int { width_taken(was.cuts, depth) == width_taken(earlier, depth) }
  prove every depth: Int { width_taken(now.cuts, depth) == width_taken(later, depth) }
  if now != was { @granted.put((core, round), now) }
}

// Saves an award, in place of any that the proposal had.
pub fn State.put_award(edit self, key: ProposalKey, take stored: Private<Progress>) {
  claim identical(self, State { ..old self, awards: @awards })
  claim @awards.differs_only_at(old @awards, key) and identical(@awards.row(key), some(old stored))
  claim every round: Text, depth: Int {
    earlier = if (old @awards).row(key) is some(was) { cut_width_in_row(was, depth) } else { 0 }
    @cut_width_in_round(round, depth) - (old self).cut_width_in_round(round, depth)
      == if round == key.0 { cut_width_in_row(old stored, depth) - earlier } else { 0 }
  }

  @awards.put(key, stored)
}

// The grades that are saved for one proposal.
pub spec fn State.saved_grades(self, round: Str, id: Str) -> List<Grade> {
  @grades.entries().filter(row => row.0.0 == round and row.0.1 == id).map(row => row.1)
}

pub fn State.grades_of(self, round: Str, id: Str) -> List<Grade> {
  claim result == @saved_grades(round, id)

  rows = @grades.all().under((round, id)).to_list()
  spec saved = @grades.entries().filter(row => row.0.0 == round and row.0.1 == id)
  proof same_members_sorted(rows, saved, (a, b) => a.0.2 < b.0.2)
  rows.map(row => row.1)
}

// Whether each of a round's reviewers has graded each of its proposals.
pub spec fn State.is_fully_graded(self, round: Str) -> Bool {
  every id: Text, member: Text {
    if @proposals.row((round, id)) is not none and is_reviewer(self, round, member) {
      @grades.row((round, id, member)) is not none
    }
  }
}

// The first of a round's reviewers who has left a proposal ungraded.
pub fn State.still_grading(self, round: Str) -> Reviewer? {
  claim (result is none) == @is_fully_graded(round)

  keys = @proposals.all().under(round).keys()
  (try @rounds.get(round)).reviewers.first_where(reviewer => {
    keys.any(((_, id)) => not @grades.has((round, id, reviewer.id)))
  })
}

pub fn State.proposals_by(self, round: Str, member: Str) -> Int {
  claim result >= 0
  claim (result == 0) == every id: Text { @proposals.row((round, id))?.owner != member }

  @proposals.count_by(it => it.author, (round, member))
}

pub fn State.is_at(self, round: Str, stage: Stage) -> Bool {
  // The rules and the routes share this, so only this claim would notice a slip in it.
  claim result == (@rounds.row(round) is some(row) and row.stage == stage)

  @rounds.get(round)?.stage == stage
}

// Returns the round, which has to be at this stage.
pub fn State.round_at(self, id: Str, stage: Stage) -> Round {
  round = error.found(@rounds.get(id))
  if round.stage == stage { return round }
  fail match round.stage {
    :open => error.conflict("the round is still taking proposals", code: "round_open")
    :reviewing => error.conflict("the round is in review", code: "round_in_review")
    :closed => error.conflict("the round is closed", code: "round_closed")
  }
}

spec fn is_reviewer(state: State, round: Str, member: Str) -> Bool {
  state.rounds.row(round) is some(row) and any reviewer in row.reviewers { reviewer.id == member }
}

// Nobody reviews a round that they compete in, or could still enter.
pub spec fn State.has_impartial_reviewers(self) -> Bool {
  (every id: Text {
    if @rounds.row(id) is some(round) and round.stage is :open { round.reviewers.is_empty() }
  })
    and every key: ProposalKey {
      if @proposals.row(key) is some(stored) { not is_reviewer(self, key.0, stored.owner) }
    }
}

// Closing counts every saved grade, so none may outlast its proposal or its reviewer's seat.
pub spec fn State.has_no_stray_grades(self) -> Bool {
  every key: (Text, Text, Text) {
    if @grades.row(key) is not none {
      @proposals.row((key.0, key.1)) is not none and is_reviewer(self, key.0, key.2)
    }
  }
}

// Each proposal in a closed round has an award, which is its author's and on its own terms. There
// are no other awards.
pub spec fn State.answers_closed_rounds(self) -> Bool {
  every key: ProposalKey {
    if @proposals.row(key) is some(stored) and @rounds.row(key.0)?.stage == :closed {
      reader = private_rows.read_as(stored.owner)
      @awards.row(key) is some(awarded)
        and awarded.read(reader) is some(progress)
        and stored.read(reader)?.series == progress.award.series
    } else {
      @awards.row(key) is none
    }
  }
}

// Wherever the width that's granted has grown, the rock is there and the whole reserve is left.
pub spec fn State.spares_cores(self, before: State) -> Bool {
  every id: Text, depth: Int {
    granted = @granted_width_on_core(id, depth)
    if granted > before.granted_width_on_core(id, depth) {
      @cores.row(id)?.survey is some(core)
        and not is_missing(core, depth)
        and core.width_mm - width_taken(core.earlier_samples, depth) - granted >= core.reserve_mm
    }
  }
}

pub spec fn State.round_has_sawn(self, round: Str, cut: Cut) -> Bool {
  @rounds.row(round)?.stage == :closed and any id: Text {
    access.saved_award(self, round, id) is some(award) and award.has_sawn(cut)
  }
}

// Whether any round has sawn just this piece from the core.
pub spec fn State.has_sawn(self, core: Str, cut: Cut) -> Bool {
  any round: Text {
    @rounds.row(round)?.core == core and @round_has_sawn(round, cut)
  }
}

// No survey has gained an earlier sample that was already counted as a sawn cut.
spec fn State.recounts_no_cut(self, before: State) -> Bool {
  every id: Text, cut: Cut {
    if before.cores.row(id) is some(was) and @cores.row(id) is some(now) {
      now.survey.times_listed(cut) <= was.survey.times_listed(cut) or not before.has_sawn(id, cut)
    }
  }
}

// The rock that each round has taken is exactly its pending and sawn cuts. This is the spec, and
// `passes_rock_check` tests a round for it as the server runs.
pub spec fn State.rock_matches_cuts(self) -> Bool {
  every id: Text, depth: Int {
    @granted_width_in_round(id, depth) == @cut_width_in_round(id, depth)
  }
}

// What's true of all the saved rows. The rules prove that every change keeps it so.
spec fn State.is_valid(self) -> Bool {
  @has_impartial_reviewers()
    and @has_no_stray_grades()
    and @answers_closed_rounds()
    and @rock_matches_cuts()
}

pub proof fn new_state_is_valid() { claim State {}.is_valid() }

// None stands for a round that doesn't exist.
table stage_may_follow(earlier: Stage?, later: Stage?) -> Bool {
  none             | some(:open)                       => true
  some(:open)      | some(:reviewing)                  => true
  some(:reviewing) | some(:reviewing) or some(:closed) => true
  _                | _                                 => false
}

// Whether a round that has just closed answers each proposal on its own terms, records all that it
// gave out, and does the core no harm.
fn closes_soundly(before: State, after: State, id: Str, round: Round) -> Bool {
  var awards = List<Award>()
  for (key, stored) in after.proposals.all().under(id).to_list() {
    reader = private_rows.read_as(stored.owner)
    awarded = after.awards.get(key) else return false
    progress = awarded.read(reader) else return false
    if stored.read(reader)?.series != progress.award.series { return false }
    if not progress.is_as_awarded() { return false }
    awards.push(progress.award)
  }

  cuts = cuts_of(awards)
  after.awards.count_under(id) == awards.size
    and after.granted.get((round.core, id)) == Granted.of(cuts)
    and reserve.may_cut(after.core_of(round), before.granted_on(round.core), cuts)
}

// Whether an award is still its researcher's, and only cuts that weren't sawn have changed.
pub spec fn is_later_row(earlier: Private<Progress>, later: Private<Progress>) -> Bool {
  reader = private_rows.read_as(earlier.owner)
  earlier.read(reader) is some(was) and later.read(reader) is some(now) and now.is_after(was)
}

fn passes_later_row_check(earlier: Private<Progress>, later: Private<Progress>) -> Bool {
  claim result == is_later_row(earlier, later)

  reader = private_rows.read_as(earlier.owner)
  earlier.read(reader) is some(was) and later.read(reader) is some(now) and now.follows(was)
}

// Whether one round is as `State.rock_matches_cuts` says that all are.
fn passes_rock_check(state: State, id: Str) -> Bool {
  round = state.rounds.get(id) else return false
  awards = state.awards.all().under(id).values().map(stored => {
    copy (stored.read(private_rows.read_as(stored.owner)) else panic("that's its owner"))
  })

  state.granted.get((round.core, id)) == Granted.of(cuts_held(awards))
}

// The rounds whose awards or rock were already saved, and have changed.
fn revised_rounds(before: State, after: State) -> List<Text> {
  var ids = Set<Text>()
  _ = after.awards.all_changes(before.awards, ((round, _), earlier, _) => {
    if earlier is not none { ids.add(round) }
    true
  })

  _ = after.granted.all_changes(before.granted, ((_, round), earlier, _) => {
    if earlier is not none { ids.add(round) }
    true
  })

  ids.keys()
}

pub State is saved_state.Stored {
  keeps_members = true

  fn rules(before: State, after: State, edit tx: Tx) {
    // A new table won't compile until it's listed here.
    State { cores, rounds, proposals, grades, awards, granted } = after
    is_curator = tx.role >= access.curator_role

    by_curator = cores.all_changes(before.cores, (_, _, entry) => is_curator and entry is not none)
    kept_by_curator =
      tx.keeps_rule("only a curator surveys a core, and none is removed", by_curator)
    proved require kept_by_curator

    moves_forward = rounds.all_changes(before.rounds, (_, earlier, later) => {
      is_curator
        and stage_may_follow(earlier?.stage, later?.stage)
        and (earlier is none or earlier?.core == later?.core)
    })

    kept_moves_forward = tx.keeps_rule(
      "only a curator moves a round on, and a closed one never changes",
      moves_forward,
    )
    proved require kept_moves_forward

    by_author = proposals.all_changes(before.proposals, ((round, _), earlier, later) => {
      match (earlier, later) {
        (none, some(added)) => added.owner == tx.user_id
          and tx.role == access.researcher_role
          and after.is_at(round, :open)
        (some(removed), none) => removed.owner == tx.user_id and not after.is_at(round, :closed)
        else => false
      }
    })

    kept_by_author = tx.keeps_rule(
      "only its author adds or withdraws a proposal, in time, and nobody edits it",
      by_author,
    )
    proved require kept_by_author

    // A new proposal can't break this, since an open round has no reviewers.
    impartial = rounds.all_changes(before.rounds, (id, _, later) => {
      later is not some(round) or round.reviewers.all(reviewer => {
        round.stage is not :open and after.proposals_by(id, reviewer.id) == 0
      })
    })

    tx.guard_rule("nobody reviews a round that they compete in", impartial)

    by_reviewer = grades.all_changes(before.grades, ((round, id, reviewer), _, later) => {
      may_stand = proposals.has((round, id)) and rounds.get(round)?.has_reviewer(reviewer) == true
      after.is_at(round, :reviewing)
        and if later is none { not may_stand } else { may_stand and reviewer == tx.user_id }
    })

    tx.guard_rule(
      "a grade is its reviewer's own, and goes only with them or the proposal",
      by_reviewer,
    )

    at_closing = awards.all_changes(before.awards, ((round, _), earlier, _) => {
      earlier is not none or (before.is_at(round, :reviewing) and after.is_at(round, :closed))
    })
      and granted.all_changes(before.granted, ((core, round), earlier, later) => {
        (earlier is not none or before.is_at(round, :reviewing))
          and later is not none
          and is_curator
          and after.is_at(round, :closed)
          and rounds.get(round)?.core == core
      })

    kept_at_closing = tx.keeps_rule(
      "a round first takes rock as it closes, and only a curator changes how much",
      at_closing,
    )
    proved require kept_at_closing

    only_unsawn = awards.all_changes(before.awards, (_, earlier, later) => {
      earlier is not some(was)
        or (is_curator and later is some(now) and passes_later_row_check(was, now))
    })

    kept_only_unsawn = tx.keeps_rule(
      "an award is for good, but a curator may change its pending cuts, and restore cancelled ones",
      only_unsawn,
    )
    proved require kept_only_unsawn

    is_exact = revised_rounds(before, after).all(id => passes_rock_check(after, id))
    tx.guard_rule("a round has taken just its pending and sawn cuts", is_exact)

    is_sound = rounds.all_changes(before.rounds, (id, _, later) => {
      later is not some(round)
        or round.stage is not :closed
        or closes_soundly(before, after, id, round)
    })

    tx.guard_rule(
      "a closing answers every proposal, and spares missing rock and the reserve",
      is_sound,
    )

    // Only tests skip proofs, when they break a rule on purpose.
    if not tx.skips_proof {
      proved require after.spares_cores(before)
      proved require after.recounts_no_cut(before)
      proved require if before.is_valid() { after.has_impartial_reviewers() }
      proved require if before.is_valid() { after.has_no_stray_grades() }
      proved require if before.is_valid() { after.answers_closed_rounds() }
      proved require if before.is_valid() { after.rock_matches_cuts() }
      proved require if before.is_valid() { impartial }
      proved require if before.is_valid() { by_reviewer }
    }
  }
}
