// Who may do what. Handlers read sealed rows only through these functions.
import error
import server/http { SignedIn }
import server/private_rows { Private }
import server/saved_state { Tx }
import ./progress { Progress }
import ./series { Series }
import ./state { Proposal, Reviewer, Round, State }

// Anyone may sign up, with role 0. A curator admits researchers, and curators themselves come from
// the server's settings.
pub const researcher_role = 1
pub const curator_role = 2

pub type Curator = http.Staff<Text>

// A route that takes a `Curator` has already tested this, but the proofs of the store's rules see
// only what's tested inside a change.
pub fn check_is_curator(tx: Tx) {
  if tx.role < curator_role { fail error.forbidden() }
}

// Curators read every proposal, so they can't compete.
pub fn check_may_propose(tx: Tx) {
  if tx.role != researcher_role {
    fail error.forbidden("only an admitted researcher may propose", code: "not_a_researcher")
  }
}

// A closed round keeps its reviewers on record, but treats them as any other member.
fn is_reviewing(round: Round, member: Str) -> Bool {
  round.stage is :reviewing and round.has_reviewer(member)
}

// A curator who was a reviewer passes, and is then told that the round has closed.
pub fn check_may_grade(state: State, tx: Tx, round: Str) {
  row = error.found(state.rounds.get(round))
  is_seated_curator = tx.role >= curator_role and row.has_reviewer(tx.user_id)
  if not is_reviewing(row, tx.user_id) and not is_seated_curator {
    fail error.forbidden("only the round's reviewers may grade", code: "not_a_reviewer")
  }
}

// Whether the caller may read all of a round's proposals.
spec fn is_judge(state: State, caller: SignedIn<Text>, round: Str) -> Bool {
  row = state.rounds.row(round) else return false
  match row.stage {
    :open => false
    :reviewing => caller.role >= curator_role
      or any reviewer in row.reviewers { reviewer.id == caller.id }
    :closed => caller.role >= curator_role
  }
}

// A proposal as one caller may see it. Reviewers aren't told who wrote it.
pub data Disclosed { researcher: Text?, title: Text, purpose: Text, series: Series }

// Returns none if there's no such proposal, or the caller may not read it.
pub fn read_proposal(state: State, caller: SignedIn<Text>, round: Str, id: Str) -> Disclosed? {
  spec is_own = state.proposals.row((round, id))?.owner == caller.id
  claim if result is not none { is_own or is_judge(state, caller, round) }
  claim if result?.researcher is not none { is_own or caller.role >= curator_role }

  (stored, row) = (try state.proposals.get((round, id)), try state.rounds.get(round))
  (is_author, is_curator) = (stored.owner == caller.id, caller.role >= curator_role)
  is_unsealed = (is_curator and row.stage is not :open) or is_reviewing(row, caller.id)
  if not is_author and not is_unsealed { return none }
  Proposal { researcher, title, purpose, series } =
    try stored.read(private_rows.read_as(stored.owner))
  Disclosed {
    researcher: if is_author or is_curator { researcher } else { none },
    title,
    purpose,
    series,
  }
}

// Returns none unless there's a progress, and the caller is its researcher or a curator.
pub fn read_progress(state: State, caller: SignedIn<Text>, round: Str, id: Str) -> Progress? {
  claim if result is not none {
    state.progresses.row((round, id))?.owner == caller.id or caller.role >= curator_role
  }

  stored = try state.progresses.get((round, id))
  if stored.owner != caller.id and caller.role < curator_role { return none }
  stored.read(private_rows.read_as(stored.owner))
}

// What closing needs to know of a proposal. `owner` is its author's id, and `researcher` their
// name.
pub data Entry { id: Text, owner: Text, researcher: Text, series: Series }

// Whether the entry is a true copy of one of the round's proposals.
pub spec fn Entry.is_saved(self, state: State, round: Str) -> Bool {
  state.proposals.row((round, @id)) is some(stored)
    and stored.read(private_rows.read_as(@owner)) is some(proposal)
    and proposal.researcher == @researcher
    and proposal.series == @series
}

// Whether these are the round's proposals, each just once.
pub spec fn are_all_entries(entries: [Entry], state: State, round: Str) -> Bool {
  entries.all_distinct(entry => entry.id)
    and (every entry in entries { entry.is_saved(state, round) })
    and every id: Text {
      if state.proposals.row((round, id)) is not none {
        any entry in entries { entry.id == id }
      }
    }
}

// All of a round's proposals, in the order that they were submitted.
pub fn entries(state: State, _: Curator, round: Str) -> List<Entry> {
  require not state.is_at(round, :open)
  proved require not state.is_at(round, :open)
  claim are_all_entries(result, state, round)
  claim every later in 0..result.size {
    every earlier in 0..later { result[earlier].id < result[later].id }
  }

  state.proposals.all().under(round).to_list().map((((_, id), stored)) => {
    proposal = stored.read(private_rows.read_as(stored.owner)) else panic("that's its owner")
    Entry { id, owner: stored.owner, researcher: proposal.researcher, series: proposal.series }
  })
}

pub spec fn saved_proposal(state: State, round: Str, id: Str) -> Proposal? {
  stored = try state.proposals.row((round, id))
  stored.read(private_rows.read_as(stored.owner))
}

// The progress that's saved for a proposal, if it's held by that proposal's author.
pub spec fn saved_progress(state: State, round: Str, id: Str) -> Progress? {
  author = (try state.proposals.row((round, id))).owner
  (try state.progresses.row((round, id))).read(private_rows.read_as(author))
}

// Whether these are the saved progresses of the entries, in the same order.
pub spec fn are_progresses_of(
  progresses: [Progress],
  entries: [Entry],
  state: State,
  round: Str,
) -> Bool {
  progresses.size == entries.size
    and every at, entry in entries { saved_progress(state, round, entry.id) == progresses[at] }
}

// The progress of each of a closed round's proposals.
pub fn progresses(state: State, _: Curator, round: Str, proposals: [Entry]) -> List<Progress> {
  proved require state.is_at(round, :closed) and are_all_entries(proposals, state, round)
  claim are_progresses_of(result, proposals, state, round)

  proposals.map(entry => {
    stored = state.progresses.get((round, entry.id)) else panic("a closing answers every proposal")
    stored.read(private_rows.read_as(entry.owner)) else panic("it's awarded to its author")
  })
}

// A curator sees every grade, a reviewer sees their own, and a researcher sees none.
pub fn may_see_grade(caller: SignedIn<Text>, reviewer: Reviewer) -> Bool {
  caller.role >= curator_role or caller.id == reviewer.id
}

// Someone else's proposal gets 404, as if it didn't exist.
pub fn check_is_author(state: State, tx: Tx, round: Str, id: Str) {
  if state.proposals.get((round, id))?.owner != tx.user_id { fail error.not_found() }
}
