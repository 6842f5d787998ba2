// Who may do what. Handlers read sealed rows only through these functions.
import error
import server/http { SignedIn }
import server/private_rows { Private }
import server/saved_state { Tx }
import ./state { Proposal, State }

// Anyone may sign up, with role 0. A curator admits researchers, and curators themselves come from
// the server's settings.
pub const researcher_role = 1
pub const curator_role = 2

pub type Curator = http.Staff<Text>

// Curators read every proposal, so they can't compete.
pub fn check_may_propose(tx: Tx) {
  if tx.role != researcher_role {
    fail error.forbidden("only an admitted researcher may propose", code: "not_a_researcher")
  }
}

// Returns none if there's no such proposal, or the caller may not read it.
pub fn read_proposal(state: State, caller: SignedIn<Text>, round: Str, id: Str) -> Proposal? {
  claim if result is not none {
    state.proposals.row((round, id)) is some(stored)
      and (stored.owner == caller.id or {
        state.rounds.row(round) is some(row)
          and row.stage is not :open
          and caller.role >= curator_role
      })
  }

  stored = try state.proposals.get((round, id))
  is_unsealed = (try state.rounds.get(round)).stage is not :open
  may_read = stored.owner == caller.id or (is_unsealed and caller.role >= curator_role)
  if may_read { stored.read(private_rows.read_as(stored.owner)) } else { none }
}

// Someone else's proposal gets 404, as if it didn't exist.
pub fn check_is_author(state: State, tx: Tx, round: Str, id: Str) {
  if state.proposals.get((round, id))?.owner != tx.user_id { fail error.not_found() }
}
