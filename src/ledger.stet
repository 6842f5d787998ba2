// Reading a closed round's cuts, and saving what becomes of them.
import server/private_rows { Private }
import ./access { Curator, Entry }
import ./closing
import ./progress { Progress }
import ./reserve { width_taken }
import ./rock { Core, Cut }
import ./state { State }

// Everything that a change to a round's cuts depends on. `granted` is what every round has taken,
// including this one. `entries` has the best grade first, and each has its award.
pub data Ledger { core: Core, granted: List<Cut>, entries: List<Entry>, awards: List<Progress> }
  where entries.size == awards.size

// Whether the ledger has the round's core, cuts and awards as they're saved.
pub spec fn Ledger.is_current(self, state: State, id: Str) -> Bool {
  state.rounds.row(id) is some(round)
    and round.stage is :closed
    and state.cores.row(round.core)?.survey == @core
    and (every depth: Int {
      width_taken(@granted, depth) == state.width_granted(round.core, depth)
    })
    and access.are_all_entries(@entries, state, id)
    and access.are_awards_of(@awards, @entries, state, id)
    and closing.is_in_order(@entries, state, id)
}

// Fails unless the round is closed.
pub fn ledger_for(state: State, curator: Curator, id: Str) -> Ledger {
  claim if succeeds { result.is_current(state, id) }

  round = state.round_at(id, :closed)
  entries = closing.order_of_service(state, curator, id)
  awards = access.awards(state, curator, id, entries)
  Ledger { core: state.core_of(round), granted: state.granted_on(round.core), entries, awards }
}

// Whether these may take the place of the ledger's awards.
pub spec fn Ledger.may_become(self, later: [Progress]) -> Bool {
  later.size == @awards.size and every at, earlier in @awards { later[at].is_after(earlier) }
}

// Saves the round's awards as they are `later`.
pub fn record(edit state: State, id: Str, ledger: Ledger, later: [Progress]) {
  proved require ledger.is_current(state, id) and ledger.may_become(later)
  claim access.are_awards_of(later, ledger.entries, state, id)

  for at, entry in ledger.entries {
    if later[at] != ledger.awards[at] {
      state.awards.put((id, entry.id), Private(entry.owner, later[at]))
    }
  }
}
