// Reading closed rounds' cuts, and saving what becomes of them.
import server/private_rows { Private }
import ./access { Curator, Entry }
import ./progress { cuts_held, Progress, width_held }
import ./reserve { spares, width_taken }
import ./rock { Core, Cut }
import ./service_order { is_in_order, order_of_service }
import ./state { is_later_row, ProposalKey, State }

// Everything that a change to a round's cuts depends on. `granted` is what every round has taken,
// including this one. `entries` has the best grade first, and each has its progress.
pub data Ledger { core: Core, granted: List<Cut>, entries: List<Entry>, progresses: List<Progress> }
  where entries.size == progresses.size

// Whether the ledger has the round's core, cuts and progresses as they're saved.
pub spec fn Ledger.is_current(self, state: State, id: Str) -> Bool {
  state.rounds.row(id) is some(round)
    and round.stage is :closed
    and state.cores.row(round.core)?.survey == @core
    and (every depth: Int {
      width_taken(@granted, depth) == state.granted_width_on_core(round.core, depth)
    })
    and access.are_all_entries(@entries, state, id)
    and access.are_progresses_of(@progresses, @entries, state, id)
    and is_in_order(@entries, state, id)
}

// Fails unless the round is closed.
pub fn ledger_for(state: State, curator: Curator, id: Str) -> Ledger {
  claim if succeeds { result.is_current(state, id) }

  round = state.round_at(id, :closed)
  entries = order_of_service(state, curator, id)
  progresses = access.progresses(state, curator, id, entries)
  Ledger { core: state.core_of(round), granted: state.granted_on(round.core), entries, progresses }
}

// Whether these may take the place of the ledger's progresses. Only unsawn cuts have changed, and
// wherever they take more width than before, the rock is there and the whole reserve is left.
pub spec fn Ledger.may_become(self, later: [Progress]) -> Bool {
  later.size == @progresses.size
    and (every at, earlier in @progresses { later[at].is_after(earlier) })
    and every depth: Int {
      more = width_held(later, depth) - width_held(@progresses, depth)
      more <= 0 or spares(@core, @granted, depth, more)
    }
}

// Whether every progress that differs is one of this round's, and only in its unsawn cuts.
spec fn changes_only_unsawn(before: State, after: State, id: Str) -> Bool {
  every key: ProposalKey {
    identical(after.progresses.row(key), before.progresses.row(key))
      or (key.0 == id
        and before.progresses.row(key) is some(was)
        and after.progresses.row(key) is some(now)
        and is_later_row(was, now))
  }
}

// Saves the round's progresses as they are `later`, along with the rock that they then take.
pub fn record(edit state: State, id: Str, ledger: Ledger, later: [Progress]) {
  proved require ledger.is_current(state, id) and ledger.may_become(later)
  claim identical(state, State {
    ..old state,
    progresses: state.progresses,
    granted: state.granted,
  })

  claim access.are_progresses_of(later, ledger.entries, state, id)
  claim changes_only_unsawn(old state, state, id)
  claim state.spares_cores(old state)
  claim if (old state).answers_closed_rounds() { state.answers_closed_rounds() }
  claim if (old state).rock_matches_cuts() { state.rock_matches_cuts() }

  // The round has taken just its pending and sawn cuts, and no other round's rock has changed.
  claim state.rounds.row(id) is some(round)
    and state.granted.differs_only_at((old state).granted, (round.core, id))
    and (old state).granted.row((round.core, id)) is not none
    and state.granted.row((round.core, id)) is some(granted)
    and every depth: Int { width_taken(granted.cuts, depth) == width_held(later, depth) }

  entries = ledger.entries
  for done, entry in entries {
    invariant changes_only_unsawn(old state, state, id)
    invariant every at in 0..done {
      access.saved_progress(state, id, entries[at].id) == later[at]
    }

    invariant every at in done..entries.size {
      identical(
        state.progresses.row((id, entries[at].id)),
        (old state).progresses.row((id, entries[at].id)),
      )
    }

    invariant every other: Text, depth: Int {
      more = width_held(later[..done], depth) - width_held(ledger.progresses[..done], depth)
      state.cut_width_in_round(other, depth) - (old state).cut_width_in_round(other, depth)
        == if other == id { more } else { 0 }
    }

    if later[done] != ledger.progresses[done] {
      state.put_progress((id, entry.id), Private(entry.owner, later[done]))
    }
  }

  round = state.rounds.get(id) else panic("the ledger is this round's")
  state.regrant(round.core, id, cuts_held(ledger.progresses), cuts_held(later))
}

// Returns one of these cuts that a round has sawn from the core.
pub fn sawn_among(state: State, curator: Curator, core: Str, cuts: Set<Cut>) -> Cut? {
  claim if result is some(cut) {
    cuts.has(cut) and state.has_sawn(core, cut)
  } else {
    every cut in cuts { not state.has_sawn(core, cut) }
  }

  rounds = state.rounds.all().to_list()
  for done, (id, round) in rounds {
    invariant every at in 0..done {
      every cut in cuts {
        rounds[at].1.core != core or not state.round_has_sawn(rounds[at].0, cut)
      }
    }

    if round.core == core and sawn_in_round(state, curator, id, cuts) is some(cut) { return cut }
  }

  none
}

fn sawn_in_round(state: State, curator: Curator, round: Str, cuts: Set<Cut>) -> Cut? {
  claim if result is some(cut) {
    cuts.has(cut) and state.round_has_sawn(round, cut)
  } else {
    every cut in cuts { not state.round_has_sawn(round, cut) }
  }

  if not state.is_at(round, :closed) { return none }
  for progress in access.progresses(state, curator, round, access.entries(state, curator, round)) {
    if progress.sawn_among(cuts) is some(cut) { return cut }
  }

  none
}
